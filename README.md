# The Brush That Runs Dry

This is a web page for ink painters who want the streaky marks that an ordinary digital brush can't
make. Its brush has 240 hairs, and each carries its own ink. Wet hairs cling together and bleed into
the paper. As they run low they split into streaks, then catch only the paper's bumps, and then
leave nothing. So you can paint rain that fades before it reaches the ground.

It's written in Stet, whose pages are experimental, and it has been tried only in Chromium.

## Paint your first cloud

You need Stet, and Node 22.15 or later. Run this in the project's folder:

    stet run

1. Open http://127.0.0.1:8080 in a window that's wider than it's tall. On a first visit the page
   starts to paint a storm by itself. Press **New sheet** to clear the paper.
2. Press **Cloud**. "Ink left" says 100%.
3. Drag across the middle half of the paper, about a fifth of the way down. That leaves a gray cloud
   with a dark belly, and "Ink left" falls.
4. Press **Rain**, then **Flat**, and turn on **Load it again after each stroke**. "Ink left" says
   14%.
5. Drag from the cloud's belly straight down to the bottom of the paper, three times side by side.
   Each drag leaves streaks that thin to specks, and are gone before the bottom.
6. Reload the page, and your painting is still there. **Save** downloads it as a PNG.

A test in site/src/app.tests follows these steps. **Help** has more advice, and lists the keys.

## How it behaves

**Loading the brush.** Press Cloud, Rain or Line, or choose a depth and dip the brush yourself. A
dip replaces only as much ink as that depth holds, and a hair's ink mixes at once. So blot or wipe
the brush to make it drier, and dip all of it to rinse it. For a tone between two dishes, dip in the
paler, dip the tip in the darker, and Stir. "Load it again" gives each hair the ink that it had, so
a dark side stays as you've turned it. Loading first ends any stroke or storm.

**Holding the brush.** The hold is a Shape, a Turn and a Weight, which start at Round, 0 and 40 on
each visit. Only its own controls and keys change it, and it doesn't stop a storm. In a stroke, Turn
and Weight ease in, and Shape waits for the next one.

- Flat pinches the hairs into a row, as wide as the round brush fully spread and at most a quarter
  as thick. A lighter touch puts fewer hairs down, across the whole row.
- Turn goes clockwise in steps of 15 degrees, and at 0 a row lies level. A side that's touched in
  black, or a Cloud's underside, is that side on the paper just then.
- Weight is how far a mouse or a finger spreads the hairs at rest, as a percent of a pen's full
  pressure. A pen ignores it.

**Painting.** Speed spreads the hairs, and so does a pen's pressure. Holding still makes a blot, and
ink runs into paper that's still wet. A Line's black ink runs only once the brush has rested for
about a third of a second, so a crawl stays fine. The hairs fall a little differently after each
stroke, however the brush is loaded next, so no two flicks are alike.

A stroke ends when the tip lifts or the left button is let go. Other buttons neither start a stroke
nor end one, and touching down while one is held makes no mark. Once a pen has touched the paper or
hovered over it, fingers do nothing there until a reload. They still work the controls, and a mouse
still paints.

**Looking ahead.** The close-up shows what each hair has left, or during a storm the storm's own
brush and hold. A red dot there, and on the outline under the pointer, shows the turn. The strip
under the paper tries your next stroke with a copy of the brush. It tries a size over 56 at 56, and
a flat brush broadside.

**Undo** goes back 60 steps. It puts back a stroke's ink and the way that the hairs lay, and Redo
takes the ink out again. But they change only the sheet if the brush has been loaded since that
step. Any dip, touch, blot, wipe or stir counts as loading, and so does turning on "Load it again".
A change of hold doesn't. Neither loading nor the hold is a step for Undo.

**Storms and sheets.** A storm over a bare sheet can be painted on, and is then your painting. One
that covers your painting is only for watching, and New sheet is disabled even once it has ended.
Press the paper or Take the brush to get your painting back, however many storms cover it. That
press makes no mark. No storm starts by itself if you've asked for reduced motion. A new sheet is
tall in an upright window, and wide otherwise.

**Keeping your painting.** The browser keeps one painting, but not the brush, its hold or Undo. The
painting is saved as each stroke ends, and again once it's dry, unless it hasn't changed. Hiding the
tab lifts the brush, dries the sheet and saves it. Three things can go wrong:

- If the painting can't be read within ten seconds, the page says so, and saves nothing until it's
  reloaded.
- If a save fails, or a change is still unkept after ten seconds, a warning stays until your latest
  painting is kept. Slow saves bring it too. The tab tries again every five seconds while it's in
  sight, and once as it's hidden or shown. Tabs take turns to save, so all of them wait for a write
  that hasn't ended.
- If another tab has saved since this one last read or saved, this one warns at its next change, and
  saves nothing more until it's reloaded. You can still paint there, and use Save.

A warning takes the title's place, shows in Help too, and can't be dismissed. If both are true, it's
the one about another tab. It covers and moves nothing, and in an upright window the header stays
put while the rest scrolls.

## The rules that must always hold

A proof covers every input, shape and turn, and a test covers only the cases that it tries. A proof
says nothing about a call that panics, and none shows that the page never does.

### 1. Each hair holds a whole number of ink units, and never gives more than it has

A unit is water or soot, and a hair holds up to 100,000. No stroke adds ink to the brush, though
Undo and "Load it again" can put some back. Neither a new hold nor stirring adds or loses any, or
puts any on the paper. These parts are proved:

- A hair gives what's asked of it or else all that it has, in its own mix. It loses just what it
  gives, and no other hair changes.
- Each drop that's put on the paper is just what one hair has lost. `Trail.rub` does that, and no
  other code on the page may call `Sheet.soak`.
- No stroke adds to the brush's water or soot.
- A dipped hair has all the ink that it took from the dish, and the rest is ink that it had.
- Reshaping the brush, turning it, or letting the hairs fall anew leaves each hair's ink as it was.
  A new hold changes nothing else in the session, and no other request changes the hold.
- A stir with no stroke or storm under way keeps exactly the brush's water and soot, and changes
  neither the sheet nor Undo.
- "Ink left" is worked out as the true percent, rounded up.

It's only tested how much is asked of a hair, how much dries in the air, how much a depth takes up,
and that a drop is all there once it has been shared among pixels and has bled. So is that the brush
gets the hold that the controls show, that a storm has its own, and that the button and the key both
stir. It's also only tested that a stir in a storm stirs your own brush, and that one in a stroke
first lifts it. That leaves the stroke's tail, and refills the brush if "Load it again" is on.

### 2. Ink passes only between touching hairs

Two hairs touch if their tips are within 0.09 of the brush's radius. Ink passes in two ways. It
creeps between neighbors each time that the brush bends. Those are hairs that are close at the root,
or in a flat brush's row. And stirring rolls the hairs into a snug bundle, where all neighbors touch
and share their ink. These parts are proved:

- In creeping, each pair of neighbors has a turn. If they touch, the wetter passes the drier a 24th
  of its lead, rounded down. No other ink moves, so it reaches a third hair only by being handed on.
- In stirring, two hairs share only if they touch in the bundle, and that changes no other hair.
  Stirring ends, and then no two hairs differ by more than 500 units of water or of soot.
- Neither way makes or loses ink, and none enters or leaves a group of hairs that touches no other.
- Only those two may pass ink between hairs. Only `Brush.bend` may make it creep, only `Brush.stir`
  may stir it, and only `Brush.care` may dip a hair.

It's only tested that every hair has neighbors to creep to, and that a nearly dry brush, where 500
units is a lot, also stirs to one tone.

### 3. A clump splits when the pull on it exceeds what its wetness can hold

The pull is the furthest that two of its hairs are trying to go apart, across the stroke or along
it. These parts are proved each time that the brush bends or changes shape, for the ink that the
hairs had just before:

- A clump that can hold its pull stays whole, though it may be joined to others.
- No clump is left that's pulled harder than it can hold, and that's proved after a stir too. The
  pieces of a torn one may at once join other hairs, if together they can hold.
- A greater mean wetness never holds less, and hairs that all have no ink are never left in a clump.
- Every hair is in exactly one clump.

A dip, a wipe or a stir first gathers all the hairs in one clump. The rule also applies after a dip,
a blot or a wipe, and when the hairs fall anew, but that isn't proved. It's only tested where a hair
is trying to go, how much a given wetness holds, and where a clump tears. So is that wet clumps join
again, and that a clump's tips draw together and turn with the handle.

### 4. Dry hairs catch only the paper's bumps

These parts are proved:

- In a stroke, how far a hair reaches into the grain goes by its own ink and the hand's speed.
- A hair that's at most a twentieth full stains only bumps, and its drop isn't runny.
- One that's at least two fifths full can reach every hollow, and drying never lets it catch more.

It's only tested that the bumps are under half of the paper, that a hair marks what it can reach
along its path, and that the picture shows the stain. So is how the hand's speed is worked out, and
that a drop that isn't runny stays put on dry paper. On wet paper, a dry mark blurs.

### 5. Rain fades before the ground, however you hold the brush or press it

Rain leaves 99% of its mark in the first 600 of the sheet's pixels, and nothing past 1,200. That's
because the air dries hairs that skip over the paper, and hairs under about a third full that a
light touch keeps off it. A brush that's under 0.4% full dries altogether in another 400 pixels or
so.

This rule is only tested, for straight, steady strokes at the Rain size. The tests use random holds
and falls of the hairs, pressures from 0 to 1, and speeds from 0.1 to 6 pixels a millisecond, both
stirred and not.

### 6. Neither a storm nor a tab that's out of date ever replaces your painting

These parts are proved:

- While the sheet is marked as a storm, only a picture that was set aside is offered for saving.
- A press or Take the brush brings back the picture that was put under a storm, and starts no
  stroke. Any other request but Undo or Redo leaves that picture there, or brings it back.
- A save writes only if the read just before it found no painting, or the one that this tab last
  saw. It never writes if the tab has seen only a failed read. Only `save_alone` may write a file.

It's only tested that every storm is marked as one, that the picture that's set aside or put under
it is your painting, and that Undo and Redo never replace that. So is that every save goes through
the check, that a tab recognizes the save that it last saw, and that no other tab saves between the
read and the write.

### 7. If your painting has gone unkept for about ten seconds, the page is saying so

These parts are proved of the page's record of what it has kept:

- A change that's reported as refused or late brings a warning, unless it has been kept.
- The latest picture is held, and a warning stays, until that picture is reported as saved. Then the
  warning goes.
- Once a tab is found to be out of date, that's its warning for good, and it has nothing to save.

It's only tested that those reports are true and come on time, that a save is tried again, and that
a late write is known as the tab's own. So is where a warning shows, and that its words change just
once as it comes and once as it goes.

### Everything else

It's proved that a pointer's report keeps its time, and has a pressure only if it's a pen's. The
rest of the page is only tested, including what each hold paints, bleeding, palms, buttons, Undo,
and events that pack several reports. That flicks differ is tested for the first 256 in a sitting.
The pen and the fingers in the tests are emulated, and no real pen or screen reader has been tried.

## Its limits

These affect painting:

- A fine Line can run out. By mouse at a Weight of 0, a flat one that's drawn along its edge is
  nearly gone after 1,100 pixels.
- Flat flicks along the row's edge are all one thin line, so they look much alike.
- Thin ink from a wet flat brush bleeds when it's drawn along its edge, and so does a Line that
  begins with a blot. Those marks dry wider than the row is thick.
- A pen that trembles even slightly gets a much smaller blot from a Line.
- A stroke that begins off the paper leaves nothing.
- A palm that lands before the pen has first come near paints until it does, and its mark stays.
- The keyboard works every control, but can't paint, or show the outline of the brush.
- Under a tall sheet the strip is at two thirds scale, and on an upright tablet it's off center.
- In a window under 770 pixels high the close-up shrinks, and under 640 the controls scroll.

These affect Undo and storms:

- Undo dries the sheet, so earlier strokes lose whatever they've bled since the step.
- A stroke that leaves no mark is still a step, so it clears Redo.
- After a storm, Redo no longer brings back an undone stroke.
- A double click on a storm leaves a dot on the painting under it.
- Save on a storm downloads the storm, so take the brush first if a warning tells you to use Save.

These affect keeping your painting:

- New sheet replaces the one painting that's kept, and Undo brings it back only until a reload.
- A stroke made during a slow start lands on the kept painting, and a reload in a stroke loses that
  stroke.
- A damaged painting goes with no message, and the message about an unreadable one can cover
  controls.
- A save takes up to about a fifth of a second, and a tab that's closed meanwhile can lose it.
- The save that follows drying is a change, so a tab that's opened beside a wet sheet is soon out of
  date.
- Browsers give no lock to a page that's served by plain http from another machine. There, two tabs
  that save at the same instant could both succeed.

## Working on it

    stet run --watch    # serves the page, and builds it again at each change
    stet prove          # proves the claims
    stet test --scripts # runs the tests, and also needs Chromium and Python 3.10
    stet release        # writes the site to site/dist

The code is in site/src, and each file begins by saying what it's for. Only the last row of this
table has vars or views.

| Part | Files |
|-|-|
| Ink in the hairs | ink, loads, touching, creeping, stirring, clumps |
| The brush | hairs, brush, hold, recipes |
| A stroke | stroke (the hand's path), trail (hairs on paper), drying (why rain fades) |
| The paper | grain, sheet, wash (its water), picture (its pixels) |
| Using them | studio, session (Undo), backlog (saving), rehearsal, storm, playback |
| The page | app, easel (the frame loop), paper, pointer, keeping, inkstand, and others |

A file's tests are beside it, in a .tests file of the same name. They share helpers.tests, and
desk.tests, which paints and measures straight strokes. The scripts in test/ drive Chromium for what
a page test can't do, such as using a pen, holding up a save, or wiping a canvas.

The page uses Stet's look, icons, dialog, toasts, tooltips, shortcuts and extra/undo. It leaves out
extra/zoomable, since a drag on the paper has to paint and not pan. The two warnings about saving
aren't toasts, since those cover the controls and can be dismissed.
