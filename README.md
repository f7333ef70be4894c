# The Brush That Runs Dry

A page for ink painting, with a brush of 240 hairs that are each simulated. Wet hairs cling
together and bleed into the paper. As they run low they split into streaks, then catch only the
paper's bumps, and then leave nothing. So rain can fade before it reaches the ground.

    stet run --watch    # serves it at http://127.0.0.1:8080
    stet prove          # proves the claims
    stet test --scripts # needs Node 22.15 or later, Chromium, and Python 3.10
    stet release        # writes the site to site/dist

It's written in Stet, whose pages are experimental. It has been tried only in Chromium.

## Using it

The page opens by painting a storm with the same brush that you get. Take the brush at any time.

- **Load it** for a Cloud, Rain or a Line. Or choose a depth and dip it in a dish, and perhaps touch
  one side in black. A dip replaces only as much ink as that depth holds, and a hair's ink mixes at
  once. So blot or wipe the brush to make it drier, and dip all of it to rinse it.
- **Stir** evens out the ink that's in the brush, so that no two hairs differ by more than 500 units
  of water, or of soot. For a tone between two dishes, dip in the paler, dip the tip in the darker,
  and stir. The saucer keeps nothing. Like Blot half, it counts as loading the brush, isn't a step
  for Undo, and first ends any stroke or storm.
- **Hold it** by a Shape, a Turn and a Weight, which start at Round, 0 and 40 on each visit. The
  hold isn't a step for Undo, doesn't count as loading the brush, and doesn't stop a storm. Only its
  own controls and keys change it. In a stroke, Turn and Weight ease in, and Shape waits for the
  next.
  - **Flat** pinches the hairs into a row. It lands as wide as the round brush fully spread, and is
    at most a quarter as thick. A lighter touch puts fewer hairs down, across the whole row.
  - **Turn** is clockwise, in steps of 15 degrees, and at 0 a row lies level. Each hair keeps its
    ink. A side that's touched in black, or a Cloud's underside, is that side on the paper just
    then.
  - **Weight** is how far a mouse or a finger spreads the hairs at rest, as a percent of a pen's
    full pressure. Speed spreads them the rest of the way. A pen ignores it.
- **No two flicks are alike.** The hairs fall a little differently after each stroke, however the
  brush is loaded next. Where Undo puts a stroke's ink back, it puts the hairs back too.
- **Load it again** gives each hair the ink that it had, so a dark side stays as you've turned it.
- **Drag on the paper.** Speed spreads the hairs, and so does a pen's pressure. Holding still makes
  a blot, and ink runs into paper that's still wet. A Line's black ink starts to run only once the
  brush has rested for about a third of a second, so a crawl stays fine.
- **A stroke ends** when the tip lifts or the left button is let go, whatever other buttons are
  down. Those neither start a stroke nor end one, and touching down while one is held makes no mark.
- **Once a pen** has touched the paper or hovered over it, fingers do nothing there until a reload.
  They still work the controls, and a mouse still paints.
- **Rain** leaves 99% of its mark in the first 600 of the sheet's pixels, in any hold and at any
  pressure. A few specks go further, but none goes past 1,200. That's tested for straight, steady
  strokes at the Rain size. A light touch uses only the longest hairs, and the others dry in the air
  once they're under about a third full. So fine rain runs out, and a fine Line lasts much longer.
  A brush that's under 0.4% full dries altogether in another 400 pixels or so.
- **The close-up** shows what each hair has left, and the strip under the paper tries out your next
  stroke with a copy of the brush, as you hold it. A size over 56 is tried at 56 there, so that it
  fits, and a flat brush is tried broadside. A red dot in the close-up, and on the outline under the
  pointer, shows the turn. During a storm, the close-up shows the storm's own hold.
- **A storm** that you start over your ink, or over another such storm, is only for watching.
  Pressing the paper, or Take the brush, brings your painting back as Undo would, however many
  storms cover it. That press makes no mark. New sheet is disabled while a painting is covered, even
  once the storm has ended. A storm over a bare sheet can be painted on, and is then your painting.
- **Undo** goes back 60 steps. It puts a stroke's ink back in the brush, and Redo takes it out. But
  if the brush has been loaded, dipped, touched, blotted, stirred or wiped since a step, they change
  only the sheet. Turning on "Load it again" counts as loading it.
- **Save** downloads a PNG of whatever is on the paper, and Help lists the keys.

The browser keeps one painting across reloads, but not the brush, its hold or Undo. It's saved as
each stroke ends, and again once it's dry. Hiding the tab lifts the brush, dries the sheet and saves
it. A storm that you only watch doesn't replace it. If the browser can't read the painting within
ten seconds, the page says so, and saves nothing until it's reloaded. One that's read but damaged
gives way to a new sheet.

If a save fails, or a change is still unkept after ten seconds, there's a warning until your latest
painting has been kept. The tab tries again every five seconds while it's in sight, and as it's
hidden or shown, by all the rules of any save. A write that hasn't ended is waited for, and no tab
saves until it has.

A tab never saves over a painting that another has saved since this one last read or saved it. At
its next change it gives a warning, and it saves nothing more until it's reloaded. You can go on
painting there, and Save still downloads it. A picture that hasn't changed isn't saved again. Tabs
take turns to save, and one that can't get its turn in ten seconds warns that it can't.

Either warning takes the title's place for as long as it's true, and can't be dismissed. If both are
true, it's the one about another tab. Its room is always kept, so it covers and moves nothing, and
on a phone the header stays put while the rest scrolls. Help shows it too, beside Close.

A new sheet is tall in an upright window, and wide otherwise. If you've asked for reduced motion, no
storm starts by itself.

## Its limits

- The keyboard works every control, but can't paint, or show the ring that gives the brush's width.
- Flat flicks along the row's edge are all one thin line, so they look much alike.
- Thin ink from a wet flat brush bleeds when it's drawn along its edge, and so does a Line that
  begins with a blot. Those marks dry wider than the row is thick.
- A fine Line can run out. By mouse at a Weight of 0, a flat one that's drawn along its edge is
  nearly gone after 1,100 pixels.
- A pen that trembles even slightly gets a much smaller blot from a Line.
- A stroke that begins off the paper leaves nothing.
- After a storm, Redo no longer brings back an undone stroke.
- A double click on a storm leaves a dot on the painting under it.
- Under a tall sheet the strip is at two thirds scale, and on an upright tablet it's off center.
- A stroke made during a slow start lands on the kept painting, and a reload in a stroke loses that
  stroke.
- A damaged painting goes with no message, and the message about an unreadable one can cover
  controls.
- In a window under 770 pixels high the close-up shrinks, and under 640 the controls scroll.
- Only one painting is kept, and New sheet replaces it. Undo brings it back only until a reload.
- Undo dries the sheet, so earlier strokes lose whatever they've bled since the step. A stroke that
  leaves no mark is still a step, so it clears Redo.
- A palm that lands before the pen has first come near paints until it does. Its mark stays until
  it's undone.
- A save takes up to about a fifth of a second, and a tab that's closed meanwhile can lose it.
- Save on a storm downloads the storm, so take the brush first if a warning tells you to use it.
- The save that follows drying counts as a change, so a tab that's opened beside a wet sheet is soon
  out of date.
- Browsers give no lock to a page that's served by plain http, except from the same machine. There,
  two tabs that save at the same instant could both succeed.

## Its rules

They hold for every shape and turn, and so do their proofs.

**Changing how you hold the brush between strokes never changes any hair's ink.** These are proved
(session, studio, brush):

- A new hold changes nothing else in the session: not the brush, Undo, a stroke or a storm. No other
  request changes the session's hold.
- Reshaping or turning the brush leaves each hair's ink as it was. So does letting the hairs fall
  anew after a stroke.

It's only tested that the brush gets the hold that the controls show, that a storm has its own, and
what each hold paints. So is how unlike two flicks are, for the first 256 in a sitting.

**Rain fades before the ground, however you hold the brush or press it.** This is only tested, with
random holds and falls of the hairs, at pressures from 0 to 1 and speeds from 0.1 to 6 pixels a
millisecond, both stirred and not.

**Neither a storm nor a tab that's out of date ever replaces your painting.** These are proved
(session, keeping, app):

- While the sheet is marked as a storm, only a picture that was set aside is offered for saving.
- A press or Take the brush, on a storm that covers a painting, brings back the picture that was put
  under it, and starts no stroke.
- Any other request but Undo or Redo leaves that picture under the storm, or brings it back.
- A save writes only if the read just before it found no painting, or the one that this tab last
  saw. It never writes if the tab has seen only a failed read. Only `save_alone` may write a file.

It's only tested that every storm is marked as one, and that the picture that's set aside or put
under it is your painting. So is that Undo and Redo never replace a covered painting. It's also only
tested that every save goes through that check, that a tab recognizes the save that it last saw, and
that no other tab saves between the read and the write.

**If your painting has gone unkept for about ten seconds, the page is saying so.** These are proved
of the record of what's been kept (backlog):

- A change that's reported as refused or late brings a warning, unless it has been kept.
- The latest picture is held, and a warning stays, until that picture is reported as saved. Then the
  warning goes.
- Once a tab is found to be out of date, that's its warning for good, and it has nothing to save.

It's only tested that those reports are true and come on time, that a save is tried again, and that
a late write is known as the tab's own. So is where a warning shows, and that its words change just
once as it comes and once as it goes. No real screen reader has been tried.

**Each hair holds a whole number of ink units, and never gives more than it has.** A unit is water
or soot, and a hair holds up to 100,000. These are proved (ink, loads, trail, studio, app):

- A hair gives what's asked of it or else all that it has, in its own mix. It loses just what it
  gives, and no other hair changes.
- Each drop that's put on the paper is just what one hair has lost. `Trail.rub` does that, and no
  other code on the page may call `Sheet.soak`.
- No stroke adds to the brush's water or soot, though Undo and "Load it again" can put ink back.
- A dipped hair has all the ink that it took from the dish, and the rest is ink that it had.

It's only tested that a drop is all there once it's been shared among pixels and has bled. So is how
much is asked of a hair, how much dries on it in the air, and how much a depth takes up.

**Ink passes only between touching hairs.** Two hairs touch if their tips are within 0.09 of the
brush's radius. Each time that the brush bends, each pair of neighbors has a turn to pass ink.
Neighbors are hairs that are close at the root in a round brush, or in the row in a flat one.
Stirring has its own rule, below. These are proved of bending, for the places where the tips then
are (loads, brush, app):

- If a pair touches, the wetter hair passes the drier a 24th of its lead, rounded down. If it
  doesn't, nothing passes. No other ink moves, so ink gets to a third hair only by being handed on.
- No ink is made or lost, and none enters or leaves a group of hairs that touches no other.
- Only `Brush.bend` may make ink creep, and only `Brush.care` may dip a hair.

It's only tested that every hair has neighbors.

**Stirring never adds or loses a unit of water or soot, and never puts ink on the paper.** The
saucer rolls the hairs of either shape into the same snug bundle, where all neighbors touch,
whatever clumps they were in. Neighbors share their ink until it's even, and then the hairs spring
back. These are proved of a stir with no stroke or storm under way (loads, brush, studio, session,
app):

- Stirring ends, and then no two hairs differ by more than 500 units of water or soot.
- The brush has exactly the water and the soot that it had, and the sheet and Undo are unchanged.
- Two hairs share only if their tips touch in that bundle, and that changes no other hair. Only
  `Brush.stir` may have them do so.

The rest is only tested. A stir in a stroke first lifts the brush, which leaves the stroke's tail on
the paper, and refills the brush if "Load it again" is on. A stir in a storm stops it, and stirs
your own brush. A nearly dry brush, where 500 units is a lot, comes to one tone too. The button and
the key both stir, and that counts as loading the brush.

**A clump splits when the pull on it exceeds what its wetness can hold.** The pull is the furthest
that two of its hairs are trying to go apart, across the stroke or along it. These are proved for
each time that the brush bends or changes shape, with the ink that the hairs had just before
(clumps, brush):

- A clump that can hold its pull stays whole, though it may be joined to others.
- No clump is left that's pulled harder than it can hold. The pieces of a torn one may at once join
  other hairs, if together they can hold.
- A greater mean wetness never holds less, and hairs that all have no ink are never left in a clump.
- Every hair is in exactly one clump.

A dip, a wipe or a stir first gathers all the hairs in one clump. It's proved that a stir then
leaves only clumps that can hold. The same rule applies after a dip, a blot or a wipe, and when the
hairs fall anew, but that isn't proved.

Where a hair is trying to go, and how much a given wetness holds, are only tested. So is where a
clump tears, that wet clumps join again, and that a clump's tips draw together and turn with the
handle.

**Dry hairs catch only the bumps.** These are proved (grain, sheet, trail):

- In a stroke, how far a hair reaches into the grain goes by its own ink and the hand's speed.
- A hair that's at most a twentieth full puts its drop only on bumps, and stains no other pixel. The
  drop isn't runny.
- One that's at least two fifths full can reach every hollow, and drying never lets it catch more.

It's only tested that the bumps are under half of the paper, that a hair does mark what it can reach
along its tip's path, and that the picture shows the stain. So is how the hand's speed is worked
out, and that a drop that isn't runny stays put on dry paper. On wet paper, a dry mark blurs into
the hollows.

It's also proved that the "Ink left" figure is worked out as the true percent, rounded up, and that
a report from the pointer keeps its time, and is given a pressure only if it's a pen's. Where one
event packs several reports, it's only tested that each keeps its own place, pressure and time. A
proof says nothing about a call that panics, and none shows that the page never does.

The rest is only tested: speed and pressure, bleeding, palms, buttons, Undo and the rest of saving.
Page tests read back the figures and some pixels of the paper, the strip, and both views of the
close-up. The scripts in test/ paint with Chromium's emulated pen and fingers, but no real pen has
been tried. They also have two windows save at once, make reads fail, hold up each step of a save,
and wipe each canvas as a browser does when its graphics start again.

## The code

It's all in site/src. The first four rows have no vars or views.

| | |
|-|-|
| The rules | ink, loads, touching, creeping, stirring, clumps, grain |
| The brush | hairs, brush, hold, recipes, stroke (the hand's path), trail (hairs on paper), drying |
| The paper | sheet, wash (its water), picture (its pixels) |
| Using them | studio, session (Undo), backlog (saving), rehearsal, storm, playback |
| The page | app, easel (the frame loop), paper, pointer, keeping, notice, inkstand, closeup, and others |

The page uses Stet's look, icons, dialog, toasts, tooltips, shortcuts and extra/undo. It leaves out
extra/zoomable, since a drag on the paper has to paint and not pan. The two warnings about saving
aren't toasts, since those cover the controls and can be dismissed.
