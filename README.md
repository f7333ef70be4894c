# The Brush That Runs Dry

A page for ink painting, with a brush of 240 hairs that are each simulated. Wet hairs cling
together and bleed into the paper. As they run low they split into streaks, then catch only the
paper's bumps, and then leave nothing. So rain fades before it reaches the ground.

    stet run --watch    # serves it at http://127.0.0.1:8080
    stet test           # needs Node 22.15 or later, and Chromium
    stet release        # writes the site to site/dist

It's written in Stet, whose pages are experimental. It has been tried only in Chromium.

## Using it

The page opens by painting a storm with the same brush that you get. Take the brush at any time.

- **Load it** for a Cloud, Rain or a Line. Or choose a depth and dip it in a dish, and perhaps touch
  one side in black. A dip replaces only the ink that's below that depth, so blot or wipe the brush
  to make it drier.
- **Drag on the paper.** Speed spreads the hairs, and so does a pen's pressure. Holding still makes a
  blot, and ink runs into paper that's still wet. Painting needs a mouse, a pen or a finger.
- **Rain** from a mouse, or a pen at half pressure or more, leaves 99% of its mark in the first 600
  of the sheet's pixels. A few specks go further, but the brush is empty by 1,200. That's tested for
  straight, steady strokes at the Rain size. A light pen has no such limit. It uses only the longest
  hairs, which the others keep feeding, so its faint trail can cross the whole sheet.
- **The close-up** shows what each hair has left, and the strip under the paper tries out your next
  stroke with a copy of the brush. A very large brush is tried narrower there, so that it fits.
- **Undo** goes back 60 steps, puts a stroke's ink back in the brush, and dries the sheet. Save
  downloads a PNG, and Help lists the keys.

The browser keeps one painting across reloads, but not the brush or Undo. If two tabs paint, it
keeps whichever saved last. A storm that you only watch doesn't replace it. A new sheet is tall in
an upright window, and wide otherwise. If you've asked for reduced motion, no storm starts by itself.

## Its rules

**Each hair holds a whole number of ink units, and never gives more than it has.** A unit is water
or soot, and a hair holds up to 100,000. It's proved that a hair gives what's asked of it or else
all that it has, that it loses just what it gives, and that no other hair changes (ink.stet,
loads.stet). It's only tested that the paper gets that soot, less what dries on a hair as it skips.

**Ink passes only between touching hairs.** Two hairs touch if their tips are within 0.09 of the
brush's radius. It's proved that no ink is made or lost as it creeps, and that none enters or leaves
any group of hairs that touches no other (loads.stet). It's only tested that touching hairs do
share. Only hairs whose roots are close are tried.

**A clump splits when the pull on it exceeds what its wetness can hold.** The pull is how far apart
its hairs are trying to go. These are proved (clumps.stet):

- Asked to split, a clump stays whole if the pull is within its hold, and comes apart if it isn't.
- After the hairs are regrouped, no clump is pulled harder than it can hold.
- A greater mean wetness never holds less, and hairs that all have no ink are never left in a clump.
- Every hair is in exactly one clump.

It's only tested that the pull is never overstated, that wet clumps join again, and that the brush
gives these rules the right places for its hairs.

**Dry hairs catch only the bumps.** It's proved that a hair that's at most a twentieth full can't
reach the hollows, that one at least two fifths full reaches them all, and that drying never lets
it catch more (grain.stet). It's only tested that strokes use this. On wet paper, a dry mark blurs.

Nothing else is proved. Tests cover dipping, speed and pressure, bleeding, Undo and saving, and page
tests read back the figures and some pixels of the paper, the close-up and the strip. A pen is tested
only as numbers that are given to a stroke, and no real one has been tried.

## The code

It's all in site/src. The first four rows have no vars or views.

| | |
|-|-|
| The rules | ink, loads, clumps, grain |
| The brush | hairs, brush, recipes, stroke (the hand's path), trail (hairs on paper) |
| The paper | sheet, wash (its water), picture (its pixels) |
| Using them | studio, session (Undo), rehearsal, storm, show |
| The page | app, easel (the frame loop), paper, inkstand, closeup, tip, scrap, and a few small parts |

The page uses Stet's look, icons, dialog, toasts, shortcuts and extra/undo. It leaves out
extra/zoomable, since a drag on the paper has to paint and not pan. It leaves out widgets/tooltips,
since the toolbar shows its words wherever there's room, and has the browser's own titles elsewhere.
