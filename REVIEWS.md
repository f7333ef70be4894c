# Reviews

## 2027-01-09, at b27faff

One small bug was found. Places are in the sheet's pixels, and the pen was Chromium's emulated one.

### The bug: a pen that's lifted with its side button down goes on painting in the air

- **Input.** Load for a Line, and draw with a pen at a pressure of 0.6 from (100, 300) to
  (300, 300). Press its side button, lift the tip, hover to (900, 300), and let the button go. While
  it hovers, the page gets `pointermove` with `buttons` 2 and `pressure` 0.
- **The right answer.** The mark ends where the tip left the paper, at x = 318, as it does without
  the side button. Neither hovering nor the right button paints at any other time.
- **What it did.** The line goes on to x = 915. Undo removes it only along with the real stroke.
- A mouse does the same if the right button is pressed in a stroke, and the left is let go first.

### For the owner to decide

README.md names or allows most of these. Each was seen, and could cost a painter something.

1. **A save that fails is easy to miss.** With writes failing, the warning goes after five seconds,
   and later strokes bring no other. Nothing is tried again until the next change, so a reload eight
   seconds after writes worked again lost both strokes. Should the warning stay until a save works?
2. **A reload in a stroke, or just as it ends, loses that stroke,** in six tries of six. Should the
   page ask before it's left with unsaved work?
3. **A second window that's opened beside a wet sheet can't save,** though nobody has painted since.
   Its first stroke brings "Another tab has changed your painting".
4. **Only watching a storm loses Redo.** Make two strokes, Undo, Watch a storm, and Take the brush.
   Redo no longer brings the second stroke back.
5. **A double click on a storm marks the painting under it.** The first press brings that back, and
   the second leaves a dot, which has to be undone.
6. **`s` in a stroke adds ink to the paper, and can change "Ink left".** After 400 pixels of a
   Cloud, the mark grew by 13 pixels and 78% became 77%, or 100% with "Load it again" on. That's
   what lifting does. Is it within "Stirring never puts ink on the paper"?
7. **A fine Line from a flat brush runs out.** Drawn along its edge by mouse, at a Weight of 0 and
   0.1 pixels a millisecond, it ends after 1,135 pixels. Help offers that way to a fine line, and
   README.md says that one doesn't run out. A round brush, or a flat one under a pen at 0.1, goes
   the full 1,300.

### What else was tried, with nothing found

- In Chromium: the keys after each loss of focus and inside Help; letting go off the paper; leaving
  the page and going Back; 19 sizes of window; Undo and Redo, to the pixel; three tall storms and a
  new sheet over a wide painting, then Undo and a reload; and 300 random steps, with a reload after
  each 25 that gave the same picture. Hard scribbling at Size 120 kept to 55 frames a second.
- Rain at sizes up to 120, speeds from 0.02 to 25 pixels a millisecond, and with Weight raised
  partway. It kept 99% within 600 pixels, and none went past 800.
- 600 stirs of random loads, in both shapes and any turn. The totals were exact, no two hairs
  differed by more than 16 units, each hair was in one clump, and no clump was all dry.
- The test "an older tab warns…", which once failed, passed three times. Its cause is still unknown.

### Slips that the proofs don't catch

In a scratch copy, all 114 claims were still proved with these five made at once. The tests weren't
run on them. README.md now says where each of those proofs stops.

- `Session.act` gives the studio the default hold, and not the painter's.
- `Session.next_storm` calls a storm over a painting a painting.
- `Brush.fall` doesn't judge the clumps.
- `Brush.wipe` leaves all the dry hairs in one clump.
- The paper is all bumps.
