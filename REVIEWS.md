# Reviews

## 2027-01-09, at b27faff

One small bug was found. Places are in the sheet's pixels, and the pen was Chromium's emulated one.

### The bug: a pen that's lifted with its side button down goes on painting in the air

- **Input.** Load for a Line, and draw with a pen at a pressure of 0.6 from (100, 300) to
  (300, 300). Press its side button, lift the tip, hover to (900, 300), and let the button go. While
  it hovers, the page gets `pointermove` with `buttons` 2 and `pressure` 0.
- **The right answer.** The mark ends where the tip left the paper, at x = 318, as it does without
  the side button. Neither hovering nor the right button paints at any other time.
- **What it did.** The line goes on to x = 915. Undo removes it only along with the real stroke.
- A mouse does the same if the right button is pressed in a stroke, and the left is let go first.

### For the owner to decide

README.md names or allows most of these. Each was seen, and could cost a painter something.

1. **A save that fails is easy to miss.** With writes failing, the warning goes after five seconds,
   and later strokes bring no other. Nothing is tried again until the next change, so a reload eight
   seconds after writes worked again lost both strokes. Should the warning stay until a save works?
2. **A reload in a stroke, or just as it ends, loses that stroke,** in six tries of six. Should the
   page ask before it's left with unsaved work?
3. **A second window that's opened beside a wet sheet can't save,** though nobody has painted since.
   Its first stroke brings "Another tab has changed your painting".
4. **Only watching a storm loses Redo.** Make two strokes, Undo, Watch a storm, and Take the brush.
   Redo no longer brings the second stroke back.
5. **A double click on a storm marks the painting under it.** The first press brings that back, and
   the second leaves a dot, which has to be undone.
6. **`s` in a stroke adds ink to the paper, and can change "Ink left".** After 400 pixels of a
   Cloud, the mark grew by 13 pixels and 78% became 77%, or 100% with "Load it again" on. That's
   what lifting does. Is it within "Stirring never puts ink on the paper"?
7. **A fine Line from a flat brush runs out.** Drawn along its edge by mouse, at a Weight of 0 and
   0.1 pixels a millisecond, it ends after 1,135 pixels. Help offers that way to a fine line, and
   README.md says that one doesn't run out. A round brush, or a flat one under a pen at 0.1, goes
   the full 1,300.

### What else was tried, with nothing found

- In Chromium: the keys after each loss of focus and inside Help; letting go off the paper; leaving
  the page and going Back; 19 sizes of window; Undo and Redo, to the pixel; three tall storms and a
  new sheet over a wide painting, then Undo and a reload; and 300 random steps, with a reload after
  each 25 that gave the same picture. Hard scribbling at Size 120 kept to 55 frames a second.
- Rain at sizes up to 120, speeds from 0.02 to 25 pixels a millisecond, and with Weight raised
  partway. It kept 99% within 600 pixels, and none went past 800.
- 600 stirs of random loads, in both shapes and any turn. The totals were exact, no two hairs
  differed by more than 16 units, each hair was in one clump, and no clump was all dry.
- The test "an older tab warns…", which once failed, passed three times. Its cause is still unknown.

### Slips that the proofs don't catch

In a scratch copy, all 114 claims were still proved with these five made at once. The tests weren't
run on them. README.md now says where each of those proofs stops.

- `Session.act` gives the studio the default hold, and not the painter's.
- `Session.next_storm` calls a storm over a painting a painting.
- `Brush.fall` doesn't judge the clumps.
- `Brush.wipe` leaves all the dry hairs in one clump.
- The paper is all bumps.

## 2027-01-09, at aff80ce

A second look at the same code, where the first didn't go. One bug was found, and it takes a fault
in the browser to show it. The pen's bug above is still there.

### The bug: if a write never ends, saving stops with no warning

- **Input.** Paint a Line and let it be saved. Then have the browser leave its next write unfinished,
  as a stalled disk might, by running this in the console. Paint three more Lines, 20 seconds apart,
  wait another 20 seconds, and reload.

      const put = IDBObjectStore.prototype.put
      IDBObjectStore.prototype.put = function (...all) {
        const request = put.apply(this, all), hold = () => { this.count().onsuccess = hold }
        hold()
        return request
      }

- **The right answer.** "This browser can't keep your painting. Use Save to download it." README.md
  says that there's a warning each time that saving stops working, and a save whose read never ends
  does bring that one.
- **What it did.** It gave no warning in over a minute, and after the reload all three Lines were
  gone. The stall was made by hand, and none was seen to happen by itself.

### For the owner to decide

Each was seen. The first four can lose work, and README.md allows them.

1. **New sheet on a storm replaces the painting that's hidden under it.** Paint, Watch a storm, and
   press New sheet to clear the storm. Nothing asks or warns, and after a reload the painting is
   gone. Pressing Save first doesn't help, since that downloads the storm.
2. **An out-of-date tab's only warning covers controls.** In a window of 1366 by 768 it hides Shape,
   Turn and Weight, so a painter will dismiss it. Nothing then shows that the tab isn't saving, and
   a reload lost two more strokes. Should a sign stay in sight?
3. **A damaged painting goes without a word.** With one byte cut from the kept file, the page opened
   on a bare sheet with no message, and the first stroke replaced the file.
4. **With no locks, as on plain http, two tabs that save at once both seem to succeed.** With the
   locks removed and storage held up for two seconds, one tab's stroke was lost, and neither warned.
5. **A slow start looks like a bare sheet, and takes strokes.** With the read held up for three
   seconds, a drag showed nothing, and then landed on the kept painting.
6. **The least tremor in a pen stops a Line's blot from running.** Held at a pressure of 0.6 for
   three seconds, a still pen made a blot 60 pixels wide. One that circled by a tenth of a pixel
   made one of 20. The pen was emulated, so this is worth trying with a real one.
7. **Under a tall sheet, the strip is at two thirds of the paper's scale.** It fits 1,440 pixels in
   the width where the paper has 960, so the next stroke looks thinner and shorter than it will be.
8. **A stroke that begins off the paper leaves nothing,** though the storm's own strokes sweep in
   from there.

### What else was tried, with nothing found

- Input: Help opened in a stroke; painting with the page's text selected; Caps Lock, Ctrl+S and the
  browser's zoom keys; pinch zoom and dense screens; reports up to 150 milliseconds late; and a
  processor six times slower, which gave a Line of the same size.
- Keeping: clearing the site's data under an open tab, and Save, whose PNG matched to the pixel.
  After 750 strokes, memory and storage had stopped growing, and a reload gave the same picture.
- The proved rules, in Chromium, for 120 random loads: a new hold or a stir never changed "Ink
  left", and a stir never marked the paper. Undo put back the picture and the close-up exactly.
- In scratch tests: taps at sizes from 3 to 120; a spent brush in short strokes; fine Lines, stirred
  or not; and the strip against the real stroke, whose ends were within about a tenth of each other.
- Two rough edges: at a quarter of the processor's speed, holding Ctrl+Z for a second froze the page
  for two. With text at 150% in a window of 1280 by 720, a storm's caption overlaps the paper.
