// The warning that the painting isn't being kept. It can't be dismissed, and goes when it's untrue.
import ./keeping

const refused_words = "This browser can't keep your painting. Use Save to download it."

const outdated_words =
  "Another tab has changed your painting. Use Save to download this one, or reload to see that one."

// A screen reader announces a change to a region that's already there, so that's always drawn.
pub view Notice() {
  <div class="notice" aria-live="assertive" aria-atomic="true" data-longest={outdated_words}>
    match keeping.outcome {
      :saved => {}
      :refused => <p>{refused_words}</p>
      :outdated => <p>{outdated_words}</p>
    }
  </div>
}
