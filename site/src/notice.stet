// The warning that the painting isn't being kept. It can't be dismissed, and goes when it's untrue.
import ./backlog { Warning }
import ./keeping

table words_for(trouble: Warning) -> Str {
  :cant_keep => "This browser can't keep your painting. Use Save to download it."
  :outdated  => "Another tab has changed your painting. Use Save to download this one, or reload to see that one."
}

// A screen reader announces a change to a region that's already there, so that's always drawn.
pub view Notice() {
  <div class="notice" aria-live="assertive" aria-atomic="true" data-longest={words_for(:outdated)}>
    if keeping.warning is some(trouble) { <p>{words_for(trouble)}</p> }
  </div>
}
