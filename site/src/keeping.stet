// Keeps the painting in the browser, so that it's still there after a reload.
import widgets/toasts
import ./picture { Picture }

const key = "painting"

// This is false if the browser couldn't say what it has, since saving might then replace a
// painting.
var may_save = true

// Whether the last save worked. A run of failures gets one warning.
var was_saved = true

pub fn load() -> Picture? {
  bytes = match await Storage.get_file(key) {
    :found(file) => await Files.read_bytes(file)
    :missing => return none
    :failed(_) => none
  }

  @may_save = bytes is not none
  Picture.from_bytes(try bytes)
}

// The page may close at any moment, so this starts at once. The browser keeps its writes in order.
pub action save(picture: Picture) {
  restart if running

  file = Files.from_bytes(key, "application/octet-stream", picture.to_bytes())
  is_saved = @may_save and await Storage.set_file(key, file)
  if @was_saved and not is_saved {
    toasts.show("This browser can't keep your painting. Use Save to download it.", kind: :warning)
  }

  @was_saved = is_saved
}
