// Keeps the painting in the browser, so that it's still there after a reload.
import widgets/toasts
import ./picture { Picture }

const key = "painting"

// This is false if the browser couldn't say what it has, since saving might then replace a
// painting.
var may_save = true

// Whether the last save worked. A run of failures gets one warning.
var was_saved = true

type Reading = found(List<u8>) | missing | failed

pub fn load() -> Picture? {
  match await race(() => await read_kept(), () => await give_up()) {
    :found(bytes) => Picture.from_bytes(bytes)
    :missing => none
    :failed => {
      @may_save = false
      toasts.show(
        "This browser couldn't read what it has kept. If you had a painting, reload to try again.",
        kind: :warning,
        duration: 0s,
      )

      none
    }
  }
}

fn read_kept() -> Reading {
  match await Storage.get_file(key) {
    :found(file) => :found(await Files.read_bytes(file) else return :failed)
    :missing => :missing
    :failed(_) => :failed
  }
}

// A read may never end, and nobody can paint until it has.
fn give_up() -> Reading {
  await sleep(10s)
  :failed
}

// The page may close at any moment, so this starts at once. The browser keeps its writes in order.
pub action save(picture: Picture) {
  restart if running

  file = Files.from_bytes(key, "application/octet-stream", picture.to_bytes())
  is_saved = @may_save and await Storage.set_file(key, file)
  if @was_saved and not is_saved {
    toasts.show("This browser can't keep your painting. Use Save to download it.", kind: :warning)
  }

  @was_saved = is_saved
}
