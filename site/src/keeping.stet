// Keeps the painting in the browser, so that it's still there after a reload. Every tab shares it.
import browser
import widgets/toasts
import ./backlog { Backlog, Outcome }
import ./picture { Picture }

const key = "painting"
const patience = 10s
const retry_gap = 5s

// Each save gives its file a new name, so one that's been seen needn't be read again. Older builds
// of the page name them all `key`, and only their bytes tell those apart.
data Kept { name: Text, bytes: List<u8> }

type Reading = found(Frozen<Kept>) | missing | failed

// What the browser had when this tab last read or saved the painting.
var last_seen = Reading.failed

var backlog = Backlog()
pub live warning = @backlog.warning

pub fn load() -> Picture? {
  @last_seen = await read_kept()
  match @last_seen {
    :found(kept) => Picture.from_bytes(kept.bytes)
    :missing => none
    :failed => {
      toasts.show(
        "This browser couldn't read what it has kept. If you had a painting, reload to try again.",
        kind: :warning,
        duration: 0s,
      )

      none
    }
  }
}

// A read may never end, and nobody can paint or save until it has.
fn read_kept() -> Reading { await race(() => await read_file(), () => await give_up()) }

fn read_file() -> Reading {
  match await Storage.get_file(key) {
    :found(file) => {
      name = Files.name(file)
      if @last_seen is :found(seen) and seen.name == name and name != key { return @last_seen }
      bytes = await Files.read_bytes(file) else return :failed
      :found(Frozen.of(Kept { name, bytes }))
    }
    :missing => :missing
    :failed(_) => :failed
  }
}

fn give_up() -> Reading {
  await sleep(patience)
  :failed
}

// The page may close at any moment, so this starts at once.
pub fn save(picture: Picture) {
  @backlog.add(picture)
  warn_if_late(@backlog.changes)
  catch_up()
}

// The save itself is left to go on. A write can't be called back, so the tab has to hold the lock
// until that ends, and then note it as its own.
action warn_if_late(change: Int) {
  overlap if running

  await sleep(patience)
  report(change, :late)
}

// Tries to save the latest picture, and then any that has come meanwhile.
pub action catch_up() {
  skip if running

  while @backlog.next() is some(picture) {
    change = copy @backlog.changes
    await save_alone(change, picture)
    if change == @backlog.changes { return }
  }
}

// A hidden tab waits, since its save would put the tab that's in use out of date.
task try_again {
  run while @backlog.next() is not none

  loop {
    await sleep(retry_gap)
    await until not catch_up.running
    if Window.is_visible() { catch_up() }
  }
}

// The lock stops another tab from saving between this one's read and its write. A browser has no
// locks for a page that's served by plain http.
fn save_alone(change: Int, picture: Picture) {
  seen = copy @last_seen
  if not window.is_secure_context { return report(change, await replace_kept(seen, picture)) }

  options = LockOptions(signal: AbortSignal.timeout(patience.ms()))
  _ = await navigator.locks.request(
    key,
    options,
    _ => report(change, await replace_kept(seen, picture)),
  ) catch _ {
    report(change, :refused)
  }
}

fn report(change: Int, outcome: Outcome) { @backlog.record(change, outcome) }

fn replace_kept(seen: Reading, picture: Picture) -> Outcome {
  // It writes only if it has just found nothing, or the very save that this tab last saw.
  claim before Storage.set_file(_, _) {
    last read_kept() returned current and (current is :missing or current == seen)
  }

  // A tab that couldn't read the painting at the start never writes, however often it tries.
  claim if seen is :failed { Storage.set_file never called }

  if seen is :failed { return :refused }
  bytes = picture.to_bytes()

  // Saving the same picture again would put other tabs out of date for nothing.
  if seen is :found(kept) and kept.bytes == bytes { return :saved }

  current = await read_kept()
  if current is :failed { return :refused }
  if current is :found(_) and current != seen { return :outdated }

  name = "{Clock.now()} {Random.below(1_000_000)}"
  if not await Storage.set_file(key, Files.from_bytes(name, "application/octet-stream", bytes)) {
    return :refused
  }

  @last_seen = :found(Frozen.of(Kept { name, bytes }))
  :saved
}
