// Keeps a forest in the browser, from one visit to the next.
import widgets/toasts
import ./life/snapshot { Snapshot }

pub const forest_key = "forest"

var has_warned = false

pub type Kept = nothing | unreadable | found(Snapshot)

pub fn look() -> Kept {
  text = Storage.get(:local, forest_key) else return :nothing
  :found(snapshot.read(text) else return :unreadable)
}

pub fn keep(latest: Snapshot) {
  if Storage.set(:local, forest_key, latest.write()) or @has_warned { return }
  @has_warned = true
  warn("This browser can't keep the forest, so a reload will lose what happens from now on.")
}

// It stays until it's dismissed, since it's said only once.
pub fn warn(text: Str) { toasts.show(text, kind: :warning, duration: 0s) }
