// Keeps a forest in the browser, from one visit to the next. It doesn't use a storage.slot, which
// would give every tab the same forest.
import widgets/toasts
import ./life/snapshot { Snapshot }

pub const forest_key = "forest"
const turn_key = "forest-turn"

// When this tab last took over. Only the tab with the latest turn has its forest kept.
var turn = 0

var has_warned = false

pub type Kept = nothing | unreadable | found(Snapshot)

pub fn look() -> Kept {
  text = Storage.get(:local, forest_key) else return :nothing
  :found(snapshot.read(text) else return :unreadable)
}

fn latest_turn() -> Int {
  Size.of(Storage.get(:local, turn_key)?.to_int() else 0) else 0
}

// From now on it's this tab's forest that's kept, even if the clock has been set back.
pub fn take_over() { @turn = max(Clock.now().ms(), latest_turn() + 1) }

// A browser has no lock on its storage. So the turn is written each time, and if an earlier tab's
// write ever crosses this one, the next puts it right.
pub fn keep(latest: Snapshot) {
  if @turn < latest_turn() { return }
  is_kept =
    Storage.set(:local, turn_key, "{@turn}") and Storage.set(:local, forest_key, latest.write())
  if is_kept or @has_warned { return }
  @has_warned = true
  warn("This browser can't keep the forest, so a reload will lose what happens from now on.")
}

// It stays until it's dismissed, since it's said only once.
pub fn warn(text: Str) { toasts.show(text, kind: :warning, duration: 0s) }
