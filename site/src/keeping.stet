// Keeps a forest in the browser, from one visit to the next. It doesn't use a storage.slot, which
// would give every tab the same forest.
import ./life/snapshot { Snapshot }

pub const forest_key = "forest"
const turn_key = "forest-turn"
const tie_breaks = 1000

// When this tab last took over. Only the tab with the latest turn has its forest kept.
var turn = 0

// What came of the latest try at keeping this tab's forest.
pub type Standing = kept | passed_over | refused

pub var standing = Standing.kept

pub type Kept = nothing | unreadable | found(Snapshot)

pub fn look() -> Kept {
  text = Storage.get(:local, forest_key) else return :nothing
  :found(snapshot.read(text) else return :unreadable)
}

fn latest_turn() -> Int {
  Size.of(Storage.get(:local, turn_key)?.to_int() else 0) else 0
}

// From now on it's this tab's forest that's kept, even if the clock has been set back. The turn's
// last digits are left to chance, or two tabs that took over at once would both seem to be kept.
pub fn take_over() {
  @turn = max(Clock.now().ms() * tie_breaks, latest_turn() + 1) + Random.below(tie_breaks)
}

pub fn keep(latest: Snapshot) { @standing = store(latest) }

// A browser has no lock on its storage. So the turn is written each time, and if an earlier tab's
// write ever crosses this one, the next puts it right.
fn store(latest: Snapshot) -> Standing {
  if @turn < latest_turn() { return :passed_over }
  is_kept =
    Storage.set(:local, turn_key, "{@turn}") and Storage.set(:local, forest_key, latest.write())
  if is_kept { :kept } else { :refused }
}
