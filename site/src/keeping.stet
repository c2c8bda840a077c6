// Keeps the forests in the browser, from one visit to the next, and tells the viewer when they
// aren't being kept. It doesn't use a storage.slot, which would give every tab the same forest.
import widgets/toasts
import ./life/snapshot { Snapshot }

pub const forest_key = "forest"
const turn_key = "forest-turn"
const tie_breaks = 1000

// A reload may lose five seconds of watching, and this leaves room for a late timer.
const interval = 3s

// ## What the last visit left

type Stored = nothing | unreadable | found(Snapshot)

var stored_at_opening = read_stored()

fn read_stored() -> Stored {
  text = Storage.get(:local, forest_key) else return :nothing
  :found(snapshot.read(text) else return :unreadable)
}

pub live last_visit: Snapshot? = if @stored_at_opening is :found(found) { found } else { none }

// ## Keeping this visit

// What came of the latest try at keeping this tab's forests. It's `displaced` if another tab has
// taken over, and `refused` if the browser won't store them.
type Standing = kept | displaced | refused

// Keeps whatever `latest` gives, every few seconds and whenever it's asked to.
pub helper keeper(latest: fn() -> Snapshot) {
  // When this tab last took over. Only the tab with the latest turn is kept.
  var turn = 0
  var standing = Standing.kept

  pub fn keep() { @standing = store(@turn, latest()) }

  // From now on it's this tab that's kept, and no other.
  pub fn take_over() {
    @turn = next_turn()
    keep()
  }

  task keep_while_open {
    if @stored_at_opening is :unreadable {
      text = "The kept forest couldn't be read, so this one starts again on Night 3."
      toasts.show(text, kind: :warning, duration: 0s)
    }

    take_over()
    loop {
      await sleep(interval)
      keep()
    }
  }

  // A notice goes when it's dismissed, or when this starts again because it's no longer true.
  task say_if_not_kept {
    restart on @standing

    match @standing {
      :kept => {}
      :displaced => {
        text = "This forest isn't being kept. Another tab took over."
        while await toasts.show_with_button(text, "Keep this one", kind: :warning, duration: 0s) {
          take_over()
        }
      }
      :refused => await warn_until_stopped(
        "This browser can't keep the forest, so a reload will lose what happens from now on."
      )
    }
  }
}

// Shows a warning that goes when the task that's waiting for it is stopped. The toasts only do that
// for one that has a button, so this has a blank one, which style.css hides.
fn warn_until_stopped(text: Str) {
  _ = await toasts.show_with_button(text, "", kind: :warning, duration: 0s)
}

// ## Taking turns with other tabs

fn latest_turn() -> Int {
  Size.of(Storage.get(:local, turn_key)?.to_int() else 0) else 0
}

// It's later than any other tab's, even if the clock has been set back. Its last digits are left to
// chance, or two tabs that took over at once would both seem to be kept.
fn next_turn() -> Int {
  max(Clock.now().ms() * tie_breaks, latest_turn() + 1) + Random.below(tie_breaks)
}

// A browser has no lock on its storage. So the turn is written each time, and if an earlier tab's
// write ever crosses this one, the next puts it right.
fn store(turn: Int, latest: Snapshot) -> Standing {
  if turn < latest_turn() { return :displaced }
  is_stored =
    Storage.set(:local, turn_key, "{turn}") and Storage.set(:local, forest_key, latest.write())
  if is_stored { :kept } else { :refused }
}
