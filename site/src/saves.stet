// Keeps the progress in the browser, and makes good a save that has failed.
import json
import storage
import ./rules/clefts { Cleft }
import ./rules/progress { Attempt, Backlog, Progress }

const key = "progress"

// `on.outside_change` runs when `progress` may have taken in another tab's save.
pub helper saved_progress(on.outside_change) {
  live slot = storage.slot(key, Progress(), on.outside_change: on.outside_change())

  // After a failed save the slot no longer hears other tabs, and once one of them has saved, its
  // `change` always fails. So until a save works, this helper listens and merges for itself.
  var since_failure: Backlog? = none

  // Nothing needs to read this. Declaring it is what starts the listening.
  live listener = storage.watch(key, on.outside_change: if @slot.has_failed { read_again() })

  // While saves work, there's nothing to merge into what's stored.
  live backlog = @since_failure else Backlog { stored: @slot.value }

  // All that's saved, along with all that this tab couldn't save.
  pub live progress = @backlog.merged()
  pub live has_unsaved = @since_failure is not none

  // The attempts that would be gone if `fresh` were begun in place of the one that's shown.
  pub fn lost_by(fresh: Cleft, shown: Attempt) -> List<Attempt> { @backlog.lost_by(fresh, shown) }

  // Changes `progress`, and saves all of it if there's room.
  pub fn change(make_change: pure fn(edit Progress)) {
    if @since_failure is some(failed) {
      var merged = Backlog { ..failed, stored: read_storage() }.merged()
      make_change(edit merged)
      @slot.set(merged)
    } else {
      @slot.change(make_change)
    }

    @since_failure = none
    if @slot.has_failed {
      stored = read_storage()
      @since_failure = Backlog { base: stored, unsaved: @slot.value, stored }
    }
  }

  // Takes in any save that this tab has missed, as a frozen one does.
  pub fn read_again() {
    @slot.read_again()
    if edit @since_failure is some(failed) { failed.stored = read_storage() }
    on.outside_change()
  }
}

// What the browser really has. After a failure, the slot has what this tab wanted instead.
fn read_storage() -> Progress {
  text = Storage.get(:local, key) else return Progress()
  json.try_decode<Progress>(text) else Progress()
}
