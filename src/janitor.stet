// Removes the copies of files that were deleted, or whose upload didn't finish. It only touches
// ids that the catalog lists as loose, so it never removes anything else that's in a mirror.
import io
import tasks
import uuid { Uuid }
import server/rules
import server/slots
import ./mirrors { Away, Mirror }
import ./setup
import ./state { database }

const work_added = tasks.Notify.new()
const retry_after = 1m

pub fn wake() { work_added.wake_all() }

// Runs `f` while nothing else writes or removes that file's copies. Returns none, without running
// it, if they're still in use after `wait`.
pub fn with_copies_held<R, E>(file: Uuid, wait: Duration, f: fn() -> R fails E) -> R? fails E {
  slots.run_when_free("copies of {file}", () => 1, wait, f: f)
}

pub fn run() {
  while tasks.may_wait() {
    work_added.watch(watch => {
      // While a mirror is failing, more work is no reason to try it all again sooner.
      _ = if clear_all() { watch.wait(retry_after) } else { tasks.sleep(retry_after) }
    })
  }
}

// Returns false if a mirror failed.
fn clear_all() -> Bool {
  var failure: io.Error? = none
  loose_ids = database.state().loose.all().keys()
  for id in loose_ids {
    if not tasks.yield_now() { break }
    _ = with_copies_held(id, 0s, () => clear(id)) catch io.Error(e) { failure = e }
  }

  if failure is some(e) { Log.line("can't remove a copy yet: {e}") }
  failure is none
}

// An upload holds its copies until it ends, so one that's still `arriving` here has been given up.
fn clear(id: Uuid) {
  // It only removes the copies of an id that the catalog has given up.
  claim before Mirror.remove(_, file) { file == id and give_up(id) returned true }

  if not give_up(id) { return }

  var failure: io.Error? = none
  for mirror in setup.current().mirrors {
    mirror.remove(id) catch e {
      failure = match e {
        io.Error(cause) => cause
        Away(_) => io.Error { path: "the marker of {mirror.name}", reason: :missing }
      }
    }
  }

  if failure is some(e) { fail e }
  database.change(rules.no_caller(), (state, _) => state.loose.remove(id))
}

// Returns false if the id isn't loose after all. This is saved before anything is removed, in case
// an upload's own last change had an unknown outcome.
fn give_up(id: Uuid) -> Bool {
  database.change(rules.no_caller(), (state, tx) => {
    claim result == (old state).loose.has(id)
    claim if result { state.loose.row(id) is some(:discarded) }

    tx.allow_when_full()
    state.loose.update(id, status => status = :discarded)
  })
}
