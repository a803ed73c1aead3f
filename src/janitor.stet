// Removes the copies of files that were deleted, or whose upload didn't finish. It only touches
// ids that the catalog lists as left over, so it never removes anything else that's in a mirror.
import error
import io
import tasks
import uuid { Uuid }
import server/rules
import server/slots
import ./mirrors { Away, Mirror }
import ./patience { Hung }
import ./setup
import ./state { database, State }

const work_added = tasks.Notify.new()
const retry_after = 1m
const removals_per_change = 1_000

pub fn wake() { work_added.wake_all() }

// Runs `f` while nothing else writes or removes that file's copies. Returns none, without running
// it, if they're still in use after `wait`.
pub fn with_copies_held<R, E>(file: Uuid, wait: Duration, f: fn() -> R fails E) -> R? fails E {
  slots.run_when_free("copies of {file}", () => 1, wait, f: f)
}

// Each mirror has a task of its own, so that one that's failing, away or hung holds up no other.
pub fn run() {
  mirrors = setup.current().mirrors
  _ = tasks.all(
    () => repeat(give_up_failed_uploads),
    () => tasks.each_index(mirrors.size, at => repeat(() => clear_all(mirrors[at]))),
  )
}

// `round` returns false if a mirror failed. More work is then no reason to try it again sooner.
fn repeat(round: fn() -> Bool fails error.Error) {
  while tasks.may_wait() {
    work_added.watch(watch => {
      _ = if round() { watch.wait(retry_after) } else { tasks.sleep(retry_after) }
    })
  }
}

// An upload holds its copies until it ends, so one that's still loose and not held has failed. It
// was this run's, since enrollment has dealt with any that the catalog came with.
fn give_up_failed_uploads() -> Bool {
  loose_ids = database.state().loose.all().keys()
  for id in loose_ids {
    _ = with_copies_held(id, 0s, () => {
      database.change(rules.no_caller(), (state, tx) => {
        tx.allow_when_full()
        state.give_up(id, :everything)
      })

      wake()
    })
  }

  true
}

// Returns false if the mirror failed, hung or is away.
fn clear_all(mirror: Mirror) -> Bool {
  var failure: io.Error? = none
  ids = database.state().leftovers.all().under(mirror.name).keys().map(key => key.1)
  for batch in ids.chunks(removals_per_change) {
    clear(mirror, batch) catch e {
      match e {
        io.Error(cause) => failure = cause
        Away(_) | Hung(_) => return false
        error.Error(other) => fail other
      }
    }
  }

  if failure is some(e) { Log.line("can't remove a copy yet: {e}") }
  failure is none
}

// If one of them can't be removed, it goes on with the rest before it fails.
fn clear(mirror: Mirror, ids: [Uuid]) {
  // It only removes what the catalog has given up.
  claim before Mirror.remove(from, file, what) {
    last State.leftover(_, name, id) returned some(due)
      and name == from.name
      and id == file
      and due == what
  }

  // The catalog only forgets a leftover once it has left that mirror.
  claim before forget(from, forgotten) {
    last Mirror.confirm_removals(confirmed) returned _
      and confirmed.name == from.name
      and every id in forgotten {
        any Mirror.remove(cleared, file, _) returned _ { cleared.name == from.name and file == id }
      }
  }

  var removed = List<Uuid>(), failure: io.Error? = none
  for id in ids {
    if not tasks.yield_now() { break }
    if is_in_use(id) { continue }
    leftover = database.state().leftover(mirror.name, id) else panic("only this task forgets one")
    mirror.remove(id, leftover) catch io.Error(e) {
      failure = e
      continue
    }

    removed.push(id)
  }

  if not removed.is_empty() {
    mirror.confirm_removals()
    forget(mirror, removed)
  }

  if failure is some(e) { fail e }
}

// A sweep may still be repairing a file that was just deleted, but none will begin on it again. So
// the hold needn't be kept for the removal, where it would make one mirror wait for another.
fn is_in_use(id: Uuid) -> Bool {
  with_copies_held(id, 0s, () => {}) is none
}

fn forget(mirror: Mirror, removed: [Uuid]) {
  database.change(rules.no_caller(), (state, tx) => {
    tx.allow_when_full()
    for id in removed { state.leftovers.remove((mirror.name, id)) }
  })
}
