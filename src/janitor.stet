// Removes the copies and records of files that were deleted, or whose upload didn't finish. It only
// touches ids that the catalog lists as left over, so it never removes anything else that's in a
// mirror.
import error
import io
import tasks
import uuid { Uuid }
import server/rules
import ./locks
import ./mirrors { Away, Leftover, Mirror }
import ./patience { Hung }
import ./setup
import ./state { database, State }

const work_added = tasks.Notify.new()
const retry_after = 1m
const look_again_after = 10s
const removals_per_change = 1_000

pub fn wake() { work_added.wake_all() }

// Each mirror has a task of its own, so that one that's failing, away or hung holds up no other.
pub fn run() {
  mirrors = setup.current().mirrors
  _ = tasks.all(
    () => repeat(give_up_failed_uploads),
    () => tasks.each_index(mirrors.size, at => repeat(() => clear_all(mirrors[at]))),
  )
}

type RoundEnd = done | mirror_away | mirror_failed(Text)

fn repeat(round: fn() -> RoundEnd fails error.Error) {
  while tasks.may_wait() {
    // While a mirror is away or failing, more work is no reason to try it all again sooner.
    work_added.watch(watch => match round() {
      :done => _ = watch.wait(retry_after)
      :mirror_away => _ = tasks.sleep(look_again_after)
      :mirror_failed(why) => {
        Log.line("can't remove a copy yet: {why}")
        _ = tasks.sleep(retry_after)
      }
    })
  }
}

// An upload holds its copies until it ends, so one that's still loose and not held has failed. It
// was this run's, since enrollment has dealt with any that the catalog came with.
fn give_up_failed_uploads() -> RoundEnd {
  loose_ids = database.state().loose.all().keys()
  for id in loose_ids {
    _ = locks.with_copies_held(id, 0s, () => {
      database.change(rules.no_caller(), (state, tx) => {
        tx.allow_when_full()
        state.give_up(id, :failed_upload)
      })

      wake()
    })
  }

  :done
}

fn clear_all(mirror: Mirror) -> RoundEnd {
  ids = database.state().leftovers.all().under(mirror.name).keys().map(key => key.1)

  // One at a time, the files of a full account would take over a minute.
  ends = tasks.map_index(ids.size.ceil_div(removals_per_change), max_tasks: 8, number => {
    clear(mirror, ids[number * removals_per_change..].first_items(removals_per_change)) catch e {
      return match e {
        Away(_) => RoundEnd.mirror_away
        Hung(_) => :mirror_failed("{mirror.name} isn't answering")
        io.Error(cause) => :mirror_failed("{cause}")
        error.Error(other) => fail other
      }
    }

    RoundEnd.done
  })

  ends.first_where(end => end is not :done) else :done
}

// If one of them can't be removed, it goes on with the rest before it fails.
fn clear(mirror: Mirror, ids: [Uuid]) {
  // It only removes what the catalog has given up.
  claim before Mirror.remove(from, file, what) {
    last State.leftover(_, name, id) returned some(due)
      and name == from.name
      and id == file
      and due == what
  }

  // The catalog only forgets a leftover once it has left that mirror.
  claim before forget(from, forgotten) {
    last Mirror.confirm_removals(confirmed, synced) returned _
      and synced == forgotten
      and confirmed.name == from.name
      and every removal in forgotten {
        any Mirror.remove(cleared, file, what) returned _ {
          cleared.name == from.name and (file, what) == removal
        }
      }
  }

  var removed = List<(Uuid, Leftover)>(), failure: io.Error? = none
  for id in ids {
    if not tasks.yield_now() { break }
    if is_in_use(id) { continue }
    leftover = database.state().leftover(mirror.name, id) else panic("only this task forgets one")
    mirror.remove(id, leftover) catch io.Error(e) {
      failure = e
      continue
    }

    removed.push((id, leftover))
  }

  if not removed.is_empty() {
    mirror.confirm_removals(removed)
    forget(mirror, removed)
  }

  if failure is some(e) { fail e }
}

// A sweep may still be repairing a file that was just deleted, but none will begin on it again. So
// the hold needn't be kept for the removal, where it would make one mirror wait for another.
fn is_in_use(id: Uuid) -> Bool {
  locks.with_copies_held(id, 0s, () => {}) is none
}

fn forget(mirror: Mirror, removed: [(Uuid, Leftover)]) {
  database.change(rules.no_caller(), (state, tx) => {
    tx.allow_when_full()
    for (id, leftover) in removed {
      // While its draft was being removed, a file may have been recovered and then deleted.
      if state.leftovers.get((mirror.name, id)) == leftover {
        state.leftovers.remove((mirror.name, id))
      }
    }
  })
}
