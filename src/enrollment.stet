// Brings the catalog's list of mirrors into line with the operator's, before any request is served.
import server/rules
import ./mirrors { Mirror }
import ./setup { Setup }
import ./state { database, State }

const files_per_change = 5_000

// Gives each mirror the name that the catalog has for it. A catalog from an earlier release may
// have several, and then it's the one on the list, which has the counts and checks, or else the
// first.
pub fn recognize(chosen: Setup) -> Setup {
  state = database.state()
  ever_listed = state.first_listed.all().to_list().sorted_by(((_, at)) => at)
  names = state.patrol.mirrors.all().keys() + ever_listed.map(((name, _)) => copy name)
  Setup { ..chosen, mirrors: chosen.mirrors.map(mirror => mirror.known_among(names)) }
}

// A mirror is added last, so if this is cut short, the next start does it all again.
pub fn enroll(mirrors: [Mirror]) {
  for mirror in mirrors { mark_once(mirror) }

  // This has to come before the list changes, since it's those mirrors that they were written to.
  give_up_last_uploads()

  names = mirrors.map(mirror => mirror.name)
  known = database.state().patrol.mirrors.all().keys()
  for name in known.filter(name => not names.has(name)) {
    database.change(rules.no_caller(), (state, _) => state.patrol.remove_mirror(name))
  }

  for name in names.filter(name => not known.has(name)) {
    queue_every_file(name)
    database.change(rules.no_caller(), (state, _) => state.patrol.add_mirror(name))
  }
}

// The catalog may be a backup, so an upload that it shows arriving may have been acknowledged
// since.
fn give_up_last_uploads() {
  claim before State.give_up(state, id, leftover) {
    leftover is :draft or state.loose.row(id) is not some(:arriving)
  }

  loose_ids = database.state().loose.all().keys()
  for batch in loose_ids.chunks(files_per_change) {
    database.change(rules.no_caller(), (state, tx) => {
      tx.allow_when_full()
      for id in batch {
        state.give_up(
          id,
          if state.loose.get(id) is some(:discarded) { :deleted_file } else { :draft },
        )
      }
    })
  }
}

// Has sweeps fill that mirror ahead of their other work.
pub fn queue_every_file(mirror: Str) {
  files = database.state().files.all().keys()
  for batch in files.chunks(files_per_change) {
    database.change(rules.no_caller(), (state, _) => {
      // While the server runs, some may have been deleted since they were listed.
      state.patrol.queue_in(mirror, batch.filter(file => state.files.has(file)))
    })
  }
}

// A mirror that can't be marked is away until it's adopted. If a later start tried again, it could
// mark the empty folder that the failed disk had left.
fn mark_once(mirror: Mirror) {
  if database.state().first_listed.has(mirror.name) { return }
  mirror.mark() catch e {
    Log.line("can't mark {mirror.name}, so it has to be adopted: {e}")
  }

  database.change(rules.no_caller(), (state, tx) => state.first_listed.put(mirror.name, tx.now))
}
