// Brings the catalog's list of mirrors into line with the operator's, before any request is served.
import server/rules
import ./state { database }

const files_per_change = 5_000

// A mirror is added last, so if this is cut short, the next start does it all again.
pub fn enroll(names: [Text]) {
  known = database.state().patrol.mirrors.all().keys()
  for name in known.filter(name => not names.has(name)) {
    database.change(rules.no_caller(), (state, _) => state.patrol.remove_mirror(name))
  }

  for name in names.filter(name => not known.has(name)) {
    files = database.state().files.all().keys()
    for batch in files.chunks(files_per_change) {
      database.change(rules.no_caller(), (state, _) => state.patrol.queue_in(name, batch))
    }

    database.change(rules.no_caller(), (state, _) => state.patrol.add_mirror(name))
  }
}
