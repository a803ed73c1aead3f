// Anyone can join under a lost account's name, so the operator vouches for who gets its files.
import error
import json { Json }
import server/http { Staff }
import server/verbs { Verbs }
import ./access
import ./locks
import ./routes
import ./state { database }

pub fn add_routes(edit router: http.Router<Text>) {
  // This moves any number of files, in batches, so no limit on a request would fit them all.
  routes.without_time_limit(edit router, add: group => group.write("POST /recovery/assign", assign))
}

data Assignment is Json { owner: Text, to: Text }

fn assign(operator: Staff<Text>, wanted: Assignment) {
  locks.with_unclaimed_held(() => assign_all(operator, wanted))
    else fail error.unavailable("the assignment was interrupted")
}

fn assign_all(operator: Staff<Text>, wanted: Assignment) {
  if database.state().unclaimed.count_under(wanted.owner) == 0 { fail error.not_found() }

  // `by_name` would never find a name with an @, since this service confirms no addresses.
  member = error.found(database.members().any_by_name(wanted.to))
  if access.is_operator(member.role) {
    fail error.conflict("An operator can't be given files.", code: "is_operator")
  }

  while database.state().unclaimed.count_under(wanted.owner) > 0 {
    database.change(operator, (state, tx) => {
      _ = error.found(tx.members.get(member.id))  // They may have closed their account since.
      state.assign_some(wanted.owner, member.id)
    })
  }
}
