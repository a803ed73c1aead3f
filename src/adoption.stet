// The service can't tell a replacement disk from an unmounted one, so the operator vouches for it.
import error
import json { Json }
import server/http { Staff }
import server/verbs { Verbs }
import ./enrollment
import ./locks
import ./mirrors { Mirror }
import ./patience { Hung }
import ./routes
import ./setup

pub fn add_routes(edit router: http.Router<Text>) {
  // This queues every file of the store, in batches, so no limit on a request would fit them all.
  routes.without_time_limit(edit router, add: group => group.write("POST /mirrors/adopt", adopt))
}

data Adoption is Json { name: Text }

fn adopt(_: Staff<Text>, wanted: Adoption) {
  mirror =
    error.found(copy setup.current().mirrors.first_where(listed => listed.is_at(wanted.name)))
  locks.with_patrol_held(() => {
    vouch_for(mirror) catch Hung(_) { fail error.unavailable("the mirror isn't answering") }
  }) else fail error.unavailable("the adoption was interrupted")
}

fn vouch_for(mirror: Mirror) {
  if mirror.has_marker() {
    fail error.conflict("That mirror has its marker.", code: "has_marker")
  }

  // The marker comes last, so that an adoption that's cut short can be asked for again.
  enrollment.queue_every_file(mirror.name)
  mirror.make_linked_folder()
  mirror.mark()
}
