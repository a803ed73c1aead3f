// A sweep checks one copy after another, until its budget runs out or it has checked them all. It
// saves its place after each stretch, so one that's cut short is resumed like any other. One that
// names a file only checks that file's copies, and has a place of its own: see `patrol.Errand`.
import error
import json { Json }
import tasks
import uuid { Uuid }
import server/http { Staff }
import server/saved_state
import server/verbs { Verbs }
import ./access
import ./audit { Audited, record_bytes_read }
import ./blocks { block_size, FileSize }
import ./locks
import ./mirrors { Away, away_among, Copies, Mirror, NotNow, Sidecars }
import ./patience { Hung }
import ./patrol { Check, Patrol }
import ./repair { Repairs }
import ./routes
import ./scrub { Absences, Scrubbed }
import ./search { bytes_read }
import ./setup
import ./state { database, State }
import ./stretches { Stretch }

pub fn add_routes(edit router: http.Router<Text>) {
  // A large sweep hashes for hours, far past any CPU limit that a request can have. Only an
  // operator can start one, its budget bounds it, and it lets other requests run before each read.
  options = http.Options { cancel_on_disconnect: true }
  routes.without_time_limit(edit router, options, group => group.write("POST /sweeps", run))
}

data NewSweep is Json { budget_bytes: Size, file: Uuid? = none }

spec fn NewSweep.covers(self, id: Uuid) -> Bool { @file is none or @file == id }

data Place is Json { file: Uuid, mirror: Text, offset: Int }

data Summary {
  spent_bytes: Int = 0,
  record_bytes: Int = 0,  // the part of `spent_bytes` that went on records and notes
  copies_finished: Int = 0,
  repairs: Repairs = Repairs {},
  files_with_losses: Int = 0,     // in the whole store, as the report would list them
  resumes_at: Place? = none,      // none if it has checked every copy that isn't away
  mirrors_away: List<Text> = [],  // Once it has left a mirror out, it does so until it ends.
}

Summary is Json { writes_null = true }

fn run(operator: Staff<Text>, new: NewSweep) -> Summary {
  claim bytes_read() + record_bytes_read() <= new.budget_bytes
  claim if succeeds { result.spent_bytes == bytes_read() + record_bytes_read() }
  claim if succeeds { result.record_bytes == record_bytes_read() }
  claim never uses files except [
    Copies.read,
    Sidecars.read,
    Mirror.write_record,
    Mirror.is_away,
    Mirror.patch,
    Mirror.has_wrong_end,
    Mirror.set_end,
    Mirror.require_own_copy,
    saved_state.Database.change,
  ]

  // Of those, the ones that touch a copy, record or note only get the file that was named.
  claim before Copies.read(_, id, _, _) { new.covers(id) }
  claim before Sidecars.read(_, id, _, _, _) { new.covers(id) }
  claim before Mirror.write_record(_, record) { new.covers(record.file) }
  claim before Mirror.patch(_, id, _, _) { new.covers(id) }
  claim before Mirror.has_wrong_end(_, id, _) { new.covers(id) }
  claim before Mirror.set_end(_, id, _) { new.covers(id) }
  claim before Mirror.require_own_copy(_, _, id) { new.covers(id) }

  if new.file is some(file) { require_stored(database.state(), file) }
  locks.run_alone(() => sweep(operator, new.file, new.budget_bytes))
}

pub fn require_stored(state: State, file: Uuid) {
  if not state.files.has(file) { fail error.not_found() }
}

fn sweep(operator: Staff<Text>, only: Uuid?, budget: Size) -> Summary {
  claim bytes_read() + record_bytes_read() <= budget
  claim if succeeds { result.spent_bytes == bytes_read() + record_bytes_read() }
  claim if succeeds { result.record_bytes == record_bytes_read() }

  // It checks what the catalog says is next, and from the place that's saved there.
  claim before scrub_stretch(_, check, _, _) {
    last Patrol.next_check returned some(next) and next == check
  }

  if only is some(file) {
    database.change(operator, (state, _) => {
      if state.files.has(file) { state.patrol.name_file(file) }  // It may just have been deleted.
    })
  }

  var summary = Summary {}, left = budget
  due_by = database.state().patrol.turn
  while summary.resumes_at is none {
    invariant bytes_read() + record_bytes_read() == budget - left
    invariant summary.record_bytes == record_bytes_read()

    found_check = locks.with_patrol_held(() => {
      for name in away_among(setup.current().mirrors) { summary.mirrors_away.push_unique(name) }
      check = database.state().patrol.next_check(only, due_by, summary.mirrors_away, Clock.now())
        else return false

      if is_left_out(check.mirror, summary.mirrors_away) {
        database.change(operator, (state, _) => state.patrol.end_check(check, summary.mirrors_away))
        return true
      }

      // Without the hold, a repair could bring back a copy that the janitor has just removed.
      locks.with_copies_held(check.file, 1m, () => {
        scrub_stretch(operator, check, edit left, edit summary)
      }) else fail interrupted()

      true
    }) else fail interrupted()

    if not found_check { break }
  }

  summary.spent_bytes = budget - left
  summary.files_with_losses = database.state().losses.size()
  summary.mirrors_away.sort()
  summary
}

// An errand may have stopped in a mirror that has since been taken off the list.
fn is_left_out(mirror: Str, away: [Text]) -> Bool {
  away.has(mirror) or not database.state().patrol.mirrors.has(mirror)
}

fn interrupted() -> error.Error { error.unavailable("the sweep was interrupted") }

fn scrub_stretch(operator: Staff<Text>, check: Check, edit budget: Size, edit summary: Summary) {
  // It scrubs with the catalog's checksums for that file, and with all of the mirrors.
  claim before scrub.scrub(mirrors, _, scrubbing, manifest, _) {
    scrubbing == check
      and (any State.manifest_of(_, id) returned some(saved) {
        id == check.file and saved == manifest
      })
      and any setup.current returned chosen { chosen.mirrors == mirrors }
  }

  // It saves what it found, and nothing else.
  claim before State.record_stretch(_, stretch, _) {
    stretch.check == check and any scrub.scrub returned some(scrubbed) {
      if scrubbed.found.stop is :end_of_copy and not scrubbed.absences.away.has(check.mirror) {
        adds_audit_to(scrubbed, stretch)
      } else {
        stretch.scrubbed == scrubbed and stretch.audited is none
      }
    }
  }

  claim if succeeds {
    scrub.scrub never called or saved_state.Database.change returned _
  }

  manifest = database.state().manifest_of(check.file) else return  // It was just deleted.
  scrubbed = scrub.scrub(
    setup.current().mirrors,
    summary.mirrors_away,
    check,
    manifest,
    edit budget,
  ) else fail interrupted()

  for mirror in scrubbed.absences.hung { Log.line("mirror {mirror} hung on file {check.file}") }

  // A check that's done with its copy goes on to the record.
  var stretch = Stretch { check, scrubbed }
  if stretch.ending() is :finished {
    before = budget
    stretch.audited = audit_record(stretch.scrubbed.order[0], check, edit budget) catch e {
      match e {
        Away(_) => {}
        Hung(_) => Log.line("mirror {check.mirror} hung on the record of {check.file}")
        NotNow(_) => fail interrupted()
      }

      stretch.scrubbed.absences.add(check.mirror, is_hung: e is Hung(_))
      none
    }

    summary.record_bytes += before - budget
  }

  // A cancel makes repairs fail too, and those mustn't be saved as faults and passed by.
  if tasks.is_canceled() { fail interrupted() }
  database.change(operator, (state, tx) => {
    claim State.record_stretch called

    state.record_stretch(stretch, tx.now)
  })

  summary.add(stretch, manifest.size)
}

// The stretch is what was scrubbed, along with what the check of its record returned, or else with
// the absence that ended that.
spec fn adds_audit_to(scrubbed: Scrubbed, stretch: Stretch) -> Bool {
  (any audit_record(_, check, _) returned audited {
    check == stretch.check and stretch.audited == audited and stretch.scrubbed == scrubbed
  })
    or any audit_record(_, check, _) failed cause {
      check == stretch.check
        and stretch.audited is none
        and stretch.scrubbed == with_absence(scrubbed, check.mirror, cause is Hung(_))
    }
}

spec fn with_absence(scrubbed: Scrubbed, mirror: Text, is_hung: Bool) -> Scrubbed {
  Absences { away, hung } = scrubbed.absences
  absences = Absences { away: away + [mirror], hung: if is_hung { hung + [mirror] } else { hung } }
  Scrubbed { ..scrubbed, absences }
}

// Returns none if the file is being deleted.
fn audit_record(mirror: Mirror, check: Check, edit budget: Size) -> Audited? {
  // It goes on from the place that was saved.
  claim before audit.audit(_, _, _, from, _) { from == (check.record else :record(0)) }
  claim if succeeds {
    every audit.audit returned outcome { result == outcome }
  }

  record = try access.record_of(database.state(), database.members(), check.file)
  is_first = database.state().awaits_first_record(check)
  audit.audit(mirror, record, is_first, check.record else :record(0), edit budget)
}

fn Summary.add(edit self, stretch: Stretch, size: FileSize) {
  Stretch { check, scrubbed, .. } = stretch
  for in_one_mirror in stretch.repairs() { @repairs.add(in_one_mirror) }
  @mirrors_away = scrubbed.absences.away
  match stretch.ending() {
    :finished => @copies_finished += 1
    :paused(_) => {
      offset = min(scrubbed.found.next.block * block_size, size)
      @resumes_at = Place { file: check.file, mirror: check.mirror, offset }
    }
    :goes_on | :given_up => {}
  }
}
