// Brings a fresh or restored catalog up to date from the mirrors' records and deletion notes.
import error
import io
import json { Json }
import system
import tasks
import uuid { Uuid }
import server/http { Request, Response, Staff }
import server/verbs { Verbs }
import ./janitor
import ./locks
import ./mirrors { Away, Mirror, NotNow, require_markers }
import ./patience { Hung }
import ./records { Record }
import ./routes
import ./schedule { Need }
import ./setup
import ./state { database, manifests_per_change, State }

pub fn add_routes(edit router: http.Router<Text>) {
  // This lists each mirror's whole folder, and reads a record for every file of the store, so no
  // limit on a request would fit them all.
  options = http.Options { memory: system.no_limit, cancel_on_disconnect: true }
  routes.without_time_limit(edit router, options, group => group.write("POST /recovery", run))
}

data Summary is Json { recovered: Int = 0, unlisted: Int = 0, unreadable: List<Uuid> = [] }

fn run(operator: Staff<Text>, request: Request) -> Response {
  summary = locks.run_alone(() => {
    locks.with_patrol_held(() => recover_all(operator, setup.current().mirrors)) else fail NotNow {}
  }) catch e {
    match e {
      Away(_) | Hung(_) => return routes.mirror_away(request)
      NotNow(_) => fail error.unavailable("the recovery was interrupted")
      io.Error(cause) => fail cause
      error.Error(other) => fail other
    }
  }

  http.json_of(200, summary)
}

// What one recovery has learned so far.
type Recovery {
  mirrors: List<Mirror>,
  copied: Map<Text, Set<Uuid>> = Map(),  // by mirror, the unlisted files that have a copy there
  hung: Set<Text> = Set(),               // the mirrors in which a record has hung
  summary: Summary = Summary {},
}

fn recover_all(operator: Staff<Text>, mirrors: [Mirror]) -> Summary {
  var recovery = Recovery { mirrors }
  ids = recovery.list_mirrors()
  for batch in ids.chunks(manifests_per_change) { recovery.recover_batch(operator, batch) }
  recovery.summary
}

// Returns, in order, the ids about which the mirrors and the catalog may disagree.
fn Recovery.list_mirrors(edit self) -> List<Uuid> {
  var ids = Set<Uuid>()
  for mirror in @mirrors {
    held = mirror.holdings()
    state = database.state()
    @copied[mirror.name] = Set.of(held.copied.filter(id => not state.files.has(id)))
    ids.add_all(@copied[mirror.name])
    ids.extend(held.recorded.filter(id => not state.files.has(id)))
    ids.extend(held.noted.filter(id => state.files.has(id)))
  }

  ids.keys().sorted()
}

// A copy that wasn't found has to be made. That goes for a mirror that's off the list too.
fn Recovery.need_of(self, file: Uuid, mirror: Str) -> Need {
  if @copied.get(mirror) is some(ids) and ids.has(file) { :first_check } else { :fill }
}

fn Recovery.recover_batch(edit self, operator: Staff<Text>, ids: [Uuid]) {
  var found = List<Record>(), deleted = List<Uuid>()
  for id in ids {
    match take examine(operator, @mirrors, id, edit @hung) {
      :recoverable(record) => found.push(record)
      :deleted => deleted.push(id)
      :unreadable => @summary.unreadable.push(id)
      :settled => {}
    }
  }

  require_markers(@mirrors)  // A disk that had just been unmounted would seem to have no notes.
  if not found.is_empty() {
    @summary.recovered += database.change(
      operator,
      (state, tx) => state.recover_files(
        found,
        need_of: (file, mirror) => @need_of(file, mirror),
        has_account: id => tx.members.get(id) is not none,
      ),
    )
  }

  if not deleted.is_empty() {
    @summary.unlisted += database.change(operator, (state, _) => state.recover_deletions(deleted))
    janitor.wake()
  }
}

type Verdict = recoverable(Record) | deleted | unreadable | settled

// `hung` names the mirrors in which a record has hung during this recovery.
fn examine(operator: Staff<Text>, mirrors: [Mirror], id: Uuid, edit hung: Set<Text>) -> Verdict {
  // A file is only taken as deleted on a good note, and one in any mirror beats every record.
  claim if succeeds and result is :deleted {
    any mirror in mirrors { was_note_read(mirror, id, true) }
  }

  claim if succeeds and result is not :deleted {
    every mirror in mirrors { was_note_read(mirror, id, false) }
  }

  // It's only recoverable from a good record, and none that's read is passed over.
  claim if succeeds and result is :recoverable(record) {
    record.file == id and any records.unseal returned some(good) { good == record }
  }

  claim if succeeds and result is not :recoverable(_) {
    every records.unseal returned record { record is none }
  }

  // A file is only given up once every mirror has been asked for its record, even one that has
  // hung.
  claim if succeeds and result is :unreadable {
    every mirror in mirrors { was_record_asked_for(mirror, id) }
  }

  // This has to come before the reads. Otherwise a file could be deleted, cleared away and
  // forgotten just after its record was read.
  is_unknown = database.state().is_unknown(id)

  note = records.note_for(id)
  for mirror in mirrors {
    if mirror.read_sidecar(id, :note) == note { return :deleted }
  }

  if not is_unknown { return :settled }
  var good: Record? = none
  order = mirrors.sorted_by(mirror => hung.has(mirror.name))
  for done, mirror in order {
    invariant if good is none {
      every at in 0..done { was_record_asked_for(order[at], id) }
    }

    // Even with a good record in hand it reads the rest, so that one which hangs counts as a fault
    // of its mirror, wherever that is in the list. It only skips a mirror that has hung already.
    if good is not none and hung.has(mirror.name) { continue }
    stored = read_record(operator, mirror, id, edit hung) else continue
    if good is none { good = records.unseal(id, stored) }
  }

  if good is some(record) { return :recoverable(record) }
  if mirrors.any(mirror => mirror.has_copy(id)) { :unreadable } else { :settled }
}

// Returns none if it's missing, unreadable or hangs. The fault is saved at once, since the recovery
// may yet be cut short.
fn read_record(operator: Staff<Text>, mirror: Mirror, id: Uuid, edit hung: Set<Text>) -> List<u8>? {
  mirror.read_sidecar(id, :record) catch Hung(_) {
    hung.add(mirror.name)
    Log.line("mirror {mirror.name} hung on the record of {id}")
    database.change(operator, (state, tx) => state.patrol.record_faults(mirror.name, 1, tx.now))
    return none
  }
}

spec fn was_note_read(mirror: Mirror, id: Uuid, is_good: Bool) -> Bool {
  any Mirror.read_sidecar(from, file, sidecar) returned stored {
    from.name == mirror.name
      and file == id
      and sidecar is :note
      and any records.note_for(noted) returned note { noted == id and (stored == note) == is_good }
  }
}

spec fn was_record_asked_for(mirror: Mirror, id: Uuid) -> Bool {
  (any Mirror.read_sidecar(from, file, sidecar) returned _ {
    from.name == mirror.name and file == id and sidecar is :record
  })
    or any Mirror.read_sidecar(from, file, sidecar) failed {
      from.name == mirror.name and file == id and sidecar is :record
    }
}
