// Receiving a file. It's listed only once every mirror has it and its record on disk.
import error
import io
import uuid { Uuid }
import server/http { Created, Reply, Request, Response, SignedIn }
import server/slots
import server/verbs { Verbs }
import ./blocks
import ./files
import ./janitor
import ./locks
import ./mirrors { Away, away_among }
import ./patience { Hung }
import ./records { Record, Uploader }
import ./routes { mirror_away }
import ./setup
import ./state { database, FileName, Listing, State }

const max_files_per_member = 100_000

// Files that are still arriving don't count toward the quota, so this bounds what they can take.
const uploads_per_member = slots.Limit { name: "uploads", max_per_key: 16 }

pub fn add_routes(edit router: http.Router<Text>) {
  options = http.Options { max_body: blocks.max_file_size, stream_body: true, time_limit: 6h }
  router.with(options, group => group.write_stream("POST /files", receive))
}

data NewFile is http.Query { name: FileName }

fn receive(caller: SignedIn<Text>, edit out: http.Stream, request: Request, new: NewFile) {
  if is_any_mirror_away() { return out.send(mirror_away(request)) }

  id = uuid.v7(Clock.now(), Random.bytes(16))
  response = slots.try_run(uploads_per_member, caller.id, () => {
    locks.with_copies_held(id, 0s, () => store_file(caller, edit out, request, id, new.name))
      else fail error.unavailable("the upload was interrupted")
  }) catch e {
    janitor.wake()
    match e {
      Away(_) | Hung(_) => {}
      // A disk that's pulled out may fail a write before its marker is missed.
      io.Error(cause) => if not is_any_mirror_away() { fail cause }
      error.Error(other) => fail other
    }

    return out.send(mirror_away(request))
  }

  out.send(
    response else fail error.new(429, "Wait for your other uploads.", code: "too_many_uploads")
  )
}

fn store_file(
  caller: SignedIn<Text>,
  edit out: http.Stream,
  request: Request,
  id: Uuid,
  name: FileName,
) -> Response {
  // A file is only listed once it's been written to all of the mirrors, with the checksums that
  // were taken then.
  claim before State.add_file(_, _, record) {
    any mirrors.write_copies(written_to, written, _) returned taken {
      written == record.file
        and taken == record.manifest
        and any setup.current returned chosen { chosen.mirrors == written_to }
    }
  }

  // Every mirror has its record by then, and none had it before the copies were whole.
  claim before mirrors.write_records { mirrors.write_copies returned _ }
  claim before State.add_file(_, _, record) {
    any mirrors.write_records(written_to, written) returned _ {
      written == record and any setup.current returned chosen { chosen.mirrors == written_to }
    }
  }

  // The id is saved before any copy exists, so that the janitor finds whatever a failure leaves.
  uploader = database.change(caller, (state, tx) => {
    require_room(state, tx.user_id, 0)
    state.loose.insert(id, :arriving)
    member = tx.members.get(tx.user_id) else panic("the store has just checked the caller")
    Uploader { id: member.id, name: member.name }
  })

  var received = 0
  manifest = mirrors.write_copies(setup.current().mirrors, id, () => {
    claim if succeeds {
      http.Stream.next_chunk.calls.size == 1
        and last http.Stream.next_chunk returned sent
        and sent == result
    }

    chunk = try out.next_chunk(request)
    received += chunk.size
    require_room(database.state(), caller.id, received)
    chunk
  })

  uploaded_at = Moment.from_ms(Clock.now().ms())  // as precise as the catalog's other times
  record = Record { file: id, uploader, listing: Listing { name, uploaded_at }, manifest }
  mirrors.write_records(setup.current().mirrors, record)

  database.write(request, caller, (state, tx) => {
    require_room(state, tx.user_id, record.manifest.size)
    state.add_file(tx.user_id, record)
    Created(files.view_of(state, id, record.listing)).respond()
  })
}

fn is_any_mirror_away() -> Bool { not away_among(setup.current().mirrors).is_empty() }

fn require_room(state: State, member: Str, size: Int) {
  is_within_quota = state.files.sum_by(it => it.owner, member) + size <= setup.current().quota
    and state.listings.count_under(member) < max_files_per_member
  if not is_within_quota {
    fail error.new(413, "You have no room for this file.", code: "over_quota")
  }
}
