// Sending a file, or a range of it. Each block comes from the first mirror whose copy of it passes.
import error
import uuid { Uuid }
import server/http { Request, SignedIn }
import server/verbs { Verbs }
import ./access { Viewer }
import ./alarms { Alarms }
import ./blocks { block_size, GoodBlock, Manifest, passes }
import ./mirrors { away_among, Copies, Mirror }
import ./search
import ./setup
import ./state { database, State }

pub fn add_routes(edit router: http.Router<Text>) {
  // `refuse_if_lost` may hash the whole file before a byte is sent. That takes a loss and a copy
  // that's put back, which no member can arrange, and it lets other requests run before each read.
  router.with(http.Options { cpu: 60s }, group => group.stream("GET /files/:id/content", send))
}

fn send(caller: SignedIn<Text>, edit out: http.Stream, request: Request, id: Uuid) {
  claim never uses http.BodyWriter.add except [send_range]

  // It sends the range that was asked for, checked against that file's own checksums.
  claim before send_range(_, file, manifest, first, upto, _) {
    file == id
      and (any State.manifest_of(_, looked_up) returned some(saved) {
        looked_up == id and saved == manifest
      })
      and any Request.check_preconditions returned wanted {
        (wanted is :full and first == 0 and upto == manifest.size)
          or (wanted is :partial(from, to) and first == from and upto == to)
      }
  }

  // It only reads the copies of that file, and only once it's known to be the caller's.
  claim before Copies.read(_, file, _, _) { file == id }
  claim before Copies.read {
    any access.listing(_, viewer, file) returned _ { file == id and viewer.member() == caller.id }
  }

  (name, manifest) =
    database.read(request, state => name_and_manifest(state, access.viewer_for(caller), id))

  // A file never changes, so its id will do for its version.
  version = http.Version { tag: "{id}", size: manifest.size }
  wanted = request.check_preconditions(version)
  (first, upto) = match wanted {
    :full => (0, manifest.size)
    :partial(from, to) => (from, to)
    :unsatisfiable => fail http.range_error(manifest.size)
    :not_modified | :precondition_failed => return out.send(wanted.empty_response(version))
  }

  var away = away_among(setup.current().mirrors)
  refuse_if_lost(id, manifest, first, upto, edit away)
  head = http.download(name, []).header("etag", version.etag()).header("accept-ranges", "bytes")
  out.send_with(head, to => {
    claim if succeeds { send_range.calls.size == 1 and send_range returned _ }

    if wanted is :full {
      to.set_length(manifest.size)
    } else {
      to.set_range(first, upto, manifest.size)
    }

    send_range(edit to, id, manifest, first, upto, edit away)
  })
}

pub fn name_and_manifest(state: State, viewer: Viewer, id: Uuid) -> (Text, Manifest) {
  listing = access.listing(state, viewer, id)
  (copy listing.name, state.manifest_of(id) else panic("a listed file has checksums"))
}

// If this fails once the reply has begun, the client gets fewer bytes than it was promised.
fn send_range(
  edit to: http.BodyWriter,
  id: Uuid,
  manifest: Manifest,
  first: Size,
  upto: Size,
  edit away: List<Text>,
) {
  require first <= upto <= manifest.size
  claim before http.BodyWriter.add(_, bytes) {
    last read_block returned block
      and passes(manifest, block.index, block.bytes)
      and bytes == part_within(block, first, upto)
  }

  // It sends the range's blocks in order, and all of them.
  claim before http.BodyWriter.add {
    last read_block returned block
      and block.index == first / block_size + http.BodyWriter.add.calls.size
  }

  claim if succeeds {
    http.BodyWriter.add.calls.size == upto.ceil_div(block_size) - first / block_size
      and http.BodyWriter.add never failed
  }

  for index in first / block_size..upto.ceil_div(block_size) {
    invariant http.BodyWriter.add.calls.size == index - first / block_size

    block = read_block(id, manifest, index, edit away)
    to.add(part_within(block, first, upto))
  }
}

// The bytes of the block that are in that range of its file.
fn part_within(block: GoodBlock, first: Size, upto: Size) -> [u8] {
  claim every at, byte in result {
    block.bytes.get(max(first - block.index * block_size, 0) + at) == byte
  }

  claim result.size == max(
    min(upto, block.index * block_size + block.bytes.size) - max(first, block.index * block_size),
    0,
  )

  rest = block.bytes[(first - block.offset()).clamp(0, block.bytes.size)..]
  rest.first_items(max(upto - max(first, block.offset()), 0))
}

// Adds to `away` each mirror that hangs, so that the download doesn't wait for it at every block.
fn read_block(id: Uuid, manifest: Manifest, index: Size, edit away: List<Text>) -> GoodBlock {
  require index < manifest.block_count()

  order = soundest_first(away)
  var failed = List<Text>(), budget: Size = order.size * block_size
  loop {
    outcome = search.find_block(order, id, manifest, index, edit failed, edit budget)

    // The copies of a file that was deleted meanwhile are rightly missing.
    if not failed.is_empty() and not database.state().files.has(id) { fail error.not_found() }
    match take outcome {
      :good(block) => {
        for mirror in failed { Alarms.raise(mirror) }
        return block
      }
      :hung(mirror) => {
        Alarms.raise(mirror)
        away.push_unique(mirror)
      }
      :lost => fail lost_bytes(index)
      :interrupted => fail error.unavailable("a read was interrupted")
      :over_budget => panic("the budget covers a read of every mirror")
    }
  }
}

// A failing disk can take long over each read, so only those that are away are asked later.
fn soundest_first(away: [Text]) -> List<Mirror> {
  state = database.state()
  setup.current().mirrors.sorted_by(mirror => {
    last_fault_at = state.patrol.mirrors.get(mirror.name)?.last_fault_at else Moment.epoch()
    (away.has(mirror.name), last_fault_at)
  })
}

// Fails with a status, where the reply would otherwise break off partway, if a sweep has found part
// of the range lost. It looks again first, since the operator may have put a copy back.
fn refuse_if_lost(id: Uuid, manifest: Manifest, first: Size, upto: Size, edit away: List<Text>) {
  losses = database.state().losses.get(id) else return
  for index in first / block_size..upto.ceil_div(block_size) {
    if losses.is_lost[index] { _ = read_block(id, manifest, index, edit away) }
  }
}

fn lost_bytes(index: Size) -> error.Error {
  failure = error.new(500, "no mirror has a good copy of block {index}", code: "lost_bytes")
  error.with_client_message(failure, "Part of this file is lost. The rest can be fetched by range.")
}
