// The folders that hold the copies. A copy is a plain file, named by its file's id, and has its
// record beside it. A marker file tells a mirror from the empty folder that an unmounted disk
// leaves.
import file_details
import io
import system
import tasks
import uuid { Uuid }
import server/store
import ./blocks { block_size, describes, GoodBlock, Manifest, ManifestBuilder, passes }
import ./patience { glance, Hung, patiently }
import ./records { Record }

// The catalog knows a mirror by its name, which is the folder's path as the operator first wrote
// it.
pub type Mirror { pub readonly name: Text, folder: Path }

pub fn Mirror.new(folder: Path) -> Mirror { Mirror { name: folder.display(), folder } }

// The same mirror, under the first of those names that's a spelling of its path. If its own is
// among them, it keeps that.
pub fn Mirror.known_among(self, names: [Text]) -> Mirror {
  if names.has(@name) { return self }
  Mirror { ..self, name: names.first_where(name => @is_at(name)) else @name }
}

pub fn Mirror.is_at(self, path: Str) -> Bool { plain_spelling(path) == plain_spelling(@name) }

// Paths that differ only by trailing or repeated slashes, or by `.` parts, have the same one. A
// `..` stays, since where it leads depends on links.
fn plain_spelling(path: Str) -> Text {
  if path.is_empty() { return "" }
  parts = path.split('/').filter(part => part != "" and part != ".")
  "{if path.starts_with("/") { "/" } else { "./" }}{parts.join("/")}"
}

fn Mirror.copy_path(self, file: Uuid) -> Path { "{@folder}/{file}" }

// An upload is written here, and only renamed once every mirror has all of it. So the mirrors show
// which uploads can't have been acknowledged, even to a catalog that's restored from a backup.
fn Mirror.draft_path(self, file: Uuid) -> Path { "{@folder}/{file}.part" }

fn Mirror.record_path(self, file: Uuid) -> Path { "{@folder}/{file}.record" }

fn Mirror.note_path(self, file: Uuid) -> Path { "{@folder}/{file}.deleted" }

fn Mirror.marker_path(self) -> Path { "{@folder}/.mirror" }

// Vouches for whatever is at the mirror's path, and makes the folder if need be.
pub fn Mirror.mark(self) {
  patiently(() => {
    io.make_folders(@folder)
    io.save(
      @marker_path(),
      "This folder is a mirror. Without this file, nothing is written here.\n",
    )
  })
}

// If the mirror is a link, this makes the folder that it leads to, which `mark` wouldn't.
pub fn Mirror.make_linked_folder(self) {
  // With a slash or a dot at its end, the path would name the folder and not the link.
  path = plain_spelling(@name)
  link = system.any_path(path)
  patiently(() => {
    if file_details.metadata(link, follow: false)?.kind is not some(:link) { return }

    // This follows a chain of links, but is denied if a folder above their end is missing too.
    folder = file_details.resolve_link(link) catch io.Error { reason: :denied, .. } {
      target = system.decode_file_name(file_details.link_target(link))
      system.any_path(
        if target.starts_with("/") { target } else { "{path.cut_last('/').0}/{target}" }
      )
    }

    io.make_folders(folder)
  })
}

// Fails if the marker can't be looked at, which doesn't show that it's missing.
pub fn Mirror.has_marker(self) -> Bool {
  claim if succeeds {
    last io.exists(path) returned found and path == @marker_path() and found == result
  }

  claim never uses files except [io.exists]

  patiently(() => io.exists(@marker_path()))
}

// A mirror's marker is missing.
pub data Away {}

fn Mirror.require_marker(self) {
  if not @has_marker() { fail Away {} }
}

// The latest look for a marker was for this mirror's, and found it.
spec fn Mirror.was_just_seen(self) -> Bool {
  last io.exists(path) returned true and path == @marker_path()
}

// This doesn't wait for a mirror that hangs, and says false if it can't tell. So it will do for
// choosing what to read, but a write needs `require_marker`.
fn Mirror.is_away(self) -> Bool {
  claim never uses files except [io.exists]

  glance(@name, () => io.exists(@marker_path())) == false
}

// The names of those that are away.
pub fn away_among(mirrors: [Mirror]) -> List<Text> {
  mirrors.filter(mirror => mirror.is_away()).map(mirror => mirror.name)
}

// Whether that open file is this mirror's copy of `file`.
pub spec fn Mirror.is_copy(self, opened: io.File, file: Uuid) -> Bool {
  opened.name == @copy_path(file).display()
}

spec fn Mirror.is_draft(self, opened: io.File, file: Uuid) -> Bool {
  opened.name == @draft_path(file).display()
}

// If two mirrors are one folder, this fails for the second, whose draft is there already.
fn Mirror.create_draft(self, file: Uuid) -> io.File {
  claim if succeeds { @is_draft(result, file) }
  claim before io.create_new { @was_just_seen() }

  @require_marker()
  io.create_new(@draft_path(file), none) catch io.Error { reason: :exists, path, .. } {
    fail io.Error { path: "{path} (it's also another mirror's)", reason: :denied }
  }
}

fn Mirror.finish_draft(self, file: Uuid) {
  claim before io.rename(from, to, _) { from == @draft_path(file) and to == @copy_path(file) }
  claim before io.rename { @was_just_seen() }
  claim if succeeds { io.rename(_, _, true) returned _ }

  @require_marker()
  io.rename(@draft_path(file), @copy_path(file))
}

// Creates the copy if it's missing.
fn Mirror.open_to_write(self, file: Uuid) -> io.File {
  claim if succeeds { @is_copy(result, file) }
  claim never uses files except [file_details.metadata, io.open_to_write]

  open_unless_link(@copy_path(file))
}

fn open_unless_link(path: Path) -> io.File {
  // A write through a link would change another file, which may be the last good copy of its own.
  if file_details.metadata(path, follow: false) is some(found) {
    if found.kind is :link { fail io.error(path, :link) }
    if found.kind is :file and found.links > 1 {
      fail io.Error { path: "{path.display()} (it has a second name)", reason: :denied }
    }
  }

  io.open_to_write(path)
}

// Whether the two would share copies, so that they'd only be one mirror.
pub fn Mirror.overlaps(self, other: Mirror) -> Bool {
  @is_at(other.name)
    or patiently(() => io.is_within(@folder, other.folder) or io.is_within(other.folder, @folder))
}

// Fails if the copy is the very file that another of the mirrors has. `overlaps` can't rule that
// out, since a link or a mount can change after startup.
pub fn Mirror.require_own_copy(self, mirrors: [Mirror], file: Uuid) {
  claim never uses files except [io.is_same_file]

  path = @copy_path(file)
  for other in mirrors {
    if other.name == @name { continue }

    // A copy that can't be looked at is left to its own check, and is no fault of this mirror.
    if glance(other.name, () => io.is_same_file(path, other.copy_path(file))) == true {
      fail io.Error {
        path: "{path.display()} (it's also the copy in {other.name})",
        reason: :denied,
      }
    }
  }
}

// Writes a new file to every mirror, taking its bytes from `source` until that returns none. If
// this succeeds, every copy is on disk. If it fails, drafts or whole copies may be left.
pub fn write_copies<E>(mirrors: [Mirror], file: Uuid, source: fn() -> List<u8>? fails E) -> Manifest
    fails E | io.Error | Away | Hung {
  // The checksums are those of the bytes that arrived.
  claim if succeeds {
    describes(result, received()) and last next_chunk returned none
  }

  // Each mirror's draft gets every one of those bytes in its place, and no others.
  claim if succeeds {
    every mirror in mirrors { was_written_up_to(mirror, file, result.size) }
  }

  claim if succeeds { has_only_written(received()) }
  claim before io.File.write_at_yielding(opened, _, _) {
    any mirror in mirrors { mirror.is_draft(opened, file) }
  }

  claim never uses files except [
    Mirror.has_marker,
    io.create_new,
    io.File.write_at_yielding,
    io.File.sync,
    io.rename,
  ]

  // Then each draft is synced, and only after that does any become a copy.
  claim before io.File.write_at_yielding { io.File.sync never called }
  claim before io.rename {
    last next_chunk returned none and every mirror in mirrors {
      any io.File.sync(opened) returned _ { mirror.is_draft(opened, file) }
    }
  }

  claim if succeeds {
    every mirror in mirrors {
      any Mirror.finish_draft(finished, id) returned _ {
        finished.name == mirror.name and id == file
      }
    }
  }

  // After all of that, every mirror still had its marker.
  claim if succeeds {
    after io.rename returned _ {
      every mirror in mirrors { io.exists(mirror.marker_path()) returned true }
    }
  }

  drafts = mirrors.map(mirror => mirror.create_draft(file))
  prove every at, mirror in mirrors { mirror.is_draft(drafts[at], file) }

  var builder = ManifestBuilder.new(), looked_at = Clock.monotonic()
  while next_chunk(source) is some(chunk) {
    invariant builder.contents == received()
    invariant has_only_written(builder.contents)
    invariant every mirror in mirrors { was_written_up_to(mirror, file, builder.size) }

    // A look before every chunk would halve the speed of a fast upload.
    if Clock.monotonic() - looked_at >= 10ms {
      require_markers(mirrors)
      looked_at = Clock.monotonic()
    }

    write_to_each(drafts, builder.size, chunk)
    builder.add(chunk)
  }

  sync_each(drafts)
  for mirror in mirrors { mirror.finish_draft(file) }
  require_markers(mirrors)
  builder.finish()
}

pub fn require_markers(mirrors: [Mirror]) {
  claim if succeeds {
    every mirror in mirrors { io.exists(mirror.marker_path()) returned true }
  }

  for mirror in mirrors { mirror.require_marker() }
}

fn write_to_each(drafts: [io.File], offset: Size, chunk: [u8]) {
  claim every io.File.write_at_yielding(_, at, bytes) returned _ { at == offset and bytes == chunk }
  claim if succeeds {
    every draft in drafts {
      any io.File.write_at_yielding(opened, at, bytes) returned _ {
        opened.name == draft.name and at == offset and bytes == chunk
      }
    }
  }

  for draft in drafts { draft.write_at_yielding(offset, chunk) }
}

fn sync_each(drafts: [io.File]) {
  claim if succeeds {
    every draft in drafts {
      any io.File.sync(opened) returned _ { opened.name == draft.name }
    }
  }

  for draft in drafts { draft.sync() }
}

// A claim can ask about this function's calls, but not about a parameter's.
fn next_chunk<E>(source: fn() -> List<u8>? fails E) -> List<u8>? fails E { source() }

spec fn received() -> [u8] {
  next_chunk.calls.flat_map(call => if call.result is some(some(chunk)) { chunk } else { [] })
}

spec fn was_written_up_to(mirror: Mirror, file: Uuid, size: Int) -> Bool {
  every position in 0..size {
    any io.File.write_at_yielding(opened, at, bytes) returned _ {
      mirror.is_draft(opened, file) and at <= position < at + bytes.size
    }
  }
}

spec fn has_only_written(contents: [u8]) -> Bool {
  every io.File.write_at_yielding(_, at, bytes) returned _ { appears_at(contents, bytes, at) }
}

// Writes the blocks in place. Replacing the whole copy instead could destroy the only good copy of
// some other block.
pub fn Mirror.patch(self, file: Uuid, manifest: ProofOnly<Manifest>, blocks: [GoodBlock]) {
  proved require every block in blocks { passes(manifest, block.index, block.bytes) }
  claim before io.File.write_at(_, offset, bytes) {
    offset % block_size == 0 and passes(manifest, offset / block_size, bytes)
  }

  claim if succeeds {
    every block in blocks { io.File.write_at(_, block.offset(), block.bytes) returned _ }
  }

  claim if succeeds {
    every block in blocks { was_restored(self, file, manifest, block.index) }
  }

  claim if succeeds {
    after io.File.write_at returned _ { io.File.sync returned _ }
  }

  claim before io.File.write_at(opened, _, _) { @is_copy(opened, file) }
  claim before io.open_to_write { @was_just_seen() }
  claim before io.File.sync(opened) { @is_copy(opened, file) }
  claim never uses files except [
    Mirror.has_marker,
    Mirror.open_to_write,
    io.File.write_at,
    io.File.sync,
  ]

  @require_marker()
  patiently(() => {
    opened = @open_to_write(file)
    for block in blocks { opened.write_at(block.offset(), block.bytes) }
    opened.sync()
  })
}

// Bytes that pass as that block were written at its offset in that mirror's copy.
pub spec fn was_restored(mirror: Mirror, file: Uuid, manifest: Manifest, index: Size) -> Bool {
  any io.File.write_at(opened, offset, bytes) returned _ {
    mirror.is_copy(opened, file) and offset == index * block_size and passes(manifest, index, bytes)
  }
}

// Whether the copy is wrong in a way that no block shows: it goes on past the file's end, or the
// file is empty and the copy is missing. This reads none of its bytes.
pub fn Mirror.has_wrong_end(self, file: Uuid, size: Size) -> Bool {
  claim never uses files except [Mirror.has_marker, io.stat]

  @require_marker()
  if patiently(() => io.stat(@copy_path(file))) is some(found) {
    found.kind is not :file or found.size > size
  } else {
    size == 0
  }
}

pub fn Mirror.set_end(self, file: Uuid, size: Size) {
  claim before io.open_to_write { @was_just_seen() }
  claim never uses files except [
    Mirror.has_marker,
    Mirror.open_to_write,
    io.File.resize,
    io.File.sync,
  ]

  @require_marker()
  patiently(() => {
    opened = @open_to_write(file)
    opened.resize(size)
    opened.sync()
  })
}

// This writes in place, since a rename that hangs can't be given up. A write that's cut short
// leaves a damaged record, where there was no good one anyway.
pub fn Mirror.write_record(self, record: Record) {
  claim before io.open_to_write(path, _, _) { path == @record_path(record.file) }
  claim before io.open_to_write { @was_just_seen() }
  claim before io.File.write_at(_, at, bytes) {
    at == 0
      and last Record.sealed(written) returned sealed
      and written == record
      and bytes == sealed
  }

  claim if succeeds { io.File.write_at returned _ }
  claim if succeeds {
    after io.File.write_at returned _ { io.File.sync returned _ }
  }

  claim never uses files except [
    Mirror.has_marker,
    open_unless_link,
    io.File.write_at,
    io.File.resize,
    io.File.sync,
  ]

  (path, sealed) = (@record_path(record.file), record.sealed())
  @require_marker()
  patiently(() => {
    opened = open_unless_link(path)
    opened.write_at(0, sealed)
    opened.resize(sealed.size)
    opened.sync()
  })
}

// Only call this once every copy is whole, since a recovery lists whatever has a record.
pub fn write_records(mirrors: [Mirror], record: Record) {
  claim if succeeds {
    every mirror in mirrors {
      any Mirror.write_record(to, written) returned _ {
        to.name == mirror.name and written == record
      }
    }
  }

  claim if succeeds {
    after io.File.sync returned _ {
      every mirror in mirrors { io.exists(mirror.marker_path()) returned true }
    }
  }

  for mirror in mirrors { mirror.write_record(record) }
  require_markers(mirrors)
}

// What's to be removed from a mirror.
pub type Leftover = draft | failed_upload | deleted_file

pub Leftover is store.Row { deleted_file as "everything" }

// It's only known to be gone after `confirm_removals`.
pub fn Mirror.remove(self, file: Uuid, leftover: Leftover) {
  claim before io.remove(path, _) {
    path == @draft_path(file)
      or ((path == @copy_path(file) or path == @record_path(file)) and leftover is not :draft)
  }

  claim before io.remove { @was_just_seen() }
  claim if succeeds { io.remove(@draft_path(file), _) returned _ }
  claim if succeeds and leftover is not :draft {
    io.remove(@copy_path(file), _) returned _ and io.remove(@record_path(file), _) returned _
  }

  // A deleted file gets a note, and nothing else does.
  claim before Mirror.write_note(_, noted) { noted == file and leftover is :deleted_file }
  claim before Mirror.write_note { @was_just_seen() }
  claim if succeeds and leftover is :deleted_file { Mirror.write_note returned _ }
  claim never uses files except [Mirror.has_marker, Mirror.write_note, io.remove]

  @require_marker()
  patiently(() => {
    // The note comes first if it can, but a full disk only has room for it afterward.
    var lacks_note = false
    if leftover is :deleted_file {
      @write_note(file) catch _ { lacks_note = true }
    }

    io.remove(@draft_path(file), durable: false)
    if leftover is not :draft {
      io.remove(@record_path(file), durable: false)
      io.remove(@copy_path(file), durable: false)
    }

    if lacks_note { @write_note(file) }
  })
}

// If a good note is there already, it stays good throughout.
fn Mirror.write_note(self, file: Uuid) {
  claim before io.create_new(path, _) { path == @note_path(file) }
  claim before io.open_to_write(path, _, _) { path == @note_path(file) }
  claim if succeeds { io.File.write_at returned _ }
  claim never uses files except [io.create_new, open_unless_link, io.File.resize, io.File.write_at]

  (path, note) = (@note_path(file), records.note_for(file))
  opened = io.create_new(path, none) catch io.Error { reason: :exists, .. } {
    earlier = open_unless_link(path)
    earlier.resize(note.size)
    earlier
  }

  opened.write_at(0, note)
}

pub fn Mirror.confirm_removals(self, removed: [(Uuid, Leftover)]) {
  notes = removed.filter_map(((file, leftover)) => if leftover is :deleted_file {
    @note_path(file)
  } else {
    none
  })

  patiently(() => {
    io.sync_all(notes)
    io.sync_parent(@marker_path())
  })

  @require_marker()  // A copy would seem to be gone if its disk had just been unmounted.
}

// What a mirror may have about a file, apart from its bytes.
pub type Sidecar = record | note

fn Mirror.sidecar_path(self, file: Uuid, sidecar: Sidecar) -> Path {
  match sidecar {
    :record => @record_path(file)
    :note => @note_path(file)
  }
}

// The server couldn't make a read, which says nothing about the mirror.
pub data NotNow {}

// The ids under which a mirror has a copy, a record and a note.
pub data Holdings { copied: List<Uuid>, recorded: List<Uuid>, noted: List<Uuid> }

pub fn Mirror.holdings(self) -> Holdings {
  names = patiently(() => io.list_names(@folder)) catch io.Error(cause) {
    @require_marker()
    fail cause
  }

  @require_marker()
  Holdings {
    copied: names.filter_map(name => uuid.parse(name)),
    recorded: names.filter_map(name => uuid.parse(try name.strip_suffix(".record"))),
    noted: names.filter_map(name => uuid.parse(try name.strip_suffix(".deleted"))),
  }
}

pub fn Mirror.has_copy(self, file: Uuid) -> Bool { patiently(() => io.exists(@copy_path(file))) }

// Reads all of it, for a recovery, which has no budget. Returns none if it's missing or unreadable.
pub fn Mirror.read_sidecar(self, file: Uuid, sidecar: Sidecar) -> List<u8>? fails Hung | NotNow {
  patiently(
    () => io.read(@sidecar_path(file, sidecar), records.max_record_size)
  ) catch io.Error(cause) {
    if is_ours(cause) { fail NotNow {} }
    return none
  }
}

// `unreadable` and `hung` are the mirror's fault. `not_now` is the server's, and says nothing about
// what was asked for.
pub type Answer = bytes(List<u8>) | unreadable | hung | not_now

// The only way to read a copy, so that counting these calls counts every byte that's read of one.
pub port Copies {
  read(mirror: Mirror, file: Uuid, offset: Size, size: Size) readonly within forever -> Answer
}

// A sweep reads records and notes through this, so that those bytes are counted apart.
pub port Sidecars {
  read(
    mirror: Mirror,
    file: Uuid,
    sidecar: Sidecar,
    offset: Size,
    size: Size,
  ) readonly within forever -> Answer
}

pub data CopiesOnDisk {}
pub data SidecarsOnDisk {}

default Copies = CopiesOnDisk {}
default Sidecars = SidecarsOnDisk {}

pub CopiesOnDisk is Copies {
  fn read(self, mirror: Mirror, file: Uuid, offset: Size, size: Size) -> Copies.read {
    claim io.File.read_at.calls.size <= 1
    claim before io.File.read_at(opened, at, into) {
      mirror.is_copy(opened, file) and at == offset and into.size == size
    }

    claim never uses files except [io.open, io.File.read_at]

    // It gives just what was read, and only blames a copy that couldn't be opened or read.
    claim if result is :ok(:bytes(bytes)) {
      any io.File.read_at(_, _, into) returned count { bytes == into.first_items(max(count, 0)) }
    }

    claim if result is :ok(:unreadable) { io.open failed _ or io.File.read_at failed _ }

    if not tasks.yield_now() { return :ok(:not_now) }
    :ok(read_range(mirror.copy_path(file), offset, size))
  }
}

pub SidecarsOnDisk is Sidecars {
  fn read(
    self,
    mirror: Mirror,
    file: Uuid,
    sidecar: Sidecar,
    offset: Size,
    size: Size,
  ) -> Sidecars.read {
    claim io.File.read_at.calls.size <= 1
    claim before io.File.read_at(opened, at, into) {
      opened.name == mirror.sidecar_path(file, sidecar).display()
        and at == offset
        and into.size == size
    }

    claim never uses files except [io.open, io.File.read_at]

    :ok(read_range(mirror.sidecar_path(file, sidecar), offset, size))
  }
}

fn read_range(path: Path, offset: Size, size: Size) -> Answer {
  found = patiently(() => {
    var bytes = List.filled(size, u8(0))
    count = io.open(path).read_at(offset, edit bytes)
    bytes.truncate(count)
    bytes
  }) catch e {
    io.Error(cause) = e else return :hung
    return if is_ours(cause) { :not_now } else { :unreadable }
  }

  :bytes(found)
}

fn is_ours(cause: io.Error) -> Bool { tasks.is_canceled() or cause.reason is :canceled | :too_many }
