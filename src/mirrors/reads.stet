// Listing a mirror, and reading its copies, records and notes.
part of mirrors

// The server couldn't make a read, which says nothing about the mirror.
pub data NotNow {}

// The ids under which a mirror has a copy, a record and a note.
pub data Holdings { copied: List<Uuid>, recorded: List<Uuid>, noted: List<Uuid> }

pub fn Mirror.holdings(self) -> Holdings {
  names = patiently(() => io.list_names(@folder)) catch io.Error(cause) {
    @require_marker()
    fail cause
  }

  @require_marker()
  Holdings {
    copied: names.filter_map(name => uuid.parse(name)),
    recorded: names.filter_map(name => uuid.parse(try name.strip_suffix(".record"))),
    noted: names.filter_map(name => uuid.parse(try name.strip_suffix(".deleted"))),
  }
}

pub fn Mirror.has_copy(self, file: Uuid) -> Bool { patiently(() => io.exists(@copy_path(file))) }

// Reads all of it, for a recovery, which has no budget. Returns none if it's missing or unreadable.
pub fn Mirror.read_sidecar(self, file: Uuid, sidecar: Sidecar) -> List<u8>? fails Hung | NotNow {
  patiently(
    () => io.read(@sidecar_path(file, sidecar), records.max_record_size)
  ) catch io.Error(cause) {
    if is_ours(cause) { fail NotNow {} }
    return none
  }
}

// `unreadable` and `hung` are the mirror's fault. `not_now` is the server's, and says nothing about
// what was asked for.
pub type Answer = bytes(List<u8>) | unreadable | hung | not_now

// The only way to read a copy, so that counting these calls counts every byte that's read of one.
pub port Copies {
  read(mirror: Mirror, file: Uuid, offset: Size, size: Size) readonly within forever -> Answer
}

// A sweep reads records and notes through this, so that those bytes are counted apart.
pub port Sidecars {
  read(
    mirror: Mirror,
    file: Uuid,
    sidecar: Sidecar,
    offset: Size,
    size: Size,
  ) readonly within forever -> Answer
}

pub data CopiesOnDisk {}
pub data SidecarsOnDisk {}

default Copies = CopiesOnDisk {}
default Sidecars = SidecarsOnDisk {}

pub CopiesOnDisk is Copies {
  fn read(self, mirror: Mirror, file: Uuid, offset: Size, size: Size) -> Copies.read {
    claim io.File.read_at.calls.size <= 1
    claim before io.File.read_at(opened, at, into) {
      mirror.is_copy(opened, file) and at == offset and into.size == size
    }

    claim never uses files except [io.open, io.File.read_at]

    // It gives just what was read, and only blames a copy that couldn't be opened or read.
    claim if result is :ok(:bytes(bytes)) {
      any io.File.read_at(_, _, into) returned count { bytes == into.first_items(max(count, 0)) }
    }

    claim if result is :ok(:unreadable) { io.open failed _ or io.File.read_at failed _ }

    if not tasks.yield_now() { return :ok(:not_now) }
    :ok(read_range(mirror.copy_path(file), offset, size))
  }
}

pub SidecarsOnDisk is Sidecars {
  fn read(
    self,
    mirror: Mirror,
    file: Uuid,
    sidecar: Sidecar,
    offset: Size,
    size: Size,
  ) -> Sidecars.read {
    claim io.File.read_at.calls.size <= 1
    claim before io.File.read_at(opened, at, into) {
      opened.name == mirror.sidecar_path(file, sidecar).display()
        and at == offset
        and into.size == size
    }

    claim never uses files except [io.open, io.File.read_at]

    :ok(read_range(mirror.sidecar_path(file, sidecar), offset, size))
  }
}

fn read_range(path: Path, offset: Size, size: Size) -> Answer {
  found = patiently(() => {
    var bytes = List.filled(size, u8(0))
    count = io.open(path).read_at(offset, edit bytes)
    bytes.truncate(count)
    bytes
  }) catch e {
    io.Error(cause) = e else return :hung
    return if is_ours(cause) { :not_now } else { :unreadable }
  }

  :bytes(found)
}

fn is_ours(cause: io.Error) -> Bool { tasks.is_canceled() or cause.reason is :canceled | :too_many }
