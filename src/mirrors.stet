// The folders that hold the copies. A copy is a plain file, named by its file's id.
import io
import tasks
import uuid { Uuid }
import ./blocks { Manifest, ManifestBuilder }

// The name is the folder's path as the operator wrote it. The catalog knows a mirror by that name.
pub type Mirror { pub readonly name: Text, folder: Path }

pub fn Mirror.new(folder: Path) -> Mirror { Mirror { name: folder.display(), folder } }

fn Mirror.path_of(self, file: Uuid) -> Path { "{@folder}/{file}" }

// Whether the two would share copies, so that they'd only be one mirror.
pub fn Mirror.overlaps(self, other: Mirror) -> Bool {
  io.is_within(@folder, other.folder) or io.is_within(other.folder, @folder)
}

// Writes a new file to every mirror, taking its bytes from `source` until that returns none. If
// this succeeds, every copy is on disk. If it fails, parts of copies may be left.
pub fn write_copies<E>(mirrors: [Mirror], file: Uuid, source: fn() -> List<u8>? fails E) -> Manifest
    fails E | io.Error {
  copies = mirrors.map(mirror => {
    io.make_folders(mirror.folder)
    io.open_to_write(mirror.path_of(file))
  })

  var builder = ManifestBuilder.new()
  while source() is some(chunk) {
    for each_copy in copies { each_copy.write_at_yielding(builder.size, chunk) }
    builder.add(chunk)
  }

  for each_copy in copies { each_copy.sync() }
  builder.finish()
}

pub fn Mirror.remove(self, file: Uuid) { io.remove(@path_of(file)) }

// The only way to read a mirror, so that counting these calls counts every byte that's read.
pub port Copies {
  // `unreadable` is the copy's fault. `not_now` is the server's, and says nothing about the copy.
  read(mirror: Mirror, file: Uuid, offset: Size, size: Size) readonly within forever
    -> bytes(List<u8>) | unreadable | not_now
}

default Copies = CopiesOnDisk {}

pub data CopiesOnDisk {}

pub CopiesOnDisk is Copies {
  fn read(self, mirror: Mirror, file: Uuid, offset: Size, size: Size) -> Copies.read {
    if not tasks.yield_now() { return :not_now }
    var bytes = List.filled(size, u8(0))
    count = io.open(mirror.path_of(file)).read_at(offset, edit bytes) catch e {
      return if tasks.is_canceled() or e.reason is :too_many { :not_now } else { :unreadable }
    }

    bytes.truncate(count)
    :bytes(bytes)
  }
}
