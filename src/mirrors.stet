// The folders that hold the copies. A copy is a plain file, named by its file's id.
import io
import uuid { Uuid }
import ./blocks { Manifest, ManifestBuilder }

// The name is the folder's path as the operator wrote it. The catalog knows a mirror by that name.
pub type Mirror { pub readonly name: Text, folder: Path }

pub fn Mirror.new(folder: Path) -> Mirror { Mirror { name: folder.display(), folder } }

fn Mirror.path_of(self, file: Uuid) -> Path { "{@folder}/{file}" }

// Whether the two would share copies, so that they'd only be one mirror.
pub fn Mirror.overlaps(self, other: Mirror) -> Bool {
  io.is_within(@folder, other.folder) or io.is_within(other.folder, @folder)
}

// Writes a new file to every mirror, taking its bytes from `source` until that returns none. If
// this succeeds, every copy is on disk. If it fails, parts of copies may be left.
pub fn write_copies<E>(mirrors: [Mirror], file: Uuid, source: fn() -> List<u8>? fails E) -> Manifest
    fails E | io.Error {
  copies = mirrors.map(mirror => {
    io.make_folders(mirror.folder)
    io.open_to_write(mirror.path_of(file))
  })

  var builder = ManifestBuilder.new()
  while source() is some(chunk) {
    for each_copy in copies { each_copy.write_at_yielding(builder.size, chunk) }
    builder.add(chunk)
  }

  for each_copy in copies { each_copy.sync() }
  builder.finish()
}
