// Sample files for tests.
import random
import uuid { Uuid }
import ./blocks { Manifest, ManifestBuilder }
import ./records { Record, Uploader }
import ./state { Listing }

// No two blocks of the result are alike.
pub fn sample(size: Size) -> List<u8> {
  var bytes = List<u8>(), rng = random.new(u64(size))
  while bytes.size < size { bytes.put_le32(u32(rng.below(1 << 32))) }
  bytes.truncate(size)
  bytes
}

pub fn manifest_of(contents: [u8]) -> Manifest {
  var builder = ManifestBuilder.new()
  builder.add(contents)
  builder.finish()
}

pub fn record_of(file: Uuid, contents: [u8]) -> Record {
  Record {
    file,
    uploader: Uploader { id: "ann", name: "Ann" },
    listing: Listing { name: "diary", uploaded_at: Moment.epoch() },
    manifest: manifest_of(contents),
  }
}
