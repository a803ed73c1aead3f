// What each mirror keeps about a file, so that a catalog can list it again, or learn that it
// was deleted.
import bytes { Bytes }
import sha256
import uuid { Uuid }
import ./blocks { Manifest }
import ./state { Listing }

// More than the largest file's record takes.
pub const max_record_size = 1 << 20

const seal_size = 32
const room_for_listing = 288  // enough for the longest name

pub data Uploader is Bytes { id: Text, name: Text }

// A sweep compares a stored record with the one that it would write. So a change to these bytes,
// even a new field of a Listing, would make every record count as damaged.
pub data Record { file: Uuid, uploader: Uploader, listing: Listing, manifest: Manifest }

Record is Bytes

// The record's bytes, padding, and then a SHA-256 checksum of both. Without the padding, a sweep's
// `record_bytes` would tell the operator how long a file's name is.
pub fn Record.sealed(self) -> List<u8> {
  var body = bytes.encode(self)
  body.grow_by(room_for_listing - bytes.encode(@listing).size, 0)
  body + sha256.sha256(body)
}

spec fn is_intact(stored: [u8]) -> Bool {
  stored.size >= 32 and sha256.sha256(stored[..stored.size - 32]) == stored[stored.size - 32..]
}

// Returns none if the record is damaged, or is another file's.
pub fn unseal(file: Uuid, stored: [u8]) -> Record? {
  claim if result is some(record) { is_intact(stored) and record.file == file }

  body_size = try Size.of(stored.size - seal_size)
  if sha256.sha256(stored[..body_size]) != stored[body_size..] { return none }
  var at = 0
  record = try bytes.try_decode_at<Record>(stored[..body_size], edit at)
  if record.file == file { record } else { none }
}

// A deletion note needs no checksum, since its file's id gives every byte of it.
pub fn note_for(file: Uuid) -> List<u8> { "deleted {file}\n".into_bytes() }
