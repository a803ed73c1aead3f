// What each mirror keeps about a file, so that a catalog can list it again, or learn that it
// was deleted.
import bytes { Bytes }
import sha256
import uuid { Uuid }
import ./blocks { Manifest }
import ./state { Listing }

const seal_size = 32

pub data Uploader is Bytes { id: Text, name: Text }

// A sweep compares a stored record with the one that it would write. So a change to these bytes,
// even a new field of a Listing, would make every record count as damaged.
pub data Record { file: Uuid, uploader: Uploader, listing: Listing, manifest: Manifest }

Record is Bytes

// The record's bytes, and then their SHA-256 checksum.
pub fn Record.sealed(self) -> List<u8> {
  body = bytes.encode(self)
  body + sha256.sha256(body)
}

// Returns none if the record is damaged, or is another file's.
pub fn unseal(file: Uuid, stored: [u8]) -> Record? {
  body_size = try Size.of(stored.size - seal_size)
  if sha256.sha256(stored[..body_size]) != stored[body_size..] { return none }
  record = try bytes.try_decode<Record>(stored[..body_size])
  if record.file == file { record } else { none }
}

// A deletion note needs no checksum, since its file's id gives every byte of it.
pub fn note_for(file: Uuid) -> List<u8> { "deleted {file}\n".into_bytes() }
