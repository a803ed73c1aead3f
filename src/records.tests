import codec
import ./fake_copies { file }
import ./samples { record_of }

test "a record reads back as it was written" (
  uploader: Uploader,
  listing: Listing,
  contents: List<u8>,
) {
  record = Record { ..record_of(file, contents), uploader, listing }
  expect unseal(file, record.sealed()) == record
}

test "a record is refused if any bit is flipped, if it's cut or lengthened, or if it's another's" {
  var stored = record_of(file, "dear diary").sealed()
  expect unseal(Uuid { high: 1, low: 3 }, stored) is none
  expect unseal(file, concat([stored, "x"])) is none
  for at in 0..stored.size {
    expect unseal(file, stored[..at]) is none
    for bit in 0..8 {
      stored[at] ^= u8(1 << bit)
      expect unseal(file, stored) is none
      stored[at] ^= u8(1 << bit)
    }
  }
}

test "a record's bytes are the ones that the mirrors already have" {
  expect codec.hex(sha256.sha256(record_of(file, "dear diary").sealed()))
    == "0250bbf5302901f7fb509c1b1087e15bf9a466ca2ff7db7dcedd4134134e08b6"
}

test "a record's size doesn't depend on the file's name" {
  record = record_of(file, "dear diary")
  listing = Listing { name: "n".repeat(each(1..=255)), uploaded_at: Clock.now() }
  expect Record { ..record, listing }.sealed().size == record.sealed().size
}
