// The writes by which a sweep puts a copy right.
part of mirrors

// Writes the blocks in place. Replacing the whole copy instead could destroy the only good copy of
// some other block.
pub fn Mirror.patch(self, file: Uuid, manifest: ProofOnly<Manifest>, blocks: [GoodBlock]) {
  proved require every block in blocks { passes(manifest, block.index, block.bytes) }
  claim before io.File.write_at(_, offset, bytes) {
    offset % block_size == 0 and passes(manifest, offset / block_size, bytes)
  }

  claim if succeeds {
    every block in blocks { io.File.write_at(_, block.offset(), block.bytes) returned _ }
  }

  claim if succeeds {
    every block in blocks { was_restored(self, file, manifest, block.index) }
  }

  claim if succeeds {
    after io.File.write_at returned _ { io.File.sync returned _ }
  }

  claim before io.File.write_at(opened, _, _) { @is_copy(opened, file) }
  claim before io.open_to_write { @was_just_seen() }
  claim before io.File.sync(opened) { @is_copy(opened, file) }
  claim never uses files except [
    Mirror.has_marker,
    Mirror.open_to_write,
    io.File.write_at,
    io.File.sync,
  ]

  @require_marker()
  patiently(() => {
    opened = @open_to_write(file)
    for block in blocks { opened.write_at(block.offset(), block.bytes) }
    opened.sync()
  })
}

// Bytes that pass as that block were written at its offset in that mirror's copy.
pub spec fn was_restored(mirror: Mirror, file: Uuid, manifest: Manifest, index: Size) -> Bool {
  any io.File.write_at(opened, offset, bytes) returned _ {
    mirror.is_copy(opened, file) and offset == index * block_size and passes(manifest, index, bytes)
  }
}

// Whether the copy is wrong in a way that no block shows: it goes on past the file's end, or the
// file is empty and the copy is missing. This reads none of its bytes.
pub fn Mirror.has_wrong_end(self, file: Uuid, size: Size) -> Bool {
  claim never uses files except [Mirror.has_marker, io.stat]

  @require_marker()
  if patiently(() => io.stat(@copy_path(file))) is some(found) {
    found.kind is not :file or found.size > size
  } else {
    size == 0
  }
}

pub fn Mirror.set_end(self, file: Uuid, size: Size) {
  claim before io.open_to_write { @was_just_seen() }
  claim never uses files except [
    Mirror.has_marker,
    Mirror.open_to_write,
    io.File.resize,
    io.File.sync,
  ]

  @require_marker()
  patiently(() => {
    opened = @open_to_write(file)
    opened.resize(size)
    opened.sync()
  })
}

// Creates the copy if it's missing.
fn Mirror.open_to_write(self, file: Uuid) -> io.File {
  claim if succeeds { @is_copy(result, file) }
  claim never uses files except [file_details.metadata, io.open_to_write]

  open_unless_link(@copy_path(file))
}
