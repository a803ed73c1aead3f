// Writing an upload. Each copy begins as a draft, and is only renamed once every mirror has all of
// it. So the mirrors show which uploads can't have been acknowledged, even to a catalog that's
// restored from a backup.
part of mirrors

// Writes a new file to every mirror, taking its bytes from `source` until that returns none. If
// this succeeds, every copy is on disk. If it fails, drafts or whole copies may be left.
pub fn write_copies<E>(mirrors: [Mirror], file: Uuid, source: fn() -> List<u8>? fails E) -> Manifest
    fails E | io.Error | Away | Hung {
  // The checksums are those of the bytes that arrived.
  claim if succeeds {
    describes(result, received()) and last next_chunk returned none
  }

  // Each mirror's draft gets every one of those bytes in its place, and no others.
  claim if succeeds {
    every mirror in mirrors { was_written_up_to(mirror, file, result.size) }
  }

  claim if succeeds { has_only_written(received()) }
  claim before io.File.write_at_yielding(opened, _, _) {
    any mirror in mirrors { mirror.is_draft(opened, file) }
  }

  claim never uses files except [
    Mirror.has_marker,
    io.create_new,
    io.File.write_at_yielding,
    io.File.sync,
    io.rename,
  ]

  // Then each draft is synced, and only after that does any become a copy.
  claim before io.File.write_at_yielding { io.File.sync never called }
  claim before io.rename {
    last next_chunk returned none and every mirror in mirrors {
      any io.File.sync(opened) returned _ { mirror.is_draft(opened, file) }
    }
  }

  claim if succeeds {
    every mirror in mirrors {
      any Mirror.finish_draft(finished, id) returned _ {
        finished.name == mirror.name and id == file
      }
    }
  }

  // After all of that, every mirror still had its marker.
  claim if succeeds {
    after io.rename returned _ {
      every mirror in mirrors { io.exists(mirror.marker_path()) returned true }
    }
  }

  drafts = mirrors.map(mirror => mirror.create_draft(file))
  prove every at, mirror in mirrors { mirror.is_draft(drafts[at], file) }

  var builder = ManifestBuilder.new(), looked_at = Clock.monotonic()
  while next_chunk(source) is some(chunk) {
    invariant builder.contents == received()
    invariant has_only_written(builder.contents)
    invariant every mirror in mirrors { was_written_up_to(mirror, file, builder.size) }

    // A look before every chunk would halve the speed of a fast upload.
    if Clock.monotonic() - looked_at >= 10ms {
      require_markers(mirrors)
      looked_at = Clock.monotonic()
    }

    write_to_each(drafts, builder.size, chunk)
    builder.add(chunk)
  }

  sync_each(drafts)
  for mirror in mirrors { mirror.finish_draft(file) }
  require_markers(mirrors)
  builder.finish()
}

spec fn Mirror.is_draft(self, opened: io.File, file: Uuid) -> Bool {
  opened.name == @draft_path(file).display()
}

// If two mirrors are one folder, this fails for the second, whose draft is there already.
fn Mirror.create_draft(self, file: Uuid) -> io.File {
  claim if succeeds { @is_draft(result, file) }
  claim before io.create_new { @was_just_seen() }

  @require_marker()
  io.create_new(@draft_path(file), none) catch io.Error { reason: :exists, path, .. } {
    fail io.Error { path: "{path} (it's also another mirror's)", reason: :denied }
  }
}

fn Mirror.finish_draft(self, file: Uuid) {
  claim before io.rename(from, to, _) { from == @draft_path(file) and to == @copy_path(file) }
  claim before io.rename { @was_just_seen() }
  claim if succeeds { io.rename(_, _, true) returned _ }

  @require_marker()
  io.rename(@draft_path(file), @copy_path(file))
}

fn write_to_each(drafts: [io.File], offset: Size, chunk: [u8]) {
  claim every io.File.write_at_yielding(_, at, bytes) returned _ { at == offset and bytes == chunk }
  claim if succeeds {
    every draft in drafts {
      any io.File.write_at_yielding(opened, at, bytes) returned _ {
        opened.name == draft.name and at == offset and bytes == chunk
      }
    }
  }

  for draft in drafts { draft.write_at_yielding(offset, chunk) }
}

fn sync_each(drafts: [io.File]) {
  claim if succeeds {
    every draft in drafts {
      any io.File.sync(opened) returned _ { opened.name == draft.name }
    }
  }

  for draft in drafts { draft.sync() }
}

// A claim can ask about this function's calls, but not about a parameter's.
fn next_chunk<E>(source: fn() -> List<u8>? fails E) -> List<u8>? fails E { source() }

spec fn received() -> [u8] {
  next_chunk.calls.flat_map(call => if call.result is some(some(chunk)) { chunk } else { [] })
}

spec fn was_written_up_to(mirror: Mirror, file: Uuid, size: Int) -> Bool {
  every position in 0..size {
    any io.File.write_at_yielding(opened, at, bytes) returned _ {
      mirror.is_draft(opened, file) and at <= position < at + bytes.size
    }
  }
}

spec fn has_only_written(contents: [u8]) -> Bool {
  every io.File.write_at_yielding(_, at, bytes) returned _ { appears_at(contents, bytes, at) }
}
