// Writing the record that a mirror keeps beside each copy.
part of mirrors

// This writes in place, since a rename that hangs can't be given up. A write that's cut short
// leaves a damaged record, where there was no good one anyway.
pub fn Mirror.write_record(self, record: Record) {
  claim before io.open_to_write(path, _, _) { path == @record_path(record.file) }
  claim before io.open_to_write { @was_just_seen() }
  claim before io.File.write_at(_, at, bytes) {
    at == 0
      and last Record.sealed(written) returned sealed
      and written == record
      and bytes == sealed
  }

  claim if succeeds { io.File.write_at returned _ }
  claim if succeeds {
    after io.File.write_at returned _ { io.File.sync returned _ }
  }

  claim never uses files except [
    Mirror.has_marker,
    open_unless_link,
    io.File.write_at,
    io.File.resize,
    io.File.sync,
  ]

  (path, sealed) = (@record_path(record.file), record.sealed())
  @require_marker()
  patiently(() => {
    opened = open_unless_link(path)
    opened.write_at(0, sealed)
    opened.resize(sealed.size)
    opened.sync()
  })
}

// Only call this once every copy is whole, since a recovery lists whatever has a record.
pub fn write_records(mirrors: [Mirror], record: Record) {
  claim if succeeds {
    every mirror in mirrors {
      any Mirror.write_record(to, written) returned _ {
        to.name == mirror.name and written == record
      }
    }
  }

  claim if succeeds {
    after io.File.sync returned _ {
      every mirror in mirrors { io.exists(mirror.marker_path()) returned true }
    }
  }

  for mirror in mirrors { mirror.write_record(record) }
  require_markers(mirrors)
}
