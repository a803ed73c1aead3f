// Taking a file out of a mirror, and leaving a note if it was deleted.
part of mirrors

// What's to be removed from a mirror.
pub type Leftover = draft | failed_upload | deleted_file

pub Leftover is store.Row { deleted_file as "everything" }

// It's only known to be gone after `confirm_removals`.
pub fn Mirror.remove(self, file: Uuid, leftover: Leftover) {
  claim before io.remove(path, _) {
    path == @draft_path(file)
      or ((path == @copy_path(file) or path == @record_path(file)) and leftover is not :draft)
  }

  claim before io.remove { @was_just_seen() }
  claim if succeeds { io.remove(@draft_path(file), _) returned _ }
  claim if succeeds and leftover is not :draft {
    io.remove(@copy_path(file), _) returned _ and io.remove(@record_path(file), _) returned _
  }

  // A deleted file gets a note, and nothing else does.
  claim before Mirror.write_note(_, noted) { noted == file and leftover is :deleted_file }
  claim before Mirror.write_note { @was_just_seen() }
  claim if succeeds and leftover is :deleted_file { Mirror.write_note returned _ }
  claim never uses files except [Mirror.has_marker, Mirror.write_note, io.remove]

  @require_marker()
  patiently(() => {
    // The note comes first if it can, but a full disk only has room for it afterward.
    var lacks_note = false
    if leftover is :deleted_file {
      @write_note(file) catch _ { lacks_note = true }
    }

    io.remove(@draft_path(file), durable: false)
    if leftover is not :draft {
      io.remove(@record_path(file), durable: false)
      io.remove(@copy_path(file), durable: false)
    }

    if lacks_note { @write_note(file) }
  })
}

// If a good note is there already, it stays good throughout.
fn Mirror.write_note(self, file: Uuid) {
  claim before io.create_new(path, _) { path == @note_path(file) }
  claim before io.open_to_write(path, _, _) { path == @note_path(file) }
  claim if succeeds { io.File.write_at returned _ }
  claim never uses files except [io.create_new, open_unless_link, io.File.resize, io.File.write_at]

  (path, note) = (@note_path(file), records.note_for(file))
  opened = io.create_new(path, none) catch io.Error { reason: :exists, .. } {
    earlier = open_unless_link(path)
    earlier.resize(note.size)
    earlier
  }

  opened.write_at(0, note)
}

pub fn Mirror.confirm_removals(self, removed: [(Uuid, Leftover)]) {
  notes = removed.filter_map(((file, leftover)) => if leftover is :deleted_file {
    @note_path(file)
  } else {
    none
  })

  patiently(() => {
    io.sync_all(notes)
    io.sync_parent(@marker_path())
  })

  @require_marker()  // A copy would seem to be gone if its disk had just been unmounted.
}
