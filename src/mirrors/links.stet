// Links. A mirror's folder may be one, but a copy, record or note may not.
part of mirrors

// If the mirror is a link, this makes the folder that it leads to, which `mark` wouldn't.
pub fn Mirror.make_linked_folder(self) {
  // With a slash or a dot at its end, the path would name the folder and not the link.
  path = plain_spelling(@name)
  link = system.any_path(path)
  patiently(() => {
    if file_details.metadata(link, follow: false)?.kind is not some(:link) { return }

    // This follows a chain of links, but is denied if a folder above their end is missing too.
    folder = file_details.resolve_link(link) catch io.Error { reason: :denied, .. } {
      target = system.decode_file_name(file_details.link_target(link))
      system.any_path(
        if target.starts_with("/") { target } else { "{path.cut_last('/').0}/{target}" }
      )
    }

    io.make_folders(folder)
  })
}

fn open_unless_link(path: Path) -> io.File {
  // A write through a link would change another file, which may be the last good copy of its own.
  if file_details.metadata(path, follow: false) is some(found) {
    if found.kind is :link { fail io.error(path, :link) }
    if found.kind is :file and found.links > 1 {
      fail io.Error { path: "{path.display()} (it has a second name)", reason: :denied }
    }
  }

  io.open_to_write(path)
}

// Fails if the copy is the very file that another of the mirrors has. `overlaps` can't rule that
// out, since a link or a mount can change after startup.
pub fn Mirror.require_own_copy(self, mirrors: [Mirror], file: Uuid) {
  claim never uses files except [io.is_same_file]

  path = @copy_path(file)
  for other in mirrors {
    if other.name == @name { continue }

    // A copy that can't be looked at is left to its own check, and is no fault of this mirror.
    if glance(other.name, () => io.is_same_file(path, other.copy_path(file))) == true {
      fail io.Error {
        path: "{path.display()} (it's also the copy in {other.name})",
        reason: :denied,
      }
    }
  }
}
