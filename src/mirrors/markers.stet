// A marker file tells a mirror from the empty folder that an unmounted disk leaves.
part of mirrors

// Vouches for whatever is at the mirror's path, and makes the folder if need be.
pub fn Mirror.mark(self) {
  patiently(() => {
    io.make_folders(@folder)
    io.save(
      @marker_path(),
      "This folder is a mirror. Without this file, nothing is written here.\n",
    )
  })
}

// Fails if the marker can't be looked at, which doesn't show that it's missing.
pub fn Mirror.has_marker(self) -> Bool {
  claim if succeeds {
    last io.exists(path) returned found and path == @marker_path() and found == result
  }

  claim never uses files except [io.exists]

  patiently(() => io.exists(@marker_path()))
}

// A mirror's marker is missing.
pub data Away {}

fn Mirror.require_marker(self) {
  if not @has_marker() { fail Away {} }
}

// The latest look for a marker was for this mirror's, and found it.
spec fn Mirror.was_just_seen(self) -> Bool {
  last io.exists(path) returned true and path == @marker_path()
}

// This doesn't wait for a mirror that hangs, and says false if it can't tell. So it will do for
// choosing what to read, but a write needs `require_marker`.
fn Mirror.is_away(self) -> Bool {
  claim never uses files except [io.exists]

  glance(@name, () => io.exists(@marker_path())) == false
}

// The names of those that are away.
pub fn away_among(mirrors: [Mirror]) -> List<Text> {
  mirrors.filter(mirror => mirror.is_away()).map(mirror => mirror.name)
}

pub fn require_markers(mirrors: [Mirror]) {
  claim if succeeds {
    every mirror in mirrors { io.exists(mirror.marker_path()) returned true }
  }

  for mirror in mirrors { mirror.require_marker() }
}
