// Which paths name the same mirror.
part of mirrors

// The same mirror, under the first of those names that's a spelling of its path. If its own is
// among them, it keeps that.
pub fn Mirror.known_among(self, names: [Text]) -> Mirror {
  if names.has(@name) { return self }
  Mirror { ..self, name: names.first_where(name => @is_at(name)) else @name }
}

pub fn Mirror.is_at(self, path: Str) -> Bool { plain_spelling(path) == plain_spelling(@name) }

// Paths that differ only by trailing or repeated slashes, or by `.` parts, have the same one. A
// `..` stays, since where it leads depends on links.
fn plain_spelling(path: Str) -> Text {
  if path.is_empty() { return "" }
  parts = path.split('/').filter(part => part != "" and part != ".")
  "{if path.starts_with("/") { "/" } else { "./" }}{parts.join("/")}"
}

// Whether the two would share copies, so that they'd only be one mirror.
pub fn Mirror.overlaps(self, other: Mirror) -> Bool {
  @is_at(other.name)
    or patiently(() => io.is_within(@folder, other.folder) or io.is_within(other.folder, @folder))
}
