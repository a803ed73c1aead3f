import system { FakeDisk }
import ./fake_copies { file, three_mirrors }
import ./mirrors { Copies }
import ./samples { manifest_of }

with Fs, Disk, FileInfo, FileControl = FakeDisk.new()

fn store_copies(contents: [Str]) {
  for at, mirror in three_mirrors() {
    mirror.mark()
    Fs.files["{mirror.name}/{file}"] = copy contents[at].bytes
  }
}

fn stored_copies() -> List<Text> {
  three_mirrors().map(mirror => Fs.files["{mirror.name}/{file}"].utf8_lossy())
}

fn scrub_copy_in(mirror: Str) -> Scrubbed? {
  var budget: Size = 100
  scrub(three_mirrors(), [], Check { file, mirror }, manifest_of("good"), edit budget)
}

test "only the copies that were found bad are repaired, and only the one under check is cut" {
  store_copies(["g00d, long", "good, long", "g00d, long"])
  expect scrub_copy_in("b") is not none
  expect stored_copies() == ["g00d, long", "good", "g00d, long"]
  expect scrub_copy_in("c") is not none
  expect stored_copies() == ["good, long", "good", "good"]
}

test "a lost block is left as it is, even where the copy is short" {
  store_copies(["goo", "g00d", ""])
  expect scrub_copy_in(each("a", "b", "c"))?.found.findings is some([:lost])
  expect stored_copies() == ["goo", "g00d", ""]
}

test "a read that's interrupted ends it, with nothing found" {
  store_copies(["g00d", "good", "good"])
  Copies.read.answer_next(:ok(:not_now))
  expect scrub_copy_in("a") is none and stored_copies() == ["g00d", "good", "good"]
}

test "a mirror that turns out to be away is left alone, and isn't blamed" {
  store_copies(["g00d, long", "g00d", "good"])
  io.remove("a/.mirror")
  scrubbed = scrub_copy_in("a") else panic("no read was interrupted")
  expect scrubbed.absences.away == ["a"] and scrubbed.repairs.map(done => done.total()) == [0, 1, 0]
  expect stored_copies() == ["g00d, long", "good", "good"]
}
