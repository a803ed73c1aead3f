import system { FakeDisk }
import ./blocks { block_size }
import ./fake_copies { file }
import ./samples { manifest_of, sample }

fn disk_with_markers() -> FakeDisk {
  var disk = FakeDisk.new()
  for folder in ["a", "b"] { disk.files["{folder}/.mirror"] = [] }
  disk
}

with Fs, Disk, FileInfo, FileControl = disk_with_markers()

fn bad_in_a(contents: [u8], index: Size) -> Finding {
  bytes = contents[index * block_size..].first_items(block_size)
  :bad(manifest_of(contents).verify(index, bytes) else panic("it's the file's own block"), ["a"])
}

test "a repair rewrites only the bad blocks of the copies that have them, and survives a power cut" {
  contents = sample(2 * block_size + 10)
  var damaged = copy contents[..block_size + 5]
  damaged[0] ^= 1
  Fs.files["a/{file}"] = damaged

  findings: List<Finding> = [:lost, bad_in_a(contents, 1), bad_in_a(contents, 2)]
  expect mend_blocks(Mirror("a"), file, manifest_of(contents), findings) == Repairs { made: 2 }
  expect mend_blocks(Mirror("b"), file, manifest_of(contents), findings) == Repairs {}
  Disk.restart(each(0..4))
  expect Fs.files["a/{file}"] == concat([damaged[..block_size], contents[block_size..]])
  expect not Fs.files.has("b/{file}")
}

test "a repair that can't be written is counted as failed" {
  Fs.free_bytes = 0
  findings = [bad_in_a("good", 0)]
  expect mend_blocks(Mirror("a"), file, manifest_of("good"), findings) == Repairs { failed: 1 }
}

test "a copy that's too long is cut, and an empty file's missing copy is made" {
  Fs.files["a/{file}"] = copy "good and more".bytes
  expect mend_end(Mirror("a"), file, 4) == Repairs { made: 1 }
  expect mend_end(Mirror("a"), file, 4) == Repairs {} and Fs.files["a/{file}"] == "good".bytes

  expect mend_end(Mirror("b"), file, 4) == Repairs {} and not Fs.files.has("b/{file}")
  expect mend_end(Mirror("b"), file, 0) == Repairs { made: 1 } and Fs.files.has("b/{file}")
}
