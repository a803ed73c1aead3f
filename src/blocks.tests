import ./samples { manifest_of, sample }

test "each block gets its own checksum, however the file is cut into chunks" {
  contents = sample(each(0, 1, block_size - 1, block_size, block_size + 1, 3 * block_size))
  var builder = ManifestBuilder.new()
  for chunk in contents.chunks(each(1000, block_size, 2 * block_size + 7)) { builder.add(chunk) }
  manifest = builder.finish()

  expect manifest.size == contents.size
  expect manifest.checksums == contents.chunks(block_size).map(block => sha256.sha256(block))
}

test "a block that's changed, cut short or in the wrong place doesn't pass" {
  contents = sample(2 * block_size + 5)
  manifest = manifest_of(contents)
  var first = copy contents[..block_size]
  expect manifest.verify(0, first) is some(good) and good.bytes == first
  expect manifest.verify(2, contents[2 * block_size..]) is not none

  expect manifest.verify(1, first) is none
  expect manifest.verify(0, first[1..]) is none
  first[each(0, block_size - 1)] ^= 1
  expect manifest.verify(0, first) is none
}
