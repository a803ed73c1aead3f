test "lost blocks next to each other make one range, which stops at the file's end" {
  var losses = Losses.none_in(4 * block_size + 10)
  expect losses.record(0, [:lost, :lost, :sound]) == 2
  expect losses.record(3, [:sound, :lost]) == 1
  expect losses.ranges() == [
    ByteRange { start: 0, end: 2 * block_size },
    ByteRange { start: 4 * block_size, end: 4 * block_size + 10 },
  ]
}

test "a block is only newly lost once, and isn't lost after it turns up" {
  var losses = Losses.none_in(2 * block_size)
  expect losses.record(0, [:lost, :lost]) == 2
  expect losses.record(0, [:sound, :lost]) == 0
  expect losses.ranges() == [ByteRange { start: block_size, end: 2 * block_size }]
}
