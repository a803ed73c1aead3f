import ./blocks { block_size }
import ./fake_copies { FakeCopies, file, three_mirrors }
import ./mirrors { Copies }
import ./samples { manifest_of, sample }

with Copies = FakeCopies {}

fn store_everywhere(contents: [u8]) -> Manifest {
  for name in ["a", "b", "c"] { Copies.by_mirror[name] = copy contents }
  manifest_of(contents)
}

fn damage(mirror: Str, block: Size) { Copies.by_mirror[mirror][block * block_size] ^= 1 }

test "other copies are read only for the blocks that are bad" {
  manifest = store_everywhere(sample(2 * block_size + 10))
  for mirror in ["a", "b"] { damage(mirror, 1) }
  for mirror in ["a", "b", "c"] { damage(mirror, 2) }

  var budget: Size = 4 * block_size + 30
  found = survey(three_mirrors(), file, manifest, Position {}, edit budget)
  expect found.findings is [:sound, :bad(good, bad_in), :lost]
    and good.index == 1
    and bad_in == ["a", "b"]
  expect found.stop is :end_of_copy and budget == 0
}

test "it stops where the budget ends, even between two copies of a block" {
  manifest = store_everywhere(sample(3 * block_size))
  damage("a", 1)

  var budget: Size = 3 * block_size - 1
  found = survey(three_mirrors(), file, manifest, Position {}, edit budget)
  expect found.stop is :over_budget and found.next == Position { block: 1, failed: ["a"] }

  budget = block_size
  resumed = survey(three_mirrors(), file, manifest, found.next, edit budget)
  expect resumed.findings is [:bad(_, bad_in)] and bad_in == ["a"]
  expect resumed.next == Position { block: 2 }
}

test "a long copy is checked a stretch at a time" {
  manifest = store_everywhere(List.filled(65 * block_size, u8(7)))
  var budget: Size = 100 * block_size
  found = survey(three_mirrors(), file, manifest, Position {}, edit budget)
  expect found.stop is :end_of_stretch and found.next.block == 64
  expect survey(three_mirrors(), file, manifest, found.next, edit budget).stop is :end_of_copy
}

test "it stops where another mirror hangs, and goes on without asking that one again" {
  manifest = store_everywhere(sample(3 * block_size))
  damage("a", 1)
  Copies.hung.add("b")

  var budget: Size = 5 * block_size
  found = survey(three_mirrors(), file, manifest, Position {}, edit budget)
  expect found.findings is [:sound] and found.stop is :hung("b")
  expect found.next == Position { block: 1, failed: ["a", "b"] }

  resumed = survey(three_mirrors(), file, manifest, found.next, edit budget)
  expect resumed.findings is [:bad(_, _), :sound] and resumed.stop is :end_of_copy and budget == 0
}
