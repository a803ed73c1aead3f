import ./fake_copies { FakeCopies, file, three_mirrors }
import ./samples { manifest_of }

with Copies = FakeCopies {}

fn search(edit failed: List<Text>, budget: Size) -> Outcome {
  var left = budget
  find_block(three_mirrors(), file, manifest_of("good"), 0, edit failed, edit left)
}

test "a search goes on from where its budget ran out" {
  Copies.by_mirror["a"] = copy "g00d".bytes
  Copies.by_mirror["c"] = copy "good".bytes
  var failed = List<Text>()
  expect search(edit failed, 7) is :over_budget and failed == ["a"]
  expect search(edit failed, 4) is :over_budget and failed == ["a", "b"]
  expect search(edit failed, 4) is :good(block) and block.bytes == "good".bytes
  expect Copies.read.calls.size == 3
}

test "a block that's wrong, short or missing in each mirror is lost" {
  Copies.by_mirror["a"] = copy "g00d".bytes
  Copies.by_mirror["b"] = copy "goo".bytes
  var failed = List<Text>()
  expect search(edit failed, 100) is :lost
}

test "a read that the server couldn't make isn't held against the mirror" {
  Copies.read.answer_next(each(:ok(:not_now), :canceled))
  var failed = List<Text>()
  expect search(edit failed, 100) is :interrupted and failed.is_empty()
}

test "a read that hangs is paid for and held against the mirror, and the search can go on" {
  Copies.by_mirror["b"] = copy "good".bytes
  Copies.read.answer_next(:ok(:hung))
  var failed = List<Text>(), left: Size = 8
  outcome = find_block(three_mirrors(), file, manifest_of("good"), 0, edit failed, edit left)
  expect outcome is :hung("a") and failed == ["a"] and left == 4
  expect search(edit failed, left) is :good(_)
}
