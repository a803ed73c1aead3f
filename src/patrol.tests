const noon = Moment.from_seconds(1_800_000_000)

fn file_id(number: Size) -> Uuid { Uuid { high: 0, low: u64(number) } }

// Files 3, 2 and 1 were uploaded, in that order.
fn patrol_of(mirrors: [Str]) -> Patrol {
  var patrol = Patrol.new()
  for mirror in mirrors { patrol.add_mirror(mirror) }
  for number in [3, 2, 1] { patrol.add_file(file_id(number), noon) }
  patrol
}

test "the file that has waited longest is next, unless it's deleted or not yet due" {
  var patrol = patrol_of(["a", "b"])
  expect patrol.next_copy(patrol.turn, [], noon)?.file == file_id(3)
  expect patrol.remove_file(file_id(3)) == ["a", "b"]
  expect patrol.next_copy(patrol.turn, [], noon)?.file == file_id(2)
  expect patrol.next_copy(1, [], noon) is none
}

test "a new mirror goes first, and a removed one isn't checked" {
  var patrol = patrol_of(["a", "b"])
  patrol.queue_in("c", [file_id(1), file_id(2), file_id(3)])
  patrol.add_mirror("c")
  expect patrol.next_copy(patrol.turn, [], noon)?.mirror == "c"
  for mirror in ["a", "c"] { patrol.remove_mirror(mirror) }
  expect patrol.next_copy(patrol.turn, [], noon)?.mirror == "b"
}
