fn candidate(mirror: Str, age: Size, is_suspect: Bool) -> Candidate {
  Candidate { mirror, file: Uuid { high: 0, low: 0 }, age, is_suspect, need: :recheck }
}

expect choose([candidate("a", 5, false), candidate("b", 9, false)])?.mirror == "b"
expect choose([candidate("a", 3, true), candidate("b", 11, false)])?.mirror == "a"
expect choose([candidate("a", 3, true), candidate("b", 13, false)])?.mirror == "b"

test "a mirror is suspect for a week after a fault, even if the clock is set back" {
  fault_at = Moment.from_seconds(1_800_000_000)
  expect not is_suspect(none, fault_at)
  expect is_suspect(fault_at, fault_at + each(-24h, 0s, 7 * 24h - 1s))
  expect not is_suspect(fault_at, fault_at + 7 * 24h)
}
