// The locks that keep long jobs out of each other's way. A job that takes several takes them from
// left to right, so none can wait for one that's waiting for it.
//
//   Job         | run_alone  | with_patrol_held | with_copies_held
//   sweep       | throughout | for each stretch | that stretch's file, waiting up to a minute
//   recovery    | throughout | throughout       |
//   adoption    |            | throughout       |
//   upload      |            |                  | its own file, throughout
//   the janitor |            |                  | a file at a time, without waiting
//
// An assignment takes only `with_unclaimed_held`.
import error
import uuid { Uuid }
import server/slots

const one_at_a_time = slots.Limit { name: "sweeps", max_per_key: 1 }

// Fails with 409, without running `f`, if a sweep or a recovery is under way.
pub inline fn run_alone<R, E>(f: fn() -> R fails E | error.Error) -> R fails E | error.Error {
  slots.try_run(one_at_a_time, "", f)
    else fail error.conflict("A sweep or a recovery is running.", code: "sweep_running")
}

// Runs `f` while no stretch, recovery or adoption is under way, so that what was found on a
// mirror's old disk is never saved as true of its replacement. Returns none if it's canceled first.
pub fn with_patrol_held<R, E>(f: fn() -> R fails E) -> R? fails E {
  slots.run_when_free("patrol", () => 1, forever, f: f)
}

// Runs `f` while nothing else writes or removes that file's copies. Returns none, without running
// it, if they're still in use after `wait`.
pub fn with_copies_held<R, E>(file: Uuid, wait: Duration, f: fn() -> R fails E) -> R? fails E {
  slots.run_when_free("copies of {file}", () => 1, wait, f: f)
}

// Two assignments at once could split one person's files between two members. Returns none if it's
// canceled first.
pub fn with_unclaimed_held<R, E>(f: fn() -> R fails E) -> R? fails E {
  slots.run_when_free("assignments", () => 1, forever, f: f)
}
