// Time limits for calls on a mirror. Other threads make these calls, so a disk that has stopped
// answering holds up only the task that asked. The limits leave out any time in which the server
// itself was held up, as by a pause or by an upload that another disk has stalled.
import cores
import io
import tasks

const hung_after = 30s
const glance_limit = 1s
const tick = 100ms
const held_up_after = 1s

// A mirror didn't answer in time. The call may still take effect later.
pub data Hung {}

Hung is Shown {
  fn text(self) -> LogLine { "the disk isn't answering" }
}

pub inline fn patiently<R: Owned>(call: concurrent fn() -> R fails io.Error) -> R
    fails io.Error | Hung {
  answer_within(hung_after, call)
}

// For a look that its caller can do without. Returns none if it fails, or isn't answered at once.
// A call that's given up keeps a thread, so after that the mirror isn't glanced at for a while.
pub fn glance(mirror: Str, look: concurrent fn() -> Bool fails io.Error) -> Bool? {
  if Silences.is_recent(mirror, Clock.monotonic()) { return none }
  answer_within(glance_limit, look) catch e {
    if e is Hung(_) { Silences.note(mirror, Clock.monotonic()) }
    return none
  }
}

inline fn answer_within<R: Owned>(limit: Duration, call: concurrent fn() -> R fails io.Error) -> R
    fails io.Error | Hung {
  tasks.cancel_when(
    () => cores.without_blocking(call),
    () => wait_out(limit),
  ) catch cores.Interrupted(_) {
    // A caller who has gone is no fault of the mirror's.
    if tasks.is_canceled() { fail io.Error { path: "a mirror", reason: :canceled } }
    fail Hung {}
  }
}

// Waits until this core has been running for that long, or the task is canceled. A tick counts for
// no more than its length however late it ends, and for nothing if it was plainly held up.
fn wait_out(limit: Duration) {
  var left = limit
  while left > 0s {
    began = Clock.monotonic()
    if tasks.sleep(tick) is not :woke { return }
    if Clock.monotonic() - began < held_up_after { left -= tick }
  }
}

// When each mirror last left a glance unanswered.
pub type Unanswered { at: Map<Text, MonotonicTime> = Map() }

pub fn Unanswered.note(edit self, mirror: Str, now: MonotonicTime) { @at[mirror] = now }

pub fn Unanswered.is_recent(self, mirror: Str, now: MonotonicTime) -> Bool {
  @at.get(mirror) is some(then) and now - then < hung_after
}

pub locked port Silences = Unanswered { note, is_recent }

default Silences = Unanswered {}
