// Which copy a sweep checks next.
//
// Age is counted in turns: each upload, and each check of a copy, takes the next one. That puts
// copies in the same order as a clock would, but a clock that's set wrong can't make one wait.
import uuid { Uuid }

const suspect_for = 7 * 24h
const suspect_weight = 4

// A mirror's longest-unchecked copy. It `is_new` if the mirror was added after the file, and no
// check has been there to fill it in.
pub data Candidate { mirror: Text, file: Uuid, age: Size, is_suspect: Bool, is_new: Bool }

pub fn is_suspect(last_fault_at: Moment?, now: Moment) -> Bool {
  last_fault_at is some(fault_at) and now - fault_at < suspect_for
}

fn Candidate.urgency(self) -> Int {
  if @is_suspect { @age * suspect_weight } else { @age }
}

pub fn choose(candidates: [Candidate]) -> Candidate? {
  claim (result is none) == candidates.is_empty()
  claim if result is some(chosen) {
    candidates.has(chosen) and every other in candidates {
      if other.is_new == chosen.is_new { other.urgency() <= chosen.urgency() }
    }
  }

  // A new mirror is never left unfilled for the sake of another check.
  claim if result is some(chosen) and candidates.any(other => other.is_new) { chosen.is_new }

  // Otherwise an older copy only waits for one in a suspect mirror, and not once it's four times as
  // old.
  claim if result is some(chosen) {
    every other in candidates {
      (chosen.is_new and not other.is_new)
        or other.age <= chosen.age
        or (chosen.is_suspect and not other.is_suspect and other.age <= 4 * chosen.age)
    }
  }

  // Nor does a copy in a suspect mirror wait for one in a sound mirror that's no older.
  claim if result is some(chosen) and not chosen.is_suspect {
    every other in candidates {
      if other.is_new == chosen.is_new and other.is_suspect and other.age > 0 {
        other.age < chosen.age
      }
    }
  }

  candidates.max_by(candidate => (candidate.is_new, candidate.urgency()))
}
