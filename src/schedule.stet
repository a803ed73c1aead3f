// Which copy a sweep checks next.
//
// Age is counted in turns: each upload, and each check of a copy, takes the next one. That puts
// copies in the same order as a clock would, but a clock that's set wrong can't make one wait.
import uuid { Uuid }

const suspect_for = 7 * 24h
const suspect_weight = 4

// What a copy is waiting for. One of a higher rank goes first, whatever its age.
pub table Need | rank: Int {
  recheck      | 0
  first_check  | 1  // It was there when its file was recovered.
  maybe_fill   | 2  // An earlier release queued it, and didn't say whether it's there.
  fill         | 3  // Its mirror is new or adopted, or lacked it when its file was recovered.
}

// The copy at the front of a mirror's queue.
pub data Candidate { mirror: Text, file: Uuid, age: Size, is_suspect: Bool, need: Need }

pub fn is_suspect(last_fault_at: Moment?, now: Moment) -> Bool {
  last_fault_at is some(fault_at) and now - fault_at < suspect_for
}

fn Candidate.urgency(self) -> Int {
  if @is_suspect { @age * suspect_weight } else { @age }
}

pub fn choose(candidates: [Candidate]) -> Candidate? {
  claim (result is none) == candidates.is_empty()
  claim if result is some(chosen) {
    candidates.has(chosen) and every other in candidates {
      if other.need == chosen.need { other.urgency() <= chosen.urgency() }
    }
  }

  // A new mirror is never left unfilled for the sake of another check.
  claim if result is some(chosen) and candidates.any(other => other.need is :fill) {
    chosen.need is :fill
  }

  // Nor does a copy that has never been checked wait for one that has.
  claim if result is some(chosen) and chosen.need is :recheck {
    every other in candidates { other.need is :recheck }
  }

  // Otherwise an older copy only waits for one in a suspect mirror, and not once it's four times as
  // old.
  claim if result is some(chosen) {
    every other in candidates {
      chosen.need.rank > other.need.rank
        or other.age <= chosen.age
        or (chosen.is_suspect and not other.is_suspect and other.age <= 4 * chosen.age)
    }
  }

  // Nor does a copy in a suspect mirror wait for one in a sound mirror that's no older.
  claim if result is some(chosen) and not chosen.is_suspect {
    every other in candidates {
      if other.need == chosen.need and other.is_suspect and other.age > 0 { other.age < chosen.age }
    }
  }

  candidates.max_by(candidate => (candidate.need.rank, candidate.urgency()))
}
