// What one stretch of a check came to. The catalog and the sweep's reply both go by its `ending`,
// so they agree.
import ./audit { Audited, Step }
import ./patrol { Check }
import ./repair { Repairs }
import ./scrub { Scrubbed }

// A mirror that went away or hung is in `scrubbed.absences`, whether that was on the copy or on its
// record. `audited` is none unless the check got to the record, and the mirror answered.
pub data Stretch { check: Check, scrubbed: Scrubbed, audited: Audited? = none }
  where audited is none or scrubbed.found.stop is :end_of_copy

pub type Ending =
  | finished
  | goes_on                // The sweep's next stretch takes it up.
  | paused(record: Step?)  // The budget ran out, at that step if it had got to the record.
  | given_up               // Its mirror is away, or has hung.

pub fn Stretch.ending(self) -> Ending {
  if @scrubbed.absences.away.has(@check.mirror) { return :given_up }
  if @audited is some(:paused(step)) { return :paused(step) }
  match @scrubbed.found.stop {
    :end_of_copy => :finished
    :over_budget => :paused(@check.record)
    :end_of_stretch | :hung(_) | :interrupted => :goes_on
  }
}

// What was done in each mirror of `scrubbed.order`, to its copy or its record.
pub fn Stretch.repairs(self) -> List<Repairs> {
  var repairs = copy @scrubbed.repairs
  if @audited is some(audited) { repairs[0].add(audited.repairs()) }
  repairs
}
