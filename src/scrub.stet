// Checks and repairs one stretch of a copy. This is all that a sweep does to the copies.
import io
import uuid { Uuid }
import ./blocks { block_size, Manifest, passes }
import ./mirrors { Away, Mirror, was_restored }
import ./patience { Hung }
import ./patrol { Check }
import ./repair { is_accounted_for, Repairs }
import ./search { bytes_read, was_read_bad, was_read_good }
import ./survey { Survey }

// The mirrors that were known to be away, or turned out to be, and those that hung just now.
pub data Absences { away: List<Text>, hung: List<Text> = [] }

pub fn Absences.add(edit self, mirror: Str, is_hung: Bool) {
  claim every name: Text { @away.has(name) == (name == mirror or (old @away).has(name)) }

  @away.push_unique(mirror)
  if is_hung { @hung.push(mirror) }
}

spec fn Absences.excuses(self, name: Str) -> Bool {
  @hung.has(name)
    or any Mirror.has_marker(mirror) returned is_there { mirror.name == name and not is_there }
}

// `repairs[at]` is what was done in `order[at]`, and the copy that was checked is in `order[0]`.
pub data Scrubbed { order: List<Mirror>, found: Survey, repairs: List<Repairs>, absences: Absences }

// Returns none, having repaired nothing, if a read was interrupted.
pub fn scrub(
  mirrors: [Mirror],
  known_away: [Text],
  check: Check,
  manifest: Manifest,
  edit budget: Size,
) -> Scrubbed? {
  require mirrors.any(mirror => mirror.name == check.mirror)
  claim bytes_read() == old budget - budget

  claim if result is none { search.was_interrupted() }
  claim if result is some(scrubbed) {
    last survey.survey returned found and found == scrubbed.found
  }

  // A repair only goes to a copy of this file in which that very block was found bad.
  claim before io.File.write_at(opened, offset, bytes) {
    offset % block_size == 0
      and passes(manifest, offset / block_size, bytes)
      and any mirror in mirrors {
        mirror.is_copy(opened, check.file)
          and has_failed(mirror.name, check, manifest, offset / block_size)
      }
  }

  // Only the copy under check is cut, and never by a byte of the file.
  claim before io.File.resize(opened, size) {
    size == manifest.size and any mirror in mirrors {
      mirror.name == check.mirror and mirror.is_copy(opened, check.file)
    }
  }

  // The check only moves past a block of its copy that passed, was put right or is lost, unless it
  // counts a failed repair. If its mirror is away, it's given up.
  claim if result is some(Scrubbed { order, found, repairs, absences })
      and repairs[0].failed == 0
      and not absences.away.has(check.mirror) {
    leaves_no_bad_block(order[0], check, manifest, found)
  }

  // The bad blocks that it met in the other mirrors are put right too, unless those are away.
  claim if result is some(Scrubbed { order, found, repairs, absences }) {
    is_permutation(order, mirrors) and repairs.size == order.size and every at, mirror in order {
      absences.away.has(mirror.name)
        or is_accounted_for(mirror, check.file, manifest, found.findings, repairs[at])
    }
  }

  // A mirror is only let off as away if it hung, or its marker was missing.
  claim if result is some(Scrubbed { absences, .. }) {
    every name in absences.away { known_away.has(name) or absences.excuses(name) }
  }

  // A block is only lost if it failed in all of the mirrors.
  claim if result is some(Scrubbed { found, .. }) {
    every at, finding in found.findings {
      if finding is :lost {
        every mirror in mirrors { has_failed(mirror.name, check, manifest, found.first + at) }
      }
    }
  }

  // It skips no block, and only finishes at the file's end.
  claim if result is some(Scrubbed { order, found, .. }) {
    order[0].name == check.mirror
      and found.first == check.position.block
      and found.next.block == found.first + found.findings.size
      and (found.stop is :end_of_copy) == (found.next.block == manifest.block_count())
  }

  order = mirrors.sorted_by(mirror => (mirror.name != check.mirror, known_away.has(mirror.name)))
  found = survey.survey(order, check.file, manifest, check.position, edit budget)
  if found.stop is :interrupted { return none }

  var absences = Absences { away: known_away }
  if found.stop is :hung(mirror) { absences.add(mirror, is_hung: true) }

  var repairs = List<Repairs>()
  for done, mirror in order {
    invariant repairs.size == done
    invariant every at in 0..done {
      absences.away.has(order[at].name)
        or is_accounted_for(order[at], check.file, manifest, found.findings, repairs[at])
    }

    repairs.push(unless_away(mirror, edit absences, () => {
      repair.mend_blocks(mirror, check.file, manifest, found.findings)
    }))
  }

  // The copy's blocks are settled here, since what follows only adds failures and absences.
  prove if repairs[0].failed <= 0 and not absences.away.has(check.mirror) {
    leaves_no_bad_block(order[0], check, manifest, found)
  }

  if found.stop is :end_of_copy and check.record is none {
    repairs[0].add(finish_check(order, check.file, manifest.size, edit absences))
  }

  Scrubbed { order, found, repairs, absences }
}

// Looks for what no block would show, in the copy that's in `order[0]`.
fn finish_check(order: [Mirror], file: Uuid, size: Size, edit absences: Absences) -> Repairs {
  require not order.is_empty()
  claim result.failed >= 0
  claim io.File.write_at never called
  claim every name in old absences.away { absences.away.has(name) }
  claim every name in old absences.hung { absences.hung.has(name) }
  claim every name in absences.away { (old absences.away).has(name) or absences.excuses(name) }

  present = order.filter(mirror => not absences.away.has(mirror.name))
  unless_away(order[0], edit absences, () => {
    var repairs = repair.mend_end(order[0], file, size)
    repairs.add(repair.check_unshared(order[0], present, file))
    repairs
  })
}

// Leaves the mirror alone if it's in `away`, and adds it there if `mend` finds that it has gone.
inline fn unless_away(
  mirror: Mirror,
  edit absences: Absences,
  mend: fn() -> Repairs fails Away | Hung,
) -> Repairs {
  if absences.away.has(mirror.name) { return Repairs {} }
  mend() catch e {
    absences.add(mirror.name, is_hung: e is Hung(_))
    Repairs {}
  }
}

spec fn leaves_no_bad_block(
  checked: Mirror,
  check: Check,
  manifest: Manifest,
  found: Survey,
) -> Bool {
  every at, finding in found.findings {
    finding is :lost
      or was_read_good(check.mirror, check.file, manifest, found.first + at)
      or was_restored(checked, check.file, manifest, found.first + at)
  }
}

// That mirror's copy of the block was read and failed, now or before this check was paused.
spec fn has_failed(mirror: Str, check: Check, manifest: Manifest, index: Size) -> Bool {
  was_read_bad(mirror, check.file, manifest, index)
    or (index == check.position.block and check.position.failed.has(mirror))
}
