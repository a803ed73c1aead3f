// Checks a stretch of one copy, and finds a good block elsewhere for each bad one. It only reads.
import uuid { Uuid }
import ./blocks { block_size, GoodBlock, Manifest, passes }
import ./mirrors { Copies, Mirror }
import ./search { bytes_read, is_bad, was_read_bad, was_read_good }

// A stretch is checked, repaired and saved as one step, so this bounds both the good blocks that
// are held in memory and the work that a crash can waste.
const blocks_per_stretch = 64

// Where a check has got to. `failed` names the mirrors whose copy of that block was found bad
// before the budget ran out or a mirror hung, so that any budget of a block or more makes progress.
pub data Position { block: Size = 0, failed: List<Text> = [] }

pub type Finding = sound | bad(good: GoodBlock, in_mirrors: List<Text>) | lost

pub type Stop = end_of_copy | end_of_stretch | over_budget | hung(mirror: Text) | interrupted

// There's a finding for each block from `first` up to `next`.
pub data Survey { first: Size, findings: List<Finding>, next: Position, stop: Stop }

// Whether the survey says that this mirror's copy of that block failed.
spec fn Survey.holds_against(self, mirror: Str, block: Int) -> Bool {
  match @findings.get(block - @first) {
    some(:sound) => false
    some(:bad(_, bad_in)) => bad_in.has(mirror)
    some(:lost) => true
    none => block == @next.block and @next.failed.has(mirror)
  }
}

// The copy that's checked is the one in the first mirror of `order`.
pub fn survey(
  order: [Mirror],
  file: Uuid,
  manifest: Manifest,
  from: Position,
  edit budget: Size,
) -> Survey {
  require from.block <= manifest.block_count()
  claim bytes_read() == old budget - budget
  claim result.first == from.block and result.next.block == from.block + result.findings.size
  claim result.next.block <= manifest.block_count()
  claim (result.stop is :end_of_copy) == (result.next.block == manifest.block_count())
  claim if result.stop is :over_budget { budget < manifest.size_of(result.next.block) }
  claim every at, finding in result.findings {
    if finding is :bad(good, _) {
      good.index == from.block + at and passes(manifest, good.index, good.bytes)
    }
  }

  claim if result.stop is :interrupted { search.was_interrupted() }

  // A budget of a block or more always gets further.
  claim if old budget >= block_size and result.stop is :over_budget | :end_of_stretch | :hung(_) {
    not result.findings.is_empty() or result.next.failed.size > from.failed.size
  }

  // A block is only called sound if it was read from the copy under check, and passed.
  claim every at, finding in result.findings {
    if finding is :sound {
      order.first() is some(checked)
        and was_read_good(checked.name, file, manifest, from.block + at)
    }
  }

  // A bad block names the copy under check, unless that passed.
  claim every at, finding in result.findings {
    if finding is :bad(_, bad_in) and order.first() is some(checked) {
      bad_in.has(checked.name) or was_read_good(checked.name, file, manifest, from.block + at)
    }
  }

  // A bad block names only mirrors whose copy was read and failed, now or in an earlier sweep.
  claim every at, finding in result.findings {
    if finding is :bad(_, bad_in) {
      every name in bad_in {
        was_read_bad(name, file, manifest, from.block + at) or (at == 0 and from.failed.has(name))
      }
    }
  }

  // It names every one of those, and no block that failed is called sound.
  claim every Copies.read(mirror, _, offset, _) returned answer {
    if is_bad(answer, manifest, offset / block_size) {
      result.holds_against(mirror.name, offset / block_size)
    }
  }

  claim every name in from.failed { result.holds_against(name, from.block) }

  // A block is only called lost if each mirror's copy was read and failed, now or in the last
  // sweep.
  claim every at, finding in result.findings {
    if finding is :lost {
      every mirror in order {
        was_read_bad(mirror.name, file, manifest, from.block + at)
          or (at == 0 and from.failed.has(mirror.name))
      }
    }
  }

  claim every name in result.next.failed {
    was_read_bad(name, file, manifest, result.next.block)
      or (result.findings.is_empty() and from.failed.has(name))
  }

  var findings = List<Finding>(), failed = copy from.failed, stop = Stop.end_of_copy
  for index in from.block..manifest.block_count() {
    invariant index == from.block + findings.size
    invariant every name in failed { index == from.block and from.failed.has(name) }

    if findings.size == blocks_per_stretch {
      stop = :end_of_stretch
      break
    }

    match take search.find_block(order, file, manifest, index, edit failed, edit budget) {
      :good(block) => findings.push(if failed.is_empty() { :sound } else { :bad(block, failed) })
      :lost => findings.push(:lost)
      :over_budget => {
        stop = :over_budget
        break
      }
      :hung(mirror) => {
        stop = :hung(mirror)
        break
      }
      :interrupted => {
        stop = :interrupted
        break
      }
    }

    failed.clear()
  }

  next = Position { block: from.block + findings.size, failed }
  Survey { first: from.block, findings, next, stop }
}
