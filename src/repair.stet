// Writes what a survey found to the copies that need it. A mirror that can't be written is counted
// and logged, and doesn't keep the others from being repaired. For one that's away or hangs, these
// fail.
import io
import json { Json }
import uuid { Uuid }
import ./blocks { GoodBlock, Manifest, passes }
import ./mirrors { Mirror, was_restored }
import ./survey { Finding }

// A repair is of one block in one copy, or of a copy as a whole, such as its end.
pub data Repairs is Json { made: Int = 0, failed: Int = 0 }

pub fn Repairs.total(self) -> Int { @made + @failed }

pub fn Repairs.add(edit self, more: Repairs) {
  @made += more.made
  @failed += more.failed
}

// Each block that's bad in that mirror was put right, or else a failure is counted.
pub spec fn is_accounted_for(
  mirror: Mirror,
  file: Uuid,
  manifest: Manifest,
  findings: [Finding],
  repairs: Repairs,
) -> Bool {
  repairs.failed > 0
    or (repairs.failed == 0 and every finding in findings {
      if finding is :bad(good, bad_in) and bad_in.has(mirror.name) {
        was_restored(mirror, file, manifest, good.index)
      }
    })
}

pub fn mend_blocks(mirror: Mirror, file: Uuid, manifest: Manifest, findings: [Finding]) -> Repairs {
  proved require every finding in findings {
    if finding is :bad(good, _) { passes(manifest, good.index, good.bytes) }
  }

  claim if succeeds { is_accounted_for(mirror, file, manifest, findings, result) }
  claim if succeeds { Mirror.patch never failed or result.failed > 0 }

  blocks = blocks_needed_by(mirror.name, findings)
  if blocks.is_empty() { return Repairs {} }
  mirror.patch(file, proof_only(manifest), blocks) catch io.Error(e) {
    Log.line("can't repair a copy: {e}")
    return Repairs { failed: blocks.size }
  }

  Repairs { made: blocks.size }
}

fn blocks_needed_by(mirror: Str, findings: [Finding]) -> List<GoodBlock> {
  claim every finding in findings {
    if finding is :bad(good, bad_in) and bad_in.has(mirror) { result.has(good) }
  }

  claim every block in result {
    any finding in findings {
      finding is :bad(good, bad_in) and good == block and bad_in.has(mirror)
    }
  }

  findings.filter_map(finding => {
    :bad(good, bad_in) = finding else return none
    if bad_in.has(mirror) { copy good } else { none }
  })
}

pub fn mend_end(mirror: Mirror, file: Uuid, size: Size) -> Repairs {
  {
    if not mirror.has_wrong_end(file, size) { return Repairs {} }
    mirror.set_end(file, size)
  } catch io.Error(e) {
    Log.line("can't repair a copy: {e}")
    return Repairs { failed: 1 }
  }

  Repairs { made: 1 }
}

// A copy that two mirrors share passes every checksum, but one fault would spoil it for both. Only
// the operator can part them, so it counts as a failed repair.
pub fn check_unshared(mirror: Mirror, mirrors: [Mirror], file: Uuid) -> Repairs {
  mirror.require_own_copy(mirrors, file) catch e {
    Log.line("can't repair a copy: {e}")
    return Repairs { failed: 1 }
  }

  Repairs {}
}
