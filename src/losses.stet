// Which of a file's blocks were in no copy when a sweep last looked for them.
import json { Json }
import ./blocks { block_size, FileSize }
import ./survey { Finding }

// There's a flag for each block of the file.
pub data Losses { size: FileSize, is_lost: List<Bool> }
  where is_lost.size == size.ceil_div(block_size)

pub fn Losses.none_in(size: FileSize) -> Losses {
  claim result.size == size and not result.is_lost.has(true)

  Losses { size, is_lost: List.filled(size.ceil_div(block_size), false) }
}

// Takes in the findings for the blocks from `first` on, and returns how many are newly lost.
pub fn Losses.record(edit self, first: Size, findings: [Finding]) -> Int {
  require first + findings.size <= @is_lost.size
  claim @size == old @size
  claim every index, is_lost in @is_lost {
    is_lost
      == if first <= index < first + findings.size {
        findings[index - first] is :lost
      } else {
        (old @is_lost)[index]
      }
  }

  var newly_lost = 0
  for at, finding in findings {
    if finding is :lost and not @is_lost[first + at] { newly_lost += 1 }
    @is_lost[first + at] = finding is :lost
  }

  newly_lost
}

// From `start` up to but not including `end`.
pub data ByteRange is Json { start: Int, end: Int }

pub fn Losses.ranges(self) -> List<ByteRange> {
  // Every lost byte is listed, and no other.
  claim every byte in 0..@size {
    @is_lost[byte / block_size] == any range in result { range.start <= byte < range.end }
  }

  claim every range in result { 0 <= range.start < range.end <= @size }
  claim every at in 1..result.size { result[at - 1].end < result[at].start }

  var ranges = List<ByteRange>()
  for index, is_lost in @is_lost {
    if not is_lost { continue }
    start = index * block_size
    end = min(start + block_size, @size)
    if ranges.last()?.end == start {
      ranges[ranges.size - 1].end = end
    } else {
      ranges.push(ByteRange { start, end })
    }
  }

  ranges
}
