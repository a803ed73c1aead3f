// The end of a copy's check: compares that mirror's record with the catalog's, and writes it again
// if they differ.
import io
import uuid { Uuid }
import ./blocks { block_size }
import ./mirrors { Away, Mirror, NotNow, Sidecar, Sidecars }
import ./patience { Hung }
import ./records { Record }
import ./repair { Repairs }

// What's to be read next. The note is only read once the record has been found bad.
pub type Step = record(offset: Size) | note

pub type Audited =
  | sound
  | rewritten
  | unwritable
  | noted         // The file was deleted, which a restored catalog has yet to learn.
  | paused(Step)  // That read would cost more than is left.

pub fn Audited.repairs(self) -> Repairs {
  match self {
    :rewritten => Repairs { made: 1 }
    :unwritable => Repairs { failed: 1 }
    :sound | :noted | :paused(_) => Repairs {}
  }
}

pub spec fn record_bytes_read() -> Int { Sidecars.read.calls.sum(call => call.args.size) }

// `is_first` means that the mirror has never had this record, so that lacking it is no fault.
pub fn audit(
  mirror: Mirror,
  record: Record,
  is_first: Bool,
  from: Step,
  edit budget: Size,
) -> Audited fails Away | Hung | NotNow {
  claim record_bytes_read() == old budget - budget

  // A budget of a block or more always gets further.
  claim if succeeds and old budget >= block_size and result is :paused(next) {
    from is :record(first) and (next is :note or (next is :record(offset) and offset > first))
  }

  {
    if inspect(mirror, record, from, edit budget) is some(audited) { return audited }
    mirror.write_record(record)
  } catch io.Error(cause) {
    Log.line("can't repair a record: {cause}")
    return :unwritable
  }

  if is_first { :sound } else { :rewritten }
}

// Returns none if the record has to be written. Each read is paid for before it's made.
fn inspect(mirror: Mirror, record: Record, from: Step, edit budget: Size) -> Audited? {
  claim record_bytes_read() == old budget - budget

  if from is :record(first) {
    wanted = record.sealed()
    var offset = first
    loop {
      if offset > wanted.size { return :sound }

      // The last read asks for one byte more, to see that the record ends there.
      size = min(block_size, wanted.size + 1 - offset)
      if budget < size { return :paused(:record(offset)) }
      budget -= size
      found = read_part(mirror, record.file, :record, offset, size) else break
      if found != wanted[offset..].first_items(size) { break }
      offset += size
    }
  }

  note = records.note_for(record.file)
  if budget <= note.size { return :paused(:note) }
  budget -= note.size + 1
  if read_part(mirror, record.file, :note, 0, note.size + 1) == note { :noted } else { none }
}

// Returns none if it's missing or unreadable.
fn read_part(mirror: Mirror, file: Uuid, sidecar: Sidecar, offset: Size, size: Size) -> List<u8>? {
  match take Sidecars.read(mirror, file, sidecar, offset, size) {
    :ok(:bytes(bytes)) => bytes
    :ok(:unreadable) => none
    :ok(:hung) => fail Hung {}
    :ok(:not_now) | :timed_out | :canceled | :malformed => fail NotNow {}
  }
}
