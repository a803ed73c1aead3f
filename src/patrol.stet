// The part of the catalog that remembers when each copy was checked, and how each mirror has fared.
import uuid { Uuid }
import server/store
import ./audit
import ./repair { Repairs }
import ./schedule { Candidate }
import ./survey { Position }

pub data Health {
  faults: Int = 0,  // bad blocks and records, and copies of the wrong length or shared
  last_fault_at: Moment? = none,
  repairs: Repairs = Repairs {},
}

// When a copy was uploaded, or its last whole check began. One in a new mirror has had neither.
// If a check has hung since, the turn is the one that sent it to the back of the queue.
pub data LastCheck { turn: Size = 0, at: Moment? = none, has_hung: Bool = false }

fn LastCheck.unchecked_since(self) -> Moment { @at else Moment.epoch() }

// A check of one copy, which may take several sweeps. It has no `began` until it has read
// something.
pub data Check {
  file: Uuid,
  mirror: Text,
  position: Position = Position {},
  began: LastCheck? = none,
  record: audit.Step? = none,  // none until it's done with the copy itself
}

pub data CopyIndexes { queue: store.Index<(Text, Int)>, hung: store.Index<(Text, Moment)> }

pub CopyIndexes is store.Indexes<(Uuid, Text), LastCheck> {
  fn add_keys(edit self, key: (Uuid, Text), last: LastCheck) {
    @queue.add((key.1, last.turn))
    if last.has_hung { @hung.add((key.1, last.unchecked_since())) }
  }
}

pub type Patrol {
  pub readonly mirrors: store.Table<Text, Health> = store.Table(),
  // By file and mirror.
  copies: store.Table<(Uuid, Text), LastCheck, store.InMemory, CopyIndexes> = store.Table(),
  // When each mirror got its record of a file from before there were records.
  first_records: store.Table<(Uuid, Text), Moment> = store.Table(),
  pub readonly turn: Size = 0,  // the last one that was taken
  pub readonly under_way: Check? = none,
}

pub Patrol is store.Tables

pub fn Patrol.new() -> Patrol { Patrol {} }

fn Patrol.take_turn(edit self, now: Moment) -> LastCheck {
  @turn += 1
  LastCheck { turn: @turn, at: now }
}

pub fn Patrol.add_file(edit self, file: Uuid, now: Moment) {
  claim @covers(file)

  uploaded = @take_turn(now)
  for mirror in @mirrors.all().keys() { @copies.insert((file, mirror), uploaded) }
}

// Queues files whose copies have never been checked, in those mirrors as well as the listed ones.
pub fn Patrol.add_unchecked(edit self, files: [Uuid], others: [Text]) {
  claim every file in files {
    every mirror: Text {
      if @mirrors.row(mirror) is not none { @copies.row((file, mirror)) is not none }
    }
  }

  listed = @mirrors.all().keys()
  for file in files {
    for mirror in others { @copies.put((file, mirror), LastCheck {}) }
    for mirror in listed { @copies.put((file, mirror), LastCheck {}) }
  }
}

// Returns the mirrors that may have a copy, including any that are off the list.
pub fn Patrol.remove_file(edit self, file: Uuid) -> List<Text> {
  claim if (old @under_way)?.file != file { @under_way == old @under_way }

  if @under_way?.file == file { @under_way = none }
  _ = @first_records.remove_range(:under(file))
  @copies.remove_range(:under(file)).map((((_, mirror), _)) => copy mirror)
}

// Whether each mirror has a place in its queue for the file.
pub fn Patrol.covers(self, file: Uuid) -> Bool {
  @mirrors.all().keys().all(mirror => @copies.has((file, mirror)))
}

// Puts those files at the front of a new or replaced mirror's queue. Once that's done for all of
// them, call `add_mirror` if it's new.
pub fn Patrol.queue_in(edit self, mirror: Str, files: [Uuid]) {
  @give_up_check_in(mirror)  // What it has passed so far was on the old disk.
  for file in files { @copies.put((file, mirror), LastCheck {}) }
}

pub fn Patrol.add_mirror(edit self, mirror: Str) { @mirrors.insert(mirror, Health {}) }

// Its queue stays until each file is deleted, as the record of what it may hold, and is begun
// afresh if the mirror comes back.
pub fn Patrol.remove_mirror(edit self, mirror: Str) {
  @mirrors.remove(mirror)
  @give_up_check_in(mirror)
}

// The copy keeps its age, and its next check starts from the top.
pub fn Patrol.give_up_check_in(edit self, mirror: Str) {
  if @under_way?.mirror == mirror { @under_way = none }
}

// If it's the copy under check that hung, that goes to the back of its queue. Otherwise one that
// always hangs would keep sweeps from the rest of its mirror.
pub fn Patrol.record_hang(edit self, mirror: Str, check: Check, now: Moment) {
  @record_faults(mirror, 1, now)
  if mirror != check.mirror { return }
  @turn += 1
  turn = @turn
  _ = @copies.update((check.file, check.mirror), last => {
    last.turn = turn
    last.has_hung = true
  })
}

// Returns none if the mirror has no copies, or one that has never been checked.
pub fn Patrol.oldest_check_in(self, mirror: Str) -> Moment? {
  var oldest = @copies.all_by(it => it.hung).under(mirror).limit(1).values()
  oldest.push((try @first_in(mirror)).1)
  (try oldest.min_by(last => last.unchecked_since())).at
}

// The copy at the front of that mirror's queue.
fn Patrol.first_in(self, mirror: Str) -> (Uuid, LastCheck)? {
  ((file, _), last) = try @copies.all_by(it => it.queue).under(mirror).limit(1).to_list().first()
  (file, last)
}

// Leaves out the copies that were uploaded, or whose check began, after the turn `due_by`, and
// those in the mirrors that are `away`.
fn Patrol.next_copy(self, due_by: Size, away: [Text], now: Moment) -> Candidate? {
  candidates = @mirrors.all().to_list().filter_map(((mirror, health)) => {
    if away.has(mirror) { return none }
    (file, last) = try @first_in(mirror)
    if last.turn > due_by { return none }
    is_suspect = schedule.is_suspect(health.last_fault_at, now)
    Candidate { mirror, file, age: @turn + 1 - last.turn, is_suspect, is_new: last.at is none }
  })

  schedule.choose(candidates)
}

// A check that's under way always comes first.
pub fn Patrol.next_check(self, due_by: Size, away: [Text], now: Moment) -> Check? {
  claim if @under_way is not none { result == @under_way }

  if @under_way is some(check) { return check }
  Candidate { file, mirror, .. } = try @next_copy(due_by, away, now)
  Check { file, mirror }
}

// A finished check counts from when it began, since its first block has gone unchecked since then.
pub fn Patrol.record_progress(edit self, check: Check, next: Position, is_done: Bool, now: Moment) {
  claim if not is_done {
    @under_way is some(saved)
      and saved.file == check.file
      and saved.mirror == check.mirror
      and saved.position == next
      and saved.record == check.record
  }

  if is_done {
    began = check.began else @take_turn(now)
    @copies.put((check.file, check.mirror), began)
    @under_way = none
  } else if next == check.position {
    @under_way = check
  } else {
    @under_way = Check { ..check, position: next, began: check.began else @take_turn(now) }
  }
}

pub fn Patrol.has_had_record(self, check: Check) -> Bool {
  @first_records.has((check.file, check.mirror))
}

pub fn Patrol.add_first_record(edit self, check: Check, now: Moment) {
  @first_records.put((check.file, check.mirror), now)
}

// For a fault that a download met. The sweep that comes to it will count it.
pub fn Patrol.suspect(edit self, mirror: Str, now: Moment) {
  _ = @mirrors.update(mirror, health => health.last_fault_at = now)
}

pub fn Patrol.record_faults(edit self, mirror: Str, count: Int, now: Moment) {
  if count == 0 { return }
  _ = @mirrors.update(mirror, health => {
    health.faults += count
    health.last_fault_at = now
  })
}

pub fn Patrol.record_repairs(edit self, mirror: Str, repairs: Repairs, now: Moment) {
  if repairs.total() == 0 { return }
  @record_faults(mirror, repairs.total(), now)
  _ = @mirrors.update(mirror, health => health.repairs.add(repairs))
}
