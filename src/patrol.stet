// The part of the catalog that remembers when each copy was checked, and how each mirror has fared.
import uuid { Uuid }
import server/store
import ./audit
import ./last_check { LastCheck }
import ./repair { Repairs }
import ./schedule { Candidate, Need }
import ./survey { Position }

pub data Health {
  faults: Int = 0,  // bad blocks and records, and copies of the wrong length or shared
  last_fault_at: Moment? = none,
  repairs: Repairs = Repairs {},
}

// A check of one copy, which may take several sweeps. It has no `began` until it has read
// something.
pub data Check {
  file: Uuid,
  mirror: Text,
  position: Position = Position {},
  began: LastCheck? = none,
  record: audit.Step? = none,  // none until it's done with the copy itself
}

// The checks of every copy of a file that an operator has named, which may take several sweeps.
// `check` is the one that it has got to, and `named_at` is the last turn before it began.
pub data Errand { named_at: Size, check: Check }

pub data ErrandIndexes { queue: store.Index<Int> }

pub ErrandIndexes is store.Indexes<Uuid, Errand> {
  fn add_keys(edit self, _file: Uuid, errand: Errand) { @queue.add(errand.named_at) }
}

pub data CopyIndexes { queue: store.Index<(Text, Int)>, hung: store.Index<(Text, Moment)> }

pub CopyIndexes is store.Indexes<(Uuid, Text), LastCheck> {
  fn add_keys(edit self, key: (Uuid, Text), last: LastCheck) {
    @queue.add((key.1, last.place_in_queue()))
    if last.has_hung { @hung.add((key.1, last.unchecked_since())) }
  }
}

pub type Patrol {
  pub readonly mirrors: store.Table<Text, Health> = store.Table(),
  // By file and mirror.
  copies: store.Table<(Uuid, Text), LastCheck, store.InMemory, CopyIndexes> = store.Table(),
  // When each mirror got its record of a file from before there were records.
  first_records: store.Table<(Uuid, Text), Moment> = store.Table(),
  errands: store.Table<Uuid, Errand, store.InMemory, ErrandIndexes> = store.Table(),
  pub readonly turn: Size = 0,            // the last one that was taken
  pub readonly under_way: Check? = none,  // never in a file that has an errand
}

pub Patrol is store.Tables

pub fn Patrol.new() -> Patrol { Patrol {} }

fn Patrol.take_turn(edit self, now: Moment) -> LastCheck {
  @turn += 1
  LastCheck(@turn, now)
}

pub fn Patrol.add_file(edit self, file: Uuid, now: Moment) {
  claim @covers(file)

  uploaded = @take_turn(now)
  for mirror in @mirrors.all().keys() { @copies.insert((file, mirror), uploaded) }
}

// Queues files whose copies have never been checked, in those mirrors as well as the listed ones.
pub fn Patrol.add_unchecked(
  edit self,
  files: [Uuid],
  others: [Text],
  need_of: fn(Uuid, Str) -> Need,
) {
  claim every file in files {
    every mirror: Text {
      if @mirrors.row(mirror) is not none { @copies.row((file, mirror)) is not none }
    }
  }

  mirrors = @mirrors.all().keys() + others.filter(mirror => not @mirrors.has(mirror))
  for file in files {
    for mirror in mirrors {
      @copies.put((file, mirror), LastCheck.unchecked(need_of(file, mirror)))
    }
  }
}

// Returns the mirrors that may have a copy, including any that are off the list.
pub fn Patrol.remove_file(edit self, file: Uuid) -> List<Text> {
  claim if (old @under_way)?.file != file { @under_way == old @under_way }

  if @under_way?.file == file { @under_way = none }
  @errands.remove(file)
  _ = @first_records.remove_range(:under(file))
  @copies.remove_range(:under(file)).map((((_, mirror), _)) => copy mirror)
}

// Whether each mirror has a place in its queue for the file.
pub fn Patrol.covers(self, file: Uuid) -> Bool {
  @mirrors.all().keys().all(mirror => @copies.has((file, mirror)))
}

// Puts those files at the front of a new or replaced mirror's queue. Once that's done for all of
// them, call `add_mirror` if it's new.
pub fn Patrol.queue_in(edit self, mirror: Str, files: [Uuid]) {
  @give_up_check_in(mirror)  // What it has passed so far was on the old disk.
  for file in files {
    @copies.put((file, mirror), LastCheck.unchecked(:fill))
    _ = @errands.update(file, errand => {
      if errand.check.mirror == mirror { errand.check = Check { file, mirror } }
    })
  }
}

pub fn Patrol.add_mirror(edit self, mirror: Str) { @mirrors.insert(mirror, Health {}) }

// Its queue stays until each file is deleted, as the record of what it may hold, and is begun
// afresh if the mirror comes back.
pub fn Patrol.remove_mirror(edit self, mirror: Str) {
  @mirrors.remove(mirror)
  @give_up_check_in(mirror)
}

// The copy keeps its age, and its next check starts from the top.
fn Patrol.give_up_check_in(edit self, mirror: Str) {
  if @under_way?.mirror == mirror { @under_way = none }
}

// Begins an errand, unless the file has one. That takes the place of a check that's under way in
// the file, since it has to start from the top.
pub fn Patrol.name_file(edit self, file: Uuid) {
  claim if (old @under_way)?.file != file { @under_way == old @under_way }
  claim @errands.differs_only_at(old @errands, file)
  claim if (old @errands).row(file) is some(errand) {
    @errands.row(file) == errand
  } else if @errands.row(file) is some(errand) {
    errand.check == Check { file, mirror: errand.check.mirror }
  }

  if @errands.has(file) { return }
  if @under_way?.file == file { @under_way = none }
  @advance_errand(file, @turn, [])
}

// Moves on to the first mirror by name whose copy hasn't gone to the back of its queue since the
// file was named, or ends the errand if there's none.
fn Patrol.advance_errand(edit self, file: Uuid, named_at: Size, left_out: [Text]) {
  for mirror in @mirrors.all().keys() {
    last = @copies.get((file, mirror)) else panic("a stored file is queued in every mirror")
    if not left_out.has(mirror) and last.turn <= named_at {
      return @errands.put(file, Errand { named_at, check: Check { file, mirror } })
    }
  }

  @errands.remove(file)
}

// Forgets the place of a check that's finished or given up. If it's an errand's, that goes on in
// another mirror, which isn't one of those that are `away`.
pub fn Patrol.end_check(edit self, check: Check, away: [Text] = []) {
  claim @keeps_other_places(old self, check.file)

  if @under_way?.file == check.file { @under_way = none }
  errand = @errands.get(check.file) else return
  @advance_errand(check.file, errand.named_at, away + [check.mirror])
}

fn Patrol.save_place(edit self, check: Check) {
  if not @errands.update(check.file, errand => errand.check = check) { @under_way = check }
}

// If it's the copy under check that hung, that goes to the back of its queue. Otherwise one that
// always hangs would keep sweeps from the rest of its mirror.
pub fn Patrol.record_hang(edit self, mirror: Str, check: Check, now: Moment) {
  @record_faults(mirror, 1, now)
  if mirror != check.mirror { return }
  @turn += 1
  turn = @turn
  _ = @copies.update((check.file, check.mirror), last => last.record_hang(turn))
}

// Returns none if the mirror has no copies, or one that has never been checked.
pub fn Patrol.oldest_check_in(self, mirror: Str) -> Moment? {
  var oldest = @copies.all_by(it => it.hung).under(mirror).limit(1).values()
  oldest.push((try @first_in(mirror)).1)
  (try oldest.min_by(last => last.unchecked_since())).at
}

// The copy at the front of that mirror's queue.
fn Patrol.first_in(self, mirror: Str) -> (Uuid, LastCheck)? {
  ((file, _), last) = try @copies.all_by(it => it.queue).under(mirror).limit(1).to_list().first()
  (file, last)
}

// Leaves out the copies that were uploaded, or whose check began, after the turn `due_by`, and
// those in the mirrors that are `away`.
fn Patrol.next_copy(self, due_by: Size, away: [Text], now: Moment) -> Candidate? {
  candidates = @mirrors.all().to_list().filter_map(((mirror, health)) => {
    if away.has(mirror) { return none }
    (file, last) = try @first_in(mirror)
    if last.turn > due_by { return none }
    is_suspect = schedule.is_suspect(health.last_fault_at, now)
    Candidate { mirror, file, age: @turn + 1 - last.turn, is_suspect, need: last.need() }
  })

  schedule.choose(candidates)
}

// A check that's under way always comes first, unless the sweep is of `only` one file.
pub fn Patrol.next_check(self, only: Uuid?, due_by: Size, away: [Text], now: Moment) -> Check? {
  claim if only is none and @under_way is not none { result == @under_way }
  claim if only is some(file) and result is some(check) { check.file == file }
  claim if only is some(file) and @errands.row(file) is some(errand) and errand.check.file == file {
    result == errand.check
  }

  if only is some(file) { return Check { ..(try @errands.get(file)).check, file } }
  if @under_way is some(check) { return check }
  if @errands.all_by(it => it.queue).limit(1).values().first() is some(errand) {
    return errand.check
  }

  Candidate { file, mirror, .. } = try @next_copy(due_by, away, now)
  Check { file, mirror }
}

// The saved place from which sweeps go on, if they've stopped in that file.
pub spec fn Patrol.place_in(self, file: Uuid) -> Check? {
  @errands.row(file)?.check else @under_way
}

// Whether other files' errands are as they were, and if this file had one, the patrol's own place.
pub spec fn Patrol.keeps_other_places(self, before: Patrol, file: Uuid) -> Bool {
  @errands.differs_only_at(before.errands, file)
    and if before.errands.row(file) is not none and before.under_way?.file != file {
      @under_way == before.under_way
    }
}

// A finished check counts from when it began, since its first block has gone unchecked since then.
pub fn Patrol.finish_check(edit self, check: Check, now: Moment) {
  began = check.began else @take_turn(now)
  @copies.put((check.file, check.mirror), began)
  @end_check(check)
}

// Saves the place of a check that isn't finished.
pub fn Patrol.record_progress(edit self, check: Check, next: Position, now: Moment) {
  claim @place_in(check.file) is some(saved)
    and saved.file == check.file
    and saved.mirror == check.mirror
    and saved.position == next
    and saved.record == check.record

  if next == check.position { return @save_place(check) }
  began = check.began else @take_turn(now)
  @save_place(Check { ..check, position: next, began })
}

pub fn Patrol.has_had_record(self, check: Check) -> Bool {
  @first_records.has((check.file, check.mirror))
}

pub fn Patrol.add_first_record(edit self, check: Check, now: Moment) {
  @first_records.put((check.file, check.mirror), now)
}

// For a fault that a download met. The sweep that comes to it will count it.
pub fn Patrol.suspect(edit self, mirror: Str, now: Moment) {
  _ = @mirrors.update(mirror, health => health.last_fault_at = now)
}

pub fn Patrol.record_faults(edit self, mirror: Str, count: Int, now: Moment) {
  if count == 0 { return }
  _ = @mirrors.update(mirror, health => {
    health.faults += count
    health.last_fault_at = now
  })
}

pub fn Patrol.record_repairs(edit self, mirror: Str, repairs: Repairs, now: Moment) {
  if repairs.total() == 0 { return }
  @record_faults(mirror, repairs.total(), now)
  _ = @mirrors.update(mirror, health => health.repairs.add(repairs))
}
