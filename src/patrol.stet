// The part of the catalog that remembers when each copy was checked, and how each mirror has fared.
import uuid { Uuid }
import server/store
import ./schedule { Candidate }

pub data Health {
  faults: Int = 0,  // bad blocks, and copies of the wrong length
  last_fault_at: Moment? = none,
}

// When a copy was uploaded, or its last whole check began. One in a new mirror has had neither.
pub data LastCheck { turn: Size = 0, at: Moment? = none }

pub data CopyIndexes { queue: store.Index<(Text, Int)> }

pub CopyIndexes is store.Indexes<(Uuid, Text), LastCheck> {
  fn add_keys(edit self, key: (Uuid, Text), last: LastCheck) { @queue.add((key.1, last.turn)) }
}

pub type Patrol {
  pub readonly mirrors: store.Table<Text, Health> = store.Table(),
  // By file and mirror.
  copies: store.Table<(Uuid, Text), LastCheck, store.InMemory, CopyIndexes> = store.Table(),
  pub readonly turn: Size = 0,  // the last one that was taken
}

pub Patrol is store.Tables

pub fn Patrol.new() -> Patrol { Patrol {} }

fn Patrol.take_turn(edit self, now: Moment) -> LastCheck {
  @turn += 1
  LastCheck { turn: @turn, at: now }
}

pub fn Patrol.add_file(edit self, file: Uuid, now: Moment) {
  uploaded = @take_turn(now)
  for mirror in @mirrors.all().keys() { @copies.insert((file, mirror), uploaded) }
}

pub fn Patrol.remove_file(edit self, file: Uuid) { _ = @copies.remove_range(:under(file)) }

// Whether each mirror has a place in its queue for the file.
pub fn Patrol.covers(self, file: Uuid) -> Bool {
  @mirrors.all().keys().all(mirror => @copies.has((file, mirror)))
}

// Puts those files at the front of a new mirror's queue. Once that's done for all of them, call
// `add_mirror`.
pub fn Patrol.queue_in(edit self, mirror: Str, files: [Uuid]) {
  for file in files { @copies.put((file, mirror), LastCheck {}) }
}

pub fn Patrol.add_mirror(edit self, mirror: Str) { @mirrors.insert(mirror, Health {}) }

// Its queue stays until each file is deleted, and is begun afresh if the mirror comes back.
pub fn Patrol.remove_mirror(edit self, mirror: Str) { @mirrors.remove(mirror) }

// The copy in that mirror that has gone unchecked the longest.
pub fn Patrol.first_in(self, mirror: Str) -> (Uuid, LastCheck)? {
  ((file, _), last) = try @copies.all_by(it => it.queue).under(mirror).limit(1).to_list().first()
  (file, last)
}

// Leaves out the copies that were uploaded, or whose check began, after the turn `due_by`.
pub fn Patrol.next_copy(self, due_by: Size, now: Moment) -> Candidate? {
  candidates = @mirrors.all().to_list().filter_map(((mirror, health)) => {
    (file, last) = try @first_in(mirror)
    if last.turn > due_by { return none }
    is_suspect = schedule.is_suspect(health.last_fault_at, now)
    Candidate { mirror, file, age: @turn + 1 - last.turn, is_suspect }
  })

  schedule.choose(candidates)
}
