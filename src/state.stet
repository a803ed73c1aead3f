// The catalog: all that the service knows about its files, apart from their bytes.
part state/rules

import bytes { Bytes }
import uuid { Uuid }
import server/private_rows { Private }
import server/saved_state { Tx }
import server/store
import ./access
import ./blocks { FileSize, Manifest }
import ./losses { Losses }
import ./mirrors { Leftover }
import ./patrol { Check, Patrol }
import ./records { Record, Uploader }
import ./schedule { Need }
import ./scrub { Scrubbed }
import ./stretches { Stretch }
import ./survey { Survey }

// The largest manifest takes half a megabyte, and a change has to be small and quick.
pub const manifests_per_change = 32

pub type FileName = Text where 1 <= it.size <= 255

// What only a file's owner may see.
pub data Listing is Bytes { name: FileName, uploaded_at: Moment }

// A file from before there were records has no `uploader`. Its owner uploaded it.
pub data StoredFile { owner: Text, manifest: Manifest, uploader: Uploader? = none }

pub data FileIndexes { owner: store.Index<Text> }

pub FileIndexes is store.Indexes<Uuid, StoredFile> {
  fn add_keys(edit self, _id: Uuid, file: StoredFile) {
    @owner.add_amount(file.owner, file.manifest.size)
  }
}

// Why the listed mirrors may hold bytes under an id that isn't a stored file's. Only a catalog from
// before there were leftovers has any that are `discarded`.
pub type Loose = arriving | discarded

pub type State {
  pub listings: store.Table<(Text, Uuid), Private<Listing>> = store.Table(),  // by owner and file
  pub files: store.Table<Uuid, StoredFile, store.InMemory, FileIndexes> = store.Table(),
  pub loose: store.Table<Uuid, Loose> = store.Table(),
  // What the janitor has yet to remove from each mirror, even one that's away or off the list.
  pub leftovers: store.Table<(Text, Uuid), Leftover> = store.Table(),
  pub losses: store.Table<Uuid, Losses> = store.Table(),  // only for the files that have any
  pub patrol: Patrol = Patrol.new(),
  // When each mirror was first listed, and so given its marker. It stays here when it's off the
  // list.
  pub first_listed: store.Table<Text, Moment> = store.Table(),
  // The recovered files whose owner is an account that this catalog lacks, each with its name.
  pub unclaimed: store.Table<(Text, Uuid), Text> = store.Table(),
  privileged_changes: Int = 0,  // see `mark_privileged`
}

pub State is store.Tables { privileged_changes as "recovery_steps" }

pub const database = saved_state.Database<State>.new()

// Returns none if the file has been deleted. This copies every checksum, which `size_of` doesn't.
pub fn State.manifest_of(self, id: Uuid) -> Manifest? {
  claim result == @files.row(id)?.manifest

  @files.read(id, file => file.manifest)
}

pub fn State.size_of(self, id: Uuid) -> FileSize {
  @files.read(id, file => file.manifest.size) else panic("a listed file has checksums")
}

pub fn State.owner_of(self, id: Uuid) -> Text {
  @files.read(id, file => file.owner) else panic("a listed file has checksums")
}

// Whether that block of the file is recorded as lost.
pub spec fn State.is_lost(self, id: Uuid, index: Int) -> Bool {
  @losses.row(id) is some(losses) and losses.is_lost.get(index) == true
}

// Saves what a sweep found and did in one stretch, unless the file was deleted meanwhile.
pub fn State.record_stretch(edit self, stretch: Stretch, now: Moment) {
  spec check = stretch.check
  spec scrubbed = stretch.scrubbed

  // The blocks of the stretch are lost just if they were found to be, and no others change.
  claim if (old self).files.has(check.file) {
    every index: Size {
      @is_lost(check.file, index)
        == match scrubbed.found.findings.get(index - scrubbed.found.first) {
          some(finding) => finding is :lost
          none => (old self).is_lost(check.file, index)
        }
    }
  }

  claim @losses.differs_only_at(old @losses, check.file)
  claim identical(self, State { ..old self, losses: @losses, patrol: @patrol })
  claim if not (old self).files.has(check.file) { identical(self, old self) }
  claim if @losses.row(check.file) is some(losses) {
    losses.size == ((old @losses).row(check.file)?.size else @files.row(check.file)?.manifest.size)
  }

  // The next stretch begins where this one ended, unless the mirror has gone away.
  claim if (old self).files.has(check.file)
      and scrubbed.found.stop is not :end_of_copy
      and not scrubbed.absences.away.has(check.mirror) {
    @patrol.place_in(check.file) is some(saved)
      and saved.file == check.file
      and saved.mirror == check.mirror
      and saved.position == scrubbed.found.next
  }

  // So does the next read of its record.
  claim if (old self).files.has(check.file)
      and stretch.audited is some(:paused(step))
      and not scrubbed.absences.away.has(check.mirror) {
    @patrol.place_in(check.file) is some(saved)
      and saved.file == check.file
      and saved.mirror == check.mirror
      and saved.position == scrubbed.found.next
      and saved.record == step
  }

  claim @patrol.keeps_other_places(old @patrol, check.file)

  Stretch { check, scrubbed: Scrubbed { order, found, absences, .. }, audited } = stretch
  if not @files.has(check.file) { return }

  // A block that's still lost isn't a fault again, or every mirror would stay suspect for good.
  newly_lost = @record_losses(check.file, found)
  for at, repairs in stretch.repairs() {
    @patrol.record_faults(order[at].name, newly_lost, now)
    @patrol.record_repairs(order[at].name, repairs, now)
  }

  for mirror in absences.hung { @patrol.record_hang(mirror, check, now) }
  if audited is some(:sound) and @awaits_first_record(check) {
    @patrol.add_first_record(check, now)
  }

  match stretch.ending() {
    :finished => @patrol.finish_check(check, now)
    :goes_on => @patrol.record_progress(check, found.next, now)
    :paused(record) => @patrol.record_progress(Check { ..check, record }, found.next, now)
    :given_up => @patrol.end_check(check)
  }
}

// Whether the file is from before there were records, and that mirror has yet to get one.
pub fn State.awaits_first_record(self, check: Check) -> Bool {
  @files.read(check.file, file => file.uploader is none) == true
    and not @patrol.has_had_record(check)
}

// Returns how many blocks are newly lost.
fn State.record_losses(edit self, id: Uuid, found: Survey) -> Int {
  before = @losses.get(id) else Losses.none_in(@size_of(id))
  var after = copy before
  newly_lost = after.record(found.first, found.findings)
  if after == before { return 0 }
  if after.is_lost.has(true) { @losses.put(id, after) } else { @losses.remove(id) }
  newly_lost
}

pub fn State.add_file(edit self, owner: Str, record: Record) {
  Record { file: id, uploader, listing, manifest } = record
  @loose.remove(id)
  @listings.insert((owner, id), Private(owner, listing))
  @files.insert(id, StoredFile { owner, manifest, uploader })
  @patrol.add_file(id, listing.uploaded_at)
}

// The janitor removes its copies afterward.
pub fn State.remove_file(edit self, owner: Str, id: Uuid) {
  require @listings.has((owner, id))

  @listings.remove((owner, id))
  @files.remove(id)
  @losses.remove(id)
  @unclaimed.remove((owner, id))
  for mirror in @patrol.remove_file(id) { @leftovers.put((mirror, id), :deleted_file) }
}

// Whether the catalog has the file neither as stored, nor as arriving, nor as due to be removed.
pub fn State.is_unknown(self, id: Uuid) -> Bool {
  not @files.has(id)
    and not @loose.has(id)
    and @first_listed.all()
      .keys()
      .all(mirror => @leftovers.get((mirror, id)) is none | some(:draft))
}

// Lists again those that the catalog doesn't know, each under its uploader's id. Returns how many.
// `need_of` says what a file's copy in a mirror is waiting for.
pub fn State.recover_files(
  edit self,
  found: [Record],
  need_of: fn(Uuid, Str) -> Need,
  has_account: fn(Str) -> Bool,
) -> Int {
  @mark_privileged()
  var added = List<Uuid>()
  for Record { file: id, uploader, listing, manifest } in found {
    invariant every file: Uuid {
      if @files.has(file) and not (old @files).has(file) { added.has(file) }
    }

    if not @is_unknown(id) { continue }
    @listings.insert((uploader.id, id), Private(uploader.id, listing))
    @files.insert(id, StoredFile { owner: uploader.id, manifest, uploader })
    if not has_account(uploader.id) { @unclaimed.insert((uploader.id, id), uploader.name) }
    added.push(id)
  }

  // A mirror that's off the list may have copies too, which a deletion has to reach.
  @patrol.add_unchecked(added, @first_listed.all().keys(), need_of)
  prove every file: Uuid {
    if @files.has(file) and not (old @files).has(file) { @patrol.covers(file) }
  }

  added.size
}

// Acts on those files' deletion notes, and returns how many of them were listed.
pub fn State.recover_deletions(edit self, ids: [Uuid]) -> Int {
  @mark_privileged()
  var unlisted = 0
  for id in ids {
    if @files.has(id) {
      @remove_file(@owner_of(id), id)
      unlisted += 1
    }

    for mirror in @first_listed.all().keys() { @leftovers.put((mirror, id), :deleted_file) }
  }

  unlisted
}

// Gives the member a batch of that owner's unclaimed files.
pub fn State.assign_some(edit self, owner: Str, member: Str) {
  @mark_privileged()
  for (_, id) in @unclaimed.all().under(owner).limit(manifests_per_change).keys() {
    listing = @listings.get((owner, id)) else panic("an unclaimed file is listed")
    if @owner_of(id) != owner { panic("a file is listed under its owner") }
    @unclaimed.remove((owner, id))
    @listings.insert((member, id), access.handed_to(member, listing))
    @listings.remove((owner, id))
    _ = @files.update(id, file => file.owner = member)
  }
}

// Hands an upload that has ended to the janitor, unless it was stored after all.
pub fn State.give_up(edit self, id: Uuid, leftover: Leftover) {
  if not @loose.has(id) { return }
  @loose.remove(id)
  for mirror in @patrol.mirrors.all().keys() { @leftovers.put((mirror, id), leftover) }
}

pub fn State.leftover(self, mirror: Str, id: Uuid) -> Leftover? {
  claim result == @leftovers.row((mirror, id))

  @leftovers.get((mirror, id))
}

// Deletes some of a removed member's files, and returns whether any are left. The library calls it
// as that member.
pub fn State.remove_some_files(edit self, edit tx: Tx, _member_id: Str) -> Bool {
  for (owner, id) in @listings.all().under(tx.user_id).limit(500).keys() { @remove_file(owner, id) }
  @listings.count_under(tx.user_id) > 0
}
