// What every change to the catalog has to keep to. `keeps_rule` is proved of every route and job
// and is also checked at each change, while `guard_rule` is only checked. The rules' functions are
// `inline` so that their proofs can follow each row through a change's loops.
part of state

// The names of the rules that ask one thing of an ordinary change, and another of a privileged one.
const true_owner: Literal = "a file belongs to the member who uploaded it, unless it's unclaimed"
const in_step: Literal = "a file has checksums for as long as it's listed"
const spares_copies: Literal = "the janitor never gets a stored file's copies"

pub State is saved_state.Stored {
  keeps_members = true

  fn rules(before: State, after: State, edit tx: Tx) {
    // A new table won't compile until it's listed here.
    State {
      listings: _,
      files: _,
      loose: _,
      leftovers: _,
      losses: _,
      patrol: _,
      first_listed: _,
      unclaimed: _,
      privileged_changes,
    } = after

    kept_is_fixed =
      tx.keeps_rule("a file's checksums and uploader never change", files_are_fixed(before, after))
    proved require kept_is_fixed

    kept_losses_fit = tx.keeps_rule(
      "losses are only listed for a stored file, at its size",
      losses_fit(before, after),
    )
    proved require kept_losses_fit

    kept_is_patrolled =
      tx.keeps_rule("every copy of a new file is due a check", new_files_are_due(before, after))
    proved require kept_is_patrolled

    tx.guard_rule(spares_copies, spares_stored_files(before, after))

    if privileged_changes == before.privileged_changes {
      // Anyone, even an operator, may only add their own uploads and remove their own files.
      kept_only_own = tx.keeps_rule(
        "a member can change only their own files",
        changes_only_listings_of(tx.user_id, before, after),
      )
      proved require kept_only_own

      kept_true_owner = tx.keeps_rule(true_owner, new_rows_belong_to(tx.user_id, before, after))
      proved require kept_true_owner

      kept_in_step = tx.keeps_rule(in_step, is_in_step_for(tx.user_id, before, after))
      proved require kept_in_step

      tx.guard_rule(spares_copies, only_stores_arrivals(before, after))
    } else {
      // A recovery or an assignment may also remove anyone's file, list one that the catalog
      // doesn't know under its uploader, and give an unclaimed one another owner.
      tx.guard_rule("only an operator recovers or assigns files", access.is_operator(tx.role))

      kept_true_owner = tx.keeps_rule(true_owner, owners_are_rightful(before, after))
      proved require kept_true_owner

      kept_in_step = tx.keeps_rule(in_step, is_in_step_for_all(before, after))
      proved require kept_in_step

      tx.guard_rule(spares_copies, revives_no_leftover(before, after))
    }
  }
}

// Has this change judged as a recovery or an assignment. The rules only see how the catalog differs
// from before, so the mark is a count, which the next change needn't clear.
fn State.mark_privileged(edit self) { @privileged_changes += 1 }

// Were a checksum ever replaced, a damaged block could pass it.
inline fn files_are_fixed(before: State, after: State) -> Bool {
  after.files.all_changes(before.files, (_, was, now) => {
    was is none
      or now is none
      or (was?.manifest == now?.manifest and was?.uploader == now?.uploader)
  })
}

// No stored file becomes loose or left over.
inline fn spares_stored_files(before: State, after: State) -> Bool {
  State { files, loose, leftovers, .. } = after
  loose.all_changes(before.loose, (id, _, now) => now is none or not files.has(id))
    and leftovers.all_changes(
      before.leftovers,
      ((_, id), _, now) => now is none or not files.has(id),
    )
}

// Otherwise the report could list bytes that no file has.
inline fn losses_fit(before: State, after: State) -> Bool {
  State { files, losses, .. } = after
  losses.all_changes(before.losses, (id, was, now) => {
    size = was?.size else files.read(id, file => file.manifest.size)
    now is none or (files.has(id) and now?.size == size)
  }) and files.all_changes(before.files, (id, _, now) => now is not none or not losses.has(id))
}

inline fn new_files_are_due(before: State, after: State) -> Bool {
  after.files.all_changes(
    before.files,
    (id, was, now) => was is not none or now is none or after.patrol.covers(id),
  )
}

inline fn changes_only_listings_of(member: Str, before: State, after: State) -> Bool {
  after.listings.all_changes(before.listings, ((owner, _), _, _) => owner == member)
}

inline fn new_rows_belong_to(member: Str, before: State, after: State) -> Bool {
  after.listings.all_new_values(before.listings, row => row.owner, id => id == member)
    and after.files.all_new_values(before.files, file => file.owner, id => id == member)
}

// A file and that member's listing of it come and go together.
inline fn is_in_step_for(member: Str, before: State, after: State) -> Bool {
  State { listings, files, .. } = after
  listings.all_changes(before.listings, ((_, id), _, now) => files.has(id) == (now is not none))
    and files.all_changes(before.files, (id, _, now) => {
      listings.has((member, id)) == (now is not none)
        and before.listings.has((member, id)) == before.files.has(id)
    })
}

// This can't be proved, since it's what stops an upload whose random id is taken, or one that the
// janitor has given up.
inline fn only_stores_arrivals(before: State, after: State) -> Bool {
  after.files.all_changes(
    before.files,
    (id, _, now) => now is none or has_arrived(id, before, after),
  )
}

// It was arriving, and now the janitor has nothing under its id.
inline fn has_arrived(id: Uuid, before: State, after: State) -> Bool {
  before.loose.get(id) is some(:arriving)
    and not after.loose.has(id)
    and after.patrol.mirrors.all().keys().all(mirror => not after.leftovers.has((mirror, id)))
}

// A new file is its uploader's, and only one that was unclaimed is changed.
inline fn owners_are_rightful(before: State, after: State) -> Bool {
  after.files.all_changes(before.files, (id, was, now) => match (was, now) {
    (_, none) => true
    (none, some(recovered)) => recovered.uploader?.id == recovered.owner
    (some(assigned), some(_)) => before.unclaimed.has((assigned.owner, id))
  })
}

// Each file is listed under its owner, and no longer under any that it had before.
inline fn is_in_step_for_all(before: State, after: State) -> Bool {
  State { listings, files, .. } = after
  listings.all_changes(before.listings, ((owner, id), _, now) => {
    is_owner = files.read(id, file => file.owner) == owner
    if now is some(row) { is_owner and row.owner == owner } else { not is_owner }
  })
    and files.all_changes(before.files, (id, was, now) => {
      (was is not some(gone) or not listings.has((gone.owner, id)))
        and (now is not some(file) or listings.has((file.owner, id)))
    })
}

// A file isn't listed again while the janitor may still remove its copies.
inline fn revives_no_leftover(before: State, after: State) -> Bool {
  after.files.all_changes(before.files, (id, _, now) => {
    now is none or before.files.has(id) or before.is_unknown(id) or has_arrived(id, before, after)
  })
}
