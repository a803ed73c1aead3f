// Proves that what the catalog has on one member's file makes no difference to what another is told
// about any id. Nothing calls this code.
import error
import uuid { Uuid }
import server/private_rows { Private }
import ./access { Viewer }
import ./blocks { Manifest }
import ./downloads
import ./files { FileView }
import ./losses { Losses }
import ./state { Listing, State, StoredFile }
import ./sweeps

// The members' routes that take a file's id. Add a case for each new one.
pub type Lookup = show | download | delete

type Outcome =
  | shown(FileView)
  | downloading(Text, Manifest)
  | deleting(Listing)
  | refused(error.Error)

fn outcome_of(state: State, viewer: Viewer, lookup: Lookup, id: Uuid) -> Outcome {
  {
    match lookup {
      :show => :shown(files.own_view(state, viewer, id))
      :download => {
        (name, manifest) = downloads.name_and_manifest(state, viewer, id)
        :downloading(name, manifest)
      }
      :delete => :deleting(access.listing(state, viewer, id))
    }
  } catch refusal {
    :refused(refusal)
  }
}

// All that the catalog may have under one id. With none of it, there's no such file.
pub data Rows { listing: Private<Listing>?, file: StoredFile?, losses: Losses? }

// `fails nothing` makes sure that refusals are caught and compared too.
pub fn others_file_changes_no_reply(
  edit state: State,
  viewer: Viewer,
  lookup: Lookup,
  asked_id: Uuid,
  owner: Text,
  id: Uuid,
  rows: Rows,
) -> ProofOnly<Bool> fails nothing {
  claim result

  if owner == viewer.member() or state.listings.has((viewer.member(), id)) {
    return proof_only(true)
  }

  before = outcome_of(state, viewer, lookup, asked_id)
  if rows.listing is some(row) {
    state.listings.put((owner, id), row)
  } else {
    state.listings.remove((owner, id))
  }

  if rows.file is some(row) { state.files.put(id, row) } else { state.files.remove(id) }
  if rows.losses is some(row) { state.losses.put(id, row) } else { state.losses.remove(id) }
  proof_only(identical(before, outcome_of(state, viewer, lookup, asked_id)))
}

// `POST /sweeps` takes an id too. It's meant to tell an operator whether the file is stored, but
// what the file is called makes no difference to that.
pub fn listing_changes_no_refusal_to_sweep(
  edit state: State,
  asked_id: Uuid,
  owner: Text,
  id: Uuid,
  listing: Private<Listing>,
) -> ProofOnly<Bool> fails nothing {
  claim result

  before = refusal_to_sweep(state, asked_id)
  state.listings.put((owner, id), listing)
  proof_only(identical(before, refusal_to_sweep(state, asked_id)))
}

fn refusal_to_sweep(state: State, id: Uuid) -> error.Error? {
  sweeps.require_stored(state, id) catch refusal { return refusal }
  none
}
