// Who may see what. A member may do anything with their own files, and nothing with another's.
import error
import uuid { Uuid }
import server/http
import server/members { Members }
import server/private_rows { Private, Reader }
import ./records { Record, Uploader }
import ./state { Listing, State }

pub const operator_role = 1

pub fn is_operator(role: Int) -> Bool { role >= operator_role }

// The field is private, so that a handler can't read a row for someone else.
pub check Viewer { reader: Reader }

pub fn viewer_for(caller: http.SignedIn<Text>) -> Viewer {
  claim result.reader.owner == caller.id

  Viewer { reader: private_rows.read_as(caller.id) }
}

pub fn Viewer.member(self) -> Str { @reader.owner }

// Returns none if the file is someone else's.
pub fn read_listing(viewer: Viewer, stored: Private<Listing>) -> Listing? {
  claim if result is not none { stored.owner == viewer.reader.owner }

  stored.read(viewer.reader)
}

// Someone else's file gets 404, as if it didn't exist.
pub fn listing(state: State, viewer: Viewer, id: Uuid) -> Listing {
  claim succeeds == (state.listings.row((viewer.member(), id))?.owner == viewer.member())

  stored = error.found(state.listings.get((viewer.member(), id)))
  error.found(read_listing(viewer, stored))
}

// This has the file's name, so it's for a mirror and never for a reply. Returns none if the file
// has been deleted, or is about to go with its account.
pub fn record_of(state: State, members: Members, id: Uuid) -> Record? {
  file = try state.files.get(id)
  uploader = file.uploader
    else Uploader { id: file.owner, name: (try members.get(file.owner)).name }
  stored = state.listings.get((file.owner, id)) else panic("a stored file is listed")
  listing = stored.read(private_rows.read_as(file.owner)) else panic("it's listed for its owner")
  Record { file: id, uploader, listing, manifest: file.manifest }
}

// The same listing, for another owner. The caller learns nothing of it.
pub fn handed_to(member: Str, stored: Private<Listing>) -> Private<Listing> {
  claim result.owner == member

  Private(member, stored.read(private_rows.read_as(stored.owner)) else panic("that's its owner"))
}
