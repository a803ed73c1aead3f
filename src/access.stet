// Who may see what. A member may do anything with their own files, and nothing with another's.
import error
import uuid { Uuid }
import server/http
import server/private_rows { Private, Reader }
import ./state { Listing, State }

// The field is private, so that a handler can't read a row for someone else.
pub check Viewer { reader: Reader }

pub fn viewer_for(caller: http.SignedIn<Text>) -> Viewer {
  claim result.reader.owner == caller.id

  Viewer { reader: private_rows.read_as(caller.id) }
}

pub fn Viewer.member(self) -> Str { @reader.owner }

// Returns none if the file is someone else's.
pub fn read_listing(viewer: Viewer, stored: Private<Listing>) -> Listing? {
  claim if result is not none { stored.owner == viewer.reader.owner }

  stored.read(viewer.reader)
}

// Someone else's file gets 404, as if it didn't exist.
pub fn listing(state: State, viewer: Viewer, id: Uuid) -> Listing {
  claim succeeds == (state.listings.row((viewer.member(), id))?.owner == viewer.member())

  stored = error.found(state.listings.get((viewer.member(), id)))
  error.found(read_listing(viewer, stored))
}
