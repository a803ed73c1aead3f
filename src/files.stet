// The routes by which members keep their files.
import json { Json }
import uuid { Uuid }
import server/http { Request, Response, SignedIn }
import server/verbs { Verbs }
import ./access { Viewer }
import ./janitor
import ./losses { ByteRange }
import ./routes { PageWanted }
import ./state { database, Listing, State }

pub fn add_routes(edit router: http.Router<Text>) {
  router.read("GET /files", list)
  router.read("GET /files/:id", show)
  router.write("DELETE /files/:id", delete)
}

pub data FileView is Json {
  id: Uuid,
  name: Text,
  size: Int,
  uploaded_at: Moment,
  lost: List<ByteRange>,
}

pub fn view_of(state: State, id: Uuid, listing: Listing) -> FileView {
  lost = state.losses.get(id).map(losses => losses.ranges()) else []
  FileView {
    id,
    name: listing.name,
    size: state.size_of(id),
    uploaded_at: listing.uploaded_at,
    lost,
  }
}

data FilePage { files: List<FileView>, next: Text? }
FilePage is Json { writes_null = true }

fn list(caller: SignedIn<Text>, request: Request, wanted: PageWanted) -> FilePage {
  database.read(request, state => own_page(state, access.viewer_for(caller), wanted))
}

fn own_page(state: State, viewer: Viewer, wanted: PageWanted) -> FilePage {
  claim if succeeds {
    every file in result.files { state.listings.row((viewer.member(), file.id)) is not none }
  }

  rows = state.listings.all().under(viewer.member())
  page = rows.page(wanted.from, wanted.limit, ((_, id), stored) => {
    (id, try access.read_listing(viewer, stored))
  })

  FilePage {
    files: page.items.map(((id, listing)) => view_of(state, id, listing)),
    next: page.next,
  }
}

fn show(caller: SignedIn<Text>, request: Request, id: Uuid) -> FileView {
  database.read(request, state => own_view(state, access.viewer_for(caller), id))
}

pub fn own_view(state: State, viewer: Viewer, id: Uuid) -> FileView {
  view_of(state, id, access.listing(state, viewer, id))
}

fn delete(caller: SignedIn<Text>, request: Request, id: Uuid) -> Response {
  response = database.write(request, caller, (state, tx) => {
    // This fails unless it's the caller's.
    _ = access.listing(state, access.viewer_for(caller), id)
    state.remove_file(tx.user_id, id)
    tx.allow_when_full()
    http.empty(204)
  })

  janitor.wake()
  response
}
