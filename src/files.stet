// The routes by which members keep their files.
import json { Json }
import uuid { Uuid }
import server/http { Request, SignedIn }
import server/verbs { Verbs }
import ./access
import ./state { database, Listing, State }

pub fn add_routes(edit router: http.Router<Text>) { router.read("GET /files", list) }

pub data FileView is Json { id: Uuid, name: Text, size: Int, uploaded_at: Moment }

pub fn view_of(state: State, id: Uuid, listing: Listing) -> FileView {
  FileView { id, name: listing.name, size: state.size_of(id), uploaded_at: listing.uploaded_at }
}

data FilePage { files: List<FileView>, next: Text? }
FilePage is Json { writes_null = true }

type PageSize = Int where 1 <= it <= 200
data PageWanted is http.Query { from: Text = "", limit: PageSize = 50 }

fn list(caller: SignedIn<Text>, request: Request, wanted: PageWanted) -> FilePage {
  database.read(request, state => {
    viewer = access.viewer_for(caller)
    rows = state.listings.all().under(viewer.member())
    page = rows.page(wanted.from, wanted.limit, ((_, id), stored) => {
      view_of(state, id, try access.read_listing(viewer, stored))
    })

    FilePage { files: page.items, next: page.next }
  })
}
