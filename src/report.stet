// The operator's report: how each mirror has fared, whose files are unclaimed, and which bytes are
// lost.
import json { Json }
import uuid { Uuid }
import server/http { Request, Staff }
import server/verbs { Verbs }
import ./losses { ByteRange }
import ./mirrors { away_among }
import ./repair { Repairs }
import ./routes { PageWanted }
import ./schedule
import ./setup
import ./state { database, State }

pub fn add_routes(edit router: http.Router<Text>) { router.read("GET /report", show) }

data MirrorView {
  name: Text,
  is_away: Bool,
  is_suspect: Bool,
  faults: Int,
  last_fault_at: Moment?,
  repairs: Repairs,
  oldest_check_at: Moment?,  // none if it has no copies, or one that has never been checked
}

MirrorView is Json { writes_null = true }

data LostView is Json { file: Uuid, owner: Text, size: Int, ranges: List<ByteRange> }

data UnclaimedView is Json { owner: Text, name: Text, files: Int }

data Report {
  mirrors: List<MirrorView>,
  unclaimed: List<UnclaimedView>,
  files_with_losses: Int,
  lost: List<LostView>,
  next: Text?,
}

Report is Json { writes_null = true }

fn show(_: Staff<Text>, request: Request, wanted: PageWanted) -> Report {
  away = away_among(setup.current().mirrors)
  now = Clock.now()
  database.read(request, state => {
    page = state.losses.all().page(wanted.from, wanted.limit, (file, losses) => {
      LostView { file, owner: state.owner_of(file), size: losses.size, ranges: losses.ranges() }
    })

    Report {
      mirrors: mirror_views(state, away, now),
      unclaimed: unclaimed_views(state),
      files_with_losses: state.losses.size(),
      lost: page.items,
      next: page.next,
    }
  })
}

fn mirror_views(state: State, away: [Text], now: Moment) -> List<MirrorView> {
  state.patrol.mirrors.all().to_list().map(((name, health)) => MirrorView {
    name,
    is_away: away.has(name),
    is_suspect: schedule.is_suspect(health.last_fault_at, now),
    faults: health.faults,
    last_fault_at: health.last_fault_at,
    repairs: health.repairs,
    oldest_check_at: state.patrol.oldest_check_in(name),
  })
}

fn unclaimed_views(state: State) -> List<UnclaimedView> {
  var views = List<UnclaimedView>(), next = state.unclaimed.all().limit(1).to_list()
  while next.pop() is some(((owner, _), name)) {
    views.push(UnclaimedView { owner, name, files: state.unclaimed.count_under(owner) })
    next = state.unclaimed.all().after(owner).limit(1).to_list()
  }

  views.sorted_by(view => (view.name[..], view.owner[..]))
}
