// The routes never break a rule, so these do, to show that each is enforced.
import ./samples { manifest_of, record_of }

const stored = Uuid { high: 0, low: 1 }
const arriving = Uuid { high: 0, low: 2 }
const deleted = Uuid { high: 0, low: 4 }
const listing = Listing { name: "diary", uploaded_at: Moment.epoch() }

// The rule that the edit breaks, in a State where Ann has one file, another is arriving and a third
// was deleted.
fn broken_by(user_id: Str, make_edit: fn(edit State)) -> Text? {
  var before = State {}
  before.patrol.add_mirror("a")
  before.add_file("ann", record_of(stored, "dear diary"))
  before.loose.insert(arriving, :arriving)
  before.first_listed.insert("a", Moment.epoch())
  before.leftovers.insert(("a", deleted), :deleted_file)
  role = if user_id == "otto" { access.operator_role } else { 0 }
  var after = copy before, tx = saved_state.fake_tx(user_id, Moment.epoch(), role)
  make_edit(edit after)
  saved_state.run_rules(before, after, edit tx)
  tx.broken_rule.map(failure => "{failure}")
}

fn breaks(rule: Str, user_id: Str, make_edit: fn(edit State)) -> Bool {
  broken_by(user_id, make_edit) is some(broken) and broken.contains(rule)
}

fn add_arriving(edit state: State) { state.add_file("ann", record_of(arriving, "new")) }

test "only its owner adds or removes a file" {
  expect broken_by("ann", add_arriving) is none
  expect broken_by("ann", state => state.remove_file("ann", stored)) is none
  expect breaks("only their own", "bo", add_arriving)
  expect breaks("only their own", "bo", state => state.remove_file("ann", stored))
  expect breaks(
    "belongs to",
    "ann",
    state => state.listings.put(("ann", stored), Private("bo", listing)),
  )
}

test "a listed file keeps its checksums" {
  other = StoredFile { owner: "ann", manifest: manifest_of("other") }
  expect breaks("never change", "ann", state => state.files.put(stored, other))
  expect breaks("as long as it's listed", "ann", state => state.files.remove(stored))
}

test "a stored file is never loose, and is always patrolled" {
  expect breaks("janitor", "", state => state.loose.put(stored, :discarded))
  expect breaks("janitor", "", state => state.leftovers.put(("a", stored), :deleted_file))
  expect breaks("janitor", "ann", state => {
    state.add_file("ann", record_of(Uuid { high: 0, low: 3 }, "never announced"))
  })

  expect breaks("due a check", "ann", state => {
    add_arriving(edit state)
    _ = state.patrol.remove_file(arriving)
  })
}

test "losses go with their file" {
  expect broken_by("", state => state.losses.put(stored, Losses.none_in(10))) is none
  expect breaks("at its size", "", state => state.losses.put(stored, Losses.none_in(11)))
  expect breaks("a stored file", "", state => state.losses.put(arriving, Losses.none_in(10)))
}

test "a file counts against its uploader's quota, and no one else's" {
  expect breaks("belongs to", "ann", state => {
    add_arriving(edit state)
    state.files.put(arriving, StoredFile { owner: "bo", manifest: manifest_of("new") })
  })
}

fn recover(edit state: State, found: Record) {
  _ = state.recover_files([found], need_of: (_, _) => :first_check, has_account: _ => true)
}

test "only an operator recovers a file, and only for its uploader" {
  found = record_of(Uuid { high: 0, low: 3 }, "found")
  expect broken_by("otto", state => recover(edit state, found)) is none
  expect breaks("only an operator", "ann", state => recover(edit state, found))
  expect breaks("only their own", "otto", state => state.remove_file("ann", stored))
  for id in [found.file, stored] {
    expect breaks("belongs to", "otto", state => {
      recover(edit state, found)
      _ = state.files.update(id, file => file.owner = "bo")
    })
  }

  expect breaks("as long as it's listed", "otto", state => {
    recover(edit state, found)
    state.listings.put(("bo", found.file), Private("bo", listing))
  })

  expect breaks("janitor", "otto", state => {
    state.leftovers.remove(("a", deleted))
    recover(edit state, record_of(deleted, "gone"))
  })
}
