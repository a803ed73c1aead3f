import server/scenarios { Reply, main_host, remove_file }
import ./scenes {
  remove_folder, adopt_with, copy_in, note_cost, operator, record_cost, record_in, recover,
  restart_with, restore, start_with, sweep_with, upload, with_two_mirrors,
}

const noon = Moment.from_seconds(1_800_000_000)

fn file_id(number: Size) -> Uuid { Uuid { high: 0, low: u64(number) } }

// Files 3, 2 and 1 were uploaded, in that order.
fn patrol_of(mirrors: [Str]) -> Patrol {
  var patrol = Patrol.new()
  for mirror in mirrors { patrol.add_mirror(mirror) }
  for number in [3, 2, 1] { patrol.add_file(file_id(number), noon) }
  patrol
}

test "the file that has waited longest is next, unless it's deleted or not yet due" {
  var patrol = patrol_of(["a", "b"])
  expect patrol.next_copy(patrol.turn, [], noon)?.file == file_id(3)
  expect patrol.remove_file(file_id(3)) == ["a", "b"]
  expect patrol.next_copy(patrol.turn, [], noon)?.file == file_id(2)
  expect patrol.next_copy(1, [], noon) is none
}

test "a new mirror goes first, and a removed one isn't checked" {
  var patrol = patrol_of(["a", "b"])
  patrol.queue_in("c", [file_id(1), file_id(2), file_id(3)])
  patrol.add_mirror("c")
  expect patrol.next_copy(patrol.turn, [], noon)?.mirror == "c"
  for mirror in ["a", "c"] { patrol.remove_mirror(mirror) }
  expect patrol.next_copy(patrol.turn, [], noon)?.mirror == "b"
}

type Place = (Text, Text)  // a mirror and a file

// What a sweep should come to first: the copies that have to be made, then the recovered ones.
data Backlog { to_make: Set<Place> = Set(), to_check: Set<Place> = Set(), paused: Place? = none }

fn Backlog.expect_next(edit self, swept: Reply) {
  if swept.json_at("resumes_at") == "null" {
    expect @to_make.is_empty() and @to_check.is_empty()
    @paused = none
    return
  }

  next = (swept.text_at("resumes_at.mirror"), swept.text_at("resumes_at.file"))
  first = if @to_make.is_empty() { @to_check } else { @to_make }
  expect next == @paused or first.is_empty() or first.has(next)
  @paused = next
}

// `budget` is enough for one check, and not for two.
fn Backlog.check_one_copy(edit self, budget: Int) {
  otto = operator()
  @expect_next(sweep_with(otto, 0))
  checked = @paused else return
  swept = sweep_with(otto, budget)
  expect swept.int_at("copies_finished") == 1
  _ = @to_make.swap_remove(checked)
  _ = @to_check.swap_remove(checked)
  @expect_next(swept)
}

type Slot = Int where 0 <= it < 2

type Event =
  | upload
  | replace_disk(Slot)
  | add_mirror
  | recover(lost: [[Bool; 2]; 2])  // which of the first files' copies go with the catalog
  | restart
  | sweep

type Events = List<Event> where it.size <= 6

test "whatever was recovered, added or adopted, copies are made before any is only checked" (
  events: Events,
) with scenarios {
  set_time_limit(2m)
  with_two_mirrors(() => {
    var ids = List.filled_by(2, _ => upload(operator(), "x"))
    var listed: List<Text> = ["a", "b"], backlog = Backlog {}
    budget = 3 + record_cost(ids[0]) + note_cost
    for event in events {
      match event {
        :upload => ids.push(upload(operator(), "x"))
        :replace_disk(slot) => {
          remove_folder(listed[slot])
          expect adopt_with(operator(), listed[slot]).status() == 204
          backlog.to_make.extend(ids.map(id => (copy listed[slot], copy id)))
        }
        :add_mirror => if not listed.has("c") {
          listed.push("c")
          restart_with(listed)
          backlog.to_make.extend(ids.map(id => (copy listed[2], copy id)))
        }
        :recover(lost) => {
          ids.retain(id => listed.any(folder => record_in(folder, id) is not none))
          backlog = Backlog {}
          for number, id in ids {
            for at, folder in listed {
              if number < 2 and at < 2 and lost[number][at] { remove_file("{folder}/{id}") }
              backlog.to_check.add((folder, id))
              if copy_in(folder, id) is none { backlog.to_make.add((folder, id)) }
            }
          }

          restore(Map())
          start_with(listed)
          expect recover().0 == ids.size
        }
        :restart => restart_with(listed)
        :sweep => backlog.check_one_copy(budget)
      }
    }

    for _ in 0..=backlog.to_make.size { backlog.check_one_copy(budget) }
    expect backlog.to_make.is_empty()
  })
}

test "a copy that an earlier release queued comes after one that's missing, and before one that was found" {
  var patrol = Patrol.new()
  for mirror in ["a", "b", "c"] { patrol.add_mirror(mirror) }
  patrol.add_unchecked([file_id(1)], [], (_, mirror) => if mirror == "c" {
    :fill
  } else {
    :first_check
  })

  patrol.copies.put((file_id(1), "b"), LastCheck.unchecked(:maybe_fill))
  for mirror in ["c", "b", "a"] {
    expect patrol.next_copy(patrol.turn, [], noon)?.mirror == mirror
    patrol.remove_mirror(mirror)
  }
}
