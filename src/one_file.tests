// Sweeps that name a file.
import tasks
import server/scenarios {
  Reply, TestClient, anonymous, power_loss, remove_file, set_disk_fault, start, wait, write_file,
}
import ./blocks { block_size }
import ./samples { sample }
import ./scenes {
  faults, from_each_mirror, copy_bytes, copy_in, damage, download, files_in, lose_catalog, operator,
  recover, sign_up, sweep_file, sweep_with, unclaimed, unmount, upload, with_two_mirrors,
  adopt_with, mount, plenty, record_cost, restart_with, with_server, has_only_note,
  is_whole_everywhere, record_in,
}

const never_used = "00000000-0000-4000-8000-000000000000"

fn x_bytes() -> List<u8> { sample(4 * block_size) }

fn y_bytes() -> List<u8> { x_bytes().reversed() }

// Ann has uploaded X and then Y.
data Stored { ann: TestClient, otto: TestClient, x: Text, y: Text }

fn with_x_and_y(scene: fn(Stored)) {
  with_two_mirrors(() => {
    ann = sign_up("ann")
    scene(Stored { ann, otto: operator(), x: upload(ann, x_bytes()), y: upload(ann, y_bytes()) })
  })
}

test "a named file's copies are all checked, however lately they were" with scenarios {
  with_x_and_y(Stored { otto, y, .. } => {
    swept = sweep_file(otto, y)
    expect swept.int_at("copies_finished") == 2 and copy_bytes(swept) == 524_288
    expect swept.json_at("repairs") == `{"made":0,"failed":0}`
    expect swept.json_at("resumes_at") == "null" and sweep_file(otto, y).body == swept.body
  })
}

test "a named file is repaired, and no other" with scenarios {
  with_x_and_y(Stored { otto, x, y, .. } => {
    damage("a", y, 0)
    damage("b", y, 3)
    damage("a", x, 0)
    spoiled = copy_in("a", x)
    swept = sweep_file(otto, y)
    expect swept.int_at("repairs.made") == 2 and copy_bytes(swept) == 655_360
    expect copy_in("a", y) == y_bytes() and copy_in("b", y) == y_bytes()
    expect copy_in("a", x) == spoiled and faults(otto) == [1, 1]
  })
}

test "a named file's loss is listed, and cleared once a copy is put back" with scenarios {
  with_x_and_y(Stored { ann, otto, x, y } => {
    for folder in ["a", "b"] { damage(folder, y, 1) }
    swept = sweep_file(otto, y)
    expect copy_bytes(swept) == 655_360 and swept.int_at("files_with_losses") == 1
    report = otto.get("/report")
    expect report.text_at("lost.0.file") == y
      and report.json_at("lost.0.ranges") == `[{"start":65536,"end":131072}]`
    expect sweep_file(otto, x).int_at("files_with_losses") == 1

    write_file("b/{y}", y_bytes())
    again = sweep_file(otto, y)
    expect again.int_at("repairs.made") == 1 and copy_bytes(again) == 589_824
    expect again.int_at("files_with_losses") == 0 and download(ann, y).bytes() == y_bytes()
  })
}

test "a named file's copies go to the back of their queues" with scenarios {
  with_x_and_y(Stored { otto, x, y, .. } => {
    _ = sweep_file(otto, x)
    next = sweep_with(otto, 65_536)
    expect next.text_at("resumes_at.file") == y and next.int_at("resumes_at.offset") == 65_536
  })
}

test "a sweep of one file leaves out an away mirror, and checks the record in the other"
    with scenarios {
  with_x_and_y(Stored { otto, y, .. } => {
    unmount("a")
    damage("b", "{y}.record", 0)
    swept = sweep_file(otto, y)
    expect swept.int_at("copies_finished") == 1 and copy_bytes(swept) == 262_144
    expect swept.int_at("repairs.made") == 1 and swept.json_at("mirrors_away") == `["a"]`
    expect swept.json_at("resumes_at") == "null" and files_in("a").is_empty()
  })
}

test "only an operator can name a file, and only a stored one" with scenarios {
  with_x_and_y(Stored { ann, otto, x, y } => {
    expect ann.delete("/files/{x}").status() == 204
    for id in [x[..], never_used] { expect sweep_file(otto, id).status() == 404 }
    expect sweep_file(otto, "nope").status() == 400
    for body in [`{"budget_bytes":10000000,"file":7}`, "\{\"file\":\"{y}\"}"] {
      expect otto.post("/sweeps", body).status() == 400
    }

    for id in [x[..], y, "nope"] {
      expect sweep_file(ann, id).status() == 403 and sweep_file(anonymous(), id).status() == 401
    }

    swept = otto.post("/sweeps", `{"budget_bytes":10000000,"file":null}`)
    expect swept.int_at("copies_finished") == 2
  })
}

test "an unclaimed file can be named" with scenarios {
  with_x_and_y(Stored { x, y, .. } => {
    remove_file("a/{y}")
    lose_catalog()
    expect recover() == (2, 0, "[]") and unclaimed() is [(_, _, 2)]
    otto = operator()
    swept = sweep_file(otto, y)
    expect swept.int_at("copies_finished") == 2 and swept.int_at("repairs.made") == 4
    expect copy_bytes(swept) == 786_432
    expect from_each_mirror<Moment?>(otto.get("/report"), "oldest_check_at") == [none, none]
    _ = sweep_file(otto, x)
    expect not from_each_mirror<Moment?>(otto.get("/report"), "oldest_check_at").has(none)
  })
}

fn place_of(swept: Reply) -> (Text, Text, Int) {
  (
    swept.text_at("resumes_at.file"),
    swept.text_at("resumes_at.mirror"),
    swept.int_at("resumes_at.offset") / block_size,
  )
}

test "small sweeps of one file go through its mirrors by name, and then start again"
    with scenarios {
  with_x_and_y(Stored { otto, y, .. } => {
    for folder in ["a", "b"] {
      for block in 1..=4 {
        power_loss()
        start(["--mirror=b", "--mirror=a"])
        swept = sweep_file(otto, y, block_size)
        expect place_of(swept) == (y, folder, block) and swept.int_at("spent_bytes") == block_size
      }

      swept = sweep_file(otto, y, block_size)
      expect swept.int_at("spent_bytes") == record_cost(y) and swept.int_at("copies_finished") == 1
      expect (swept.json_at("resumes_at") == "null") == (folder == "b")
    }

    expect place_of(sweep_file(otto, y, block_size)) == (y, "a", 1)
  })
}

type Trouble = nothing | short_budget | away | hang

test "a sweep of one file doesn't cost another file's check its place" with scenarios {
  trouble = each(Trouble.all)
  with_x_and_y(Stored { otto, x, y, .. } => {
    expect place_of(sweep_with(otto, 2 * block_size)) == (x, "a", 2)
    if trouble is :away { unmount("a") }
    if trouble is :hang { set_disk_fault(:stalled("a/{y}")) }
    swept = sweep_file(otto, y, if trouble is :short_budget { block_size } else { plenty })
    expect swept.json_at("mirrors_away") == if trouble is :away | :hang { `["a"]` } else { "[]" }

    if trouble is :away { mount("a") }
    set_disk_fault(:ok)
    expect place_of(sweep_with(otto, block_size)) == (x, "a", 3)
    expect place_of(sweep_file(otto, y, block_size))
      == (y, "a", if trouble is :short_budget { 2 } else { 1 })
  })
}

test "a check that's under way in the named file is begun again" with scenarios {
  with_x_and_y(Stored { otto, x, y, .. } => {
    expect place_of(sweep_with(otto, 2 * block_size)) == (x, "a", 2)
    damage("a", x, 0)
    swept = sweep_file(otto, x)
    expect swept.int_at("repairs.made") == 1 and copy_bytes(swept) == 9 * block_size
    expect place_of(sweep_with(otto, block_size)) == (y, "a", 1)
  })
}

test "each named file keeps its place, and a plain sweep finishes them in turn" with scenarios {
  with_x_and_y(Stored { otto, x, y, .. } => {
    expect place_of(sweep_file(otto, y, block_size)) == (y, "a", 1)
    expect place_of(sweep_file(otto, x, 3 * block_size)) == (x, "a", 3)
    expect place_of(sweep_with(otto, block_size)) == (y, "a", 2)
    expect place_of(sweep_file(otto, y, block_size)) == (y, "a", 3)

    rest_of_y = sweep_with(otto, 5 * block_size + 2 * record_cost(y))
    expect rest_of_y.int_at("copies_finished") == 2 and place_of(rest_of_y) == (x, "a", 3)
    expect copy_bytes(sweep_file(otto, y)) == 8 * block_size
  })
}

test "a file that's deleted partway isn't resumed" with scenarios {
  with_x_and_y(Stored { ann, otto, x, y } => {
    _ = sweep_file(otto, y, block_size)
    expect ann.delete("/files/{y}").status() == 204 and sweep_file(otto, y).status() == 404
    expect place_of(sweep_with(otto, block_size)) == (x, "a", 1)
  })
}

test "a sweep of one file goes on without the mirror that it stopped in, if that has gone"
    with scenarios {
  is_listed = each(true, false)
  with_server(() => {
    (otto, id) = (operator(), upload(sign_up("ann"), x_bytes()))
    expect place_of(sweep_file(otto, id, block_size)) == (id, "a", 1)
    if is_listed { unmount("a") } else { restart_with(["b", "c"]) }
    expect place_of(sweep_file(otto, id, block_size)) == (id, "b", 1)

    if is_listed { mount("a") } else { restart_with(["a", "b", "c"]) }
    rest = sweep_file(otto, id)
    expect rest.int_at("copies_finished") == 3 and copy_bytes(rest) == 11 * block_size
  })
}

test "a disk that's replaced partway through a named file gets all of it" with scenarios {
  blocks_done = each(2, 5)
  with_x_and_y(Stored { otto, y, .. } => {
    _ = sweep_file(otto, y, blocks_done * block_size + record_cost(y))
    unmount("a")
    expect adopt_with(otto, "a").status() == 204
    expect sweep_file(otto, y).json_at("resumes_at") == "null" and copy_in("a", y) == y_bytes()
  })
}

test "small sweeps of one file get past two copies that hang, to the third" with scenarios {
  with_server(() => {
    (otto, id) = (operator(), upload(sign_up("ann"), "x"))
    for folder in ["a", "b"] {
      set_disk_fault(:stalled("{folder}/{id}"))
      expect sweep_file(otto, id, 1).json_at("mirrors_away") == "[\"{folder}\"]"
    }

    set_disk_fault(:ok)
    expect place_of(sweep_file(otto, id, 0)) == (id, "c", 0)
  })
}

test "a sweep of one file whose caller hangs up is resumed in the copy that it had got to"
    with scenarios {
  with_x_and_y(Stored { otto, y, .. } => {
    set_disk_fault(:stalled("b/{y}"))
    expect sweep_file(otto.with_timeout(10s), y).end is not :status(_)
    wait(5s)
    set_disk_fault(:ok)
    rest = sweep_file(otto, y)
    expect rest.int_at("copies_finished") == 1 and copy_bytes(rest) == 4 * block_size
  })
}

test "a sweep of one file doesn't wait for another's copy or record" with scenarios {
  suffix = each("", ".record")
  with_x_and_y(Stored { otto, x, y, .. } => {
    _ = sweep_with(otto, block_size)
    set_disk_fault(:stalled("a/{x}{suffix}"), optional: true)
    swept = sweep_file(otto, y)
    expect swept.int_at("copies_finished") == 2 and swept.json_at("mirrors_away") == "[]"
    set_disk_fault(:ok)
  })
}

test "while a sweep runs, a bad id is refused as such, and its own file can be deleted"
    with scenarios {
  with_x_and_y(Stored { ann, otto, x, y } => {
    remove_file("a/{y}")
    set_disk_fault(:stalled("b/{y}"))
    (swept, statuses) = tasks.all(
      () => sweep_file(otto, y),
      () => {
        _ = tasks.sleep(1s)
        refusals = [never_used, "nope", x, y].map(id => sweep_file(otto, id).status())
        (refusals, sweep_with(otto, 0).status(), ann.delete("/files/{y}").status())
      },
    )

    expect statuses == ([404, 400, 409, 409], 409, 204)
    expect swept.status() == 200 and swept.json_at("resumes_at") == "null"
    set_disk_fault(:ok)
    wait(2m)
    expect has_only_note("a", y) and has_only_note("b", y)
  })
}

test "a sweep of one file, an adoption and that file's deletion at the same time leave no copy"
    with scenarios {
  set_time_limit(2m)
  with_two_mirrors(() => {
    (ann, otto) = (sign_up("ann"), operator())
    (doomed, kept) = (upload(ann, "doomed"), upload(ann, "kept"))
    unmount("a")
    statuses = simulate(only: [], () => tasks.map_index(3, number => match number {
      0 => sweep_file(otto, doomed).status()
      1 => adopt_with(otto, "a").status()
      else => ann.delete("/files/{doomed}").status()
    }))

    expect statuses is [200 | 404, 204, 204]
    wait(2m)
    expect has_only_note("a", doomed) and has_only_note("b", doomed) and copy_in("a", kept) is none
    expect sweep_with(otto, plenty).int_at("copies_finished") == 2
  })
}

test "whatever fails during a sweep of one file, no good block is destroyed and no place is lost"
    with scenarios {
  set_time_limit(5m)
  with_server(() => {
    (ann, otto, contents) = (sign_up("ann"), operator(), sample(block_size + 10))
    (other, id) = (upload(ann, contents), upload(ann, contents))
    expect place_of(sweep_with(otto, block_size)) == (other, "a", 1)
    remove_file("a/{id}")
    damage("b", id, 0)
    damage("c", id, 1)
    _ = simulate(() => sweep_file(otto, id))

    power_loss()
    start([])
    expect place_of(sweep_with(otto, 0)) == (other, "a", 1)

    // The first may only finish what was cut short, after a repair there had failed.
    _ = sweep_file(otto, id)
    expect sweep_file(otto, id).int_at("files_with_losses") == 0
    expect is_whole_everywhere(id, contents)
  })
}
