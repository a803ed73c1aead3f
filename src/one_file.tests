// Sweeps that name a file.
import server/scenarios { TestClient, anonymous, remove_file, write_file }
import ./blocks { block_size }
import ./samples { sample }
import ./scenes {
  copy_bytes, copy_in, damage, download, files_in, lose_catalog, operator, recover, sign_up,
  sweep_file, sweep_with, unclaimed, unmount, upload, with_two_mirrors,
}

const never_used = "00000000-0000-4000-8000-000000000000"

fn x_bytes() -> List<u8> { sample(4 * block_size) }

fn y_bytes() -> List<u8> { x_bytes().reversed() }

// Ann has uploaded X and then Y.
data Stored { ann: TestClient, otto: TestClient, x: Text, y: Text }

fn with_x_and_y(scene: fn(Stored)) {
  with_two_mirrors(() => {
    ann = sign_up("ann")
    scene(Stored { ann, otto: operator(), x: upload(ann, x_bytes()), y: upload(ann, y_bytes()) })
  })
}

fn from_each_mirror(otto: TestClient, field: Str) -> List<Text> {
  report = otto.get("/report")
  List.filled_by(report.int_at("mirrors.size"), at => report.json_at("mirrors.{at}.{field}"))
}

test "a named file's copies are all checked, however lately they were" with scenarios {
  with_x_and_y(Stored { otto, y, .. } => {
    swept = sweep_file(otto, y)
    expect swept.int_at("copies_finished") == 2 and copy_bytes(swept) == 524_288
    expect swept.json_at("repairs") == `{"made":0,"failed":0}`
    expect swept.json_at("resumes_at") == "null" and sweep_file(otto, y).body == swept.body
  })
}

test "a named file is repaired, and no other" with scenarios {
  with_x_and_y(Stored { otto, x, y, .. } => {
    damage("a", y, 0)
    damage("b", y, 3)
    damage("a", x, 0)
    spoiled = copy_in("a", x)
    swept = sweep_file(otto, y)
    expect swept.int_at("repairs.made") == 2 and copy_bytes(swept) == 655_360
    expect copy_in("a", y) == y_bytes() and copy_in("b", y) == y_bytes()
    expect copy_in("a", x) == spoiled and from_each_mirror(otto, "faults") == ["1", "1"]
  })
}

test "a named file's loss is listed, and cleared once a copy is put back" with scenarios {
  with_x_and_y(Stored { ann, otto, x, y } => {
    for folder in ["a", "b"] { damage(folder, y, 1) }
    swept = sweep_file(otto, y)
    expect copy_bytes(swept) == 655_360 and swept.int_at("files_with_losses") == 1
    report = otto.get("/report")
    expect report.text_at("lost.0.file") == y
      and report.json_at("lost.0.ranges") == `[{"start":65536,"end":131072}]`
    expect sweep_file(otto, x).int_at("files_with_losses") == 1

    write_file("b/{y}", y_bytes())
    again = sweep_file(otto, y)
    expect again.int_at("repairs.made") == 1 and copy_bytes(again) == 589_824
    expect again.int_at("files_with_losses") == 0 and download(ann, y).bytes() == y_bytes()
  })
}

test "a named file's copies go to the back of their queues" with scenarios {
  with_x_and_y(Stored { otto, x, y, .. } => {
    _ = sweep_file(otto, x)
    next = sweep_with(otto, 65_536)
    expect next.text_at("resumes_at.file") == y and next.int_at("resumes_at.offset") == 65_536
  })
}

test "a sweep of one file leaves out an away mirror, and checks the record in the other"
    with scenarios {
  with_x_and_y(Stored { otto, y, .. } => {
    unmount("a")
    damage("b", "{y}.record", 0)
    swept = sweep_file(otto, y)
    expect swept.int_at("copies_finished") == 1 and copy_bytes(swept) == 262_144
    expect swept.int_at("repairs.made") == 1 and swept.json_at("mirrors_away") == `["a"]`
    expect swept.json_at("resumes_at") == "null" and files_in("a").is_empty()
  })
}

test "only an operator can name a file, and only a stored one" with scenarios {
  with_x_and_y(Stored { ann, otto, x, y } => {
    expect ann.delete("/files/{x}").status() == 204
    for id in [x[..], never_used] { expect sweep_file(otto, id).status() == 404 }
    expect sweep_file(otto, "nope").status() == 400
    for body in [`{"budget_bytes":10000000,"file":7}`, "\{\"file\":\"{y}\"}"] {
      expect otto.post("/sweeps", body).status() == 400
    }

    for id in [x[..], y, "nope"] {
      expect sweep_file(ann, id).status() == 403 and sweep_file(anonymous(), id).status() == 401
    }

    swept = otto.post("/sweeps", `{"budget_bytes":10000000,"file":null}`)
    expect swept.int_at("copies_finished") == 2
  })
}

test "an unclaimed file can be named" with scenarios {
  with_x_and_y(Stored { x, y, .. } => {
    remove_file("a/{y}")
    lose_catalog()
    expect recover() == (2, 0, "[]") and unclaimed() is [(_, _, 2)]
    otto = operator()
    swept = sweep_file(otto, y)
    expect swept.int_at("copies_finished") == 2 and swept.int_at("repairs.made") == 4
    expect copy_bytes(swept) == 786_432
    expect from_each_mirror(otto, "oldest_check_at") == ["null", "null"]
    _ = sweep_file(otto, x)
    expect not from_each_mirror(otto, "oldest_check_at").has("null")
  })
}
