import server/scenarios { day, move_clock, remove_file, write_file }
import ./blocks { block_size }
import ./samples { sample }
import ./scenes {
  mount, unmount, with_two_mirrors, from_each_mirror, copy_in, damage, download, folders,
  is_whole_everywhere, operator, plenty, sign_up, sweep_with, upload, with_server,
}

test "lost bytes are reported to the operator and the owner until a good copy turns up"
    with scenarios {
  with_server(() => {
    (ann, otto, contents) = (sign_up("ann"), operator(), sample(3 * block_size + 9))
    id = upload(ann, contents)
    for folder in folders {
      for block in [0, 1, 3] { damage(folder, id, block) }
    }

    lost_only = copy_in("a", id)
    damage("a", id, 2)

    expect sweep_with(otto, plenty).int_at("files_with_losses") == 1
    expect copy_in("a", id) == lost_only
    ranges = `[{"start":0,"end":131072},{"start":196608,"end":196617}]`
    report = otto.get("/report")
    expect report.text_at("lost.0.file") == id and report.json_at("lost.0.ranges") == ranges
    expect ann.get("/files/{id}").json_at("lost") == ranges
    expect ann.get("/report").status() == 403

    write_file("c/{id}", contents)
    _ = sweep_with(otto, plenty)
    expect is_whole_everywhere(id, contents) and otto.get("/report").json_at("lost") == "[]"
  })
}

test "a loss that's listed while a mirror is away clears once it's back" with scenarios {
  with_two_mirrors(() => {
    (ann, otto, contents) = (sign_up("ann"), operator(), sample(4 * block_size))
    id = upload(ann, contents)
    damage("b", id, 1)
    unmount("a")
    swept = sweep_with(otto, plenty)
    expect swept.int_at("files_with_losses") == 1 and swept.json_at("mirrors_away") == `["a"]`
    ranges = `[{"start":65536,"end":131072}]`
    expect ann.get("/files/{id}").json_at("lost") == ranges
    refused = download(ann, id)
    expect refused.status() == 500 and refused.text_at("error") == "lost_bytes"

    mount("a")
    expect download(ann, id).bytes() == contents
    expect ann.get("/files/{id}").json_at("lost") == ranges
    again = sweep_with(otto, plenty)
    expect again.int_at("repairs.made") == 1 and again.int_at("files_with_losses") == 0
    expect ann.get("/files/{id}").json_at("lost") == "[]"
  })
}

test "a lost block is one fault for each mirror, however often it's looked for" with scenarios {
  with_server(() => {
    id = upload(sign_up("ann"), "contents")
    for folder in folders { remove_file("{folder}/{id}") }
    _ = sweep_with(operator(), plenty)
    expect operator().get("/report").json_at("mirrors.0.is_suspect") == "true"

    move_clock(day * 8)
    _ = sweep_with(operator(), plenty)
    report = operator().get("/report")
    expect from_each_mirror<Int>(report, "faults") == [1, 1, 1]
    expect from_each_mirror<Bool>(report, "is_suspect") == [false, false, false]
  })
}

test "the report comes in pages, and leaves out a file once it's deleted" with scenarios {
  with_server(() => {
    (ann, otto) = (sign_up("ann"), operator())
    ids = [upload(ann, "one"), upload(ann, "two")].sorted()
    for id in ids {
      for folder in folders { damage(folder, id, 0) }
    }

    _ = sweep_with(otto, plenty)

    first = otto.get("/report?limit=1")
    expect first.int_at("files_with_losses") == 2 and first.text_at("lost.0.file") == ids[0]
    expect otto.get("/report?from={first.text_at("next")}").text_at("lost.0.file") == ids[1]
    expect ann.delete("/files/{ids[0]}").status() == 204
    expect otto.get("/report").int_at("lost.size") == 1
  })
}

test "a copy that's put right while the search for a block is paused is only seen at the next check"
    with scenarios {
  with_server(() => {
    (ann, otto, contents) = (sign_up("ann"), operator(), sample(block_size))
    id = upload(ann, contents)
    for folder in folders { damage(folder, id, 0) }
    expect sweep_with(otto, 2 * block_size).int_at("files_with_losses") == 0

    write_file("a/{id}", contents)
    expect sweep_with(otto, block_size).int_at("files_with_losses") == 1
    expect copy_in("a", id) == contents and download(ann, id).bytes() == contents

    expect sweep_with(otto, plenty).int_at("files_with_losses") == 0
    expect is_whole_everywhere(id, contents)
  })
}
