import io
import server/scenarios {
  main_host, anonymous, kill, remove_file, set_disk_fault, start, wait, write_file,
}
import ./samples { sample }
import ./scenes {
  download, with_two_mirrors, sweep_file, Link, copy_bytes, copy_in, damage, is_whole_everywhere,
  link_copy, operator, plenty, remove_link, sign_up, sweep_with, upload, with_server,
}

test "only an operator can sweep, and a budget can't be negative" with scenarios {
  with_server(() => {
    expect sweep_with(anonymous(), 1).status() == 401
    expect sweep_with(sign_up("ann"), 1).status() == 403
    expect sweep_with(operator(), -1).status() == 400
    expect sweep_with(operator(), 0).json_at("resumes_at") == "null"
  })
}

test "a budget may be a terabyte" with scenarios {
  with_server(() => {
    id = upload(sign_up("ann"), "contents")
    for swept in [sweep_with(operator(), 1 << 40), sweep_file(operator(), id, 1 << 40)] {
      expect swept.int_at("copies_finished") == 3 and copy_bytes(swept) == 3 * 8
    }
  })
}

test "one sweep restores a file though no copy is whole" with scenarios {
  with_server(() => {
    (ann, otto, contents) = (sign_up("ann"), operator(), sample(3 * block_size + 9))
    (id, empty) = (upload(ann, contents), upload(ann, ""))
    remove_file("a/{id}")
    remove_file("b/{empty}")
    write_file("b/{id}", contents[..2 * block_size + 1])
    write_file("c/{id}", concat([contents, "extra"]))
    for block in [0, 1] { damage("c", id, block) }

    swept = sweep_with(otto, plenty)
    expect is_whole_everywhere(id, contents) and is_whole_everywhere(empty, "")
    expect swept.int_at("repairs.made") == 4 + 2 + 3 + 1 and swept.int_at("copies_finished") == 6

    again = sweep_with(otto, plenty)
    expect again.int_at("repairs.made") == 0 and copy_bytes(again) == 3 * contents.size
  })
}

test "a sweep resumes where the last one stopped, even after a crash" with scenarios {
  with_server(() => {
    (otto, contents) = (operator(), sample(3 * block_size))
    id = upload(sign_up("ann"), contents)
    first = sweep_with(otto, 2 * block_size + 100)
    expect first.int_at("spent_bytes") == 2 * block_size
    expect first.text_at("resumes_at.mirror") == "a"
      and first.int_at("resumes_at.offset") == 2 * block_size
    expect sweep_with(otto, block_size - 1).json_at("resumes_at") == first.json_at("resumes_at")

    kill()
    start([])
    for block in [0, 2] { damage("a", id, block) }
    expect sweep_with(otto, 2 * block_size).int_at("repairs.made") == 1
    expect copy_in("a", id) is some(bytes)
      and bytes[0] != contents[0]
      and bytes[1..] == contents[1..]
  })
}

test "a sweep with enough budget also goes back over the start of the copy that it resumed"
    with scenarios {
  with_server(() => {
    (otto, contents) = (operator(), sample(2 * block_size))
    id = upload(sign_up("ann"), contents)
    _ = sweep_with(otto, block_size)
    damage("a", id, 0)
    expect sweep_with(otto, plenty).json_at("resumes_at") == "null"
    expect is_whole_everywhere(id, contents)
  })
}

test "a second sweep is refused while the first runs" with scenarios {
  with_server(() => {
    otto = operator()
    _ = upload(sign_up("ann"), "contents")
    set_disk_fault(:slow(1s))
    expect tasks.map_index(2, _ => sweep_with(otto, plenty).status()).sorted() == [200, 409]
  })
}

test "a sweep whose caller hangs up blames no sound mirror, and leaves no damage behind"
    with scenarios {
  patience = each(1..9) * 600ms  // Left alone, the sweep takes 5 s.
  with_server(() => {
    (otto, contents) = (operator(), sample(block_size + 10))
    id = upload(sign_up("ann"), contents)
    for block in [0, 1] { damage("a", id, block) }

    set_disk_fault(:slow(1s))
    expect sweep_with(otto.with_timeout(patience), plenty).end is not :status(_)
    wait(10s)
    set_disk_fault(:ok)
    report = otto.get("/report")
    expect report.int_at("files_with_losses") == 0
      and report.int_at("mirrors.0.repairs.failed") == 0
    expect report.int_at("mirrors.1.faults") == 0 and report.int_at("mirrors.2.faults") == 0

    expect sweep_with(otto, plenty).json_at("resumes_at") == "null"
    expect is_whole_everywhere(id, contents)
  })
}

test "a copy that's a link to another file's last good copy doesn't cost that file its bytes"
    with scenarios {
  with_server(() => {
    ann = sign_up("ann")
    (linked, other) = (upload(ann, "linked"), upload(ann, "other"))
    link_copy(:symbolic, "a", linked, other)
    for folder in ["b", "c"] { damage(folder, other, 0) }

    expect sweep_with(operator(), plenty).int_at("files_with_losses") == 0
    expect is_whole_everywhere(other, "other")
  })
}

test "a sweep changes no other file through a link, and counts a failure until the link is gone"
    with scenarios {
  // Between them, these need a block written, an end cut, or both.
  (link, contents) = (each(Link.all), each("", "other", "wrong", "different, and longer"))
  is_a_copy = each(true, false)
  with_server(() => {
    (ann, otto) = (sign_up("ann"), operator())
    id = upload(ann, contents)
    target = if is_a_copy { upload(ann, "other bytes") } else { "backup" }
    write_file("a/{target}", "other bytes")
    link_copy(link, "a", id, target)

    swept = sweep_with(otto, plenty)
    expect copy_in("a", target) == "other bytes".bytes
    expect swept.int_at("repairs.made") == 0 and swept.int_at("repairs.failed") > 0

    remove_link("a", id)
    expect sweep_with(otto, plenty).int_at("repairs.failed") == 0
    expect is_whole_everywhere(id, contents) and copy_in("a", target) == "other bytes".bytes
  })
}

test "a sweep doesn't make the file that a broken link points to" with scenarios {
  with_server(() => {
    id = upload(sign_up("ann"), each("", "contents"))
    link_copy(:symbolic, "a", id, "nowhere")
    expect sweep_with(operator(), plenty).int_at("repairs.failed") > 0
    expect copy_in("a", "nowhere") is none
  })
}

test "a folder in a copy's place fails its repairs until it's removed" with scenarios {
  with_two_mirrors(() => {
    (ann, otto, contents) = (sign_up("ann"), operator(), sample(4 * block_size))
    id = upload(ann, contents)
    remove_file("a/{id}")
    main_host().run_function(() => io.make_folders("./a/{id}"))
    swept = sweep_with(otto, plenty)
    expect swept.int_at("copies_finished") == 2 and swept.int_at("files_with_losses") == 0
    expect swept.json_at("repairs") == `{"made":0,"failed":5}`
    expect download(ann, id).bytes() == contents

    main_host().run_function(() => io.remove("./a/{id}"))
    expect sweep_with(otto, plenty).int_at("repairs.made") == 4 and copy_in("a", id) == contents
  })
}
