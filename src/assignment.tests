import tasks
import server/scenarios { anonymous }
import ./blocks { block_size }
import ./samples { sample }
import ./scenes {
  assign_with, download, id_of, listed_ids, lose_catalog, operator, plenty, recover, recover_with,
  send_file, sign_up, sweep_with, unclaimed, upload, with_settings, with_two_mirrors, has_only_note,
}
import ./state { manifests_per_change }

test "a lost catalog's files are no one's until they're assigned, and then are as they were"
    with scenarios {
  with_two_mirrors(() => {
    (old_ann, contents) = (sign_up("ann"), sample(4 * block_size))
    (x, y, old_id) = (upload(old_ann, contents), upload(old_ann, ""), id_of("ann"))
    old_list = old_ann.get("/files").body
    lose_catalog()
    (ann, otto) = (sign_up("ann"), operator())
    expect recover() == (2, 0, "[]") and unclaimed() == [(old_id, "ann", 2)]
    expect listed_ids(ann).is_empty() and download(ann, x).status() == 404
    expect ann.get("/files/{x}").status() == 404 and ann.delete("/files/{x}").status() == 404

    expect assign_with(otto, old_id, "ann").status() == 204
    expect ann.get("/files").body == old_list and unclaimed().is_empty()
    expect download(ann, x).bytes() == contents and download(ann, y).body == ""
    expect recover() == (0, 0, "[]") and assign_with(otto, old_id, "ann").status() == 404
  })
}

test "an assignment finds the member whatever the case of their name" with scenarios {
  with_two_mirrors(() => {
    (x, old_id) = (upload(sign_up("ann"), sample(4 * block_size)), id_of("ann"))
    lose_catalog()
    _ = recover()
    ann = sign_up("ann")
    expect assign_with(operator(), old_id, "ANN").status() == 204
    expect unclaimed().is_empty() and listed_ids(ann) == [x]
  })
}

test "an assignment ignores the quota, and records go on naming the uploader" with scenarios {
  with_settings(["QUOTA=10"], () => {
    _ = upload(sign_up("ann"), "0123456789")
    old_id = id_of("ann")
    lose_catalog()
    (bob, otto, bob_id) = (sign_up("bob"), operator(), id_of("bob"))
    _ = upload(bob, "9876543210")
    expect recover_with(bob).status() == 403 and recover_with(anonymous()).status() == 401
    expect recover() == (1, 0, "[]")
    expect assign_with(bob, old_id, "bob").status() == 403
    expect assign_with(anonymous(), old_id, "bob").status() == 401
    for owner in ["", bob_id, old_id[..5], "x".repeat(20_000)] {
      expect assign_with(otto, owner, "bob").status() == 404
    }

    for to in ["", "nobody", "x".repeat(40_000)] {
      expect assign_with(otto, old_id, to).status() == 404
    }

    expect ["otto", "bob"].map(to => assign_with(otto, old_id, to).status()) == [409, 204]
    expect listed_ids(bob).size == 2 and send_file(bob, "x").status() == 413
    expect sweep_with(otto, plenty).int_at("repairs.made") == 0

    lose_catalog()
    expect recover() == (2, 0, "[]") and unclaimed() == [(old_id, "ann", 1), (bob_id, "bob", 1)]
  })
}

test "uploaders are listed by name and then id, and one who shares a name keeps their files"
    with scenarios {
  with_two_mirrors(() => {
    ids = ["bob", "ann", "ann"].map(name => {
      _ = upload(sign_up(name), "x")
      id = id_of(name)
      lose_catalog()
      id
    })

    expect recover() == (3, 0, "[]")
    expect unclaimed().map(entry => copy entry.0) == ids[1..].sorted() + [ids[0]]
    ann = sign_up("ann@example.com")
    expect assign_with(operator(), ids[1], "ann@example.com").status() == 204
    [assigned] = listed_ids(ann) else panic("she should have one file")

    // The file is now hers, so it goes with her account.
    expect ann.delete("/me").status() == 204
    scenarios.wait(2m)
    expect has_only_note("a", assigned)
      and unclaimed().map(entry => copy entry.0) == [ids[2], ids[0]]
  })
}

test "two assignments at the same time don't split the files" with scenarios {
  with_two_mirrors(() => {
    (ann, old_id) = (sign_up("ann"), id_of("ann"))
    for _ in 0..=manifests_per_change { _ = upload(ann, "x") }
    lose_catalog()
    _ = recover()
    (names, otto) = (["bob", "cy"], operator())
    rivals = names.map(name => sign_up(name))
    expect tasks.map_index(2, at => assign_with(otto, old_id, names[at]).status()).sorted()
      == [204, 404]
    expect rivals.map(rival => listed_ids(rival).size).sorted() == [0, manifests_per_change + 1]
  })
}
