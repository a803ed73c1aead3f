import server/scenarios {
  kill, main_host, power_loss, remove_file, set_disk_fault, start, wait, write_file,
}
import ./blocks { block_size }
import ./samples { sample }
import ./scenes {
  plenty, faults, MirrorIndex, set_denied, remove_folder, adopt_with, assign_with, copy_in, damage,
  download, files_in, folders, has_only_note, id_of, is_refused_as_away, link_copy, listed_ids,
  marker, lose_catalog, mount, operator, record_in, recover, recover_with, restart_with, restore,
  send_first_half, send_in_halves, sign_up, sweep_with, timed, unclaimed, unmount, upload,
  with_server, with_two_mirrors,
}

test "a restored catalog gains the newer file and loses the deleted one" with scenarios {
  is_swept_first = each(false, true)
  with_two_mirrors(() => {
    ann = sign_up("ann")
    (x, y) = (upload(ann, "x"), upload(ann, "y"))
    backup = files_in("data")
    z = upload(ann, "z")
    expect ann.delete("/files/{y}").status() == 204
    wait(1s)
    restore(backup)
    start([])
    if is_swept_first {
      expect sweep_with(operator(), plenty).int_at("repairs.made") == 0
      expect has_only_note("a", y) and has_only_note("b", y)
    }

    expect recover() == (1, 1, "[]")
    expect listed_ids(ann) == [x, z].sorted() and unclaimed().is_empty()
    expect operator().get("/report").json_at("mirrors.0.oldest_check_at") == "null"
    swept = sweep_with(operator(), plenty)
    expect swept.int_at("copies_finished") == 4 and swept.int_at("files_with_losses") == 0
    expect swept.json_at("repairs") == `{"made":0,"failed":0}`
  })
}

test "one good record is enough, and an unclaimed file is repaired" with scenarios {
  with_two_mirrors(() => {
    contents = sample(4 * block_size)
    x = upload(sign_up("ann"), contents)
    old_id = id_of("ann")
    damage("a", "{x}.record", 0)
    damage("a", x, 0)
    damage("b", x, 3)
    lose_catalog()
    expect recover() == (1, 0, "[]") and unclaimed() == [(old_id, "ann", 1)]
    expect sweep_with(operator(), plenty).int_at("repairs.made") == 3
    expect copy_in("a", x) == contents and copy_in("b", x) == contents

    restore(Map())
    remove_folder("b")
    start([])
    expect recover() == (1, 0, "[]") and unclaimed() == [(old_id, "ann", 1)]
  })
}

test "a file with only its records left is recovered, and then reported as lost" with scenarios {
  with_two_mirrors(() => {
    x = upload(sign_up("ann"), sample(4 * block_size))
    for folder in ["a", "b"] { remove_file("{folder}/{x}") }
    lose_catalog()
    expect recover() == (1, 0, "[]")
    _ = sweep_with(operator(), plenty)
    report = operator().get("/report")
    expect report.text_at("lost.0.file") == x
    expect report.json_at("lost.0.ranges") == `[{"start":0,"end":262144}]`
  })
}

test "copies with no good record are named, and left alone" with scenarios {
  with_two_mirrors(() => {
    ann = sign_up("ann")
    (x, _) = (upload(ann, "x"), upload(ann, "y"))
    record = record_in("b", x) else panic("it has a record")
    damage("a", "{x}.record", 0)
    write_file("b/{x}.record", record[..record.size / 2])
    before = (files_in("a"), files_in("b"))
    lose_catalog()
    expect recover() == (1, 0, "[\"{x}\"]")
    _ = sweep_with(operator(), plenty)
    wait(2m)
    expect (files_in("a"), files_in("b")) == before
  })
}

test "a note in one mirror beats the record in another" with scenarios {
  (away, other) = each(("a", "b"), ("b", "a"))
  with_two_mirrors(() => {
    ann = sign_up("ann")
    x = upload(ann, "x")
    unmount(away)
    expect ann.delete("/files/{x}").status() == 204
    wait(1s)
    expect has_only_note(other, x) and is_refused_as_away(recover_with(operator()))

    restore(Map())
    mount(away)
    start([])
    expect recover() == (0, 0, "[]")
    wait(2m)
    expect has_only_note("a", x) and has_only_note("b", x)
  })
}

test "an upload that the backup saw arriving is recovered" with scenarios {
  with_two_mirrors(() => {
    ann = sign_up("ann")
    var backup = Map<Text, List<u8>>()
    id = send_in_halves(ann, () => backup = files_in("data")).text_at("id")
    restore(backup)

    // The janitor may not have got to its draft yet.
    if each(false, true) { set_denied(["a/{id}.part"]) }
    start([])
    expect recover() == (1, 0, "[]") and download(ann, id).body == "0123456789"
    set_denied([])
    wait(2m)
    expect download(ann, id).body == "0123456789"
    expect sweep_with(operator(), plenty).int_at("repairs.made") == 0
  })
}

test "a partial upload isn't recovered" with scenarios {
  with_two_mirrors(() => {
    send_first_half(sign_up("ann"))
    expect recover() == (0, 0, "[]")
    lose_catalog()
    expect recover() == (0, 0, "[]")
  })
}

test "a deletion that no mirror has noted yet isn't undone" with scenarios {
  with_two_mirrors(() => {
    ann = sign_up("ann")
    x = upload(ann, "x")
    stuck = ["a", "b"].flat_map(folder => ["{folder}/{x}.deleted", "{folder}/{x}.part"])
    set_denied(stuck)
    expect ann.delete("/files/{x}").status() == 204
    wait(1s)
    expect record_in("a", x) is not none
    expect recover() == (0, 0, "[]") and listed_ids(ann).is_empty()
  })
}

test "a restore doesn't bring back the files of an account that was closed since" with scenarios {
  with_two_mirrors(() => {
    ann = sign_up("ann")
    _ = upload(ann, "x")
    backup = files_in("data")
    _ = upload(ann, "y")
    expect ann.delete("/me").status() == 204
    wait(2m)
    restore(backup)
    start([])
    expect recover() == (0, 1, "[]") and listed_ids(ann).is_empty() and unclaimed().is_empty()
  })
}

test "a file that comes to light after its account was closed isn't a namesake's" with scenarios {
  with_two_mirrors(() => {
    (ann, old_id) = (sign_up("ann"), id_of("ann"))
    backup = files_in("data")
    x = upload(ann, "x")
    restore(backup)
    start([])
    expect ann.delete("/me").status() == 204
    wait(2m)
    namesake = sign_up("ann")
    expect recover() == (1, 0, "[]")
    wait(2m)
    expect unclaimed() == [(old_id, "ann", 1)] and download(namesake, x).status() == 404
  })
}

test "a recovery that meets a hang holds off others, gets 503, and can be run again"
    with scenarios {
  with_two_mirrors(() => {
    ann = sign_up("ann")
    ids = List.filled_by(manifests_per_change + 1, _ => upload(ann, "x")).sorted()
    lose_catalog()
    otto = operator()
    note = "b/{ids[manifests_per_change]}.deleted"
    write_file(note, "damaged")
    (path, done) = each(("b", 0), ("b/{marker}", 0), (note, manifests_per_change))
    set_disk_fault(:stalled(path))
    (first, others) = tasks.all(
      () => recover_with(otto),
      () => {
        wait(5s)
        [
          recover_with(otto).status(),
          sweep_with(otto, plenty).status(),
          otto.get("/files").status(),
        ]
      },
    )

    expect is_refused_as_away(first) and others == [409, 409, 200]
    set_disk_fault(:ok)
    expect recover() == (ids.size - done, 0, "[]")
  })
}

// What happens to one file. The flags say in which mirrors its record, or its note, is spoiled.
data Fate { is_in_backup: Bool, is_deleted: Bool, spoiled: [Bool; 2] }

type Fates = List<Fate> where it.size <= 5

test "whatever was deleted or spoiled, recovery lists just what a plain model does" (
  fates: Fates,
  a_misses_deletions: Bool,
) with scenarios {
  set_time_limit(2m)
  with_two_mirrors(() => {
    ann = sign_up("ann")
    var files = fates.filter(fate => fate.is_in_backup).map(fate => (upload(ann, "x"), fate))
    backup = files_in("data")
    files.append(fates.filter(fate => not fate.is_in_backup).map(fate => (upload(ann, "x"), fate)))
    if a_misses_deletions { unmount("a") }
    for (id, fate) in files {
      if fate.is_deleted { expect ann.delete("/files/{id}").status() == 204 }
    }

    wait(1s)
    restore(backup)
    if a_misses_deletions { mount("a") }

    var listed = List<Text>()
    var unreadable = List<Text>()
    var noted = List<Text>()
    var recovered = 0
    var unlisted = 0
    for (id, fate) in files {
      var has_note = false, has_record = false, has_copy = false
      for at, folder in ["a", "b"] {
        has_left = fate.is_deleted and not (folder == "a" and a_misses_deletions)
        if not has_left { has_copy = true }
        if fate.spoiled[at] {
          damage(folder, if has_left { "{id}.deleted" } else { "{id}.record" }, 0)
        } else if has_left {
          has_note = true
        } else {
          has_record = true
        }
      }

      if has_note {
        // If nothing is left of the file but notes, even a damaged one stays as it is.
        if fate.is_in_backup or has_copy { noted.push(id) }
        if fate.is_in_backup { unlisted += 1 }
      } else if fate.is_in_backup or has_record {
        listed.push(id)
        if not fate.is_in_backup { recovered += 1 }
      } else if has_copy {
        unreadable.push(id)
      }
    }

    before = [files_in("a"), files_in("b")]
    start([])
    expect recover() == (recovered, unlisted, json.encode(unreadable.sorted()))
    expect listed_ids(ann) == listed.sorted()
    wait(2m)
    for at, folder in ["a", "b"] {
      expect noted.all(id => has_only_note(folder, id))
      for name, bytes in before[at] {
        expect noted.any(id => name.starts_with(id)) or copy_in(folder, name) == bytes
      }
    }
  })
}

test "a recovery, an upload and a deletion at the same time each have just their own effect"
    with scenarios {
  set_time_limit(2m)
  with_two_mirrors(() => {
    (ann, otto) = (sign_up("ann"), operator())
    doomed = upload(ann, "doomed")
    backup = files_in("data")
    newer = upload(ann, "newer")
    restore(backup)
    start([])
    replies = simulate(only: [], () => tasks.map_index(3, number => match number {
      0 => recover_with(otto)
      1 => scenes.send_file(ann, "newest")
      else => ann.delete("/files/{doomed}")
    }))

    expect replies[0].body == `{"recovered":1,"unlisted":0,"unreadable":[]}`
    wait(2m)
    expect listed_ids(ann) == [newer, replies[1].text_at("id")].sorted()
    expect has_only_note("a", doomed) and has_only_note("b", doomed)
  })
}

test "whatever fails during a recovery and an assignment, running them again finishes the job"
    with scenarios {
  set_time_limit(5m)
  with_two_mirrors(() => {
    (id, old_id) = (upload(sign_up("ann"), "kept"), id_of("ann"))
    lose_catalog()
    (ann, otto) = (sign_up("ann"), operator())
    simulate(() => {
      _ = recover_with(otto)
      _ = assign_with(otto, old_id, "ann")
    })

    power_loss()
    start([])
    _ = recover()
    _ = assign_with(otto, old_id, "ann")
    expect download(ann, id).body == "kept" and unclaimed().is_empty()
  })
}

// Ten files of four blocks, in the order of their ids.
fn upload_ten() -> List<Text> {
  ann = sign_up("ann")
  List.filled_by(10, _ => upload(ann, sample(4 * block_size))).sorted()
}

type Newcomer = adopted | added | died_with_the_catalog

test "after a recovery, a new or replaced mirror is filled first" with scenarios {
  newcomer = each(Newcomer.all)
  with_two_mirrors(() => {
    ids = upload_ten()
    restore(Map())
    if newcomer is :died_with_the_catalog { remove_folder("b") }
    start([])
    expect recover() == (10, 0, "[]")
    if newcomer is :adopted {
      remove_folder("b")
      expect adopt_with(operator(), "b").status() == 204
    }

    listed: List<Text> = if newcomer is :added { ["a", "b", "c"] } else { ["a", "b"] }
    restart_with(listed)
    swept = sweep_with(operator(), 2_600_000)
    expect swept.int_at("copies_finished") == 4 and swept.int_at("repairs.made") == 23
    at = listed.size - 1
    expect operator().get("/report").int_at("mirrors.{at}.repairs.made") == 23
    expect ids.count(id => copy_in(listed[at], id) == sample(4 * block_size)) == 4
  })
}

test "a copy that was missing at the recovery is made before the others are checked"
    with scenarios {
  with_two_mirrors(() => {
    last = upload_ten()[9]
    remove_file("b/{last}")
    lose_catalog()
    expect recover() == (10, 0, "[]")
    swept = sweep_with(operator(), 600_000)
    expect swept.int_at("copies_finished") == 1 and swept.int_at("repairs.made") == 4
    expect copy_in("b", last) == sample(4 * block_size)
  })
}

test "a disk that's replaced and adopted during a recovery is still filled first" with scenarios {
  with_two_mirrors(() => {
    ids = upload_ten()
    lose_catalog()
    otto = operator()

    // The recovery has listed b's old disk by the time that it waits for this.
    set_disk_fault(:stalled("a/{ids[0]}.record"))
    (_, adopted, _) = tasks.all(
      () => recover_with(otto),
      () => {
        wait(1s)
        remove_folder("b")
        adopt_with(otto, "b")
      },
      () => {
        wait(5s)
        set_disk_fault(:ok)
      },
    )

    expect adopted.status() == 204
    _ = recover()
    expect sweep_with(otto, 2_600_000).int_at("repairs.made") == 23
  })
}

// Has reads of those records hang. The simulated disk stalls one path, so they become links to it.
fn hang_records(folder: Str, ids: [Text]) {
  for id in ids {
    write_file("{folder}/stuck/{id}", record_in(folder, id) else panic("it has a record"))
    link_copy(:symbolic, folder, "{id}.record", "stuck/{id}")
  }

  set_disk_fault(:stalled("{folder}/stuck"))
}

test "a mirror whose records all hang costs a recovery one wait" with scenarios {
  with_two_mirrors(() => {
    ann = sign_up("ann")
    ids = List.filled_by(40, _ => upload(ann, "x"))
    lose_catalog()
    hang_records("a", ids)
    (reply, took) = timed(() => recover_with(operator()))
    expect reply.body == `{"recovered":40,"unlisted":0,"unreadable":[]}`
    expect 30s <= took < 1m and faults(operator()) == [1, 0]
    set_disk_fault(:ok)
  })
}

test "a record that hangs is a fault even if an earlier mirror's is good" with scenarios {
  with_two_mirrors(() => {
    x = upload(sign_up("ann"), "x")
    lose_catalog()
    set_disk_fault(:stalled("b/{x}.record"))
    expect recover() == (1, 0, "[]") and faults(operator()) == [0, 1]
    set_disk_fault(:ok)
  })
}

test "a file whose only good record hangs is unreadable until that answers" with scenarios {
  with_two_mirrors(() => {
    ann = sign_up("ann")
    x = List.filled_by(40, _ => upload(ann, "x"))[20]
    damage("b", "{x}.record", 0)
    lose_catalog()
    set_disk_fault(:stalled("a/{x}.record"))
    expect recover() == (39, 0, "[\"{x}\"]") and faults(operator()) == [1, 0]
    set_disk_fault(:ok)
    expect recover() == (1, 0, "[]")
  })
}

test "a note that hangs stops a recovery, so that its file doesn't come back" with scenarios {
  with_two_mirrors(() => {
    ann = sign_up("ann")
    x = upload(ann, "x")
    unmount("b")
    expect ann.delete("/files/{x}").status() == 204
    wait(1s)
    restore(Map())
    mount("b")
    start([])
    set_disk_fault(:stalled("a/{x}.deleted"))
    expect is_refused_as_away(recover_with(operator())) and unclaimed().is_empty()
    set_disk_fault(:ok)
  })
}

// Whether a file's record hangs in the failing mirror, and in which mirrors it's spoiled.
data RecordFate { hangs: Bool, is_spoiled: [Bool; 3] }

type RecordFates = List<RecordFate> where it.size <= 4

test "whichever records hang, each file with a good one is recovered, after no needless wait" (
  fates: RecordFates,
  failing: MirrorIndex,
) with scenarios {
  set_time_limit(2m)
  with_server(() => {
    ann = sign_up("ann")
    ids = fates.map(_ => upload(ann, "x")).sorted()
    lose_catalog()

    var hanging = List<Text>(), unreadable = List<Text>(), waits = [0, 0, 0]
    for number, RecordFate { hangs, is_spoiled } in fates {
      var is_good_elsewhere = false
      for at, folder in folders {
        if is_spoiled[at] {
          damage(folder, "{ids[number]}.record", 0)
        } else if at != failing {
          is_good_elsewhere = true
        }
      }

      if hangs { hanging.push(ids[number]) }
      if hangs and (waits[failing] == 0 or not is_good_elsewhere) { waits[failing] += 1 }
      if not is_good_elsewhere and (hangs or is_spoiled[failing]) { unreadable.push(ids[number]) }
    }

    if not hanging.is_empty() { hang_records(folders[failing], hanging) }
    (reply, took) = timed(() => recover_with(operator().with_timeout(1h)))
    expect reply.status() == 200 and reply.int_at("recovered") == ids.size - unreadable.size
    expect reply.json_at("unreadable") == json.encode(unreadable)
    expect faults(operator()) == waits and waits[failing] * 30s <= took < waits[failing] * 31s + 1s
    set_disk_fault(:ok)
  })
}
