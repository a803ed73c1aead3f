import file_details
import server/scenarios { kill, main_host, remove_file, set_disk_fault, start, wait, write_file }
import ./samples { sample }
import ./scenes {
  from_each_mirror, MirrorIndex, remove_folder, timed, copy_bytes, copy_in, send_in_halves, damage,
  download, files_in, folders, is_refused_as_away, marker, mount, operator, plenty, restart_with,
  send_file, sign_up, sweep_file, sweep_with, unmount, upload, with_server, with_two_mirrors,
}

test "an upload is refused if two mirrors turn out to be one folder" with scenarios {
  with_server(() => {
    ann = sign_up("ann")
    kill()

    // The folder isn't there yet, so the link leads nowhere when the server starts.
    main_host().run_function(() => file_details.make_symlink("d", "e"))
    start(["--mirror=d", "--mirror=e"])
    expect send_file(ann, "contents").status() == 500
  })
}

type Sharing = same_folder | same_file

// Makes the copy in `folder` the very one that's in `owner`, while the server runs.
fn share_copy(sharing: Sharing, owner: Path, folder: Path, id: Str) {
  main_host().run_function(() => {
    io.remove("{folder}/{id}")
    match sharing {
      :same_folder => {
        io.remove_tree(folder)
        file_details.make_symlink(owner, folder)
      }
      :same_file => file_details.make_hard_link("{owner}/{id}", "{folder}/{id}")
    }
  })
}

// Whether a write to that mirror's copy of "contents" changes another's. It's undone afterward.
fn is_shared(folder: Str, id: Str) -> Bool {
  main_host().run_function(() => {
    opened = io.open_to_write("./{folder}/{id}")
    opened.write_at(0, "X")
    changed = folders.count(other => io.read_text("./{other}/{id}") != "contents")
    opened.write_at(0, "c")
    changed > 1
  })
}

test "no upload or sweep passes off one copy as two" with scenarios {
  paths: List<Path> = ["a", "b", "c"]
  (sharing, owner, step) = (each(Sharing.all), each(0..3), each(1, 2))
  with_server(() => {
    (ann, otto) = (sign_up("ann"), operator())
    id = upload(ann, "contents")
    share_copy(sharing, paths[owner], paths[(owner + step) % 3], id)
    expect folders.count(folder => is_shared(folder, id)) == 2

    expect sweep_with(otto, plenty).int_at("files_with_losses") == 0
    failed = from_each_mirror<Int>(otto.get("/report"), "repairs.failed")
    for at, folder in folders { expect (failed[at] > 0) == is_shared(folder, id) }

    expect send_file(ann, "more").status() == if sharing is :same_folder { 500 } else { 201 }
    expect download(ann, id).body == "contents"
  })
}

test "an unmounted mirror is away until it's mounted again" with scenarios {
  with_two_mirrors(() => {
    (ann, otto, contents) = (sign_up("ann"), operator(), sample(4 * block_size))
    id = upload(ann, contents)
    unmount("a")
    expect is_refused_as_away(send_file(ann, "more"))
    expect ann.get("/files").int_at("files.size") == 1 and download(ann, id).bytes() == contents

    swept = sweep_with(otto, 1_000_000)
    expect copy_bytes(swept) == 262_144 and swept.int_at("copies_finished") == 1
    expect swept.json_at("repairs") == `{"made":0,"failed":0}`
    expect swept.json_at("resumes_at") == "null" and swept.json_at("mirrors_away") == `["a"]`
    for _ in 0..2 {
      expect from_each_mirror<Bool>(otto.get("/report"), "is_away") == [true, false]
      restart_with(["a", "b"])
    }

    expect files_in("a").is_empty()
    mount("a")
    again = sweep_with(otto, 1_000_000)
    expect copy_bytes(again) == 524_288 and again.int_at("copies_finished") == 2
    expect again.json_at("repairs") == `{"made":0,"failed":0}`
    expect again.json_at("mirrors_away") == "[]" and send_file(ann, "more").status() == 201
  })
}

test "an away mirror is still asked, last, for a block that the others lack" with scenarios {
  with_two_mirrors(() => {
    (ann, otto, contents) = (sign_up("ann"), operator(), sample(block_size))
    id = upload(ann, contents)
    remove_file("a/{marker}")
    damage("b", id, 0)
    left = files_in("a")
    expect download(ann, id).bytes() == contents
    wait(1s)
    expect otto.get("/report").json_at("mirrors.1.is_suspect") == "true"  // So b was asked first.

    swept = sweep_with(otto, 1_000_000)
    expect copy_bytes(swept) == 131_072 and swept.int_at("repairs.made") == 1
    expect swept.int_at("files_with_losses") == 0 and swept.json_at("mirrors_away") == `["a"]`
    expect files_in("a") == left and copy_in("b", id) == contents
  })
}

test "a repair doesn't ask an away mirror for a block that another has" with scenarios {
  with_server(() => {
    id = upload(sign_up("ann"), "x")
    unmount("a")
    damage("b", id, 0)
    expect copy_bytes(sweep_with(operator(), plenty)) == 3  // b, c, and the check of c
  })
}

test "a check is given up when its mirror goes away, and the copy keeps its age" with scenarios {
  with_two_mirrors(() => {
    otto = operator()
    _ = upload(sign_up("ann"), sample(2 * block_size))
    uploaded_at = otto.get("/report").text_at("mirrors.0.oldest_check_at")
    expect sweep_with(otto, block_size).text_at("resumes_at.mirror") == "a"

    restart_with(["b", "a"])
    for folder in ["a", "b"] { unmount(folder) }
    swept = sweep_with(otto, plenty)
    expect swept.json_at("mirrors_away") == `["a","b"]` and swept.json_at("resumes_at") == "null"

    for folder in ["a", "b"] { mount(folder) }
    expect otto.get("/report").text_at("mirrors.0.oldest_check_at") == uploaded_at
    next = sweep_with(otto, 0)
    expect next.text_at("resumes_at.mirror") == "a" and next.int_at("resumes_at.offset") == 0
  })
}

test "an upload writes no more to a mirror that goes away partway" with scenarios {
  with_two_mirrors(() => {
    ann = sign_up("ann")
    expect is_refused_as_away(send_in_halves(ann, () => remove_file("a/{marker}")))
    expect files_in("a").values() == ["01234".bytes] and ann.get("/files").int_at("files.size") == 0
  })
}

type Departure = unmounted | folder_removed | marker_removed

fn depart(departure: Departure, folder: Str) {
  match departure {
    :unmounted => unmount(folder)
    :folder_removed => remove_folder(folder)
    :marker_removed => remove_file("{folder}/{marker}")
  }
}

type Budget = Int where 0 <= it <= 100
type FileIndex = Int where 0 <= it < 3  // any but the doomed one

type Act =
  | upload
  | delete
  | sweep(Budget)
  | sweep_one(FileIndex, Budget)
  | spoil_the_others
  | restart
  | relist
  | pause

type Acts = List<Act> where it.size <= 8

test "whatever is done while a mirror is away, nothing changes there and no upload is taken" (
  departure: Departure,
  at: MirrorIndex,
  acts: Acts,
) with scenarios {
  set_time_limit(2m)
  with_server(() => {
    (ann, otto, away) = (sign_up("ann"), operator(), folders[at])
    others = folders.filter(folder => folder != away)

    // The mirror needs a block written, an end cut and an empty copy made.
    ids = ["spoiled", "long", "", "doomed"].map(contents => upload(ann, contents))
    damage(away, ids[0], 0)
    write_file("{away}/{ids[1]}", "longer")
    remove_file("{away}/{ids[2]}")
    depart(departure, away)
    left = files_in(away)

    for act in acts {
      match act {
        :upload => expect is_refused_as_away(send_file(ann, "new"))
        :delete => _ = ann.delete("/files/{ids[3]}")
        :sweep(budget) => expect sweep_with(otto, budget).int_at("repairs.failed") == 0
        :sweep_one(file, budget) => {
          expect sweep_file(otto, ids[file], budget).int_at("repairs.failed") == 0
        }
        :spoil_the_others => for folder in others { write_file("{folder}/{ids[1]}", "rot!") }
        :restart => restart_with(folders)
        :relist => {
          restart_with(others)
          restart_with(folders)
        }
        :pause => wait(2m)
      }

      expect files_in(away) == left
      expect main_host().edit_disk(disk => disk.is_folder(away))
        == (departure is not :folder_removed)
    }
  })
}

test "a mirror that hangs costs a sweep one read, and a download one wait" with scenarios {
  (is_whole_disk, is_sweep) = (each(false, true), each(true, false))
  with_two_mirrors(() => {
    (ann, otto, contents) = (sign_up("ann"), operator(), sample(4 * block_size))
    id = upload(ann, contents)
    set_disk_fault(:stalled(if is_whole_disk { "a" } else { "a/{id}" }))
    (reply, took) =
      timed(() => if is_sweep { sweep_with(otto, 1_000_000) } else { download(ann, id) })
    expect 30s <= took < 33s
    if is_sweep {
      expect copy_bytes(reply) == 327_680 and reply.int_at("copies_finished") == 1
      expect reply.int_at("files_with_losses") == 0 and reply.json_at("mirrors_away") == `["a"]`
    } else {
      expect reply.bytes() == contents
    }

    report = otto.get("/report")
    expect from_each_mirror<Bool>(report, "is_suspect") == [true, false]
    if is_sweep { expect report.int_at("mirrors.0.faults") == 1 }

    set_disk_fault(:ok)
    again = sweep_with(otto, 1_000_000)
    expect again.int_at("copies_finished") == 2 and again.json_at("mirrors_away") == "[]"
  })
}

test "a copy whose check hangs goes to the back of its queue, and still counts as unchecked"
    with scenarios {
  with_two_mirrors(() => {
    (ann, otto) = (sign_up("ann"), operator())
    (stuck, spoiled) = (upload(ann, "stuck"), upload(ann, "spoiled"))
    uploaded_at = ann.get("/files/{stuck}").text_at("uploaded_at")
    damage("a", spoiled, 0)
    set_disk_fault(:stalled("a/{stuck}{each("", ".record")}"))
    for repairs in [0, 1] {
      swept = sweep_with(otto, plenty)
      expect swept.json_at("mirrors_away") == `["a"]` and swept.int_at("repairs.made") == repairs
      expect otto.get("/report").text_at("mirrors.0.oldest_check_at") == uploaded_at
    }

    expect copy_in("a", spoiled) == "spoiled".bytes
    set_disk_fault(:ok)
    expect sweep_with(otto, plenty).int_at("copies_finished") == 4
    expect otto.get("/report").text_at("mirrors.0.oldest_check_at") != uploaded_at
  })
}

type Hang = whole_disk | its_marker | one_copy | one_record | empty_copy
type Call = download | sweep | report | upload | delete
type Calls = List<Call> where 1 <= it.size <= 4

test "whatever hangs in one mirror, each call is answered after one wait, and the others are tended" (
  hang: Hang,
  at: MirrorIndex,
  spoiled_at: MirrorIndex,
  calls: Calls,
) with scenarios {
  set_time_limit(2m)
  with_server(() => {
    (ann, otto, hung) = (sign_up("ann"), operator(), folders[at])
    others = folders.filter(folder => folder != hung)
    (empty, kept, doomed) = (upload(ann, ""), upload(ann, "kept"), upload(ann, "doomed"))
    damage(folders[spoiled_at], kept, 0)
    path = match hang {
      :whole_disk => hung
      :its_marker => "{hung}/{marker}"
      :one_copy => "{hung}/{kept}"
      :one_record => "{hung}/{kept}.record"
      :empty_copy => "{hung}/{empty}"
    }

    set_disk_fault(:stalled(path), optional: true)
    for call in calls {
      (reply, took) = timed(() => match call {
        :download => download(ann, kept)
        :sweep => sweep_with(otto, plenty)
        :report => otto.get("/report")
        :upload => send_file(ann, "new")
        :delete => ann.delete("/files/{doomed}")
      })

      expect took < 35s
      match call {
        :download => expect reply.body == "kept"
        :sweep => {
          expect reply.int_at("files_with_losses") == 0 and reply.json_at("resumes_at") == "null"

          // A file only stalls once it's opened, and an empty copy has nothing to read.
          expect reply.json_at("mirrors_away")
            == if hang is :empty_copy { "[]" } else { "[\"{hung}\"]" }
          expect others.all(folder => copy_in(folder, kept) == "kept".bytes)
        }
        :report => expect reply.status() == 200 and took < 2s
        :upload => if hang is :whole_disk | :its_marker {
          expect is_refused_as_away(reply)
        } else {
          expect reply.status() == 201
        }
        :delete => {
          wait(1s)
          expect others.all(folder => copy_in(folder, doomed) is none)
        }
      }
    }

    set_disk_fault(:ok)
  })
}

test "sweeps of one read each get past a mirror that hangs, to the copy that's good"
    with scenarios {
  with_server(() => {
    (id, otto) = (upload(sign_up("ann"), "x"), operator())
    damage("a", id, 0)
    set_disk_fault(:stalled("b/{id}"))
    for _ in 0..3 { expect sweep_with(otto, 1).int_at("spent_bytes") == 1 }
    expect copy_in("a", id) == "x".bytes
    set_disk_fault(:ok)
  })
}

test "a mirror that has hung is still asked for a block that the others lack" with scenarios {
  with_two_mirrors(() => {
    ann = sign_up("ann")
    (stuck, spoiled) = (upload(ann, "stuck"), upload(ann, "spoiled"))
    damage("b", spoiled, 0)
    set_disk_fault(:stalled("a/{stuck}"))
    swept = sweep_with(operator(), plenty)
    expect swept.json_at("mirrors_away") == `["a"]` and copy_in("b", spoiled) == "spoiled".bytes
    set_disk_fault(:ok)
  })
}

test "a caller who won't wait for a slow mirror isn't a fault of that mirror's" with scenarios {
  with_two_mirrors(() => {
    (ann, otto) = (sign_up("ann"), operator())
    id = upload(ann, "x")
    set_disk_fault(:stalled("a/{id}"))
    expect download(ann.with_timeout(10s), id).end is not :status(_)
    expect sweep_with(otto.with_timeout(10s), plenty).end is not :status(_)
    wait(5s)
    set_disk_fault(:ok)
    wait(1s)
    expect otto.get("/report").json_at("mirrors.0.is_suspect") == "false"
  })
}

test "the server starts though a mirror hangs" with scenarios {
  with_two_mirrors(() => {
    ann = sign_up("ann")
    id = upload(ann, "x")
    set_disk_fault(:stalled("b"))
    restart_with(["a", "b"])
    expect download(ann, id).body == "x"
    set_disk_fault(:ok)
  })
}

test "a catalog that knows two spellings of a mirror goes on using whichever is given" {
  names: List<Text> = ["b", "d/a/", "d/a", "/d/a"]
  expect Mirror("d/a").known_among(names).name == "d/a"
  expect Mirror("d/a/").known_among(names).name == "d/a/"
  expect Mirror("./d//a").known_among(names).name == "d/a/"
  expect Mirror("//d/a/").known_among(names).name == "/d/a"
  expect Mirror("d/c/").known_among(names).name == "d/c/"
}
