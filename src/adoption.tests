import file_details
import io
import tasks
import server/scenarios { anonymous, main_host, remove_file, wait, write_file }
import ./blocks { block_size }
import ./samples { sample }
import ./scenes {
  remove_folder, adopt_with, files_in, marker, note_cost, record_cost, copy_count, copy_in,
  is_refused_as_away, is_whole_everywhere, operator, plenty, restart_with, restore, send_file,
  sign_up, start_with, sweep_with, unmount, upload, with_server, with_two_mirrors,
}

test "a missing folder is only made once the operator adopts it, and then it's filled"
    with scenarios {
  with_two_mirrors(() => {
    (ann, otto, contents) = (sign_up("ann"), operator(), sample(4 * block_size))
    id = upload(ann, contents)
    remove_folder("a")
    restart_with(["a", "b"])
    _ = sweep_with(otto, plenty)
    expect adopt_with(anonymous(), "a").status() == 401 and adopt_with(ann, "a").status() == 403
    expect not main_host().edit_disk(disk => disk.is_folder("a"))

    expect ["z", "b", "a", "a"].map(name => adopt_with(otto, name).status()) == [404, 409, 204, 409]
    swept = sweep_with(otto, 524_288 + record_cost(id) + note_cost)
    expect swept.int_at("repairs.made") == 4 + 1 and swept.int_at("copies_finished") == 1
    expect copy_in("a", id) == contents
  })
}

test "an adopted mirror is filled first, and from the top, wherever its last check had got to"
    with scenarios {
  with_two_mirrors(() => {
    (otto, contents) = (operator(), sample(2 * block_size))
    id = upload(sign_up("ann"), contents)
    expect sweep_with(otto, block_size).text_at("resumes_at.mirror") == "a"
    unmount("a")
    expect adopt_with(otto, "a").status() == 204
    expect otto.get("/report").json_at("mirrors.0.oldest_check_at") == "null"

    _ = sweep_with(otto, 4 * block_size)
    expect copy_in("a", id) == contents
  })
}

test "a new mirror that couldn't be marked is away until it's adopted" with scenarios {
  with_two_mirrors(() => {
    ann = sign_up("ann")
    write_file("c", "in the folder's way")
    restart_with(["a", "b", "c"])
    remove_file("c")
    restart_with(["a", "b", "c"])
    expect is_refused_as_away(send_file(ann, "new"))
    expect adopt_with(operator(), "c").status() == 204 and send_file(ann, "new").status() == 201
  })
}

test "adoptions, a sweep and a deletion at the same time leave just the kept file to fill"
    with scenarios {
  set_time_limit(2m)
  with_server(() => {
    (ann, otto) = (sign_up("ann"), operator())
    (doomed, kept) = (upload(ann, "doomed"), upload(ann, "kept"))
    unmount("a")
    statuses = simulate(only: [], () => tasks.map_index(4, number => match number {
      0 | 1 => adopt_with(otto, "a").status()
      2 => sweep_with(otto, plenty).status()
      else => ann.delete("/files/{doomed}").status()
    }))

    expect statuses[..2].sorted() == [204, 409] and statuses[2..] == [200, 204]
    expect sweep_with(otto, plenty).int_at("copies_finished") == 3
    wait(2m)
    expect is_whole_everywhere(kept, "kept") and copy_count() == 3
  })
}

// Starts a new store with its first mirror at `listed`, after making those folders and links, and
// then puts an empty mnt in place of the old one.
fn check_adoption_through(links: [(Path, Path)], listed: Str, folder: Path) {
  with_two_mirrors(() => {
    restore(Map())
    remove_folder("a")
    main_host().run_function(() => {
      io.make_folders("d")
      io.make_folders(folder)
      for (at, target) in links { file_details.make_symlink(target, at) }
    })

    start_with([listed, "b"])
    (ann, otto, contents) = (sign_up("ann"), operator(), sample(4 * block_size))
    id = upload(ann, contents)
    remove_folder("mnt")
    main_host().run_function(() => io.make_folders("mnt"))

    restart_with([listed, "b"])
    _ = sweep_with(otto, plenty)
    expect main_host().run_function(() => io.list_names("mnt")).is_empty()

    expect adopt_with(otto, listed).status() == 204
    expect files_in(folder.display()).keys() == [marker]
    for (at, _) in links {
      expect main_host().run_function(() => file_details.metadata(at, follow: false))?.kind
        is some(:link)
    }

    _ = sweep_with(otto, 1_000_000)
    expect copy_in(folder.display(), id) == contents and send_file(ann, "new").status() == 201
  })
}

test "adopting a mirror that's a link makes the folder that it leads to" with scenarios {
  check_adoption_through([("a", "mnt/store")], "a", "mnt/store")
}

test "whatever a mirror's link leads to, and however it's spelled, only an adoption makes that"
    with scenarios {
  set_time_limit(2m)
  end = each("", "/", "/.")
  match each(0..6) {
    0 => check_adoption_through([("a", "mnt/store/")], "a{end}", "mnt/store")
    1 => check_adoption_through([("a", "/here/mnt/store")], "./a{end}", "mnt/store")
    2 => check_adoption_through([("a", "mnt/deep/store")], "a{end}", "mnt/deep/store")
    3 => check_adoption_through([("d/a", "../mnt/store")], "d//a{end}", "mnt/store")
    4 => check_adoption_through([("d/l", "../mnt/store"), ("a", "d/l")], "a{end}", "mnt/store")
    else => check_adoption_through([("a", "mnt")], "a/store{end}", "mnt/store")
  }
}

test "a link that leads nowhere when it's first listed is away until it's adopted" with scenarios {
  with_two_mirrors(() => {
    ann = sign_up("ann")
    main_host().run_function(() => {
      io.make_folders("mnt")
      file_details.make_symlink("mnt/store", "c")
    })

    restart_with(["a", "b", "c"])
    expect is_refused_as_away(send_file(ann, "new"))
    expect not main_host().edit_disk(disk => disk.is_folder("mnt/store"))
    expect adopt_with(operator(), "c").status() == 204 and send_file(ann, "new").status() == 201
  })
}
