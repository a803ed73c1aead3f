import server/scenarios {
  close, count_writes_containing, set_disk_fault, main_host, power_loss, read_file, start, wait,
  write_file,
}
import ./samples { sample }
import ./scenes {
  listed_ids, MirrorIndex, set_denied, copies_in, has_only_note, log_in, folders, send_first_half,
  copy_in, files_in, is_refused_as_away, marker, mount, unmount, restart_with, send_in_halves,
  with_two_mirrors, copy_count, download, is_whole_everywhere, send_file, sign_up, upload,
  with_server, with_settings,
}

test "deleting a file removes its copies and frees its room, and touches nothing else"
    with scenarios {
  with_settings(["QUOTA=8"], () => {
    ann = sign_up("ann")
    (gone, kept) = (upload(ann, "gone"), upload(ann, "kept"))
    write_file("a/readme", "not ours")
    expect sign_up("bo").delete("/files/{gone}").status() == 404
    expect ann.delete("/files/{gone}").status() == 204
    expect ann.get("/files/{gone}").status() == 404 and download(ann, gone).status() == 404

    wait(1s)
    expect copy_count() == 4 and is_whole_everywhere(kept, "kept")
    expect read_file("a/readme") == "not ours"
    expect send_file(ann, "more").status() == 201
  })
}

test "a refused upload, and a member who has left, leave no copies" with scenarios {
  with_settings(["QUOTA=8"], () => {
    (ann, bo) = (sign_up("ann"), sign_up("bo"))
    (_, kept) = (upload(ann, "ann's"), upload(bo, "bo's"))
    expect send_file(bo, "too much").status() == 413
    expect ann.delete("/me").status() == 204

    wait(2m)
    expect copy_count() == 3 and is_whole_everywhere(kept, "bo's")
  })
}

test "the janitor leaves a slow upload alone" with scenarios {
  with_server(() => {
    slow = sign_up("ann").with_slow_body(3m).with_timeout(5m)
    expect is_whole_everywhere(upload(slow, sample(100)), sample(100))
  })
}

test "whatever fails, an acknowledged upload is kept, and no partial or deleted one"
    with scenarios {
  set_time_limit(5m)
  with_server(() => {
    ann = sign_up("ann")
    doomed = upload(ann, "doomed")
    replies = simulate(() => {
      sent = tasks.map_index(2, _ => send_file(ann, "contents"))
      _ = ann.delete("/files/{doomed}")
      wait(1s)
      sent
    })

    power_loss()
    start([])
    _ = ann.delete("/files/{doomed}")
    wait(2m)
    expect folders.all(folder => has_only_note(folder, doomed))

    // An upload that got no reply may have been stored too, but only whole.
    ids = listed_ids(ann)
    expect ids.all(id => is_whole_everywhere(id, "contents"))
    for reply in replies {
      if reply.end is :status(201) { expect ids.has(reply.text_at("id")) }
    }

    // Or a start may have kept it unlisted, again only whole, in case it had been acknowledged.
    var stored = Set.of(ids)
    for folder in folders {
      for name, bytes in copies_in(folder) {
        expect not name.ends_with(".part") and bytes == "contents".bytes
        stored.add(name)
      }
    }

    expect stored.size <= replies.size
  })
}

test "a file that's deleted while a mirror is off the list leaves it when it's back"
    with scenarios {
  with_server(() => {
    ann = sign_up("ann")
    (x, y) = (upload(ann, "x"), upload(ann, "y"))
    write_file("c/readme", "not ours")
    restart_with(["a", "b"])
    expect ann.delete("/files/{x}").status() == 204
    wait(1s)
    expect copy_in("a", x) is none and copy_in("b", x) is none and copy_in("c", x) is not none

    restart_with(["a", "b"])
    restart_with(["a", "b", "c"])
    wait(2m)
    expect copy_in("c", x) is none
    expect is_whole_everywhere(y, "y") and read_file("c/readme") == "not ours"
  })
}

test "a closed account's file leaves an unmounted mirror when it's back" with scenarios {
  with_two_mirrors(() => {
    ann = sign_up("ann")
    x = upload(ann, "x")
    unmount("a")
    expect ann.delete("/me").status() == 204
    wait(2m)
    expect copy_in("b", x) is none

    restart_with(["a", "b"])
    mount("a")
    wait(2m)
    expect copy_in("a", x) is none
  })
}

test "an upload that ends with a mirror away is refused, and leaves it when it's back"
    with scenarios {
  with_two_mirrors(() => {
    ann = sign_up("ann")
    expect is_refused_as_away(send_in_halves(ann, () => unmount("a")))
    expect ann.get("/files").int_at("files.size") == 0

    mount("a")
    wait(2m)
    for folder in ["a", "b"] { expect files_in(folder).keys() == [marker] }
  })
}

type Move = mount_or_unmount(MirrorIndex) | restart(without: MirrorIndex?) | pause
type Moves = List<Move> where it.size <= 4
type Ending = deleted | account_closed | upload_cut_off

data Rack { unmounted: Set<Text> = Set(), off_the_list: Text? = none }

fn Rack.make(edit self, move: Move) {
  match move {
    :mount_or_unmount(at) => if @unmounted.add(folders[at]) {
      unmount(folders[at])
    } else {
      @unmounted.swap_remove(folders[at])
      mount(folders[at])
    }
    :restart(without) => {
      @off_the_list = without.map(at => copy folders[at])
      restart_with(folders.filter(folder => folder != @off_the_list))
    }
    :pause => wait(2m)
  }
}

test "however mirrors come and go, each one that's back soon holds just what it should" (
  earlier: Moves,
  ending: Ending,
  later: Moves,
) with scenarios {
  set_time_limit(2m)
  with_server(() => {
    (ann, kept) = (sign_up("ann"), upload(sign_up("bo"), "kept"))
    for folder in folders { write_file("{folder}/readme", "not ours") }
    var wanted = files_in("a")
    if ending is :upload_cut_off {
      send_first_half(ann)
    } else {
      doomed = upload(ann, "doomed")
      wanted["{doomed}.deleted"] = "deleted {doomed}\n".into_bytes()
    }

    var rack = Rack {}
    for move in earlier { rack.make(move) }
    match ending {
      :deleted =>
        expect ann.delete("/files/{ann.get("/files").text_at("files.0.id")}").status() == 204
      :account_closed => expect log_in("ann").delete("/me").status() == 204
      :upload_cut_off => close("upload")
    }

    for move in later { rack.make(move) }
    wait(2m)
    for folder in folders {
      expect rack.unmounted.has(folder) or folder == rack.off_the_list or files_in(folder) == wanted
    }

    for folder in rack.unmounted { mount(folder) }
    if rack.off_the_list is not none { restart_with(folders) }
    wait(2m)
    expect folders.all(folder => files_in(folder) == wanted) and is_whole_everywhere(kept, "kept")
  })
}

test "an upload that's refused once it's been stored in full leaves no copy" with scenarios {
  with_settings(["QUOTA=8"], () => {
    ann = sign_up("ann")
    set_disk_fault(:slow(1s))
    statuses = tasks.map_index(2, _ => send_file(ann, "contents").status())
    set_disk_fault(:ok)
    expect statuses.sorted() == [201, 413] and count_writes_containing("contents") == 6

    wait(2m)
    expect copy_count() == 3
  })
}

test "a deletion leaves just a note, which outlasts a power cut and replaces a damaged one"
    with scenarios {
  with_server(() => {
    ann = sign_up("ann")
    id = upload(ann, "doomed")
    write_file("a/{id}.deleted", "rot".repeat(each(1, 30)))
    expect ann.delete("/files/{id}").status() == 204
    wait(1s)
    power_loss()
    expect folders.all(folder => has_only_note(folder, id))
  })
}

test "a copy is removed even if its note can't be written yet" with scenarios {
  with_server(() => {
    ann = sign_up("ann")
    id = upload(ann, "doomed")
    set_denied(["a/{id}.deleted"])
    expect ann.delete("/files/{id}").status() == 204
    wait(1s)
    expect files_in("a").keys() == [marker]

    set_denied([])
    wait(2m)
    expect has_only_note("a", id)
  })
}
