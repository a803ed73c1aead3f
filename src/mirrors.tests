import file_details
import server/scenarios { kill, main_host, start }
import ./scenes {
  download, folders, operator, plenty, send_file, sign_up, sweep_with, upload, with_server,
}

test "an upload is refused if two mirrors turn out to be one folder" with scenarios {
  with_server(() => {
    ann = sign_up("ann")
    kill()

    // The folder isn't there yet, so the link leads nowhere when the server starts.
    main_host().run_function(() => file_details.make_symlink("a", "b"))
    start(["--mirror=a", "--mirror=b"])
    expect send_file(ann, "contents").status() == 500
  })
}

type Sharing = same_folder | same_file

// Makes the copy in `folder` the very one that's in `owner`, while the server runs.
fn share_copy(sharing: Sharing, owner: Path, folder: Path, id: Str) {
  main_host().run_function(() => {
    io.remove("{folder}/{id}")
    match sharing {
      :same_folder => {
        io.remove(folder)
        file_details.make_symlink(owner, folder)
      }
      :same_file => file_details.make_hard_link("{owner}/{id}", "{folder}/{id}")
    }
  })
}

// Whether a write to that mirror's copy of "contents" changes another's. It's undone afterward.
fn is_shared(folder: Str, id: Str) -> Bool {
  main_host().run_function(() => {
    opened = io.open_to_write("./{folder}/{id}")
    opened.write_at(0, "X")
    changed = folders.count(other => io.read_text("./{other}/{id}") != "contents")
    opened.write_at(0, "c")
    changed > 1
  })
}

test "no upload or sweep passes off one copy as two" with scenarios {
  paths: List<Path> = ["a", "b", "c"]
  (sharing, owner, step) = (each(Sharing.all), each(0..3), each(1, 2))
  with_server(() => {
    (ann, otto) = (sign_up("ann"), operator())
    id = upload(ann, "contents")
    share_copy(sharing, paths[owner], paths[(owner + step) % 3], id)
    expect folders.count(folder => is_shared(folder, id)) == 2

    expect sweep_with(otto, plenty).int_at("files_with_losses") == 0
    report = otto.get("/report")
    for at, folder in folders {
      expect (report.int_at("mirrors.{at}.repairs.failed") > 0) == is_shared(folder, id)
    }

    expect send_file(ann, "more").status() == if sharing is :same_folder { 500 } else { 201 }
    expect download(ann, id).body == "contents"
  })
}
