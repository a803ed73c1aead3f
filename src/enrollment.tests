import tasks
import server/scenarios { kill, set_disk_fault, start, wait }
import ./samples { sample }
import ./scenes {
  adopt_with, damage, has_only_note, is_refused_as_away, operator, plenty, restore, folders,
  is_whole_everywhere, mount, send_file, sweep_with, unmount, restart_with, start_with, upload,
  copy_count, copy_in, files_in, send_first_half, send_in_halves, sign_up, with_server,
  with_two_mirrors,
}

test "a restored catalog leaves the copies of an upload that it saw arriving" with scenarios {
  with_two_mirrors(() => {
    ann = sign_up("ann")
    var backup = Map<Text, List<u8>>()
    sent = send_in_halves(ann, () => backup = files_in("data"))
    expect sent.status() == 201

    restore(backup)
    start([])
    wait(2m)
    for folder in ["a", "b"] {
      expect copy_in(folder, sent.text_at("id")) == "0123456789".bytes
    }

    expect ann.get("/files").int_at("files.size") == 0
  })
}

test "an upload that a crash cut short is removed" with scenarios {
  with_two_mirrors(() => {
    send_first_half(sign_up("ann"))
    kill()
    start([])
    wait(2m)
    expect copy_count() == 0
  })
}

type UploadSize = Int where 0 <= it <= 70_000
type Seconds = Int where 0 <= it <= 16
type Whereabouts = present | unmounted | off_the_list

test "whenever the catalog was backed up, restoring it costs no acknowledged file a copy" (
  size: UploadSize,
  backed_up_after: Seconds,
  c_at_restore: Whereabouts,
) with scenarios {
  set_time_limit(2m)
  with_server(() => {
    ann = sign_up("ann")
    earlier = upload(ann, "earlier")

    // The body and each sync take a second or more, so the backup can come between any two steps.
    set_disk_fault(:slow(1s))
    (id, backup) = tasks.all(
      () => upload(ann.with_slow_body(2s), sample(size)),
      () => {
        wait(backed_up_after * 1s)
        files_in("data")
      },
    )

    set_disk_fault(:ok)
    later = upload(ann, "later")
    restore(backup)
    if c_at_restore is :unmounted { unmount("c") }
    start_with(if c_at_restore is :off_the_list { folders[..2] } else { folders[..] })
    wait(1m)

    if c_at_restore is :unmounted { mount("c") }
    restart_with(folders)
    wait(2m)
    expect is_whole_everywhere(id, sample(size)) and copy_count() == 9
    expect is_whole_everywhere(earlier, "earlier") and is_whole_everywhere(later, "later")
  })
}

test "a mirror that's spelled another way is the same mirror" with scenarios {
  with_two_mirrors(() => {
    (ann, otto) = (sign_up("ann"), operator())
    (x, _) = (upload(ann, "x"), upload(ann, "y"))
    unmount("a")
    expect ann.delete("/files/{x}").status() == 204
    restart_with(["a/", "b"])
    report = otto.get("/report")
    expect report.text_at("mirrors.0.name") == "a" and report.json_at("mirrors.0.is_away") == "true"
    expect is_refused_as_away(send_file(ann, "new")) and files_in("a").is_empty()

    kill()
    mount("a")
    start_with(["./a", "b"])
    wait(2m)
    expect has_only_note("a", x)
    later = otto.get("/report")
    expect later.text_at("mirrors.0.name") == "a"
    expect later.json_at("mirrors.0.oldest_check_at") != "null"
    expect adopt_with(otto, "a//").status() == 409
  })
}

// Each flag is a further slash, or else a part that's just a dot.
type Padding = List<Bool> where it.size <= 2

data Spelling { lead: Padding?, tail: Padding }

fn Spelling.of_a(self) -> Text {
  lead = if @lead is some(padding) { ".{padded(padding)}/" } else { "" }
  "{lead}a{padded(@tail)}"
}

fn padded(padding: Padding) -> Text {
  padding.map(is_slash => if is_slash { "/" } else { "/." }).join("")
}

test "however a mirror is spelled from one start to the next, the catalog knows all that it did" (
  spellings: [Spelling; 4],
) with scenarios {
  set_time_limit(2m)
  [first, unmounted, mounted, adopted] = spellings.map(spelling => spelling.of_a()) else return
  with_two_mirrors(() => {
    restore(Map())
    start_with([first, "b"])
    (ann, otto) = (sign_up("ann"), operator())
    (doomed, kept) = (upload(ann, "doomed"), upload(ann, "kept"))
    damage("a", kept, 0)
    expect sweep_with(otto, plenty).int_at("repairs.made") == 1
    unmount("a")
    expect ann.delete("/files/{doomed}").status() == 204
    before = otto.get("/report").body

    restart_with([unmounted, "b"])
    expect otto.get("/report").body == before
    expect is_refused_as_away(send_file(ann, "new")) and files_in("a").is_empty()

    kill()
    mount("a")
    start_with([mounted, "b"])
    wait(2m)
    expect has_only_note("a", doomed) and adopt_with(otto, adopted).status() == 409
    expect otto.get("/report").body == before.replace(`"is_away":true`, `"is_away":false`)
  })
}

test "any other change of its path makes a new mirror" with scenarios {
  other = each("b/../a", "/here/a", ".a", "a.")
  with_two_mirrors(() => {
    _ = upload(sign_up("ann"), "x")
    for name in [other, "", "/a", "a/.."] { expect adopt_with(operator(), name).status() == 404 }
    restart_with([other, "b"])
    report = operator().get("/report")
    at = if other < "b" { 0 } else { 1 }
    expect report.text_at("mirrors.{at}.name") == other
    expect report.json_at("mirrors.{at}.oldest_check_at") == "null"
  })
}
