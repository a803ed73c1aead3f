import tasks
import server/scenarios {
  anonymous, main_host, power_loss, set_disk_fault, start, wait, write_file,
}
import ./blocks { block_size }
import ./records
import ./samples { manifest_of, sample }
import ./scenes {
  with_two_mirrors, set_denied, folders, is_whole_everywhere, record_in, send_file, sign_up, upload,
  with_server, with_settings, files_in, is_refused_as_away, listed_ids, marker, recover,
  send_in_halves,
}

test "an upload and its record are in every mirror, even if the power fails right after it"
    with scenarios {
  with_server(() => {
    ann = sign_up("ann")
    contents = sample(each(0, 2 * block_size + 100))
    id = upload(ann, contents)
    power_loss()
    start([])

    expect is_whole_everywhere(id, contents)
    listed = ann.get("/files")
    expect listed.text_at("files.0.id") == id and listed.int_at("files.0.size") == contents.size
    for folder in folders {
      stored = record_in(folder, id) else panic("there's no record")
      record =
        records.unseal(uuid.parse(id) else panic("it's an id"), stored) else panic("it's damaged")
      expect record.manifest == manifest_of(contents)
      expect record.listing.name == "sample" and record.uploader.name == "ann"
    }
  })
}

test "an upload whose record fails or hangs in one mirror is refused, and isn't recovered"
    with scenarios {
  hangs = each(false, true)
  with_server(() => {
    ann = sign_up("ann")
    reply = send_in_halves(ann, () => {
      [id] = files_in("c").keys().filter_map(name => copy name.strip_suffix(".part"))
        else panic("there's one draft")
      if hangs {
        write_file("c/{id}.record", "")  // Only a file that's there can be stalled.
        set_disk_fault(:stalled("c/{id}.record"))
      } else {
        set_denied(["c/{id}.record"])
      }
    })

    expect if hangs { is_refused_as_away(reply) } else { reply.status() == 500 }
    expect recover() == (0, 0, "[]") and listed_ids(ann).is_empty()

    set_disk_fault(:ok)
    set_denied([])
    wait(2m)
    expect folders.all(folder => files_in(folder).keys() == [marker])
  })
}

test "an upload needs a member and a name" with scenarios {
  with_server(() => {
    ann = sign_up("ann")
    expect send_file(anonymous(), "hi").status() == 401
    for query in ["", "?name=", "?name={"n".repeat(256)}"] {
      expect ann.call_with_bytes("POST", "/files{query}", "hi").status() == 400
    }
  })
}

test "an upload can't have an idempotency key, and its name may have 255 bytes" with scenarios {
  with_two_mirrors(() => {
    ann = sign_up("ann")
    keyed = send_file(ann.with_header("idempotency-key", "first"), "hi")
    expect keyed.status() == 400 and keyed.text_at("error") == "odd_key"

    statuses = ["n".repeat(255), "é".repeat(127), "é".repeat(128)].map(name => {
      ann.call_with_bytes("POST", "/files?name={name.percent_encode()}", "hi").status()
    })

    expect statuses == [201, 201, 400]
  })
}

test "uploads at the same time can't pass the quota together" with scenarios {
  with_settings(["QUOTA=100"], () => {
    ann = sign_up("ann")
    statuses =
      simulate(only: [], () => tasks.map_index(3, _ => send_file(ann, sample(50)).status()))
    expect statuses.sorted() == [201, 201, 413]
    expect send_file(sign_up("bo"), sample(100)).status() == 201
  })
}

test "a member may have sixteen uploads at once, whatever others are doing" with scenarios {
  with_server(() => {
    (ann, bo) = (sign_up("ann").with_slow_body(20s), sign_up("bo").with_slow_body(20s))
    statuses = tasks.map_index(
      18,
      number => send_file(if number == 0 { bo } else { ann }, sample(100)).status(),
    )
    expect statuses[0] == 201
      and statuses.count(status => status == 201) == 17
      and statuses.has(429)
  })
}
