// These find each route by themselves, including any that's added later.
import server/access_test { Customer }
import server/request_search
import server/scenarios { anonymous, remove_file, write_file }
import server/two_worlds
import ./records { Record, Uploader }
import ./samples
import ./scenes {
  assign_with, adopt_with, recover_with, marker, damage, folders, plenty, send_file, log_in,
  operator, sign_up, sweep_file, sweep_with, upload, with_server,
}

fn leave_record_by(uploader: Str) {
  file = uuid.v4(Random.bytes(16))
  record = Record {
    ..samples.record_of(file, ""),
    uploader: Uploader { id: uploader, name: "lost" },
  }

  write_file("b/{file}.record", record.sealed())
}

fn set_up_customer(name: Str) -> Customer {
  (owner, spare, otto) = (sign_up(name), log_in(name), operator())
  sent = owner.call_with_bytes("POST", "/files?name={name}", "the diary of {name}")
  remove_file("a/{marker}")
  _ = adopt_with(otto, "a")
  _ = sweep_with(otto, 100)
  _ = sweep_file(otto, sent.text_at("id"), 100)
  leave_record_by("old-{name}")
  _ = recover_with(otto)
  _ = assign_with(otto, "old-{name}", name)

  // This leaves one more file to assign, and one to recover.
  leave_record_by("old-{name}")
  _ = recover_with(otto)
  leave_record_by("old-{name}")
  Customer {
    people: [owner],
    staff: [otto],
    staff_only: ["/sweeps", "/report", "/mirrors/adopt", "/recovery", "/recovery/assign"],
    leavers: [(spare, spare.new_request("POST", "/logout", ""))],
  }
}

fn set_up_with_mirror_away(name: Str) -> Customer {
  _ = adopt_with(operator(), "a")  // An earlier customer's set-up has left it away.
  customer = set_up_customer(name)
  remove_file("a/{marker}")
  customer
}

test "each route keeps members apart" with scenarios {
  set_time_limit(5m)
  access_test.run(with_server, set_up_customer)
}

test "no sequence of requests breaks a rule" (seed: request_search.Seed) with scenarios {
  set_time_limit(2m)

  // No request can take a marker away, so there's nothing to adopt here.
  request_search.run(with_server, seed, set_up_customer, except: ["POST /mirrors/adopt"])
}

test "no sequence of requests breaks a rule if it begins with a mirror away" (
  seed: request_search.Seed,
) with scenarios {
  set_time_limit(2m)
  request_search.run(with_server, seed, set_up_with_mirror_away)
}

test "an operator can't read or delete a member's file" with scenarios {
  with_server(() => {
    id = upload(sign_up("ann"), "private")
    expect operator().get("/files/{id}/content").status() == 404
    expect operator().delete("/files/{id}").status() == 404
  })
}

test "another member can't tell that Ann has a file, even one that's lost" with scenarios {
  two_worlds.run(with_server, worlds => {
    (ann, bo, otto) = (sign_up("ann"), sign_up("bo"), operator())
    _ = upload(bo, "bo's own")
    _ = worlds.secretly(owner: ann, outsiders: [bo, anonymous()], () => {
      sent = send_file(ann, "dear diary")
      for folder in folders { damage(folder, sent.text_at("id"), 0) }
      _ = sweep_with(otto, plenty)
      sent
    })

    worlds.also_get(["/files?limit=1"])
  })
}

test "no one else, not even an operator, can tell what a file is called or what's in it"
    with scenarios {
  lost_in = each(0, 1, 3)
  two_worlds.run(with_server, worlds => {
    (ann, bo, otto) = (sign_up("ann"), sign_up("bo"), operator())
    sent = worlds.secretly_either(
      owner: ann,
      outsiders: [otto, bo, anonymous()],
      () => ann.call_with_bytes("POST", "/files?name=diary", "dear diary"),
      () => ann.call_with_bytes("POST", "/files?name=shopping", "milk, eggs"),
    )

    for folder in folders[..lost_in] { damage(folder, sent.text_at("id"), 0) }
    _ = sweep_with(otto, plenty)
    for folder in folders[..lost_in] { damage(folder, "{sent.text_at("id")}.record", 0) }
    for budget in [10, 100, plenty] { _ = sweep_file(otto, sent.text_at("id"), budget) }
    remove_file("a/{marker}")
    for outsider in [anonymous(), bo, otto] {
      _ = adopt_with(outsider, "a")
      _ = recover_with(outsider)
    }
  })
}
