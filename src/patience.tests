import server/scenarios { checkpoint, main_host, remove_file, set_disk_fault, wait }
import ./blocks { block_size }
import ./samples { sample }
import ./scenes {
  download, is_refused_as_away, marker, operator, plenty, recover_with, send_file, sign_up,
  sweep_file, sweep_with, timed, upload, with_two_mirrors,
}

test "a pause of the server costs a healthy mirror neither a fault nor a block" with scenarios {
  with_two_mirrors(() => {
    (otto, id) = (operator(), upload(sign_up("ann"), sample(block_size)))
    remove_file("a/{id}")

    // The pause comes while the sweep is reading b, which takes two seconds to answer.
    set_disk_fault(:stalled("b/{id}"))
    since = checkpoint()
    (swept, _) = tasks.all(
      () => sweep_file(otto, id),
      () => {
        wait(1s)
        main_host().pause(35s)
        wait(36s)
        set_disk_fault(:ok)
      },
    )

    expect swept.int_at("files_with_losses") == 0 and swept.json_at("mirrors_away") == "[]"
    expect otto.get("/report").int_at("mirrors.1.faults") == 0 and not since.was_logged("hung")
  })
}

type Call = sweep | download | upload | recovery
type Seconds = Int where 1 <= it <= 100
type Tenths = Int where 1 <= it <= 50

// The server runs for a while, and is then held up.
data HoldUp { runs: Tenths, lasts: Seconds }

type HoldUps = List<HoldUp> where it.size <= 5

// Has a answer after 28 seconds of the server's own time, or never.
fn check_verdict_on_a(call: Call, hold_ups: [HoldUp], hangs: Bool) {
  with_two_mirrors(() => {
    (ann, otto) = (sign_up("ann").with_timeout(1h), operator().with_timeout(1h))
    id = upload(ann, "x")
    set_disk_fault(:stalled(if call is :sweep | :download { "a/{id}" } else { "a/{marker}" }))
    ((reply, took), _) = tasks.all(
      () => timed(() => match call {
        :sweep => sweep_with(otto, plenty)
        :download => download(ann, id)
        :upload => send_file(ann, "new")
        :recovery => recover_with(otto)
      }),
      () => {
        for HoldUp { runs, lasts } in hold_ups {
          wait(runs * 100ms)
          main_host().pause(lasts * 1s)
          wait(lasts * 1s)
        }

        wait(28s - hold_ups.sum(hold_up => hold_up.runs) * 100ms)
        if not hangs { set_disk_fault(:ok) }
      },
    )

    set_disk_fault(:ok)
    wait(1s)
    report = otto.get("/report")
    was_given_up = match call {
      :sweep => reply.json_at("mirrors_away") == `["a"]`
      :download => reply.body == "x" and report.json_at("mirrors.0.is_suspect") == "true"
      :upload | :recovery => is_refused_as_away(reply)
    }

    expect was_given_up == hangs and report.json_at("mirrors.1.is_suspect") == "false"
    if hangs {
      expect 30s <= took - hold_ups.sum(hold_up => hold_up.lasts) * 1s < 33s
    } else {
      expect reply.status() < 300 and report.json_at("mirrors.0.is_suspect") == "false"
    }
  })
}

test "however the server is held up, a mirror has 30 seconds of the server's own time to answer" (
  call: Call,
  hold_ups: HoldUps,
  hangs: Bool,
) with scenarios {
  set_time_limit(2m)
  check_verdict_on_a(call, hold_ups, hangs)
}

test "hold-ups that come one after another don't add up to a hang" with scenarios {
  check_verdict_on_a(:sweep, List.filled(100, HoldUp { runs: 1, lasts: 2 }), hangs: false)
}
