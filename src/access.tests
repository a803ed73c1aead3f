// These find each route by themselves, including any that's added later.
import server/access_test { Customer }
import server/request_search
import server/scenarios
import ./scenes { log_in, operator, sign_up, sweep_with, upload, with_server }

fn set_up_customer(name: Str) -> Customer {
  (owner, spare, otto) = (sign_up(name), log_in(name), operator())
  _ = owner.call_with_bytes("POST", "/files?name={name}", "the diary of {name}")
  _ = sweep_with(otto, 100)
  Customer {
    people: [owner],
    staff: [otto],
    staff_only: ["/sweeps", "/report"],
    leavers: [(spare, spare.new_request("POST", "/logout", ""))],
  }
}

test "each route keeps members apart" with scenarios {
  set_time_limit(5m)
  access_test.run(with_server, set_up_customer)
}

test "no sequence of requests breaks a rule" (seed: request_search.Seed) with scenarios {
  request_search.run(with_server, seed, set_up_customer)
}

test "an operator can't read or delete a member's file" with scenarios {
  with_server(() => {
    id = upload(sign_up("ann"), "private")
    expect operator().get("/files/{id}/content").status() == 404
    expect operator().delete("/files/{id}").status() == 404
  })
}
