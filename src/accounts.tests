import server/scenarios { kill, start }
import ./scenes { send_login, operator, sign_up, with_two_mirrors }

test "if the only operator leaves, only a start with a new name makes another" with scenarios {
  with_two_mirrors(() => {
    expect operator().delete("/me").status() == 204
    kill()
    start([])
    expect send_login("otto").status() == 401
    expect sign_up("otto").get("/report").status() == 403

    kill()
    start(["OPERATOR_NAME=olga", "OPERATOR_PASSWORD=olga password"])
    expect scenes.log_in("olga").get("/report").status() == 200
  })
}
