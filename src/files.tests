import server/scenarios { anonymous }
import ./scenes { sign_up, with_server }

test "a new member has no files, and a stranger can't ask" with scenarios {
  with_server(() => {
    expect sign_up("ann").get("/files").body == `{"files":[],"next":null}`
    expect anonymous().get("/files").status() == 401
  })
}
