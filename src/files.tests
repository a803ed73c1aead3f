import server/scenarios { anonymous }
import ./scenes { ids_in, operator, upload, with_two_mirrors, sign_up, with_server }

test "a new member has no files, and a stranger can't ask" with scenarios {
  with_server(() => {
    expect sign_up("ann").get("/files").body == `{"files":[],"next":null}`
    expect anonymous().get("/files").status() == 401
  })
}

test "the list comes in pages, by id, and a page has 1 to 200 entries" with scenarios {
  with_two_mirrors(() => {
    (ann, otto) = (sign_up("ann"), operator())
    ids = List.filled_by(3, _ => upload(ann, "x")).sorted()
    first = ann.get("/files?limit=2")
    second = ann.get("/files?limit=2&from={first.text_at("next")}")
    expect ids_in(first) == ids[..2] and ids_in(second) == ids[2..]
    expect second.json_at("next") == "null"

    for limit in [0, 201] {
      expect ann.get("/files?limit={limit}").status() == 400
      expect otto.get("/report?limit={limit}").status() == 400
    }
  })
}
