import server/scenarios { Reply, TestClient, remove_file, wait, write_file }
import ./samples { sample }
import ./scenes {
  with_two_mirrors, from_each_mirror, damage, download, folders, operator, plenty, sign_up,
  sweep_with, upload, with_server,
}

fn get_range(client: TestClient, id: Str, first: Int, upto: Int) -> Reply {
  download(client.with_header("range", "bytes={first}-{upto - 1}"), id)
}

test "a file comes back as it was sent, and only to its owner" with scenarios {
  with_server(() => {
    ann = sign_up("ann")
    for size in [0, 1, block_size, 2 * block_size + 1] {
      id = upload(ann, sample(size))
      reply = download(ann, id)
      expect reply.status() == 200 and reply.bytes() == sample(size)
      expect download(ann.with_header("if-none-match", reply.header("etag")), id).status() == 304
    }

    expect download(sign_up("bo"), upload(ann, "secret")).status() == 404
  })
}

test "a file is served whole though no copy is" with scenarios {
  with_server(() => {
    ann = sign_up("ann")
    contents = sample(3 * block_size + 9)
    id = upload(ann, contents)
    remove_file("a/{id}")
    for block in [0, 2] { damage("b", id, block) }
    for block in [1, 3] { damage("c", id, block) }
    expect download(ann, id).bytes() == contents
  })
}

test "a range is exactly the bytes that were asked for" with scenarios {
  with_server(() => {
    ann = sign_up("ann")
    contents = sample(2 * block_size + 9)
    id = upload(ann, contents)
    edges = [0, 1, block_size - 1, block_size, block_size + 1, contents.size - 1, contents.size]
    for at, first in edges {
      for upto in edges[at + 1..] {
        reply = get_range(ann, id, first, upto)
        expect reply.status() == 206 and reply.bytes() == contents[first..upto]
      }
    }

    expect get_range(ann, id, contents.size, contents.size + 1).status() == 416
  })
}

test "a range may count from the end or run past it, and may depend on the version" with scenarios {
  with_two_mirrors(() => {
    (ann, contents) = (sign_up("ann"), sample(4 * block_size))
    id = upload(ann, contents)
    for (range, size) in [("bytes=-5", 5), ("bytes=262140-999999", 4)] {
      reply = download(ann.with_header("range", range), id)
      expect reply.status() == 206 and reply.bytes() == contents.last_items(size)
    }

    expect download(ann.with_header("if-match", `"other"`), id).status() == 412
    whole = get_range(ann.with_header("if-range", `"other"`), id, 0, 5)
    expect whole.status() == 200 and whole.bytes() == contents
  })
}

test "a lost block is never sent, and the rest can be fetched by range" with scenarios {
  with_server(() => {
    ann = sign_up("ann")
    contents = sample(4 * block_size)
    id = upload(ann, contents)
    for folder in folders { damage(folder, id, 2) }

    broken_off = download(ann, id)
    expect broken_off.end is not :status(_)
    expect contents[..2 * block_size].starts_with(broken_off.bytes())

    refused = get_range(ann, id, 2 * block_size + 5, 2 * block_size + 6)
    expect refused.status() == 500 and refused.text_at("error") == "lost_bytes"
    expect get_range(ann, id, 0, 2 * block_size).bytes() == contents[..2 * block_size]
    expect get_range(ann, id, 3 * block_size, 4 * block_size).bytes() == contents[3 * block_size..]
  })
}

test "a download that meets a bad copy makes that mirror suspect" with scenarios {
  with_server(() => {
    (ann, otto) = (sign_up("ann"), operator())
    id = upload(ann, "contents")
    for folder in ["a", "b"] {
      damage(folder, id, 0)
      expect download(ann, id).body == "contents"
      wait(1s)
    }

    expect from_each_mirror<Bool>(otto.get("/report"), "is_suspect") == [true, true, false]
  })
}

test "a file that's known to have lost bytes is refused at once, until a copy is put back"
    with scenarios {
  with_server(() => {
    (ann, contents) = (sign_up("ann"), sample(4 * block_size))
    id = upload(ann, contents)
    for folder in folders { damage(folder, id, 3) }
    _ = sweep_with(operator(), plenty)
    expect download(ann, id).text_at("error") == "lost_bytes"
    expect get_range(ann, id, 0, 3 * block_size).bytes() == contents[..3 * block_size]

    write_file("b/{id}", contents)
    expect download(ann, id).bytes() == contents
  })
}

test "a file with two known losses is still refused at once when only the first is put back"
    with scenarios {
  with_server(() => {
    (ann, contents) = (sign_up("ann"), sample(5 * block_size))
    id = upload(ann, contents)
    for folder in folders {
      for block in [0, 4] { damage(folder, id, block) }
    }

    _ = sweep_with(operator(), plenty)
    write_file("b/{id}", contents[..block_size])
    refused = download(ann, id)
    expect refused.end is :status(500) and refused.text_at("error") == "lost_bytes"
    expect get_range(ann, id, 0, 4 * block_size).bytes() == contents[..4 * block_size]
  })
}
