import io
import server/scenarios { kill, main_host, start, wait, write_file }
import ./scenes {
  copy_count, copy_in, files_in, send_first_half, send_in_halves, sign_up, with_two_mirrors,
}

// Stops the server, and puts those files in place of its catalog.
fn restore(backup: Map<Text, List<u8>>) {
  kill()
  main_host().run_function(() => io.remove_tree("data"))
  for name, bytes in backup { write_file("data/{name}", bytes) }
}

test "a restored catalog leaves the copies of an upload that it saw arriving" with scenarios {
  with_two_mirrors(() => {
    ann = sign_up("ann")
    var backup = Map<Text, List<u8>>()
    sent = send_in_halves(ann, () => backup = files_in("data"))
    expect sent.status() == 201

    restore(backup)
    start([])
    wait(2m)
    for folder in ["a", "b"] {
      expect copy_in(folder, sent.text_at("id")) == "0123456789".bytes
    }

    expect ann.get("/files").int_at("files.size") == 0
  })
}

test "an upload that a crash cut short is removed" with scenarios {
  with_two_mirrors(() => {
    send_first_half(sign_up("ann"))
    kill()
    start([])
    wait(2m)
    expect copy_count() == 0
  })
}
