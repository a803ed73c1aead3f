import server/scenarios { checkpoint, main_host, remove_file, set_disk_fault, wait }
import ./blocks { block_size }
import ./samples { sample }
import ./scenes { operator, sign_up, sweep_file, upload, with_two_mirrors }

test "a pause of the server costs a healthy mirror neither a fault nor a block" with scenarios {
  with_two_mirrors(() => {
    (otto, id) = (operator(), upload(sign_up("ann"), sample(block_size)))
    remove_file("a/{id}")

    // The pause comes while the sweep is reading b, which takes two seconds to answer.
    set_disk_fault(:stalled("b/{id}"))
    since = checkpoint()
    (swept, _) = tasks.all(
      () => sweep_file(otto, id),
      () => {
        wait(1s)
        main_host().pause(35s)
        wait(36s)
        set_disk_fault(:ok)
      },
    )

    expect swept.int_at("files_with_losses") == 0 and swept.json_at("mirrors_away") == "[]"
    expect otto.get("/report").int_at("mirrors.1.faults") == 0 and not since.was_logged("hung")
  })
}
