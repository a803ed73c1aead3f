import file_details
import server/scenarios { kill, main_host, start }
import ./scenes { send_file, sign_up, with_server }

test "an upload is refused if two mirrors turn out to be one folder" with scenarios {
  with_server(() => {
    ann = sign_up("ann")
    kill()

    // The folder isn't there yet, so the link leads nowhere when the server starts.
    main_host().run_function(() => file_details.make_symlink("a", "b"))
    start(["--mirror=a", "--mirror=b"])
    expect send_file(ann, "contents").status() == 500
  })
}
