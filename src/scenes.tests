// Helpers for the tests that run the real server on a simulated network, disk and clock.
import file_details
import io
import json { Json }
import server/scenarios {
  Reply, TestClient, anonymous, as_user, close, write, kill, main_host, read_file_bytes,
  remove_file, start, write_file,
}
import ./blocks { block_size }
import ./main

pub const folders: List<Text> = ["a", "b", "c"]

pub type MirrorIndex = Int where 0 <= it < 3  // into `folders`

pub fn with_server(scene: fn()) { with_settings([], scene) }

pub fn with_settings(more: [Str], scene: fn()) {
  run_server(["--mirror=a", "--mirror=b", "--mirror=c"], more, scene)
}

pub fn with_two_mirrors(scene: fn()) { run_server(["--mirror=a", "--mirror=b"], [], scene) }

fn run_server(mirrors: [Str], more: [Str], scene: fn()) {
  var all: List<Str> = ["OPERATOR_NAME=otto", "OPERATOR_PASSWORD=otto password"]
  all.extend(mirrors)
  all.extend(more)
  scenarios.run(main.main, settings: all, scene)
}

pub fn restart_with(mirrors: [Text]) {
  kill()
  start_with(mirrors)
}

pub fn start_with(mirrors: [Text]) { start(mirrors.map(name => "--mirror={name}")) }

pub fn sign_up(name: Str) -> TestClient {
  as_user(name).with_login(anonymous().post("/join", "name={name}&password={name}+password", :form))
}

pub fn send_login(name: Str) -> Reply {
  anonymous().post("/login", "name={name}&password={name}+password", :form)
}

pub fn log_in(name: Str) -> TestClient { as_user(name).with_login(send_login(name)) }

pub fn send_file(client: TestClient, contents: [u8]) -> Reply {
  client.call_with_bytes("POST", "/files?name=sample", contents)
}

// Uploads "0123456789", and calls `midway` when the server has the first five bytes.
pub fn send_in_halves(client: TestClient, midway: fn()) -> Reply {
  send_first_half(client)
  midway()
  replies = write("upload", "56789", 1m)
  close("upload")
  replies[0]
}

pub fn send_first_half(client: TestClient) {
  headers = client.headers.map(((name, value)) => "{name}: {value}\r\n").join("")
  head = "POST /files?name=sample HTTP/1.1\r\nhost: 127.0.0.1\r\n{headers}content-length: 10\r\n"
  expect write("upload", "{head}\r\n01234", 1s)[0].end is :gave_up
  expect files_in("a").any((_, bytes) => bytes == "01234".bytes)
}

// Returns the file's id.
pub fn upload(client: TestClient, contents: [u8]) -> Text {
  reply = send_file(client, contents)
  expect reply.status() == 201
  reply.text_at("id")
}

pub fn copy_in(folder: Str, id: Str) -> List<u8>? { read_file_bytes("{folder}/{id}") }

pub fn record_in(folder: Str, id: Str) -> List<u8>? { read_file_bytes("{folder}/{id}.record") }

// Whether all that the mirror has under that id is a good deletion note.
pub fn has_only_note(folder: Str, id: Str) -> Bool {
  files_in(folder).count((name, _) => name.starts_with(id)) == 1
    and read_file_bytes("{folder}/{id}.deleted") == "deleted {id}\n".bytes
}

pub fn is_whole_everywhere(id: Str, contents: [u8]) -> Bool {
  folders.all(folder => copy_in(folder, id) is some(bytes) and bytes == contents)
}

// Flips one bit of that block in one copy.
pub fn damage(folder: Str, id: Str, block: Size) {
  var bytes = copy_in(folder, id) else panic("there's no such copy")
  bytes[block * block_size] ^= 1
  write_file("{folder}/{id}", bytes)
}

pub type Link = symbolic | hard

// Replaces a mirror's copy with a link to another file in that mirror.
pub fn link_copy(link: Link, folder: Str, id: Str, target: Str) {
  remove_file("{folder}/{id}")
  main_host().run_function(() => {
    mirror = io.Folder.open_to_edit("./{folder}")
    match link {
      :symbolic => file_details.make_symlink_below(mirror, id, target)
      :hard => file_details.make_hard_link_in(mirror, target, id)
    }
  })
}

// `remove_file` would leave a symbolic link where it is.
pub fn remove_link(folder: Str, id: Str) {
  main_host().run_function(() => io.remove("./{folder}/{id}"))
}

pub fn remove_folder(folder: Str) { main_host().run_function(() => io.remove_tree("./{folder}")) }

// Has the disk refuse those paths, and no others.
pub fn set_denied(paths: List<Text>) { main_host().edit_disk(disk => disk.denied = paths) }

// Moves a mirror's folder aside, and leaves an empty one.
pub fn unmount(folder: Str) {
  main_host().run_function(() => {
    io.rename("./{folder}", "./aside-{folder}")
    io.make_folders("./{folder}")
  })
}

// This fails if anything was put in the empty folder.
pub fn mount(folder: Str) {
  main_host().run_function(() => {
    io.remove("./{folder}")
    io.rename("./aside-{folder}", "./{folder}")
  })
}

pub const marker = ".mirror"

// The contents of every file in that folder, by name.
pub fn files_in(folder: Str) -> Map<Text, List<u8>> {
  main_host().edit_disk(disk => {
    var found = Map<Text, List<u8>>()
    for path, bytes in disk.files {
      if path.strip_prefix("{folder}/") is some(name) { found[name] = bytes }
    }

    found
  })
}

pub fn is_refused_as_away(reply: Reply) -> Bool {
  reply.status() == 503 and reply.text_at("error") == "mirror_away"
}

pub fn download(client: TestClient, id: Str) -> Reply { client.get("/files/{id}/content") }

// Counts the files in all of the mirrors, apart from their markers, notes, and records that have a
// copy.
pub fn copy_count() -> Int { folders.sum(folder => copies_in(folder).size) }

pub fn copies_in(folder: Str) -> Map<Text, List<u8>> {
  all = files_in(folder)
  var found = copy all
  found.retain((name, _) => {
    name != marker
      and not name.ends_with(".deleted")
      and not (name.strip_suffix(".record") is some(id) and all.has(id))
  })

  found
}

pub fn operator() -> TestClient { log_in("otto") }

pub fn adopt_with(client: TestClient, name: Str) -> Reply {
  client.post("/mirrors/adopt", "\{\"name\":\"{name}\"}")
}

// Returns the reply, and how long it took.
pub fn timed(call: fn() -> Reply) -> (Reply, Duration) {
  began = Clock.monotonic()
  reply = call()
  (reply, Clock.monotonic() - began)
}

// A budget that no test's files use up.
pub const plenty = 10_000_000

pub fn sweep_with(client: TestClient, budget: Int) -> Reply {
  client.post("/sweeps", "\{\"budget_bytes\":{budget}}")
}

pub fn sweep_file(client: TestClient, id: Str, budget: Int = plenty) -> Reply {
  client.post("/sweeps", json.object().put("budget_bytes", budget).put("file", id).finish())
}

// What a sweep spent on copies, as opposed to records.
pub fn copy_bytes(swept: Reply) -> Int {
  swept.int_at("spent_bytes") - swept.int_at("record_bytes")
}

// What it costs to check that file's record, if it's good. Mirror b has to have one.
pub fn record_cost(id: Str) -> Int {
  (record_in("b", id) else panic("there's no record")).size + 1
}

// What a bad record costs on top of that.
pub const note_cost = 46

pub fn id_of(name: Str) -> Text { send_login(name).text_at("id") }

// Stops the server, and puts those files in place of its catalog.
pub fn restore(backup: Map<Text, List<u8>>) {
  kill()
  remove_folder("data")
  for name, bytes in backup { write_file("data/{name}", bytes) }
}

pub fn lose_catalog() {
  restore(Map())
  start([])
}

pub fn recover_with(client: TestClient) -> Reply { client.post("/recovery", "") }

// Returns `recovered`, `unlisted` and `unreadable`.
pub fn recover() -> (Int, Int, Text) {
  reply = recover_with(operator())
  expect reply.status() == 200
  (reply.int_at("recovered"), reply.int_at("unlisted"), reply.json_at("unreadable"))
}

pub fn listed_ids(client: TestClient) -> List<Text> { ids_in(client.get("/files?limit=200")) }

pub fn ids_in(listed: Reply) -> List<Text> {
  List.filled_by(listed.int_at("files.size"), at => listed.text_at("files.{at}.id"))
}

// That field of each mirror in a report.
pub fn from_each_mirror<T: Json + Owned>(report: Reply, field: Str) -> List<T> {
  List.filled_by(report.int_at("mirrors.size"), at => {
    json.decode<T>(report.json_at("mirrors.{at}.{field}"))
  })
}

pub fn faults(otto: TestClient) -> List<Int> {
  from_each_mirror<Int>(otto.get("/report"), "faults")
}

// The report's `owner`, `name` and `files` for each uploader of unclaimed files.
pub fn unclaimed() -> List<(Text, Text, Int)> {
  report = operator().get("/report")
  List.filled_by(report.int_at("unclaimed.size"), at => {
    entry = "unclaimed.{at}"
    (
      report.text_at("{entry}.owner"),
      report.text_at("{entry}.name"),
      report.int_at("{entry}.files"),
    )
  })
}

pub fn assign_with(client: TestClient, owner: Str, to: Str) -> Reply {
  client.post("/recovery/assign", json.object().put("owner", owner).put("to", to).finish())
}
