// The promises of SPEC.md, tried on the whole server with generated damage, races and failures.
import tasks
import server/scenarios {
  TestClient, kill, main_host, power_loss, remove_file, set_disk_fault, start, wait, write_file,
}
import ./blocks { block_size }
import ./samples { sample }
import ./scenes {
  set_denied, MirrorIndex, copy_count, note_cost, record_cost, copy_in, damage, download, folders,
  is_whole_everywhere, operator, plenty, send_file, sign_up, record_in, sweep_file, sweep_with,
  upload, with_server,
}

const sample_size = 2 * block_size + 1000

type Offset = Int where 0 <= it < 1000
type BlockIndex = Int where 0 <= it < 3
type Harm = flip(BlockIndex, Offset) | cut(BlockIndex, Offset) | swap_blocks | extend | remove

fn harmed(contents: [u8], harms: [Harm]) -> List<u8>? {
  var bytes = copy contents
  for harm in harms {
    match harm {
      :flip(block, offset) => if block * block_size + offset < bytes.size {
        bytes[block * block_size + offset] ^= 1
      }
      :cut(block, offset) => bytes.truncate(block * block_size + offset)
      :swap_blocks => if bytes.size >= 2 * block_size {
        for at in 0..block_size { bytes.swap(at, at + block_size) }
      }
      :extend => bytes.extend("more")
      :remove => return none
    }
  }

  bytes
}

// The model knows the true bytes, so it needs no checksums.
fn holds_part(held: List<u8>?, contents: [u8], start: Size, end: Size) -> Bool {
  held is some(bytes) and bytes.size >= end and bytes[start..end] == contents[start..end]
}

type SpareBytes = Int where 0 <= it <= 4 * 65_536

test "small sweeps restore every block that survives somewhere, and report the others" (
  harms: [[Harm; 2]; 3],
  spare: SpareBytes,
) with scenarios {
  set_time_limit(2m)
  is_named = each(false, true)
  with_server(() => {
    (ann, otto, contents) = (sign_up("ann"), operator(), sample(sample_size))
    id = upload(ann, contents)
    copies = harms.map(two => harmed(contents, two))
    for at, folder in folders {
      if copies[at] is some(bytes) {
        write_file("{folder}/{id}", bytes)
      } else {
        remove_file("{folder}/{id}")
      }
    }

    // Each sweep makes a read or more, a check takes nine at most, and a copy is due within twelve
    // checks, even if both other mirrors are suspect.
    wait(1s)
    uploaded_at = ann.get("/files/{id}").text_at("uploaded_at")
    var sweep_count = 0
    while is_named or otto.get("/report").contains(uploaded_at) {
      sweep_count += 1
      expect sweep_count <= 9 * 12
      budget = block_size + spare
      swept = if is_named { sweep_file(otto, id, budget) } else { sweep_with(otto, budget) }
      expect swept.int_at("spent_bytes") <= budget
      if is_named and swept.json_at("resumes_at") == "null" { break }
    }

    var lost = List<(Int, Int)>()
    for start in 0..sample_size by block_size {
      end = min(start + block_size, sample_size)
      survives = copies.any(held => holds_part(held, contents, start, end))
      for folder in folders {
        expect holds_part(copy_in(folder, id), contents, start, end) == survives
      }

      if survives { continue }
      lost.push(
        if lost.last()?.1 == start {
          ((lost.pop() else panic("it has one")).0, end)
        } else {
          (start, end)
        }
      )
    }

    ranges = lost.map(((start, end)) => "\{\"start\":{start},\"end\":{end}}").join(",")
    expect ann.get("/files/{id}").json_at("lost") == "[{ranges}]"
    if lost.is_empty() { expect download(ann, id).bytes() == contents }
  })
}

type Slot = Int where 0 <= it < 2
type Block = Int where 0 <= it < 2
type Reads = Int where 0 <= it <= 5

type Event =
  | spoil(Slot, Block, in_folders: [Bool; 3])
  | put_back(Slot, MirrorIndex)
  | replace_file(Slot)
  | sweep(Reads)
  | sweep_one(Slot, Reads)
  | power_cut

type Events = List<Event> where it.size <= 12

data Kept { id: Text, contents: List<u8> }

// The number gives each file other contents.
fn keep_file(client: TestClient, number: Size) -> Kept {
  contents = sample(block_size + 10 + number)
  Kept { id: upload(client, contents), contents }
}

// For each block, whether that mirror's copy has the true bytes.
fn Kept.good_in(self, folder: Str) -> List<Bool> {
  held = copy_in(folder, @id)
  [
    holds_part(held, @contents, 0, block_size),
    holds_part(held, @contents, block_size, @contents.size),
  ]
}

fn Kept.on_disk(self) -> List<(List<u8>?, List<u8>?)> {
  folders.map(folder => (copy_in(folder, @id), record_in(folder, @id)))
}

fn Kept.survivors(self) -> List<Bool> {
  List.filled_by(2, block => folders.any(folder => @good_in(folder)[block]))
}

test "whatever happens between sweeps, none spoils a block, and a full one restores all that's left" (
  events: Events,
) with scenarios {
  set_time_limit(2m)
  with_server(() => {
    (ann, otto) = (sign_up("ann"), operator())
    var kept = [keep_file(ann, 0), keep_file(ann, 1)]
    for number, event in events {
      match event {
        :spoil(slot, block, in_folders) => for at, folder in folders {
          if in_folders[at] and kept[slot].good_in(folder)[block] {
            damage(folder, kept[slot].id, block)
          }
        }
        :put_back(slot, at) => write_file("{folders[at]}/{kept[slot].id}", kept[slot].contents)
        :replace_file(slot) => {
          expect ann.delete("/files/{kept[slot].id}").status() == 204
          kept[slot] = keep_file(ann, 2 + number)
        }
        :sweep(reads) => {
          were_good = kept.flat_map(file => folders.flat_map(folder => file.good_in(folder)))
          expect sweep_with(otto, reads * block_size).int_at("spent_bytes") <= reads * block_size
          are_good = kept.flat_map(file => folders.flat_map(folder => file.good_in(folder)))
          for at, was_good in were_good { expect are_good[at] or not was_good }
        }
        :sweep_one(slot, reads) => {
          (named, other) = (kept[slot], kept[1 - slot])
          were_good = folders.flat_map(folder => named.good_in(folder))
          others = other.on_disk()
          swept = sweep_file(otto, named.id, reads * block_size)
          expect swept.int_at("spent_bytes") <= reads * block_size and other.on_disk() == others
          expect swept.json_at("resumes_at") == "null"
            or swept.text_at("resumes_at.file") == named.id
          are_good = folders.flat_map(folder => named.good_in(folder))
          for at, was_good in were_good { expect are_good[at] or not was_good }
        }
        :power_cut => {
          power_loss()
          start([])
        }
      }
    }

    survivors = kept.map(file => file.survivors())
    swept = sweep_with(otto, plenty)
    expect swept.int_at("files_with_losses") == survivors.count(blocks => blocks.has(false))
    for slot, file in kept {
      for folder in folders { expect file.good_in(folder) == survivors[slot] }
      (start, end) = (
        if survivors[slot][0] { block_size } else { 0 },
        if survivors[slot][1] { block_size } else { file.contents.size },
      )
      expect ann.get("/files/{file.id}").json_at("lost")
        == if start == end { "[]" } else { "[\{\"start\":{start},\"end\":{end}}]" }
    }

    wait(2m)
    expect copy_count() == 6
  })
}

test "a mirror with a recent fault is checked more often, and the others still get their turns"
    with scenarios {
  with_server(() => {
    (ann, otto) = (sign_up("ann"), operator())
    ids = List.filled_by(4, _ => upload(ann, "x"))
    damage("b", ids[0], 0)
    _ = sweep_with(otto, plenty)

    // Each sweep can pay for one copy, and says which is next.
    var turns = Map<(Text, Text), Int>()
    for _ in 0..90 {
      swept = sweep_with(otto, 1 + record_cost(ids[0]))
      turns.increment((swept.text_at("resumes_at.mirror"), swept.text_at("resumes_at.file")))
    }

    for id in ids {
      for sound in ["a", "c"] {
        expect turns[(sound, id)] >= 2 and turns[("b", id)] >= 2 * turns[(sound, id)]
      }
    }
  })
}

test "sweeps, a download and a deletion at the same time leave no damage and no deleted copy"
    with scenarios {
  set_time_limit(2m)
  with_server(() => {
    (ann, otto) = (sign_up("ann"), operator())
    (doomed, kept) = (upload(ann, "doomed"), upload(ann, "kept"))
    for id in [doomed, kept] { remove_file("a/{id}") }
    replies = simulate(only: [], () => tasks.map_index(5, number => match number {
      0 | 1 => sweep_with(otto, plenty)
      2 => download(ann, kept)
      3 => download(ann, doomed)
      else => ann.delete("/files/{doomed}")
    }))

    expect [replies[0].status(), replies[1].status()].sorted() is [200, 200 | 409]
    expect replies[2].body == "kept" and replies[4].status() == 204
    expect replies[3].status() == 404 or replies[3].body == "doomed"
    wait(2m)
    expect is_whole_everywhere(kept, "kept") and copy_count() == 3
    expect otto.get("/report").int_at("files_with_losses") == 0
  })
}

test "a sweep, downloads and a deletion at the same time all get past a mirror that hangs"
    with scenarios {
  with_server(() => {
    (ann, otto) = (sign_up("ann"), operator())
    (doomed, kept) = (upload(ann, "doomed"), upload(ann, "kept"))
    set_disk_fault(:stalled("a"))
    began = Clock.monotonic()
    replies = tasks.map_index(4, number => match number {
      0 => sweep_with(otto, plenty)
      1 | 2 => download(ann, kept)
      else => ann.delete("/files/{doomed}")
    })

    expect Clock.monotonic() - began < 33s  // They wait side by side.
    expect replies[0].json_at("mirrors_away") == `["a"]` and replies[3].status() == 204
    expect replies[1].body == "kept" and replies[2].body == "kept"
    wait(1m)
    expect copy_in("b", doomed) is none and copy_in("c", doomed) is none

    set_disk_fault(:ok)
    wait(2m)
    expect is_whole_everywhere(kept, "kept") and copy_count() == 3
  })
}

test "whatever fails during a sweep, no good block is destroyed" with scenarios {
  set_time_limit(5m)
  with_server(() => {
    (otto, contents) = (operator(), sample(block_size + 10))
    id = upload(sign_up("ann"), contents)
    remove_file("a/{id}")
    damage("b", id, 0)
    damage("c", id, 1)
    _ = simulate(() => sweep_with(otto, plenty))

    power_loss()
    start([])
    expect sweep_with(otto, plenty).int_at("files_with_losses") == 0
    expect is_whole_everywhere(id, contents)
  })
}

test "a mirror that's swapped for a new one is filled by the next sweep" with scenarios {
  with_server(() => {
    (otto, contents) = (operator(), sample(2 * block_size))
    id = upload(sign_up("ann"), contents)
    expect sweep_with(otto, block_size).text_at("resumes_at.mirror") == "a"

    kill()
    start(["--mirror=b", "--mirror=c", "--mirror=d"])
    expect otto.get("/report").json_at("mirrors.2.oldest_check_at") == "null"
    budget = 4 * block_size + record_cost(id) + note_cost
    expect sweep_with(otto, budget).int_at("repairs.made") == 2 + 1
    expect copy_in("d", id) == contents and otto.get("/report").int_at("mirrors.size") == 3
  })
}

test "a new mirror is filled first, even while another has a recent fault" with scenarios {
  with_server(() => {
    (ann, otto) = (sign_up("ann"), operator())
    ids = List.filled_by(4, _ => upload(ann, "x"))
    damage("a", ids[0], 0)
    expect download(ann, ids[0]).body == "x"
    wait(1s)

    // Filling it takes three reads for the damaged file, and two for each of the others.
    kill()
    start(["--mirror=a", "--mirror=b", "--mirror=d"])
    _ = sweep_with(otto, 3 + 3 * 2 + ids.sum(id => record_cost(id) + note_cost))
    for id in ids { expect copy_in("d", id) == "x".bytes }
  })
}

test "a failed mirror stops uploads, but not downloads or the others' repairs" with scenarios {
  with_server(() => {
    (ann, otto) = (sign_up("ann"), operator())
    (kept, doomed) = (upload(ann, "kept"), upload(ann, "doomed"))
    damage("b", kept, 0)
    set_denied(["a", "a/{kept}", "a/{doomed}"])
    kill()
    start([])

    expect send_file(ann, "new").status() == 500
    expect ann.delete("/files/{doomed}").status() == 204
    expect download(ann, kept).body == "kept"
    swept = sweep_with(otto, plenty)
    expect swept.int_at("repairs.made") == 1 and swept.int_at("repairs.failed") > 0
    expect swept.int_at("files_with_losses") == 0

    set_denied([])
    wait(2m)
    expect is_whole_everywhere(kept, "kept") and copy_count() == 3
  })
}

test "a mirror that comes back gets the files that it missed, and is checked again" with scenarios {
  with_server(() => {
    (ann, otto) = (sign_up("ann"), operator())
    earlier = upload(ann, "earlier")
    kill()
    start(["--mirror=a", "--mirror=b"])
    missed = upload(ann, "missed")
    damage("c", earlier, 0)
    expect sweep_with(otto, plenty).int_at("repairs.made") == 0 and copy_in("c", missed) is none

    kill()
    start(["--mirror=a", "--mirror=b", "--mirror=c"])
    expect sweep_with(otto, plenty).int_at("repairs.made") == 2 + 1  // two blocks and a record
    expect is_whole_everywhere(earlier, "earlier") and is_whole_everywhere(missed, "missed")
  })
}
