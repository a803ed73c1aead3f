import server/rules
import server/saved_state
import server/scenarios {
  checkpoint, set_disk_fault, kill, main_host, power_loss, remove_file, start, write_file,
}
import ./samples { record_of, sample }
import ./scenes {
  faults, Link, copy_bytes, copy_in, damage, link_copy, operator, plenty, record_cost, record_in,
  sign_up, sweep_with, upload, with_two_mirrors, id_of,
}
import ./state { database }

test "sweeps of one block find a spoiled record, and count one fault and one repair"
    with scenarios {
  with_two_mirrors(() => {
    (id, otto) = (upload(sign_up("ann"), sample(4 * block_size)), operator())
    full = sweep_with(otto, plenty)
    expect full.int_at("repairs.made") == 0 and copy_bytes(full) == 524_288
    expect full.int_at("record_bytes") == 2 * record_cost(id)

    damage("b", "{id}.record", 0)
    sweeps = List.filled_by(10, _ => sweep_with(otto, block_size))
    expect sweeps.all(swept => 0 < swept.int_at("spent_bytes") <= block_size)
    expect sweeps.sum(swept => swept.int_at("copies_finished")) == 2
    expect sweeps.sum(swept => swept.int_at("repairs.made")) == 1
    expect faults(otto) == [0, 1]
  })
}

type Harm = missing | cut | lengthened | anothers | beside_a_damaged_note

test "a bad record is written again as it was, wherever the first sweep's budget ends"
    with scenarios {
  (harm, spare) = (each(Harm.all), each(-1, 0, 100))
  with_two_mirrors(() => {
    (ann, otto) = (sign_up("ann"), operator())
    (id, other) = (upload(ann, "x"), upload(ann, "y"))
    (path, good) = ("a/{id}.record", record_in("a", id) else panic("it has a record"))
    match harm {
      :missing => remove_file(path)
      :cut => write_file(path, good[..good.size - 1])
      :lengthened => write_file(path, concat([good, "x"]))
      :anothers => write_file(path, record_in("a", other) else panic("it has a record"))
      :beside_a_damaged_note => {
        remove_file(path)
        write_file("a/{id}.deleted", "deleted {other}\n")
      }
    }

    first = sweep_with(otto, 1 + record_cost(id) + spare)
    expect first.int_at("spent_bytes") <= 1 + record_cost(id) + spare
    expect first.int_at("resumes_at.offset") == 1
    power_loss()
    start([])
    expect first.int_at("repairs.made") + sweep_with(otto, plenty).int_at("repairs.made") == 1
    power_loss()
    expect record_in("a", id) == good
  })
}

test "a record isn't written through a link" with scenarios {
  with_two_mirrors(() => {
    id = upload(sign_up("ann"), "x")
    write_file("a/backup", "other bytes")
    link_copy(each(Link.all), "a", "{id}.record", "backup")
    expect sweep_with(operator(), plenty).json_at("repairs") == `{"made":0,"failed":1}`
    expect copy_in("a", "backup") == "other bytes".bytes
  })
}

test "a check that waits at its record doesn't count its copy's failure again" with scenarios {
  with_two_mirrors(() => {
    (id, otto) = (upload(sign_up("ann"), ""), operator())
    link_copy(:symbolic, "a", id, "nowhere")
    expect List.filled_by(3, _ => sweep_with(otto, 1).int_at("repairs.failed")) == [1, 0, 0]
  })
}

test "a check is given up alike whether it hangs on the copy or on the record" with scenarios {
  (suffix, place) = each(("", "file"), (".record", "the record of"))
  with_two_mirrors(() => {
    (id, otto) = (upload(sign_up("ann"), "x"), operator())
    set_disk_fault(:stalled("a/{id}{suffix}"))
    since = checkpoint()
    swept = sweep_with(otto, plenty)
    expect swept.json_at("mirrors_away") == `["a"]` and swept.json_at("resumes_at") == "null"
    expect swept.int_at("copies_finished") == 1 and faults(otto) == [1, 0]
    expect since.was_logged("hung on {place}")
    set_disk_fault(:ok)
  })
}

// Stores "old" as the releases without records did.
fn store_old_file(owner: Text, file: Uuid) {
  kill()
  for folder in ["a", "b"] { write_file("{folder}/{file}", "old") }
  main_host().run_function(() => {
    opened = database.open_in("data")
    keeper = opened.operator()
    with saved_state.Store = take opened {
      database.upkeep().run(() => {
        database.change(rules.no_caller(), (state, _) => state.loose.insert(file, :arriving))
        database.change(rules.no_caller(), (state, tx) => {
          tx.act_for(keeper, owner)
          state.add_file(owner, record_of(file, "old"))
          _ = state.files.update(file, stored => stored.uploader = none)
        })
      })
    }
  })

  start([])
}

test "an old file's first record in each mirror isn't counted, but a second is" with scenarios {
  with_two_mirrors(() => {
    (_, otto, file) = (sign_up("ann"), operator(), Uuid { high: 1, low: 2 })
    store_old_file(id_of("ann"), file)
    expect sweep_with(otto, plenty).json_at("repairs") == `{"made":0,"failed":0}`
    for folder in ["a", "b"] {
      expect record_in(folder, "{file}") is some(stored)
        and records.unseal(file, stored)?.uploader
          == records.Uploader { id: id_of("ann"), name: "ann" }
    }

    remove_file("b/{file}.record")
    expect sweep_with(otto, plenty).json_at("repairs") == `{"made":1,"failed":0}`
    expect faults(otto) == [0, 1]
  })
}
