# Mirrored store

Files that are kept for years can go bad without anyone noticing. This is an HTTP file store that
finds such damage and repairs it.

Members upload files, and the store keeps a copy of each in several folders, its *mirrors*. Its
*catalog* has the accounts, the list of files and a SHA-256 checksum for each 64 KiB block. An
operator runs *sweeps*, which check the copies within a budget of bytes, and repair each bad block
from any copy in which it's still good. A report lists the bytes that survive nowhere.

## Run it

Build the server, and start it with two mirrors or more. In real use, give each a disk of its own.

    stet build
    OPERATOR_NAME=otto OPERATOR_PASSWORD='a long password' \
      tmp/main --mirror mirrors/a --mirror mirrors/b --mirror mirrors/c

In another shell in the same folder, store a file, spoil one of its copies, and run a sweep:

    field() { python3 -c "import json, sys; print(json.load(sys.stdin)['$1'])"; }
    api=127.0.0.1:8080
    ann=$(curl -s $api/join --json '{"name": "ann", "password": "another long one"}' | field token)
    otto=$(curl -s $api/login --json '{"name": "otto", "password": "a long password"}' | field token)

    id=$(curl -s "$api/files?name=SPEC.md" --oauth2-bearer $ann --data-binary @SPEC.md | field id)
    echo rot > mirrors/a/$id
    curl -s $api/sweeps --oauth2-bearer $otto --json '{"budget_bytes": 1000000}'
    curl -s $api/report --oauth2-bearer $otto
    curl -s $api/files/$id/content --oauth2-bearer $ann

The sweep's reply has `"repairs":{"made":1,"failed":0}`, the report counts one fault in mirrors/a,
and the last command prints SPEC.md whole.

`HOST` and `PORT` say where the server listens (127.0.0.1:8080), `DATA` where it keeps its catalog
(data), and `QUOTA` how much each member may store (100GiB). **Only the catalog has the accounts, so
back it up.** It's also held in memory, at about half a gigabyte for each terabyte stored.

## Everyday use

| Who | Route | What it does |
|-|-|-|
| Anyone | `POST /join`, `POST /login` | Take a `name` and a `password`, and return a `token` |
| Anyone | `GET /healthz` | Says that the service is up |
| Member | `POST /files?name=…` | Stores the body, of up to 1 GiB |
| Member | `GET /files`, `GET /files/:id` | Describe their files, with any `lost` ranges |
| Member | `GET /files/:id/content` | Sends the file, or one `Range` of it |
| Member | `DELETE /files/:id` | Deletes the file |
| Member | `POST /logout`, `DELETE /me` | End the session, or the account with all of its files |
| Operator | `POST /sweeps` | Runs a sweep of `budget_bytes`, of the store or of one `file`, and replies when it ends |
| Operator | `GET /report` | Shows each mirror's faults and repairs, unclaimed files, and lost ranges |
| Operator | `POST /mirrors/adopt` | Vouches for a replacement for the mirror of that `name` |
| Operator | `POST /recovery` | Brings the catalog up to date from the mirrors |
| Operator | `POST /recovery/assign` | Gives that `owner`'s unclaimed files `to` a member |

`GET /files` and `GET /report` come in pages. Pass a reply's `next` as `?from=`, and from 1 to 200
as `?limit=`. NOTES.md has the finer rules.

### Sweeping

Each sweep goes on from where the last one stopped, which its reply gives as `resumes_at`. That's
null if it checked every copy, apart from those in its `mirrors_away`. A sweep also checks the
*record* that a mirror keeps beside each copy, for a recovery to read, and `record_bytes` is the
part of `spent_bytes` that went on those.

A lost range runs from `start` up to but not including `end`. **A loss that's listed while a mirror
is away may clear once it's back, so a member shouldn't delete the file yet.**

### Sweeping one file

If you know that a file is in trouble, or have put a copy back by hand, name it:

    curl -s $api/sweeps --oauth2-bearer $otto --json "{\"budget_bytes\": 1000000, \"file\": \"$id\"}"

That checks and repairs every copy and record of that file alone, in order of the mirrors' names,
however lately they were checked.

Allow the file's size for each mirror, and more for records and repairs. If the budget runs out, or
the sweep is cut short, **the same request goes on from where it stopped,** so send it until
`resumes_at` is null. After that it starts from the top again.

A resumed sweep doesn't look again at the part that's done, so it can miss a copy that you put back
in between. And if a copy hung, only that one reply has its mirror in `mirrors_away`. To be sure of
a file, name it once more after `resumes_at` was null.

### When a disk goes away, or is replaced

A mirror gets a marker file, `.mirror`, when it's first listed. **Its disk must be mounted then,**
or the empty folder underneath is marked instead.

From then on, a listed mirror without its marker is *away*, and the report says `is_away`. Nothing
is made, written or removed there, sweeps leave it out, and uploads get 503 `mirror_away`. It's back
as soon as its marker is. Deleted files, failed uploads and closed accounts leave a mirror that was
away, or off the list, within two minutes of its return, or a little longer for 100,000 files.

To replace a disk, mount the new one and send `{"name": "mirrors/a"}` to `POST /mirrors/adopt`. That
makes the folder if need be and marks it, and sweeps then fill it as a new mirror.

### If the only operator closes their account

Start the server with a new `OPERATOR_NAME` and an `OPERATOR_PASSWORD`, which makes another
operator. The old name doesn't come back, and anyone may join under it as an ordinary member.

## Recovering the catalog

Beside each copy `ID`, a mirror keeps the file's record, `ID.record`. It has the file's id, name,
size, upload time and checksums, its uploader's id and name, and a checksum of its own. It isn't
encrypted. When a deleted file leaves a mirror, a *deletion note*, `ID.deleted`, takes the record's
place for good, and tells only the id. A lost catalog can be recovered from these.

1. Stop the server, and **mount every disk,** since a catalog marks any mirror that it doesn't know.
2. Move the damaged `DATA` aside, and put a backup in its place if you have one.
3. Start the server with every mirror listed, and with `OPERATOR_NAME` and `OPERATOR_PASSWORD`. If
   there's no backup, leave `DATA_THERE` unset, or it won't start.
4. Call `POST /recovery`. It lists each missing file that has a good record, unless some mirror has
   a good note, and removes each file that has one. It replies with the counts `recovered` and
   `unlisted`, and `unreadable`, the ids of unknown copies with neither, which it leaves alone. If
   it gets 503 `mirror_away` or is cut short, call it again.
5. Read `unclaimed` in the report. Those files' accounts aren't in this catalog, so they're no
   one's, whoever joins under the old name. Have each person join, make sure who they are, and send
   `{"owner": OLD_ID, "to": "ann"}` to `POST /recovery/assign`. If that's cut short, send it again.
6. Sweep, since the recovered copies count as never checked.

**Recover before you sweep a restored catalog.** Only a recovery unlists a file, so until then a
sweep may report a file that was deleted since the backup as lost.

## Upgrading

1. **Back up the catalog.** An earlier release may be unable to open it once a later one has.
2. **Mount every disk.** If the old release had no markers, each mirror gets one at the first start
   that lists it.
3. **Run a full sweep.** A file from before there were records has none until it's checked, and so
   can't be recovered.

An upgrade can't make up for what an earlier release didn't keep:
- A copy whose removal it had forgotten stays in its mirror.
- If it left no deletion notes, a recovery may undo its deletions.
- If it had no `.part` files, a recovery calls an upload that it left unfinished `unreadable`, whole
  or not.
- If it listed two spellings of one path, the catalog keeps both, each with its own removals, and
  uses whichever you give.

## Limits

### Paths, links and markers
- Paths that differ only by trailing or repeated slashes, or by `.` parts, are one mirror, as `a`,
  `a/` and `./a` are. It keeps the name that it was first listed under, and an adoption takes any of
  them.
- **Any other change of path makes a new mirror,** even one that leads to the same folder, as an
  absolute path, a `..` or a link may. That start marks whatever is there, and the removals that are
  due under the old name wait until it's listed again.
- If a mirror is a symbolic link, only an adoption makes the folder that it leads to. The server
  can't follow a link to nowhere that's higher up in the mirror's path, nor a chain of links whose
  end lacks the folder above it too. There the adoption gets 500 until you make that folder.
- All markers are alike, so they don't tell one disk from another.
- A disk that goes just after its marker was looked for may still get a write.

### Disks that hang or hide damage

A sweep reads through the system's cache, so a block that's still in memory can hide damage on the
disk until a later sweep.

A read that's unanswered after 30 seconds is a fault of its mirror. A download goes on from the
other mirrors. A sweep pays for the read, and treats the mirror as away until it ends. An upload
gets 503 `mirror_away` if it waits that long for a marker or a record. Other threads make the reads,
so that they can be given up, which adds about two seconds for each GiB.

Some hangs can't be interrupted:
- A hang that begins while an upload is creating, writing, syncing, renaming or closing its copy
  holds up that upload until the disk answers, and may hold up every request on the same core.
- The server also has to wait out a hang of the catalog's disk, and one that begins just as a start
  or an adoption renames a new marker into place.
- A call that's given up keeps a thread until the disk answers, and a repair, record or note may
  still be written then. So take a mirror that stays hung off the list.

### What a recovery can't do
- It undoes a deletion that no mirror had yet noted, or whose notes are all damaged or off the list.
  Sweeps don't check notes, or copy them to a new disk.
- It doesn't bring back accounts, assignments, counts of faults or known losses. Nor does it know of
  an adoption since the backup, so remove that mirror's marker and adopt it again to have it filled
  first.
- It doesn't read a mirror that's off the list, so recover again when that's back.
- It can't get past a marker, folder or deletion note that hangs, and gets 503 `mirror_away`.
- It lists one mirror's folder at a time, which takes about 150 MB of memory for each million
  entries, and counts as a hang after 30 seconds. A stored file has two entries, and a deleted one
  has one.
- **It can't tell a crash from a restore.** An upload is written as `ID.part`, renamed once every
  mirror has all of it, and then given its records. If the server stops before the catalog has its
  outcome, whole copies stay. A recovery then lists it if it has a record, even if it was never
  acknowledged, and otherwise calls it `unreadable`.
- It doesn't clear away unfinished uploads, and a start only removes the `.part` files that its
  catalog knows of. Remove any others while the server is stopped.

## What's proved

In short, it's proved that a block which fails its checksum is never served or used for a repair,
and that a sweep never reads past its budget. That sweeps restore each file whose blocks all survive
is only tested. The sections below give what's proved in bold, and say what's only tested beside it.
`stet prove` runs the proofs.

The proofs take the libraries' word for the store, files, sign-in and HTTP. They're about the calls
that the program makes, so what a disk keeps after a crash is only tested. They know a copy by
its path. That each file has a path of its own in each mirror, that a copy which is a link is
never written, and that one which two mirrors share is noticed, are only tested. "Every mirror"
means every one that's on the list.

### Uploads and deletion
- **An upload is only listed once all of its body has been written to every mirror, synced and
  renamed,** and every marker has been found after that. Its checksums are those of the bytes that
  arrived. That a valid upload is accepted, and only acknowledged once it's listed, is only tested.
- **Its record is written and synced in every mirror after the copies, and before it's listed.**
  That a record reads back as it was written is only tested.
- **Copies and records are only removed, and notes only written, for a file that the catalog has as
  due for removal.** That a stored file is never due for removal is checked at each change.
- **Of an upload that was unfinished, a start only has the `.part` files removed.** An upload
  renames none of those until every mirror has the whole body. That restoring a backup therefore
  costs no copy is only tested.
- **A removal stays due in a mirror until it's been made there,** and for a deleted file, until its
  note is written. That it becomes due in every mirror, how soon it's made, and what the note holds,
  are only tested.
- **No route or job breaks the catalog's other rules,** which are checked at each change too:
  - Only a file's owner adds or removes it, apart from a recovery or an assignment.
  - A file has checksums while it's listed, and they never change.
  - Each copy of a new file is queued for a check.
  - Losses are only listed for a stored file.

### Away mirrors
- **A mirror's marker is found just before each of these:** making or renaming an upload's file,
  opening a copy or record to write to it, and removing a file. That a marker isn't made again
  unasked, that an upload stops when one goes, and what replies say of away mirrors, are only
  tested.

### Downloads
- **Every byte that a download sends is from a block that passed that file's checksum.**
- **A body that's completed is the whole of the range, in order.** Its status and headers, and that
  it's completed whenever each block survives, are only tested.

### Sweeps
- **A sweep that ends has asked the mirrors for no more bytes than its budget,** counting the reads
  for repairs and records, and `spent_bytes` and `record_bytes` are exactly what it asked for. The
  system's read-ahead and the catalog aren't counted.
- **A block is only called sound if it was read from the copy under check and passed.** A bad block
  is only held against the mirrors whose copy of it failed.
- **A repair only writes a block that passed that file's checksum,** at its own offset, in a copy
  where that block failed. Each such copy gets it and is synced, or else a failed repair is counted,
  unless its mirror is away or has hung.
- **A check never moves past a block of its copy unless it passed, was put right or is lost,** or a
  failed repair is counted.
- **An unfinished check is saved where it stopped, and the next sweep of the same kind begins
  there.** For a named file, that's the next sweep that names it. An ordinary sweep's place is
  dropped if you name the file that it's in.
- **With a block's worth of budget, a check gets further** unless it's interrupted. That goes for
  the check of a record too, which is also resumed where it stopped. That a bad record is found and
  written again, and not beside a good note, is only tested.
- **A sweep of one file reads, repairs and cuts no other file's copies or records.** Naming a file,
  and saving or giving up its checks, leave the places saved in other files as they were. That it
  checks all of that file's copies, in order, and that a sweep with no `file` finishes what it left,
  are only tested.
- **Cutting a copy's end never takes a byte of the file.** That a long copy gets cut is only tested.
- **A block is only called lost after every mirror's copy of it was read and failed,** and a good
  copy that was read is never passed over.
- **The blocks that are recorded as lost are those that were lost when last checked,** and the
  ranges that are worked out from that record cover exactly those. Putting the ranges in a reply,
  and the counts of faults and repairs, are only tested.
- **Of the copies at the front of the mirrors' queues, a sweep picks one that has to be made before
  any other,** and one that has never been checked before a routine check. Among copies of one kind,
  an older one only waits for one in a mirror with a recent fault, and not once it's more than four
  times as old. Which copies have to be made, the order within each queue, each copy's age, whether
  its mirror has a recent fault, and checking the copy that was picked, are only tested.

**That sweeps come round to every copy, and so restore each file whose blocks all survive, is only
tested.** The proofs say what a check does once a sweep makes it, and don't cover one whose mirror
is away or has hung. That check is given up, and that the others go on is only tested.

Where these say that a copy failed, it may just have been out of reach, as on a disk that isn't
mounted or that hangs. And the read may be an earlier sweep's, if its budget ran out at that block,
so a copy that was put right in between is missed. Either way, the block may be listed as lost until
its next check. The time limits are only tested.

### Recovery
- **A file is only taken as deleted on a good note, and one that's read in any mirror beats every
  record.**
- **A file is only taken as recoverable from a record that passes its checksum and has its id.**
  It's only called `unreadable` after every mirror was asked for its record, even one that has hung.
  That recovery looks for the right files, finds every such record, and acts on just these findings,
  is only tested.
- **A recovered file is listed under its uploader's id, and only an unclaimed file changes owner.**
  That only an operator does either, and that a file which the catalog has as arriving or deleted
  isn't listed, are checked at each change. That a file is unclaimed just if its account is missing,
  and that it goes to the member who was named, are only tested.

### Privacy
- **A file's name is only read from the catalog for its owner, for its record, or to assign it. A
  download only reads the caller's own file.**
- **Another member's file makes no difference to what's looked up for you under any id,** to show,
  download or delete it, or to the refusal. That `GET /files/:id` and `DELETE` reply with just what
  was looked up is only tested.
- **Your list has only your own files.** That it has all of them, that its paging gives nothing
  away, and that an operator learns no name or contents, are only tested. Timing isn't covered.

## What's tested

`stet test` runs the whole server on a simulated disk.
- Small sweeps, the order of checks and recovery are each compared with a plain model, after
  generated events such as damage, deletions, backups, adoptions and power cuts.
- Uploads, deletions, sweeps and recoveries meet races, crashes, power cuts and full disks, and
  callers hang up on sweeps. A backup is restored from a generated moment of an upload.
- Mirrors fail, go away, hang, leave the list and come back, and the server is paused while it waits
  for one. They're also reached through links, and under other spellings.
- Every route is called as the wrong member. What others are sent is compared with and without a
  member's file, and for files that differ in name and contents.

Three scripts run the built program, by way of slow/harness.py. slow/largest_file.py takes a 1 GiB
file through it, slow/many_notes.py recovers from a mirror with four million entries, and
slow/stalls.py pauses it and stalls its disks, which needs strace. Each can take over a minute, so
the gate doesn't run them. To run one, set `PROGRAM` to the built server and `PORT` to a free port,
and start it in an empty folder.
