# Mirrored store

An HTTP file store that keeps a copy of every file in each of several directories, its *mirrors*,
with a SHA-256 checksum for each 64 KiB block. An operator runs *sweeps*, which check the copies
within a byte budget and repair each bad block from any copy in which it's still good. A report
lists the byte ranges that survive nowhere.

## Run it

    stet build
    OPERATOR_NAME=otto OPERATOR_PASSWORD='a long password' \
      tmp/main --mirror mirrors/a --mirror mirrors/b --mirror mirrors/c

Give two mirrors or more, each on a disk of its own. `HOST` and `PORT` say where it listens
(127.0.0.1:8080), `DATA` where it keeps its catalog (data), and `QUOTA` how much each member may
store (100GiB). **The catalog has the checksums and isn't mirrored, so back it up.** It's also held
in memory, at about half a gigabyte for each terabyte stored.

In another shell, store a file, spoil one copy, and sweep:

    field() { python3 -c "import json, sys; print(json.load(sys.stdin)['$1'])"; }
    api=127.0.0.1:8080
    ann=$(curl -s $api/join --json '{"name": "ann", "password": "another long one"}' | field token)
    otto=$(curl -s $api/login --json '{"name": "otto", "password": "a long password"}' | field token)

    id=$(curl -s "$api/files?name=SPEC.md" --oauth2-bearer $ann --data-binary @SPEC.md | field id)
    echo rot > mirrors/a/$id
    curl -s $api/sweeps --oauth2-bearer $otto --json '{"budget_bytes": 1000000}'
    curl -s $api/report --oauth2-bearer $otto
    curl -s $api/files/$id/content --oauth2-bearer $ann

| Who | Route | What it does |
|-|-|-|
| Anyone | `POST /join`, `POST /login` | Take a `name` and a `password`, and return a `token` |
| Anyone | `GET /healthz` | Says that the service is up |
| Member | `POST /files?name=…` | Stores the body, of up to 1 GiB |
| Member | `GET /files`, `GET /files/:id` | Describe their files, with any `lost` ranges |
| Member | `GET /files/:id/content` | Sends the file, or one `Range` of it |
| Member | `DELETE /files/:id` | Deletes the file |
| Member | `POST /logout`, `DELETE /me` | End the session, or the account with all of its files |
| Operator | `POST /sweeps` | Runs a sweep of `budget_bytes`, and replies when it ends |
| Operator | `GET /report` | Shows each mirror's faults and repairs, and each file's lost ranges |

A sweep's reply has `resumes_at`, which is null if it checked every copy. A range runs from `start`
up to but not including `end`. `GET /files` and `GET /report` come in pages: pass a reply's `next`
as `?from=`, and up to 200 as `?limit=`. NOTES.md has the finer rules.

## What's proved

- **A sweep that ends has asked the mirrors for no more bytes than its budget,** counting the reads
  for repairs, and `spent_bytes` is exactly what it asked for. The system's read-ahead and the
  catalog aren't counted.
- **Every byte that a download sends, and every block that a repair writes, is from a block that
  passed its checksum,** and a repair writes it at that block's own offset. That the checksums are
  the right file's, that they're taken correctly at upload, and that a download sends all of its
  range in order, are only tested.
- **A block is only called lost after every mirror's copy of it was read and failed,** and a good
  copy that was read is never passed over. Some of those reads may be an earlier sweep's, so a copy
  that was put right since then is missed until the next check. That sweeps ask all of the mirrors,
  save what they find and make every copy whole is only tested.
- **The ranges that are listed cover exactly the blocks that are recorded as lost.**
- **When a sweep picks its next copy, an older one only waits for one in a mirror with a recent
  fault,** and not once it's more than four times as old. Finding each mirror's oldest copy, and its
  recent faults, is only tested.
- **A file's name is only read for its owner,** given that sign-in is right. Keeping the contents
  from other members is only tested.

## What's tested, or checked as it runs

Tests run the whole server on a simulated disk. They compare runs of small sweeps with a plain
model, under generated damage. They try resuming, races, a failed mirror, and crashes, power cuts
and full disks during uploads, deletions and sweeps, and they call every route as the wrong member.
A script takes a 1 GiB file through the built program.

Every change to the catalog is checked as it's made: only a file's owner adds or removes it, its
checksums never change, and it's never marked for clearing away while it's stored.

A sweep reads through the system's cache, so a block that's still in memory can hide damage on the
disk until a later sweep.
