# Reviews

## 2027-01-07, of b97e2a7
**No bug found.** All of this was tried on the built server:
- 3,000 random steps on three mirrors, mixing damage, copies put back, both kinds of sweep, small
  budgets, unmounts, deletions, kills and lost catalogs. No sweep passed its budget, spoiled a block
  or wrote to an away mirror. No sweep of one file wrote to another file, and every surviving block
  came back.
- 78 restores of a backup, among uploads, deletions, paused sweeps and a mirror going off the list.
  Each recovery listed just the undeleted files.
- Odd ids, budgets, names and ranges, bodies cut short, strangers, and eight sweeps at once. A
  hang-up, a kill, a deletion and a closed account during a sweep of one file.
- Reads that hang or fail, repairs that can't be written or synced, a pipe or a folder in place of a
  copy, and mirrors that are nested, linked or replaced while it runs.
- A 1 GiB upload in pieces of 1,448 bytes. Recovering, assigning and closing an account of 100,000
  files, and one of 1,001 files of 1 GiB (made from copied records and sparse copies).

Power cuts and real mounts weren't tried.

### For the owner to decide
These were all seen, and all but the last are gaps that README.md or NOTES.md names. The worst is
first. Mirrors are a and b, X has four blocks, and to *sweep X* is to send its id as `file`.

1. **A sweep of one file can say that it's done without seeing a copy that was just put back, or
   just spoiled.** This is the open question in NOTES.md. Spoil X's second block in both mirrors,
   and sweep X with 589,824, which lists the loss and stops in b. Put a whole copy back in b, and
   sweep X with 10,000,000. The ticket's "from the first block" would give 1 repair and no loss. It
   gives no repair, `files_with_losses` 1 and `resumes_at` null, and a stays spoiled until X is
   swept again.

   It can also happen with no `resumes_at` to warn of it. Kill the server during a sweep of a 300
   MiB file, start it, spoil the first block in a, and sweep that file with budget to spare. The
   reply has `copies_finished` 2, no repairs and `resumes_at` null, and a is still spoiled. A caller
   who hangs up leaves the same trap. Should a reply say that it resumed, or a request be able to
   start over?
2. **The last reply for a file can look clean though a copy was never checked.** Spoil X's last
   block in a, and let reads of that copy hang. Sweep X with 196,608 until `resumes_at` is null, as
   README.md says to. Only the first reply has `mirrors_away` ["a"]. The last has [], and a is still
   spoiled. Should every reply for that file name the mirror?
3. **A deleted file can come back.** Unmount a and delete X. Replace b, adopt it and sweep. Mount a,
   lose the catalog and recover: `recovered` is 1, since the only note went with the old b. One read
   error on the only note does the same, with nothing in the reply to say so, until a later recovery
   can read it. Should sweeps copy notes, and a recovery name a note that it couldn't read?
4. **One record that hangs stops a recovery every time.** With 40 files, let reads of a's record of
   the first hang. Each recovery gets 503 after 30 seconds and lists nothing, though b has every
   record. The reply doesn't name the mirror or the record. Should it go on from the good record?
5. **A member is told that bytes are lost when their disk is only unmounted.** Spoil X's second
   block in b, unmount a, and sweep X. `GET /files/:id` lists 65536 to 131072 as lost, with no word
   of a, and a gets a fault. Mounting a and sweeping X clears the loss. A member might delete the
   file before that. Should a loss wait until every mirror has answered?
6. **The only operator can close their own account.** `DELETE /me` gets 204, and a restart with the
   same `OPERATOR_NAME` doesn't bring it back, so no one can sweep. A start with a new name does
   work, but README.md doesn't say so. Should that call be refused?

## 2027-01-07, of 5e8acce
**Three bugs found,** none of which destroyed a byte. This looked where the review above didn't, on
the built server, and found nothing wrong in these:
- Upgrades from 639028c and e884177, with a paused check, a loss and an upload under way. Then
  restoring the old release's backup, and losing the catalog.
- 4,200 uploads, 4,100 deletions and 24,000 downloads at once, among sweeps, recoveries, hang-ups
  and 22 restarts. A logout during a sweep, and a server that's short of file descriptors.
- Paging, uploading, sweeping, adopting and adding a mirror with 99,900 files.
- HEAD, conditional requests, HTTP/1.0, chunked bodies past 1 GiB, idempotency keys, and a download
  piped into an upload.
- Odd mirror names, a mirror that's missing at the start, and DATA in a mirror or around one.

Power cuts, real mounts and a full disk under the catalog weren't tried.

### Bugs
The worst is first. Mirrors are a and b, and a block is 65,536 bytes.

1. **When a's disk stalls an upload, a sweep blames b, and can list b's good bytes as lost.**
   - *Input:* Upload X, of 200 MiB, and remove a's copy. Begin eight ten-byte uploads, and send five
     bytes of each. Make the next write to their `.part` files in a take 35 seconds, by
     `strace -f -p PID -P FILE … -e inject=pwrite64:delay_enter=35000000:when=1`. Begin a sweep of X
     with a budget of 1,000,000,000, and 0.3 seconds later send the rest of the uploads.
   - *Right answer:* No loss, and nothing held against b, whose copy is whole and whose disk never
     stalled. The report lists exactly the bytes that are in no copy (rule 5). README.md says that
     such a hang may hold up other requests, but not that it counts against another mirror.
   - *What it did:* In 3 runs of 12, the reply had `files_with_losses` 1, `mirrors_away` ["b"] and
     `resumes_at` null, and b got 2 faults. `GET /files/:id` told the member that a block was lost,
     such as 6291456 to 6356992, until X was swept again. With one core, one upload is enough (3 of
     12).
   - It needs no damage to blame the wrong disk. On one core, with both copies whole, stall one
     upload in a while a sweep is checking b. In 2 runs of 4, b was left out, got a fault and became
     suspect, and the log said "mirror b hung". The report gave a no fault, so an operator would
     replace the good disk.
2. **After a recovery, a new or replaced mirror stays empty while sweeps check the others.**
   - *Input:* Upload ten files of four blocks. Stop the server, remove DATA, start it and recover.
     Remove b's folder, adopt b, and sweep with 2,600,000.
   - *Right answer:* The sweep fills b, since every file is down to one copy. NOTES.md says that a
     new mirror is filled "ahead of all but the check that's under way and any named files", and
     README.md that a copy which "a new mirror has yet to get comes first". Without the recovery,
     the same steps make 23 repairs.
   - *What it did:* It finished 9 copies, all in a, and made no repairs, so b had nothing. With 20
     files and sweeps of 2,700,000, b got nothing until all of a was checked. A third mirror c,
     added after the recovery, got nothing until all of both a and b were.
3. **A replacement disk can't be adopted if the mirror is a link to a folder on it.**
   - *Input:* Make a a symbolic link to mnt/store, start the server and upload a file. Put an empty
     mnt in place of the old one, as a new disk would be, and adopt a.
   - *Right answer:* 204, with mnt/store made and marked. README.md says that adoption "makes the
     folder if need be", and NOTES.md that a mirror's own directory may be a link. It works when
     the mirror is listed by its path on that disk.
   - *What it did:* 500 `unsure`, "it may have been done", each time and after a restart too. Only
     the log says "no such file or folder". Uploads get 503 until mnt/store is made by hand and a is
     adopted again.

### For the owner to decide
Both were seen, and come of NOTES.md's "a mirror is known by its path as it's written".

1. **Writing `a/` for `a` while its disk is unmounted marks the empty folder.** The report doesn't
   call it away, and an upload gets 201 but isn't on the disk when that's mounted. A file that's
   deleted meanwhile is still on the disk two minutes after. Should two spellings of one path be
   one mirror?
2. **A change of spelling also strands the removals that are due.** Unmount a, delete X, stop, mount
   a, and start with `a/`. X's bytes and record are still there after a sweep and two minutes, with
   nothing in the sweep's reply to say so. A recovery does remove them. Should the report show
   removals that are due in a mirror that's off the list?
