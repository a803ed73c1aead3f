# Reviews

## 2027-01-07, of b97e2a7
**No bug found.** All of this was tried on the built server:
- 3,000 random steps on three mirrors, mixing damage, copies put back, both kinds of sweep, small
  budgets, unmounts, deletions, kills and lost catalogs. No sweep passed its budget, spoiled a block
  or wrote to an away mirror. No sweep of one file wrote to another file, and every surviving block
  came back.
- 78 restores of a backup, among uploads, deletions, paused sweeps and a mirror going off the list.
  Each recovery listed just the undeleted files.
- Odd ids, budgets, names and ranges, bodies cut short, strangers, and eight sweeps at once. A
  hang-up, a kill, a deletion and a closed account during a sweep of one file.
- Reads that hang or fail, repairs that can't be written or synced, a pipe or a folder in place of a
  copy, and mirrors that are nested, linked or replaced while it runs.
- A 1 GiB upload in pieces of 1,448 bytes. Recovering, assigning and closing an account of 100,000
  files, and one of 1,001 files of 1 GiB (made from copied records and sparse copies).

Power cuts and real mounts weren't tried.

### For the owner to decide
These were all seen, and all but the last are gaps that README.md or NOTES.md names. The worst is
first. Mirrors are a and b, X has four blocks, and to *sweep X* is to send its id as `file`.

1. **A sweep of one file can say that it's done without seeing a copy that was just put back, or
   just spoiled.** This is the open question in NOTES.md. Spoil X's second block in both mirrors,
   and sweep X with 589,824, which lists the loss and stops in b. Put a whole copy back in b, and
   sweep X with 10,000,000. The ticket's "from the first block" would give 1 repair and no loss. It
   gives no repair, `files_with_losses` 1 and `resumes_at` null, and a stays spoiled until X is
   swept again.

   It can also happen with no `resumes_at` to warn of it. Kill the server during a sweep of a 300
   MiB file, start it, spoil the first block in a, and sweep that file with budget to spare. The
   reply has `copies_finished` 2, no repairs and `resumes_at` null, and a is still spoiled. A caller
   who hangs up leaves the same trap. Should a reply say that it resumed, or a request be able to
   start over?
2. **The last reply for a file can look clean though a copy was never checked.** Spoil X's last
   block in a, and let reads of that copy hang. Sweep X with 196,608 until `resumes_at` is null, as
   README.md says to. Only the first reply has `mirrors_away` ["a"]. The last has [], and a is still
   spoiled. Should every reply for that file name the mirror?
3. **A deleted file can come back.** Unmount a and delete X. Replace b, adopt it and sweep. Mount a,
   lose the catalog and recover: `recovered` is 1, since the only note went with the old b. One read
   error on the only note does the same, with nothing in the reply to say so, until a later recovery
   can read it. Should sweeps copy notes, and a recovery name a note that it couldn't read?
4. **One record that hangs stops a recovery every time.** With 40 files, let reads of a's record of
   the first hang. Each recovery gets 503 after 30 seconds and lists nothing, though b has every
   record. The reply doesn't name the mirror or the record. Should it go on from the good record?
5. **A member is told that bytes are lost when their disk is only unmounted.** Spoil X's second
   block in b, unmount a, and sweep X. `GET /files/:id` lists 65536 to 131072 as lost, with no word
   of a, and a gets a fault. Mounting a and sweeping X clears the loss. A member might delete the
   file before that. Should a loss wait until every mirror has answered?
6. **The only operator can close their own account.** `DELETE /me` gets 204, and a restart with the
   same `OPERATOR_NAME` doesn't bring it back, so no one can sweep. A start with a new name does
   work, but README.md doesn't say so. Should that call be refused?
