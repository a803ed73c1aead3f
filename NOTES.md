# Notes

## Rules that must always hold
1. A block that fails its checksum is never sent to me, and never written by a repair.
2. If each block of my file survives in some copy, sweeps make every copy whole again, once its
   mirror isn't away.
3. A sweep never reads more than its budget, and the next one goes on where it stopped.
4. The report lists exactly the bytes that sweeps found in no copy.
5. Once my upload is acknowledged, it and its record are on disk in every mirror, and the service
   removes none of them until I delete it. Nor does it remove a file that it didn't put there.
6. No other member can see, read or delete my files. An operator sees a damaged file's id, owner and
   size, but learns neither a name nor contents from the report, or by naming a file in a sweep.
7. Nothing is written to a mirror that's found away, and no upload is acknowledged without it.
8. A file that I delete leaves every mirror that comes back.
9. If the catalog is lost, recovery brings back each undeleted file of mine as I uploaded it, so
   long as one good record and each block survive.
10. A damaged record or note never lists, changes or removes a file.
11. A recovered file reaches only its uploader's account, or the one that the operator assigns it
    to.
12. A good deletion note stays for good, and beats every record.
13. A sweep of one file reads and writes no other file's copies or records.
14. A mirror is only called hung when its own disk has left a call unanswered.
15. A new or replaced mirror is filled ahead of routine checks, whether or not there's been a
    recovery, and so is a copy that a recovery found missing.
16. Adding or dropping a trailing slash never makes a new mirror.

## Other rules
### The order of checks
- A sweep checks one copy of one file at a time, and first finishes the one that was under way.
  Then it finishes what sweeps of one file have left, in the order that those files were named.
- Next come the copies of rule 15, and then the other recovered copies.
- Otherwise it's the copy that has waited longest, counted in uploads and checks since its own. The
  wait counts four times over in a mirror that had a fault in the last seven days.
- A sweep begins each copy at most once, and leaves out files that are uploaded while it runs.
- A copy whose check hangs, even on its record, goes to the back of its mirror's queue. The report's
  `oldest_check_at` goes by its last whole check.
- Once a sweep has found a mirror away, it leaves it out until it ends. That mirror's copies keep
  their age, a check that it would resume there is given up, and no repair there is counted.

### Sweeps
- Only one sweep or recovery runs at a time, and another gets 409 `sweep_running`. If a sweep's
  caller hangs up or the server stops, the next one goes on from at most 64 blocks earlier.
- Each read costs its block's size, even if the copy turns out to be missing. A sweep stops at the
  first read that it can't pay for, so a budget under 64 KiB may do nothing.
- A check reads the record after the copy, at most a block at a time, and `resumes_at.offset` is
  then the file's size. That costs the record's size and a byte more, to see that it ends there. A
  bad record also costs a look for a deletion note.
- A missing, short or unreadable block is a bad one, and counts as a fault even in a new mirror. A
  missing copy is made again, and one that's too long is cut.
- A lost block is left as it is in every copy, and looked for again at each check. It counts as one
  fault for each mirror, when it's first lost.
- A repair that can't be written is counted as failed, and tried again at that copy's next check.
- Nothing is written to a copy, record or note that's a link, symbolic or hard. Its repair fails
  until the operator removes the link, or replaces it with a plain file.
- A sweep that meets a good deletion note writes no record beside it, and counts nothing for that.

### Sweeps of one file
- Any stored file can be named, even an unclaimed one. Another id gets 404, and a `file` that isn't
  an id gets 400, even while another sweep runs.
- Each copy that's checked goes to the back of its mirror's queue. The reply's `files_with_losses`
  counts the whole store.
- Naming a file costs no other file's check its place, even in a mirror that's away or hangs.
- Once any sweep has finished a named file's copies, naming it starts from the top.
- A mirror that was away gets its turn if it's back before the others are finished. So does one
  that's added or adopted by then. A copy whose check hangs has had its turn.

### Mirrors
- No mirror may be inside another. If two turn out to be one folder after startup, uploads fail. A
  copy that's the very same file as another mirror's counts as a failed repair at each check.
- Downloads and repairs ask an away mirror last, for a block that the others lack. That goes for one
  that has hung too, so each such block may take another 30 seconds, and is lost if it hangs again.
- A repair, or a look at a copy's length, hangs as a read does, after 30 seconds.
- Time in which the server is held up, as by a pause or by an upload that another disk has stalled,
  counts against no mirror. It counts in ticks of 100 ms. A hold-up of a second or more counts for
  nothing, and a shorter one for a tick at most. So a busy server takes longer to give a mirror up.
- The report waits a second for each marker, and doesn't call a mirror away for not answering. It
  may then take 30 seconds to look at that one again.
- The marker is looked for just before a write, or every 10 ms during an upload, and again before an
  upload is listed.
- A marker that can't be looked at, as in a folder that's denied, doesn't make its mirror away.
  Nothing is written there, uploads get 500, and sweeps count faults and failed repairs.
- A mirror that can't be marked when it's first listed is away until it's adopted.
- An adoption gets 204, or 404 for a name that isn't listed, or 409 if the mirror has its marker. It
  waits for a recovery that's running, which soon gets 503 if a marker is missing.
- An adopted mirror keeps its counts of faults and repairs. If the adoption fails, its copies may
  still count as never checked.
- Nothing is changed in a mirror that's off the list. The catalog remembers each copy that's due to
  be removed from it, for good if it never comes back.

### Files
- A file never changes. Names are 1 to 255 bytes, and needn't be unique.
- A member may have 100,000 files (413 past that or the quota), and 16 uploads at once (429).
- An upload may take six hours, and can't have an `idempotency-key`. Sent twice, it's two files. It
  isn't a stored file while it's arriving, and leaves no deletion note if it fails.
- A download repairs nothing, but a bad copy that it gets past counts as a recent fault of that
  mirror. It asks the mirror whose last fault is oldest first.
- A download that includes a lost block gets 500 `lost_bytes`. If no sweep has found the loss yet,
  the reply may instead break off before that block. The rest can be fetched by range. It first
  looks again for the range's lost blocks, and succeeds if they're there now.
- The copies of a deleted file or a failed upload are removed in the background, normally within a
  minute. A mirror that fails or hangs is tried again after a minute, and one that's away after ten
  seconds. Neither holds up the others.

### Recovery
- A record or note that can't be read, or that's under another file's id, is a damaged one. If a
  mirror's folder or marker can't be looked at, recovery gets 500.
- A record that hangs counts as damaged, and as one fault, even if another mirror's is good or the
  recovery is then cut short. From then on, that recovery only reads the mirror's records for files
  with no good one elsewhere, and each may take another 30 seconds.
- A damaged note is only written again if its file still has to be unlisted or removed.
- A file with a good record is listed again even if no copy is left. Sweeps then report it as lost.
- A recovery or an assignment that's cut short keeps what it had done. A recovery's counts are those
  of that run alone.
- A file that comes to light after its uploader's account was closed is unclaimed. If that account's
  files are still being removed, it goes with them instead.
- An assignment matches the name as a login does, whatever its case. Its 404s come before its 409.

### Catalogs from earlier releases
- A copy that was queued as never checked, with no word of whether it's there, comes after the
  copies of rule 15 and before the other recovered ones.
- A file from before there were records gets one uncounted record in each mirror. If that can't be
  written, it does count as a failed repair.
- If the catalog knows two spellings of a path, a third means the one that was on the list at the
  last start, or else the one that was listed first.
