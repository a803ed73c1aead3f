# Notes

## Rules that must always hold
1. I am never sent a byte of a block that fails its checksum.
2. A repair never writes a block that fails its checksum.
3. If each block of my file survives in some copy, sweeps make every copy whole again, once its
   mirror isn't away.
4. A sweep never reads more than its budget, and the next one goes on where it stopped.
5. The report lists exactly the bytes that sweeps found in no copy.
6. Once my upload is acknowledged, it and its record are on disk in every mirror until I delete it.
7. No other member can see, read or delete my files.
8. Nothing is written to a mirror that's found away, and no upload is acknowledged without it.
9. A file that I delete leaves every mirror that comes back.
10. The service never removes a copy of an acknowledged file that its owner hasn't deleted.
11. If the catalog is lost, recovery brings back each undeleted file of mine as I uploaded it, so
    long as one good record and each block survive.
12. A damaged record or note never lists, changes or removes a file.
13. A recovered file reaches only its uploader's account, or the one that the operator assigns it to.
14. A good deletion note stays for good, and beats every record.
15. A sweep of one file reads and writes no other file's copies or records.
16. Naming a file shows an operator neither its name nor its contents.
17. A mirror is only called hung when its own disk has left a call unanswered.
18. A new or replaced mirror is filled ahead of routine checks, whether or not there's been a
    recovery.
19. Adding or dropping a trailing slash never makes a new mirror.

## Other rules
### Sweeps
- A sweep checks one copy of one file at a time, and first finishes the one that was under way.
  Then it finishes what sweeps of one file have left, in the order that those files were named.
- Next come the copies that have to be made: all of a new or adopted mirror's, and those that a
  recovery found missing. After them come the other recovered copies. Any that an earlier release
  had queued in either way go between the two, since it didn't tell them apart.
- Otherwise it's the copy that has waited longest, counted in uploads and checks since its own. The
  wait counts four times over in a mirror that had a fault in the last seven days.
- Each read costs its block's size, even if the copy turns out to be missing. A sweep stops at the
  first read that it can't pay for, so a budget under 64 KiB may do nothing.
- A sweep begins each copy at most once, and leaves out files that are uploaded while it runs.
- Only one sweep or recovery runs at a time, and another gets 409 `sweep_running`. If a sweep's
  caller hangs up or the server stops, the next one goes on from at most 64 blocks earlier.
- A check reads the record after the copy, at most a block at a time, and `resumes_at.offset` is
  then the file's size. That costs the record's size and a byte more, to see that it ends there. A
  bad record also costs a look for a deletion note.
- A file from before there were records gets one uncounted record in each mirror. If that can't be
  written, it does count as a failed repair.
- A copy whose check hangs, even on its record, goes to the back of its mirror's queue. The report's
  `oldest_check_at` still goes by its last whole check.
- A missing, short or unreadable block is a bad one. A missing copy is made again, and one that's
  too long is cut.
- Once a sweep has found a mirror away, it leaves it out until it ends. That mirror's copies keep
  their age, a check that it would resume there is given up, and no repair there is made or counted.
- A lost block is left as it is in every copy, and looked for again at each check. It counts as one
  fault for each mirror, when it's first lost.
- If a budget ends partway through the search for a block, the next sweep doesn't read again the
  copies that have failed. So if one is put right in between, the block may be listed as lost until
  the next check of any of the file's copies. It can be downloaded meanwhile.
- A repair that can't be written is counted as failed, and tried again at that copy's next check.
- Nothing is written to a copy, record or note that's a link, symbolic or hard. Its repair fails
  until the operator removes the link, or replaces it with a plain file. A mirror's own directory
  may be a link.
- Only a recovery unlists a file. A sweep that meets a good deletion note writes no record beside it
  and counts nothing for that, but checks the copy as usual, so it may report the file as lost.

### Sweeps of one file
- Each named file has a place of its own, so naming one costs no other file's check its place, even
  in a mirror that's away or hangs. A check that was under way in the named file is begun again.
- One that stops short leaves the rest of that file's copies to the next sweep that names it, or
  that names no file. That goes on where it stopped. Once either has finished them, naming the file
  starts from the top.
- A mirror that was away gets its turn if it's back before the others are finished. So does one
  that's added or adopted by then. A copy whose check hangs has had its turn, and only that sweep's
  `mirrors_away` says so.
- An upload that's still arriving isn't a stored file, and gets 404.

### Mirrors
- There have to be at least two, and none may be inside another.
- If two turn out to be one folder after startup, uploads fail. A copy that's the very same file as
  another mirror's counts as a failed repair at each check.
- If a catalog from an earlier release knows two spellings of a path, a third means the one that was
  on the list at the last start, or else the one that was listed first.
- A new mirror is filled by sweeps, ahead of all but the check that's under way and any named files,
  and each block that it lacks counts as a fault.
- Downloads and repairs ask an away mirror last, for a block that the others lack. That goes for one
  that has hung too, so each such block may take another 30 seconds, and is lost if it hangs again.
- A repair, or a look at a copy's length, hangs as a read does, after 30 seconds.
- The server counts a mirror's time in ticks of 100 ms. A hold-up of a second or more counts for
  nothing, and a shorter one for a tick at most. So a busy server takes longer to give a mirror up.
- The report waits a second for each marker, and doesn't call a mirror away for not answering. It
  may then take 30 seconds to look at that one again.
- A marker that can't be looked at, as in a folder that's denied, doesn't make its mirror away.
  Nothing is written there, uploads get 500, and sweeps count faults and failed repairs.
- A mirror that can't be marked when it's first listed is away until it's adopted.
- An adoption waits for a recovery that's running, which soon gets 503 if a marker is missing.
- An adopted mirror keeps its counts of faults and repairs. If the adoption fails, its copies may
  still count as never checked.
- A mirror that's taken off the list is left as it is. The catalog remembers each copy that's
  due to be removed from it, for good if it never comes back.
- The service never removes a file that it didn't put in a mirror.

### Files
- A file never changes. Names are 1 to 255 bytes, and needn't be unique.
- A member may have 100,000 files (413 past that or the quota), and 16 uploads at once (429).
- An upload may take six hours, and can't have an `idempotency-key`. Sent twice, it's two files.
- A download repairs nothing, but a bad copy that it gets past counts as a recent fault of that
  mirror. It asks the mirror whose last fault is oldest first.
- A download that includes a lost block gets 500 `lost_bytes`. If no sweep has found the loss yet,
  the reply may instead break off before that block. The rest can be fetched by range. It first
  looks again for the range's lost blocks, so it's slower to start just after a copy is put back.
- The copies of a deleted file or a failed upload are removed in the background, normally within a
  minute. A mirror that fails or hangs is tried again after a minute, and one that's away after ten
  seconds. Neither holds up the others.
- A failed upload leaves no deletion note.
- An operator sees a damaged file's id, owner and size, but not its name or its contents.

### Recovery
- A record or note that can't be read, or that's under another file's id, is a damaged one. If a
  mirror's folder or marker can't be looked at, recovery gets 500.
- Each record that hangs is one fault, which is kept even if the recovery is then cut short.
- A damaged note is only written again if its file still has to be unlisted or removed.
- A file with a good record is listed again even if no copy is left. Sweeps then report it as lost.
- A recovery or an assignment that's cut short keeps what it had done. A recovery's counts are those
  of that run alone.
- A file that comes to light after its uploader's account was closed is unclaimed. If that account's
  files are still being removed, it goes with them instead.
- An assignment matches the name as a login does, whatever its case. Its 404s come before its 409.
