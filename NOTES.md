# Notes

## Open questions
- **Should the catalog be mirrored too?** The spec mirrors files. Names, owners and checksums are
  kept once, in DATA, which therefore needs a backup of its own. Each copy is a plain file, so its
  bytes outlast the catalog, but nothing can then vouch for them.
- **Who may become a member?** The spec doesn't say, so anyone who can reach the service may join.
- **Should an upload succeed while a mirror is down?** Here it doesn't, so that "stored" always
  means "in every mirror". The operator can take a dead mirror off the list.

## Rules that must always hold
1. I am never sent a byte of a block that fails its checksum.
2. A repair never writes a block that fails its checksum.
3. If each block of my file survives in some copy, sweeps make every copy whole again.
4. A sweep never reads more than its budget, and the next one goes on where it stopped.
5. The report lists exactly the bytes that sweeps found in no copy.
6. Once my upload is acknowledged, it is on disk in every mirror until I delete it.
7. No other member can see, read or delete my files.
