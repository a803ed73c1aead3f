#!/usr/bin/env python3
"""Takes the largest file through the built server: upload, recovery, damage, sweeps, deletion."""
import hashlib
import os
import random
import shutil
import time

from harness import call, join, lose_catalog, operator, send, serving, skip

BLOCK = 65_536
SIZE = 1 << 30
PIECE = 1 << 20

if shutil.disk_usage(".").free < 3 * SIZE:
    skip("this needs 3 GiB of free disk")


def pieces():
    noise = random.Random(1).randbytes(PIECE + SIZE // PIECE)
    return (noise[at:at + PIECE] for at in range(SIZE // PIECE))


def digest(chunks):
    total = hashlib.sha256()
    for chunk in chunks:
        total.update(chunk)
    return total.digest()


def digest_of(reader):
    with reader:
        return digest(iter(lambda: reader.read(PIECE), b""))


def damage(mirror, blocks):
    with open(f"{mirror}/{file}", "r+b") as copy:
        for block in blocks:
            copy.seek(block * BLOCK + 7)
            copy.write(b"rot")


def sweep(budget, **more):
    summary = call("POST", "/sweeps", otto, {"budget_bytes": budget, **more})
    assert summary["spent_bytes"] <= budget
    return summary


with serving():
    ann = join("ann")
    too_large = send("POST", "/files?name=large", ann, headers={"content-length": str(SIZE + 1)})
    assert too_large.status == 413
    file = call("POST", "/files?name=large", ann, pieces())["id"]
    expected = digest(pieces())

# The catalog is lost, so all that follows goes by the checksums in the record.
lose_catalog()
with serving():
    ann, otto = join("ann"), operator()
    assert call("POST", "/recovery", otto) == {"recovered": 1, "unlisted": 0, "unreadable": []}
    owner = call("GET", "/report", otto)["unclaimed"][0]["owner"]
    call("POST", "/recovery/assign", otto, {"owner": owner, "to": "ann"})

    # Neither copy is whole, and the server is killed between two sweeps.
    count = SIZE // BLOCK
    damage("a", range(0, count, 16))
    damage("b", range(1, count, 16))
    assert digest_of(send("GET", f"/files/{file}/content", ann)) == expected
    first = sweep(SIZE // 2)

with serving() as server:
    assert sweep(0)["resumes_at"] == first["resumes_at"]
    rest = sweep(4 * SIZE)
    assert rest["resumes_at"] is None
    assert first["repairs"]["made"] + rest["repairs"]["made"] == count // 8
    assert all(digest_of(open(f"{mirror}/{file}", "rb")) == expected for mirror in "ab")

    # The record takes nine reads. The first sweep here stops just short of it.
    place = sweep(SIZE)["resumes_at"]
    assert place["offset"] == SIZE
    record = f"{place['mirror']}/{file}.record"
    good_record = digest_of(open(record, "rb"))
    os.truncate(record, os.path.getsize(record) - 1)
    small = [sweep(BLOCK) for _ in range(9)]
    assert [summary["copies_finished"] for summary in small] == [0] * 8 + [1]
    assert small[-1]["repairs"]["made"] == 1 and digest_of(open(record, "rb")) == good_record

    # Naming the file checks both copies from the top, here in two sweeps.
    damage("a", [0])
    damage("b", [count - 1])
    named = [sweep(3 * SIZE // 2, file=file) for _ in range(2)]
    assert named[0]["resumes_at"]["mirror"] == "b" and named[1]["resumes_at"] is None
    assert [summary["repairs"]["made"] for summary in named] == [1, 1]
    assert sum(each["spent_bytes"] - each["record_bytes"] for each in named) == 2 * (SIZE + BLOCK)

    # A download looks again for every block that's listed as lost before it sends anything.
    os.remove(f"a/{file}")
    os.rename(f"b/{file}", "backup")
    assert sweep(4 * SIZE)["files_with_losses"] == 1
    os.rename("backup", f"b/{file}")
    assert digest_of(send("GET", f"/files/{file}/content", ann)) == expected
    assert sweep(4 * SIZE)["files_with_losses"] == 0

    for mirror in "ab":
        damage(mirror, [0])
    assert sweep(2 * BLOCK)["files_with_losses"] == 1
    assert call("GET", "/report", otto)["lost"][0]["ranges"] == [{"start": 0, "end": BLOCK}]

    call("DELETE", f"/files/{file}", ann)
    deadline = time.monotonic() + 120
    while any(sorted(os.listdir(mirror)) != [".mirror", f"{file}.deleted"] for mirror in "ab"):
        assert time.monotonic() < deadline, "the copies weren't removed"
        time.sleep(0.1)

    server.terminate()
    assert server.wait(30) == 0
