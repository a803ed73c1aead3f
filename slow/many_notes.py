#!/usr/bin/env python3
"""Recovers a file from a mirror that has four million entries, as twenty full accounts would."""
import os
import uuid

from harness import call, join, lose_catalog, operator, serving

NOTES = 4_000_000
LINKS_PER_FILE = 50_000

with serving():
    call("POST", "/files?name=kept", join("ann"), "contents")
lose_catalog()

# Only the names of these are read, so links will do, and they take no room.
for number in range(NOTES):
    note = f"a/{uuid.UUID(int=number)}.deleted"
    if number % LINKS_PER_FILE == 0:
        original = note
        open(original, "w").close()
    else:
        os.link(original, note)

with serving():
    assert call("POST", "/recovery", operator()) == {"recovered": 1, "unlisted": 0, "unreadable": []}
