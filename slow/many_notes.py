#!/usr/bin/env python3
"""Recovers a file from a mirror that has four million entries, as twenty full accounts would."""
import json
import os
import shutil
import subprocess
import urllib.request
import uuid

NOTES = 4_000_000
LINKS_PER_FILE = 50_000
PASSWORD = "a long password"


def start():
    settings = dict(os.environ, OPERATOR_NAME="otto", OPERATOR_PASSWORD=PASSWORD)
    command = [os.environ["PROGRAM"], "--mirror", "a", "--mirror", "b"]
    started = subprocess.Popen(command, env=settings, stdout=subprocess.PIPE)
    assert started.stdout.readline(), "the server didn't start"
    return started


def post(path, token=None, body=None):
    login = {"authorization": f"Bearer {token}"} if token else {}
    request = urllib.request.Request(
        f"http://127.0.0.1:{os.environ['PORT']}{path}",
        json.dumps(body).encode(),
        {**login, "content-type": "application/json"},
    )
    return json.load(urllib.request.urlopen(request, timeout=300))


server = start()
try:
    ann = post("/join", body={"name": "ann", "password": PASSWORD})["token"]
    post("/files?name=kept", ann, "contents")
    server.kill()
    server.wait()
    shutil.rmtree(os.environ.get("DATA", "data"))

    # Only the names of these are read, so links will do, and they take no room.
    for number in range(NOTES):
        note = f"a/{uuid.UUID(int=number)}.deleted"
        if number % LINKS_PER_FILE == 0:
            original = note
            open(original, "w").close()
        else:
            os.link(original, note)

    server = start()
    otto = post("/login", body={"name": "otto", "password": PASSWORD})["token"]
    assert post("/recovery", otto) == {"recovered": 1, "unlisted": 0, "unreadable": []}
finally:
    server.kill()
