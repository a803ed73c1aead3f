#!/usr/bin/env python3
"""Holds up the built server, and its disks by way of strace, and sees which mirror is blamed."""
import contextlib
import glob
import os
import shutil
import signal
import subprocess
import time
from concurrent.futures import ThreadPoolExecutor

from harness import begin, call, join, lose_catalog, operator, serving, skip

STALL = 35

if not shutil.which("strace"):
    skip("this needs strace")

background = ThreadPoolExecutor()


@contextlib.contextmanager
def fresh_server():
    """Runs the server with a fresh catalog, and gives its process and ann's and otto's tokens."""
    lose_catalog()

    # On one core, an upload that stalls is sure to hold up the other requests.
    with serving(STET_CORES="1") as server:
        yield server, join("ann"), operator()


@contextlib.contextmanager
def stalling(server, system_call, paths, which="1+"):
    """Has those calls on those files take 35 seconds."""
    command = ["strace", "-f", "-o", os.devnull, "-p", str(server.pid)]
    command += ["-e", f"inject={system_call}:delay_enter={STALL}s:when={which}"]
    command += [f"--trace-path={os.path.abspath(path)}" for path in paths]
    with subprocess.Popen(command, stderr=subprocess.PIPE) as tracer:
        try:
            assert b"attached" in tracer.stderr.readline()
            yield
        finally:
            tracer.kill()


def upload_large(ann):
    return call("POST", "/files?name=large", ann, os.urandom(1 << 20) * 200)["id"]


def begin_sweep(otto, file):
    return background.submit(call, "POST", "/sweeps", otto, {"budget_bytes": 10**9, "file": file})


def faults(otto):
    return [mirror["faults"] for mirror in call("GET", "/report", otto)["mirrors"]]


def uploads_stall_in_a():
    with fresh_server() as (server, ann, otto):
        file = upload_large(ann)
        os.remove(f"a/{file}")
        headers = {"content-length": "10"}
        uploads = [begin("POST", "/files?name=small", ann, b"01234", headers) for _ in range(8)]

        time.sleep(1)
        with stalling(server, "pwrite64", glob.glob("a/*.part"), which="1"):
            sweep = begin_sweep(otto, file)
            time.sleep(0.3)
            for upload in uploads:
                upload.send(b"56789")
            swept = sweep.result()

        assert swept["files_with_losses"] == 0 and swept["mirrors_away"] == [], swept
        assert faults(otto)[1] == 0
        assert [upload.getresponse().status for upload in uploads] == [201] * 8


def the_server_is_paused():
    with fresh_server() as (server, ann, otto):
        sweep = begin_sweep(otto, upload_large(ann))
        time.sleep(0.1)
        server.send_signal(signal.SIGSTOP)
        time.sleep(STALL)
        assert not sweep.done()
        server.send_signal(signal.SIGCONT)
        swept = sweep.result()
        assert swept["copies_finished"] == 2 and swept["mirrors_away"] == [], swept
        assert faults(otto) == [0, 0]


def reads_hang_in_a():
    with fresh_server() as (server, ann, otto):
        file = upload_large(ann)
        with stalling(server, "preadv2", [f"a/{file}"]):
            sweep = begin_sweep(otto, file)
            time.sleep(29)
            assert not sweep.done()
            assert sweep.result(timeout=5)["mirrors_away"] == ["a"] and faults(otto) == [1, 0]


def records_hang_in_a():
    with fresh_server() as (_, ann, _):
        for _ in range(40):
            call("POST", "/files?name=small", ann, b"x")

    records = glob.glob("a/*.record")
    with fresh_server() as (server, _, otto), stalling(server, "read,preadv2", records):
        recovery = background.submit(call, "POST", "/recovery", otto)
        assert recovery.result(timeout=60)["recovered"] == 40 and faults(otto) == [1, 0]


for case in [uploads_stall_in_a, the_server_is_paused, reads_hang_in_a, records_hang_in_a]:
    case()
    for mirror in "ab":
        shutil.rmtree(mirror)
