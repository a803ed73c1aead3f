"""Starts and calls the built server, for the scripts beside this file."""
import contextlib
import http.client
import json
import os
import shutil
import subprocess
import sys

PASSWORD = "a long password"


def skip(why):
    """Ends a script that can't run on this machine."""
    with open(os.environ["SKIP_FILE"], "w") as reason:
        reason.write(why)
    sys.exit(0)


@contextlib.contextmanager
def serving(**defaults):
    """Runs the server on mirrors a and b, and gives its process, which is killed at the end."""
    settings = {**defaults, **os.environ, "OPERATOR_NAME": "otto", "OPERATOR_PASSWORD": PASSWORD}
    command = [os.environ["PROGRAM"], "--mirror", "a", "--mirror", "b"]
    with subprocess.Popen(command, env=settings, stdout=subprocess.PIPE) as server:
        try:
            assert server.stdout.readline(), "the server didn't start"
            yield server
        finally:
            server.kill()


def lose_catalog():
    with contextlib.suppress(FileNotFoundError):
        shutil.rmtree(os.environ.get("DATA", "data"))


def begin(method, path, token=None, body=None, headers={}):
    """Sends a request, and returns its connection without waiting for the reply."""
    connection = http.client.HTTPConnection("127.0.0.1", int(os.environ["PORT"]), timeout=300)
    login = {"authorization": f"Bearer {token}"} if token else {}
    connection.request(method, path, body, {**login, **headers})
    return connection


def send(method, path, token=None, body=None, headers={}):
    return begin(method, path, token, body, headers).getresponse()


def call(method, path, token=None, body=None):
    """Returns the JSON of a reply that has to be a success. A dict is sent as JSON."""
    if isinstance(body, dict):
        reply = send(method, path, token, json.dumps(body), {"content-type": "application/json"})
    else:
        reply = send(method, path, token, body)
    assert reply.status < 300, (path, reply.status, reply.read())
    return json.loads(reply.read() or "null")


def join(name):
    return call("POST", "/join", body={"name": name, "password": PASSWORD})["token"]


def operator():
    return call("POST", "/login", body={"name": "otto", "password": PASSWORD})["token"]
