"""Runs the built server, and calls it as its admin. The scripts in test/ and slow/ share this."""
import json
import os
import subprocess
import time
import urllib.request

TOKEN = "an-admin-token-for-the-script"


class Server:
    """Runs $PROGRAM for as long as a `with` block lasts, with any further settings."""

    def __init__(self, **settings):
        self.settings = dict(os.environ, ADMIN_TOKENS=f"root:{TOKEN}", **settings)

    def __enter__(self):
        self.start()
        return self

    def __exit__(self, *_):
        self.kill()

    def start(self):
        self.process = subprocess.Popen([os.environ["PROGRAM"]], env=self.settings, stdout=subprocess.PIPE)
        assert self.process.stdout.readline(), "the server didn't start"

    def kill(self):
        self.process.kill()
        self.process.wait()

    def kill_and_restart(self):
        self.kill()
        self.start()

    def stop_cleanly(self):
        self.process.terminate()
        assert self.process.wait(30) == 0, "the server didn't stop cleanly"


def fetch(method, path, body=None):
    request = urllib.request.Request(
        os.environ["URL"] + path,
        data=None if body is None else json.dumps(body).encode(),
        headers={"authorization": f"Bearer {TOKEN}", "content-type": "application/json"},
        method=method,
    )
    with urllib.request.build_opener(urllib.request.ProxyHandler({})).open(request, timeout=120) as reply:
        return reply.status, reply.read()


def call(method, path, body=None):
    return json.loads(fetch(method, path, body)[1])


def timed(*paths):
    began = time.monotonic()
    for path in paths:
        fetch("GET", path)
    return time.monotonic() - began
