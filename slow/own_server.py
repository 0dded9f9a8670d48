"""Runs a slow script's own server, and lets the script import the helpers in test/."""
import contextlib
import os
import socket
import sys
import tempfile

sys.path.insert(0, os.path.join(os.path.dirname(__file__), "..", "test"))
from harness import Server


@contextlib.contextmanager
def own_server():
    """Runs the program that the script's argument names, on a free port and an empty folder."""
    with tempfile.TemporaryDirectory() as data:
        with socket.create_server(("127.0.0.1", 0)) as probe:
            port = probe.getsockname()[1]
        os.environ.update(PROGRAM=sys.argv[1], DATA=data, PORT=str(port), URL=f"http://127.0.0.1:{port}")
        with Server():
            yield
