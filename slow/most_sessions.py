#!/usr/bin/env python3
"""Reads a library's reports after a robot has used millions of session IDs in one month.

It takes about a quarter of an hour, so the gate leaves it out. To run it:

    stet build && slow/most_sessions.py tmp/main
"""
import json
import uuid
from concurrent.futures import ThreadPoolExecutor

from own_server import own_server
from largest import call, fetch, post
from many_sessions import FIRST_QUARTER, RENEWAL_REPORT, STATEMENTS, figures, open_journal, view


def fill(views, id_size):
    def post_batch(first):
        numbers = range(first, first + 1000)
        post([view(f"{n:07}", str(uuid.uuid4()).ljust(id_size, "x"), n // 4, "192.0.2.9") for n in numbers])

    with ThreadPoolExecutor(2) as pool:
        list(pool.map(post_batch, range(0, views, 1000)))


def check(views, statement):
    january = dict(events=views + 1, abstract_views=views, downloads=1, unique_reads=1)
    assert figures(call("GET", "/libraries/eth/reports/2026-01")) == january
    assert figures(call("GET", RENEWAL_REPORT)) == january
    assert figures(call("GET", f"{STATEMENTS}/q1/changes")) == dict(events=views, abstract_views=views)
    status, issued = fetch("PUT", f"{STATEMENTS}/{statement}", FIRST_QUARTER)
    assert status == 201 and figures(json.loads(issued)) == january


for views, id_size in [(3_500_000, 256), (9_000_000, 36)]:
    with own_server():
        open_journal()
        fill(views, id_size)
        check(views, "q2")
