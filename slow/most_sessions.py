#!/usr/bin/env python3
"""Reads a library's reports after a robot has used millions of session IDs in one month.

It takes about a quarter of an hour, so the gate leaves it out. To run it:

    stet build && slow/most_sessions.py tmp/main
"""
import json
import time
import uuid
from concurrent.futures import ThreadPoolExecutor

from own_server import own_server
from harness import call, fetch
from steps import DAY, FIRST_QUARTER, RENEWAL_REPORT, STATEMENTS, figures, open_journal, post, view


def fill(views, id_size):
    open_journal()

    def post_batch(first):
        numbers = range(first, first + 1000)
        post([view(f"{n:07}", str(uuid.uuid4()).ljust(id_size, "x"), n // 4, "192.0.2.9") for n in numbers])

    with ThreadPoolExecutor(2) as pool:
        list(pool.map(post_batch, range(0, views, 1000)))


def check(views, statement):
    january = dict(events=views + 1, abstract_views=views, downloads=1, unique_reads=1)
    assert figures(call("GET", "/libraries/eth/reports/2026-01")) == january
    assert figures(call("GET", RENEWAL_REPORT)) == january
    assert figures(call("GET", f"{STATEMENTS}/q1/changes")) == dict(events=views, abstract_views=views)
    status, issued = fetch("PUT", f"{STATEMENTS}/{statement}", FIRST_QUARTER)
    assert status == 201 and figures(json.loads(issued)) == january


def check_while_busy(views):
    """Heavy posting makes the store compact its files about once a minute, which ends long reads."""
    end = time.monotonic() + 240

    def post_in_december():
        while time.monotonic() < end:
            ids = [str(uuid.uuid4()).ljust(256, "x") for _ in range(1000)]
            post([view(each, each, 334 * DAY) for each in ids])

    def read_reports():
        while time.monotonic() < end:
            check(views, uuid.uuid4())

    def read_totals():
        while time.monotonic() < end:
            assert call("GET", "/totals?through=2026-03")["events"] == views + 1

    with ThreadPoolExecutor(5) as pool:
        for task in [pool.submit(work) for work in 2 * [post_in_december, read_reports] + [read_totals]]:
            task.result()


with own_server():
    fill(3_500_000, id_size=256)
    check(3_500_000, "q2")

with own_server():
    fill(9_000_000, id_size=36)
    check(9_000_000, "q2")
    check_while_busy(9_000_000)
