#!/usr/bin/env python3
"""Reads a library's reports on the built server, after a robot has used a new session ID each time.

The server is given too little memory to hold all of the IDs, as any server has for some number.
"""
from harness import Server, call
from steps import DAY, NINE_AM, RENEWAL_REPORT, STATEMENTS, add_library, download, figures, open_journal, post, view


def check_one_a_minute():
    post([view(f"{n}", f"{n}".ljust(256, "x"), n * 60) for n in range(100_000)])
    post([download(f"again-{at}", "r", at, "p.v1", "192.0.2.7") for at in [NINE_AM + 10, 59 * DAY]])

    report = call("GET", RENEWAL_REPORT)
    assert figures(report) == dict(events=100_003, abstract_views=100_000, downloads=2, unique_reads=2, double_click=1)
    assert [month["events"] for month in report["months"]] == [44_642, 40_320, 15_041]
    changes = call("GET", f"{STATEMENTS}/q1/changes")
    assert figures(changes) == dict(events=100_002, abstract_views=100_000, downloads=1, unique_reads=1, double_click=1)


def check_among_others():
    """A report that reads the whole log still leaves out what isn't its own."""
    views = 200_000
    post([view(f"more-{n}", f"more-{n}".ljust(256, "x"), n) for n in range(views)])
    post([view(f"crawl-{n}", "crawler", DAY) for n in range(41)])
    add_library("mit", "198.51.100.0/24")
    post([view("at-mit", "m", 0, "198.51.100.7"), view("april", "a", 90 * DAY), view("december", "d", -1)])

    # Its first click was at the other library.
    post([view("roamer-1", "roamer", 0, "198.51.100.7"), view("roamer-2", "roamer", 1)])

    report = call("GET", RENEWAL_REPORT)
    counted = dict(abstract_views=100_000 + views, downloads=2, unique_reads=2)
    assert figures(report) == dict(events=100_045 + views, **counted, crawler=41, double_click=2)
    assert [month["events"] for month in report["months"]] == [44_684 + views, 40_320, 15_041]
    assert figures(call("GET", "/libraries/mit/reports/2026-01")) == dict(events=2, abstract_views=2)


with Server(STET_MEMORY="256M"):
    open_journal()
    check_one_a_minute()
    check_among_others()
