#!/usr/bin/env python3
"""Posts twelve years of one session to the built server, and reads the reports that have it.

It takes over a minute, so the gate leaves it out. To run it:

    stet build && slow/longest_session.py tmp/main
"""
from own_server import own_server
from harness import call
from steps import JANUARY_2026, add_library, download, post

JANUARY_2014 = 1_388_534_400
EVENTS = 2_200_000


def fill():
    add_library("eth", "2001:db8::/32", since="2010-01-01")
    call("PUT", "/articles/knots", {"title": "Knots", "publication_year": 2010, "versions": ["v1"]})
    began = JANUARY_2014 - JANUARY_2026
    for first in range(0, EVENTS, 1000):
        post([download(f"{n:07}", "monitor", began + n * 180, "v1") for n in range(first, first + 1000)])


def check():
    for path, events in [("/totals", EVENTS), ("/libraries/eth/reports/2026-01", 14_880)]:
        report = call("GET", path)
        assert report["events"] == report["excluded"]["crawler"] == events, path
    period = {"from": "2023-01", "through": "2025-12"}
    for report in [
        call("GET", "/libraries/eth/usage?from=2023-01&through=2025-12"),
        call("PUT", "/libraries/eth/statements/longest", period),
    ]:
        assert report["events"] == report["excluded"]["crawler"] == 1096 * 480
    assert not call("GET", "/libraries/eth/statements/longest/changes")["changed"]
    for n in [0, EVENTS - 1]:
        assert call("GET", f"/events/{n:07}") == {"status": "excluded", "reason": "crawler"}


with own_server():
    fill()
    check()
