#!/usr/bin/env python3
"""Reads a library's reports on the built server, after a robot has used a new session ID each time."""
from largest import add_library, call, download, fetch, post, start

STATEMENTS = "/libraries/eth/statements"
FIRST_QUARTER = {"from": "2026-01", "through": "2026-03"}
RENEWAL_REPORT = "/libraries/eth/usage?from=2026-01&through=2026-03"
DAY = 86_400
NINE_AM = 9 * 3600


def open_journal():
    """One reader downloads an article on January 1, and the statement q1 is issued."""
    add_library("eth", "192.0.2.0/24", since="2010-01-01")
    primes = {"title": "Primes", "publication_year": 1999, "versions": ["p.v1"], "doi": "10.5555/primes"}
    call("PUT", "/articles/p", primes)
    post([download("first", "r", NINE_AM, "p.v1", "192.0.2.7")])
    assert fetch("PUT", f"{STATEMENTS}/q1", FIRST_QUARTER)[0] == 201


def view(event_id, session, second, address="192.0.2.7"):
    return {**download(event_id, session, second, "p.v1", address), "action": "abstract_view"}


def figures(report):
    """Returns those that aren't 0."""
    found = {"events": report["events"], **report["counted"], **report["excluded"]}
    return {name: figure for name, figure in found.items() if figure}


def check_one_a_minute():
    post([view(f"{n}", f"{n}".ljust(256, "x"), n * 60) for n in range(100_000)])
    post([download(f"again-{at}", "r", at, "p.v1", "192.0.2.7") for at in [NINE_AM + 10, 59 * DAY]])

    report = call("GET", RENEWAL_REPORT)
    assert figures(report) == dict(events=100_003, abstract_views=100_000, downloads=2, unique_reads=2, double_click=1)
    assert [month["events"] for month in report["months"]] == [44_642, 40_320, 15_041]
    changes = call("GET", f"{STATEMENTS}/q1/changes")
    assert figures(changes) == dict(events=100_002, abstract_views=100_000, downloads=1, unique_reads=1, double_click=1)


if __name__ == "__main__":
    server = start()
    try:
        open_journal()
        check_one_a_minute()
    finally:
        server.kill()
