#!/usr/bin/env python3
"""Times a renewal report on the built server, and reads a large statement before and after a kill."""
import json

from harness import Server, call, fetch, timed
from steps import DAY, FIRST_QUARTER, add_library, download, fill_wide_catalog, longest_doi, post, usage_path

ARTICLES = 5_000


def check_renewal_speed():
    """A renewal report takes no longer than its months do, with readers who come back each month."""
    add_library("regulars", "203.0.113.0/24")
    visits = [(reader, -day * DAY) for reader in range(300) for day in range(0, 1000, 25)]
    post([download(f"regular-{n}{at}", f"regular-{n}", at, "k.v1", "203.0.113.7") for n, at in visits])
    months = [row["month"] for row in call("GET", usage_path("regulars"))["months"]]
    monthly = [f"/libraries/regulars/reports/{month}" for month in months]
    rounds = [(timed(usage_path("regulars")), timed(*monthly)) for _ in range(3)]
    whole, one_by_one = (min(times) for times in zip(*rounds))
    assert whole <= one_by_one, f"it took {whole:.2f} s, and its months {one_by_one:.2f} s"


def read_wide_statement():
    return [fetch("GET", f"/libraries/wide/statements/q1?format={form}") for form in ["json", "csv"]]


def issue_wide_statement():
    """Issues a statement of thousands of articles with the longest titles and DOIs, and returns how it reads."""
    add_library("wide", "198.51.100.0/24")
    march_5 = 63 * DAY
    fill_wide_catalog(ARTICLES, "198.51.100.7", march_5)
    post([download(version, version, march_5, version, "198.51.100.7") for version in ["k.v1", "p.v1"]])

    status, issued = fetch("PUT", "/libraries/wide/statements/q1", FIRST_QUARTER)
    assert status == 201 and len(json.loads(issued)["articles"]) == ARTICLES + 2
    as_json, as_csv = read_wide_statement()
    assert as_json == (200, issued) and as_csv[1].count(b"\r\n") == 1 + ARTICLES + 2
    return [as_json, as_csv]


def check_wide_statement(as_issued):
    """It reads the same even after its library has lost all of its use."""
    (held,) = call("GET", "/libraries/wide/ranges")["ranges"]
    fetch("DELETE", f"/libraries/wide/ranges/{held['id']}")
    assert read_wide_statement() == as_issued
    changes = call("GET", "/libraries/wide/statements/q1/changes")
    assert [row["counted"]["downloads"] for row in changes["articles"]] == [-1] * (ARTICLES + 2)
    for report in [json.loads(as_issued[0][1]), changes]:
        assert all(row["doi"] == longest_doi(row["publication_year"]) for row in report["articles"][2:])


with Server() as server:
    call("PUT", "/articles/k", {"title": "On knots", "publication_year": 2025, "versions": ["k.v1"]})
    call("PUT", "/articles/p", {"title": "Primes", "publication_year": 1999, "versions": ["p.v1"]})
    check_renewal_speed()
    as_issued = issue_wide_statement()
    server.kill_and_restart()
    check_wide_statement(as_issued)
