#!/usr/bin/env python3
"""Sends the largest requests and a large month to the built server, kills it, and reads reports."""
from harness import Server, call, fetch
from steps import THREE_YEARS, add_library, download, longest_doi, longest_id, post, report_times, usage_path

READERS = 50_000
CRAWLER_EVENTS = 100_000


def fill():
    call("PUT", "/libraries/eth", {"name": "x" * 1000})
    held = {"addresses": "2001:db8::/32", "from": "2026-01-01", "through": "2026-01-30"}
    call("POST", "/libraries/eth/ranges", held)
    versions = [longest_id(n) for n in range(100)]
    longest = {"title": "x" * 1000, "publication_year": 2024, "versions": versions, "doi": longest_doi(0)}
    call("PUT", "/articles/long", longest)
    call("PUT", "/articles/knots", {"title": "Knots", "publication_year": 2025, "versions": ["v1", "v2"]})

    post([download(longest_id(n), longest_id(n), n, versions[n % 100]) for n in range(1000)])
    post([download(f"crawl-{n}", "crawler", n, "v1") for n in range(CRAWLER_EVENTS)])
    for version in ["v1", "v2"]:
        post([download(f"{version}-{n}", f"reader-{n}", n * 50, version) for n in range(READERS)])


def check():
    assert fetch("PUT", "/libraries/eth/statements/busy", THREE_YEARS)[0] == 201
    assert not call("GET", "/libraries/eth/statements/busy/changes")["changed"]
    for path in ["/totals", "/libraries/eth/reports/2026-01", usage_path("eth"), "/libraries/eth/statements/busy"]:
        report = call("GET", path)
        assert report["events"] == 1000 + CRAWLER_EVENTS + 2 * READERS, path
        assert report["counted"]["downloads"] == 1000 + 2 * READERS, path
        assert report["counted"]["unique_reads"] == 1000 + READERS, path
        assert report["excluded"]["crawler"] == CRAWLER_EVENTS, path
        assert [row.get("doi") for row in report["articles"]] == [None, longest_doi(0)], path
    assert call("GET", "/events/crawl-0") == {"status": "excluded", "reason": "crawler"}


def check_other_holders():
    """The libraries that hold ETH's network before and after it don't wait on ETH's readers."""
    add_library("former", "2001:db8::/32", through="2025-12-31")
    add_library("next", "2001:db8::/32", since="2026-01-31")
    for library in ["former", "next"]:
        assert call("GET", f"/libraries/{library}/reports/2026-01")["events"] == 0

    *empty, busy = report_times("former", "next", "eth")
    assert max(empty) < busy / 10, f"an empty report took {max(empty):.2f} s, and a busy one {busy:.2f} s"


def check_long_session():
    """A monitor that keeps its session for years is a crawler, however slow, and costs no more
    for each of its events than one that's a few weeks old."""
    sizes = {"young": 10_000, "old": 400_000}
    for number, (name, size) in enumerate(sizes.items()):
        address = f"192.0.2.{number}"
        add_library(name, address)
        post([download(f"{name}-{n:06}", name, (n + 1 - size) * 300, "v1", address) for n in range(size)])
        assert call("GET", f"/libraries/{name}/reports/2026-01")["excluded"]["crawler"] == 1

    young, old = (took / size for took, size in zip(report_times(*sizes), sizes.values()))
    assert old < 4 * young, f"each event of a long session took {old / young:.1f} times as long"


with Server() as server:
    fill()
    server.kill_and_restart()
    check()
    check_other_holders()
    check_long_session()
    server.stop_cleanly()
