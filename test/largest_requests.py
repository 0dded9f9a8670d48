#!/usr/bin/env python3
"""Sends the largest requests and a large month to the built server, kills it, and reads reports."""
from harness import Server, call, fetch
from steps import CRAWLER_EVENTS, READERS, THREE_YEARS, download, longest_doi, longest_id, post, post_busy_month, usage_path


def fill():
    call("PUT", "/libraries/eth", {"name": "x" * 1000})
    held = {"addresses": "2001:db8::/32", "from": "2026-01-01", "through": "2026-01-30"}
    call("POST", "/libraries/eth/ranges", held)
    versions = [longest_id(n) for n in range(100)]
    longest = {"title": "x" * 1000, "publication_year": 2024, "versions": versions, "doi": longest_doi(0)}
    call("PUT", "/articles/long", longest)

    post([download(longest_id(n), longest_id(n), n, versions[n % 100]) for n in range(1000)])
    post_busy_month()


def check():
    assert fetch("PUT", "/libraries/eth/statements/busy", THREE_YEARS)[0] == 201
    assert not call("GET", "/libraries/eth/statements/busy/changes")["changed"]
    for path in ["/totals", "/libraries/eth/reports/2026-01", usage_path("eth"), "/libraries/eth/statements/busy"]:
        report = call("GET", path)
        assert report["events"] == 1000 + CRAWLER_EVENTS + 2 * READERS, path
        assert report["counted"]["downloads"] == 1000 + 2 * READERS, path
        assert report["counted"]["unique_reads"] == 1000 + READERS, path
        assert report["excluded"]["crawler"] == CRAWLER_EVENTS, path
        assert [row.get("doi") for row in report["articles"]] == [None, longest_doi(0)], path
    assert call("GET", "/events/crawl-0") == {"status": "excluded", "reason": "crawler"}


with Server() as server:
    fill()
    server.kill_and_restart()
    check()
    server.stop_cleanly()
