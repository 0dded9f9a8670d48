#!/usr/bin/env python3
"""Reads every kind of report of 80,000 articles with the longest titles and DOIs, 210 MB in JSON.

It takes over a minute, so the gate leaves it out. To run it:

    stet build && slow/widest_report.py tmp/main
"""
from own_server import own_server
from harness import call, fetch
from steps import THREE_YEARS, add_library, fill_wide_catalog, longest_doi, usage_path

ARTICLES = 80_000
STATEMENT = "/libraries/wide/statements/all"


def fill():
    add_library("wide", "192.0.2.0/24")
    fill_wide_catalog(ARTICLES, "192.0.2.7")
    assert fetch("PUT", STATEMENT, THREE_YEARS)[0] == 201


def check():
    dois = [longest_doi(n) for n in range(ARTICLES)]
    for path in 3 * ["/totals", "/libraries/wide/reports/2026-01", usage_path("wide"), STATEMENT]:
        assert [row["doi"] for row in call("GET", path)["articles"]] == dois, path


with own_server():
    fill()
    check()
