#!/usr/bin/env python3
"""Makes other writes while statements of 80,000 articles with the longest titles and DOIs are saved.

It takes about six minutes and 8 GB of memory, so the gate leaves it out. To run it:

    stet build && slow/busy_writers.py tmp/main
"""
import itertools
import json
import threading
import time
from concurrent.futures import ThreadPoolExecutor

from own_server import own_server
from harness import call, fetch
from steps import DAY, FIRST_QUARTER, STATEMENTS, download, fill_wide_catalog, longest_id, open_journal, post

ARTICLES = 80_000
DECEMBER_1 = 334 * DAY
numbers = itertools.count()


def issue(_):
    status, issued = fetch("PUT", f"{STATEMENTS}/s{next(numbers)}", FIRST_QUARTER)
    assert status == 201 and len(json.loads(issued)["articles"]) == ARTICLES + 1


def post_one(n):
    post([download(f"{n}", f"{n}", DECEMBER_1, "p.v1", "192.0.2.7")])


def post_largest_batch(n):
    ids = [longest_id(f"{n}-{k}") for k in range(1000)]
    post([download(each, each, DECEMBER_1, "p.v1", "192.0.2.7") for each in ids])


def edit_catalog(n):
    call("PUT", f"/articles/new-{n}", {"title": "New", "publication_year": 2026, "versions": [f"new-{n}"]})
    fetch("DELETE", f"/articles/new-{n}")


def edit_ranges(_):
    held = {"addresses": "198.51.100.0/24", "from": "2026-01-01"}
    path = "/libraries/eth/ranges/" + call("POST", "/libraries/eth/ranges", held)["id"]
    call("PUT", path, {**held, "through": "2026-06-30"})
    fetch("DELETE", path)


def edit_keys(_):
    fetch("DELETE", "/keys/" + call("POST", "/keys", {"label": "Spare", "role": "editor"})["id"])


def issue_small_statement(n):
    call("PUT", f"/libraries/small-{n}", {"name": "Small"})
    assert fetch("PUT", f"/libraries/small-{n}/statements/q1", FIRST_QUARTER)[0] == 201


# Between them, these call each route that writes.
EVERY_WRITE = [post_one, post_largest_batch, edit_catalog, edit_ranges, edit_keys, issue_small_statement]


def write_during_statements(writers, statements, at_once):
    """Repeats each write, 10 ms apart, and returns how many were made. None is ever sent again."""
    done = threading.Event()

    def repeat(write):
        for count in itertools.count(1):
            write(next(numbers))
            time.sleep(0.01)
            if done.is_set():
                return count

    with ThreadPoolExecutor(len(writers)) as clients, ThreadPoolExecutor(at_once) as librarians:
        counts = clients.map(repeat, writers)
        try:
            list(librarians.map(issue, range(statements)))
        finally:
            done.set()
        return sum(counts)


with own_server():
    open_journal()
    # With DOIs that JSON has to escape, the 36 replies at once would take twice the memory.
    fill_wide_catalog(ARTICLES, "192.0.2.7", doi_filler="x")
    posts = write_during_statements(4 * [post_one], statements=20, at_once=1)
    assert call("GET", "/totals?from=2026-12&through=2026-12")["events"] == posts
    write_during_statements(EVERY_WRITE, statements=20, at_once=1)
    write_during_statements(EVERY_WRITE, statements=36, at_once=36)
