"""The steps from which the scripts in test/ and slow/ build their journals and read their reports."""
import time
from concurrent.futures import ThreadPoolExecutor

from harness import call, fetch, timed

# An event's time is given in seconds since the start of 2026.
JANUARY_2026 = 1_767_225_600
DAY = 86_400
NINE_AM = 9 * 3600

FIRST_QUARTER = {"from": "2026-01", "through": "2026-03"}
THREE_YEARS = {"from": "2023-04", "through": "2026-03"}
STATEMENTS = "/libraries/eth/statements"
RENEWAL_REPORT = "/libraries/eth/usage?from=2026-01&through=2026-03"


def longest_id(number):
    """Returns 256 bytes that take nearly six times as many in JSON."""
    return f"{number:04}".ljust(256, "\x01")


def longest_doi(number, filler="\x01"):
    return f"10.{number}/".ljust(256, filler)


def download(event_id, session, second, version, address="2001:db8::1"):
    return {
        "id": event_id,
        "session": session,
        "at": time.strftime("%Y-%m-%dT%H:%M:%SZ", time.gmtime(JANUARY_2026 + second)),
        "action": "download",
        "version": version,
        "address": address,
    }


def view(event_id, session, second, address="192.0.2.7"):
    return {**download(event_id, session, second, "p.v1", address), "action": "abstract_view"}


def post(events):
    for at in range(0, len(events), 1000):
        batch = events[at : at + 1000]
        assert call("POST", "/events", {"events": batch})["recorded"] == len(batch)


def add_library(library, addresses, since="2020-01-01", through=None):
    call("PUT", f"/libraries/{library}", {"name": library})
    call("POST", f"/libraries/{library}/ranges", {"addresses": addresses, "from": since, "through": through})


def open_journal():
    """One reader downloads an article on January 1, and the statement q1 is issued."""
    add_library("eth", "192.0.2.0/24", since="2010-01-01")
    primes = {"title": "Primes", "publication_year": 1999, "versions": ["p.v1"], "doi": "10.5555/primes"}
    call("PUT", "/articles/p", primes)
    post([download("first", "r", NINE_AM, "p.v1", "192.0.2.7")])
    assert fetch("PUT", f"{STATEMENTS}/q1", FIRST_QUARTER)[0] == 201


READERS = 50_000
CRAWLER_EVENTS = 100_000


def post_busy_month():
    """A crawler and many readers use an article in January, and each reader has both of its versions."""
    call("PUT", "/articles/knots", {"title": "Knots", "publication_year": 2025, "versions": ["v1", "v2"]})
    post([download(f"crawl-{n}", "crawler", n, "v1") for n in range(CRAWLER_EVENTS)])
    for version in ["v1", "v2"]:
        post([download(f"{version}-{n}", f"reader-{n}", n * 50, version) for n in range(READERS)])


def fill_wide_catalog(size, address, second=0, doi_filler="\x01"):
    """Puts articles with the longest titles and DOIs, in up to 5,000 years, and downloads each once."""

    def put(n):
        article = {"title": f"{n}".ljust(1000, "x"), "publication_year": n % 5_000, "versions": [f"wide-{n}"]}
        call("PUT", f"/articles/wide-{n:05}", {**article, "doi": longest_doi(n, doi_filler)})

    with ThreadPoolExecutor(16) as pool:
        list(pool.map(put, range(size)))
    post([download(f"wide-{n}", f"wide-{n}", second, f"wide-{n}", address) for n in range(size)])


def usage_path(library):
    return f"/libraries/{library}/usage?from={THREE_YEARS['from']}&through={THREE_YEARS['through']}"


def figures(report):
    """Returns those that aren't 0."""
    found = {"events": report["events"], **report["counted"], **report["excluded"]}
    return {name: figure for name, figure in found.items() if figure}


def report_times(*libraries):
    """Returns each report's best time. They take turns, so that a busy machine slows them alike."""
    rounds = [[timed(f"/libraries/{library}/reports/2026-01") for library in libraries] for _ in range(3)]
    return [min(times) for times in zip(*rounds)]
