#!/usr/bin/env python3
"""A monitor that keeps its session for years is a crawler, however slow, and costs no more for each
of its events than one that's a few weeks old."""
from harness import Server, call
from steps import add_library, download, post, report_times

SIZES = {"young": 10_000, "old": 400_000}

with Server() as server:
    call("PUT", "/articles/knots", {"title": "Knots", "publication_year": 2025, "versions": ["v1"]})
    for number, (name, size) in enumerate(SIZES.items()):
        address = f"192.0.2.{number}"
        add_library(name, address)
        post([download(f"{name}-{n:06}", name, (n + 1 - size) * 300, "v1", address) for n in range(size)])
        assert call("GET", f"/libraries/{name}/reports/2026-01")["excluded"]["crawler"] == 1

    young, old = (took / size for took, size in zip(report_times(*SIZES), SIZES.values()))
    assert old < 4 * young, f"each event of a long session took {old / young:.1f} times as long"
    server.stop_cleanly()
