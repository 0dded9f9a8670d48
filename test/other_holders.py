#!/usr/bin/env python3
"""The libraries that hold ETH's network before and after it don't wait on ETH's readers."""
from harness import Server, call
from steps import add_library, post_busy_month, report_times

with Server() as server:
    add_library("eth", "2001:db8::/32", since="2026-01-01", through="2026-01-30")
    post_busy_month()
    server.kill_and_restart()

    add_library("former", "2001:db8::/32", through="2025-12-31")
    add_library("next", "2001:db8::/32", since="2026-01-31")
    for library in ["former", "next"]:
        assert call("GET", f"/libraries/{library}/reports/2026-01")["events"] == 0

    *empty, busy = report_times("former", "next", "eth")
    assert max(empty) < busy / 10, f"an empty report took {max(empty):.2f} s, and a busy one {busy:.2f} s"
