#!/usr/bin/env python3
"""Starts the built server on data that the last build without DOIs wrote.

before_dois.zip is that data folder, less its reserved room. It has the library eth, the article k,
one download and the statement q1. AS_ISSUED is what that build replied.
"""
import pathlib
import zipfile

from harness import Server, call, fetch
from steps import STATEMENTS, download, post

JANUARY = {"from": "2026-01", "through": "2026-01"}
COUNTED = '"counted":{"abstract_views":0,"downloads":1,"unique_reads":1,"refusals":0}'
FIGURES = '"events":1,' + COUNTED + ',"excluded":{"crawler":0,"double_click":0,"unknown_version":0}'
AS_ISSUED = {
    "json": '{"id":"q1","issued_at":"2027-01-07T08:46:28.274633Z","library":"eth","library_name":"eth",'
    '"from":"2026-01","through":"2026-01",' + FIGURES + ',"months":[{"month":"2026-01",' + FIGURES + "}],"
    '"publication_years":[{"publication_year":2025,' + COUNTED + "}],"
    '"articles":[{"id":"k","title":"On knots","publication_year":2025,' + COUNTED + "}]}",
    "csv": "article,title,publication_year,abstract_views,downloads,unique_reads,refusals\r\n"
    "k,On knots,2025,0,1,1,0\r\n",
}


def check_old_statement():
    assert fetch("PUT", f"{STATEMENTS}/q1", JANUARY) == (200, AS_ISSUED["json"].encode())
    for form, body in AS_ISSUED.items():
        assert fetch("GET", f"{STATEMENTS}/q1?format={form}") == (200, body.encode()), form


with zipfile.ZipFile(pathlib.Path(__file__).with_suffix(".zip")) as saved:
    saved.extractall()

with Server() as server:
    knots = {"title": "On knots", "publication_year": 2025, "versions": ["k.v1"]}
    assert call("GET", "/articles/k") == {"id": "k", **knots}
    check_old_statement()

    call("PUT", "/articles/k", {**knots, "doi": "10.5555/Knots"})
    assert not call("GET", f"{STATEMENTS}/q1/changes")["changed"]
    call("PUT", f"{STATEMENTS}/q2", JANUARY)
    post([download("2", "b", 0, "k.v1", "192.0.2.7")])
    server.kill_and_restart()

    check_old_statement()
    assert [row["doi"] for row in call("GET", f"{STATEMENTS}/q1/changes")["articles"]] == ["10.5555/Knots"]
    assert fetch("GET", f"{STATEMENTS}/q2?format=csv")[1].endswith(b",doi\r\nk,On knots,2025,0,1,1,0,10.5555/Knots\r\n")
