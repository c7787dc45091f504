#!/usr/bin/env python3
"""Opens the data that README.md's example left in the last build before claims were confirmed.

It needs the program's path in PROGRAM and a free port in PORT.
"""
import os
import subprocess

from helpers import ADMIN, call, start


def left_to_do(year):
    claims = call(ADMIN, "GET", f"/years/{year}/todo")["claims"]
    return [(claim["course"], claim["reasons"]) for claim in claims]


def check_routes():
    for year, revision in [("2027", 5), ("2028", 1)]:
        report = call(ADMIN, "GET", f"/years/{year}/coverage")
        assert report["is_covered"] and report["status"]["revision"] == revision
        assert left_to_do(year) == []
        lab = call(ADMIN, "GET", f"/years/{year}/courses/lab")
        assert list(lab["claims"]) == ["design"] and lab["unconfirmed"] == [] and lab["challenges"] == {}

    both = [("lab", ["unconfirmed"]), ("field", ["unconfirmed"])]
    call(ADMIN, "POST", "/years", {"year": "2029", "copy_of": "2028"}, 201)
    assert left_to_do("2029") == both

    # An old draft is reviewed like any other.
    ann = call(ADMIN, "POST", "/people/ann/token")["token"]
    path = "/years/2028/courses/lab/confirmation"
    assert call(ann, "POST", path, {"revision": 1})["revision"] == 1
    call(ann, "POST", path, {"revision": 0}, 409)
    curriculum = call(ADMIN, "GET", "/years/2028/curriculum")
    curriculum["outcomes"][0]["title"] = "Plan an experiment"
    call(ADMIN, "PUT", "/years/2028/curriculum", curriculum)
    assert left_to_do("2028") == both
    curriculum["outcomes"][0]["title"] = "Run an experiment"
    assert call(ADMIN, "PUT", "/years/2028/curriculum", curriculum, 409)["error"] == "map_changed"
    call(ann, "POST", path, {"revision": 1}, 409)
    assert call(ann, "POST", path, {"revision": 2})["revision"] == 3


archive = os.path.join(os.path.dirname(__file__), "data", "before_confirmations.tar.gz")
subprocess.run(["tar", "-xzf", archive], check=True)
os.chmod("data", 0o700)
server = start(DATA="data")
try:
    check_routes()
finally:
    server.kill()
