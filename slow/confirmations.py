#!/usr/bin/env python3
"""Stores three of the fullest years, and keeps rewording and confirming them, so that the store
rewrites its journal again and again. Every save has to succeed. It takes about seven minutes.

Run it in an empty folder, with the program's path in PROGRAM and a free port in PORT.
"""
import os
import random
import string
import sys
import time
from concurrent.futures import ThreadPoolExecutor

sys.path.insert(0, os.path.join(os.path.dirname(__file__), "..", "test"))
from helpers import ADMIN, add_member, call, start, timed

draw = random.Random(1)


def text(size):
    """It's random so that the store can't make it any smaller."""
    return "".join(draw.choices(string.ascii_letters + string.digits, k=size))


def codes(count):
    return [text(32) for _ in range(count)]


YEARS, OUTCOMES, COURSES = codes(3), codes(100), codes(500)
LEAD, MEMBER = codes(2)


def fill(lead, member, course):
    path = f"/years/{YEARS[0]}/courses/{course}"
    exams = codes(50)
    for exam in exams:
        call(lead, "PUT", f"{path}/assessments/{exam}", {"title": text(500), "kind": "exam"})
    for outcome in OUTCOMES:
        claim = {"level": "mastered", "assessments": draw.sample(exams, 10)}
        call(lead, "PUT", f"{path}/claims/{outcome}", claim)
        call(member, "PUT", f"{path}/claims/{outcome}/challenge", {"reason": text(500)})


def set_up(lead, member):
    curriculum = {
        "outcomes": [{"code": code, "title": text(500), "required_level": "mastered"} for code in OUTCOMES],
        "courses": [{"code": code, "title": text(500), "lead": LEAD} for code in COURSES],
        "required": COURSES,
        "electives": [],
    }
    call(ADMIN, "PUT", f"/years/{YEARS[0]}/curriculum", curriculum)
    with ThreadPoolExecutor(8) as pool:
        list(pool.map(lambda course: fill(lead, member, course), COURSES))
    for year in YEARS[1:]:
        timed(ADMIN, "POST", "/years", {"year": year, "copy_of": YEARS[0]}, 201)


def reword_and_confirm(lead, year, outcome):
    """Returns how long the slowest confirmation took."""
    curriculum = call(ADMIN, "GET", f"/years/{year}/curriculum")
    curriculum["outcomes"][outcome]["title"] = text(500)
    seen = call(ADMIN, "PUT", f"/years/{year}/curriculum", curriculum)["revision"]
    slowest = 0
    for done, course in enumerate(COURSES, 1):
        began = time.monotonic()
        reply = call(lead, "POST", f"/years/{year}/courses/{course}/confirmation", {"revision": seen})
        slowest = max(slowest, time.monotonic() - began)
        assert reply["revision"] == seen + done
    return slowest


server = start()
try:
    lead, member = add_member(LEAD), add_member(MEMBER)
    set_up(lead, member)
    slowest = max(reword_and_confirm(lead, YEARS[turn % 3], turn) for turn in range(100))
    print(f"{slowest:6.2f} s  the slowest of 50,000 confirmations")
finally:
    server.kill()
