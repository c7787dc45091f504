#!/usr/bin/env python3
"""Sends the largest curriculum through each route of the built server, and prints the times.

It needs the program's path in PROGRAM and a free port in PORT. With --full, every course also gets
all the evidence and challenges that it can hold, which takes minutes.
"""
import json
import random
import sys
import time
from concurrent.futures import ThreadPoolExecutor

from helpers import ADMIN, add_member, call, reconnect, send, start, timed

TITLE = "\x01" * 500  # JSON takes six bytes for each of these, so no title makes a longer reply.


def codes(prefix, count):
    return [f"{prefix}{number:031}" for number in range(count)]


OUTCOMES, COURSES, GROUPS, EXAMS = codes("o", 100), codes("c", 500), codes("g", 50), codes("a", 50)


def curriculum(groups):
    return {
        "outcomes": [{"code": code, "title": TITLE, "required_level": "mastered"} for code in OUTCOMES],
        "courses": [{"code": code, "title": TITLE, "lead": "ann"} for code in COURSES],
        "required": [],
        "electives": [
            {"code": code, "pick": pick, "courses": courses}
            for code, (pick, courses) in zip(GROUPS, groups)
        ],
    }


def give_evidence(lead, number, is_full):
    """Each of the first 100 courses is the only one to master its outcome."""
    path = f"/years/2027/courses/{COURSES[number]}"
    exams = EXAMS if is_full else EXAMS[:1]
    for exam in exams:
        call(lead, "PUT", f"{path}/assessments/{exam}", {"title": TITLE, "kind": "exam"})
    for at, outcome in enumerate(OUTCOMES):
        if at == number or is_full:
            level = "mastered" if at == number else "practiced"
            call(lead, "PUT", f"{path}/claims/{outcome}", {"level": level, "assessments": exams[-10:]})


def approve(member, year, status):
    revision = timed(member, "GET", f"/years/{year}/coverage")["status"]["revision"]
    return timed(member, "POST", f"/years/{year}/approval", {"revision": revision}, status)


def read_together(members, path):
    """All of the members read it at once, a few times over, and each gets what one alone would."""
    reconnect()
    alone = send(members[0], "GET", path)
    began = time.monotonic()
    with ThreadPoolExecutor(len(members)) as pool:
        assert all(pool.map(lambda member: send(member, "GET", path) == alone, members * 3))
    print(f"{time.monotonic() - began:6.2f} s  200 GET {path}, {3 * len(members)} times", flush=True)


def crowd(token, method, path, body=None, status=200):
    """Sends this 60 times at once, which is more than a server of four cores keeps running if
    they're slow. It would then turn other people's away too."""
    began = time.monotonic()
    with ThreadPoolExecutor(60) as pool:
        list(pool.map(lambda _: send(token, method, path, body, status), range(60)))
    print(f"{time.monotonic() - began:6.2f} s  {status} {method} {path}, 60 at once", flush=True)


def check_crowds(member, year):
    """Draws curricula that leave from a few gaps to many, and crowds both ways to search them."""
    draw = random.Random(1)
    for left_out in [1, 2, 5, 50]:
        cuts = [0] + sorted(draw.sample(range(1, 500 - left_out), draw.randint(1, 49))) + [500 - left_out]
        groups = [(end - begin, draw.sample(COURSES, 500)) for begin, end in zip(cuts, cuts[1:])]
        saved = timed(ADMIN, "PUT", f"/years/{year}/curriculum", curriculum(groups))
        crowd(member, "POST", f"/years/{year}/approval", {"revision": saved["revision"]}, 409)
        crowd(member, "GET", f"/years/{year}/coverage")


def check_dropping(year, whole):
    """Leaves out one outcome, and then every course and outcome that's left."""
    path = f"/years/{year}/curriculum"
    fewer = dict(whole, outcomes=whole["outcomes"][1:], drop={"courses": [], "outcomes": OUTCOMES[:1]})
    assert timed(ADMIN, "PUT", path, fewer) == timed(ADMIN, "PUT", path, fewer)

    renamed = json.loads(json.dumps(whole).replace('"c0', '"C0').replace('"o0', '"O0'))
    drop = timed(ADMIN, "PUT", path, renamed, 409)["drop"]
    assert drop == {"courses": COURSES, "outcomes": OUTCOMES[1:]}

    # Codes that name nothing fill the rest of the largest body.
    drop["courses"] = [f"{number:x}" for number in range(135_000)] + drop["courses"]
    timed(ADMIN, "PUT", path, dict(renamed, drop=drop))
    assert call(ADMIN, "GET", f"/years/{year}/map")["evidence"] == {}


def challenge_claims(member, year, number, is_full):
    """Challenges all that `give_evidence` claimed."""
    for at, outcome in enumerate(OUTCOMES):
        if at == number or is_full:
            path = f"/years/{year}/courses/{COURSES[number]}/claims/{outcome}/challenge"
            call(member, "PUT", path, {"reason": TITLE})


def check_review(lead, committee, whole, is_full):
    """Challenges every claim in the copy, 2028, which makes the largest map and to-do list."""
    member = committee[0]
    with ThreadPoolExecutor(8) as pool:
        list(pool.map(lambda number: challenge_claims(member, "2028", number, is_full or number == 0), range(500)))
    listed = timed(lead, "GET", "/years/2028/todo")["claims"]
    assert len(listed) == (50_000 if is_full else 199)
    assert all(claim["reasons"] == ["unconfirmed", "challenged"] for claim in listed)
    for page in [f"courses/{COURSES[0]}", "map", "todo", "todo?lead=ann", "coverage"]:
        read_together(committee, f"/years/2028/{page}")
    revision = timed(member, "GET", "/years/2028/coverage")["status"]["revision"]
    crowd(member, "POST", "/years/2028/approval", {"revision": revision}, 409)
    crowd(member, "GET", "/years/2028/coverage")

    # Each of these writes every course's evidence.
    timed(ADMIN, "POST", "/years", {"year": "2029", "copy_of": "2028"}, 201)
    assert timed(lead, "GET", "/years/2029/todo")["claims"] == listed
    reworded = dict(whole, outcomes=[dict(outcome, title=TITLE[1:] + "!") for outcome in whole["outcomes"]])
    handed_over = dict(reworded, courses=[dict(course, lead=codes("m", 8)[1]) for course in whole["courses"]])
    for changed in [reworded, handed_over]:
        for course in COURSES:
            send(lead, "POST", f"/years/2028/courses/{course}/confirmation", {"revision": revision})
        assert all(claim["reasons"] == ["challenged"] for claim in call(lead, "GET", "/years/2028/todo")["claims"])
        revision = timed(ADMIN, "PUT", "/years/2028/curriculum", changed)["revision"]
        reasons = [claim["reasons"] for claim in timed(lead, "GET", "/years/2028/todo")["claims"]]
        assert reasons == [claim["reasons"] for claim in listed]

    course = f"/years/2029/courses/{COURSES[0]}"
    timed(lead, "POST", f"{course}/confirmation", {"revision": 1})
    timed(member, "DELETE", f"{course}/claims/{OUTCOMES[0]}/challenge")
    timed(member, "PUT", f"{course}/claims/{OUTCOMES[0]}/challenge", {"reason": TITLE})


def hand_over(name, to, status=200):
    """Returns each year that changed, if it's saved. A refusal has to leave the revisions alone."""
    before = timed(ADMIN, "GET", "/years")
    reply = timed(ADMIN, "POST", f"/people/{name}/handover", {"to": to}, status)
    if status != 200:
        assert call(ADMIN, "GET", "/years") == before
        return None
    assert reply["approved_years"] == (["2027"] if name == "ann" else [])
    assert all(changed["courses"] == COURSES for changed in reply["years"])
    return [changed["year"] for changed in reply["years"]]


def confirm_year(lead, year):
    revision = timed(lead, "GET", f"/years/{year}/coverage")["status"]["revision"]
    for course in COURSES:
        send(lead, "POST", f"/years/{year}/courses/{course}/confirmation", {"revision": revision})


def check_handovers(ann, committee, is_full):
    """Ann leads all of 2029 and of the approved 2027, and the second member all of 2028. Claims are
    confirmed first, so that a handover has to write every course's evidence."""
    names = codes("m", 8)
    confirm_year(ann, "2029")
    assert hand_over("ann", names[1]) == ["2029"]
    listed = timed(ann, "GET", f"/years/2029/todo?lead={names[1]}")["claims"]
    assert len(listed) == (50_000 if is_full else 199)
    assert all(claim["reasons"] == ["unconfirmed", "challenged"] for claim in listed)

    for year in ["2028", "2029"]:
        confirm_year(committee[1], year)
    if is_full:
        # Two are too much to save at once, so one has to be given its new lead by itself.
        hand_over(names[1], names[2], 413)
        moved = call(ADMIN, "GET", "/years/2028/curriculum")
        moved["courses"] = [dict(course, lead=names[2]) for course in moved["courses"]]
        timed(ADMIN, "PUT", "/years/2028/curriculum", moved)
    assert hand_over(names[1], names[2]) == (["2029"] if is_full else ["2028", "2029"])


def check_many_drafts(largest):
    """Even with no evidence, only so many of the largest curricula can be saved at once."""
    first, second = codes("m", 8)[3:5]
    years = codes("y", 60)
    led = dict(largest, courses=[dict(course, lead=first) for course in largest["courses"]])
    timed(ADMIN, "PUT", f"/years/{years[0]}/curriculum", led)
    for year in years[1:50]:
        send(ADMIN, "POST", "/years", {"year": year, "copy_of": years[0]}, 201)
    assert hand_over(first, second) == years[:50]
    for year in years[50:]:
        send(ADMIN, "POST", "/years", {"year": year, "copy_of": years[0]}, 201)
    hand_over(second, first, 413)


def check_departed_leads():
    """Gives each course of 2029 a lead of its own who has no token, and copies that year."""
    leads = codes("l", 500)[::-1]
    fetched = timed(ADMIN, "GET", "/years/2029/curriculum")
    changed = dict(fetched, courses=[dict(course, lead=lead) for course, lead in zip(fetched["courses"], leads)])
    for lead in leads:
        add_member(lead)
        send(ADMIN, "DELETE", f"/people/{lead}/token", status=204)
    timed(ADMIN, "PUT", "/years/2029/curriculum", changed)
    assert timed(ADMIN, "PUT", "/years/2029/curriculum", fetched, 409)["error"] == "map_changed"
    assert timed(ADMIN, "POST", "/years", {"year": "2030", "copy_of": "2029"}, 201)["leads_without_token"] == leads


def check_routes():
    ann = add_member("ann")
    committee = [add_member(name) for name in codes("m", 8)]

    # A student leaves out just one course, so each outcome needs a route of its own.
    all_but_one = curriculum([(10, COURSES)] * 49 + [(9, COURSES)])
    timed(ADMIN, "PUT", "/years/2027/curriculum", all_but_one)
    is_full = "--full" in sys.argv
    with ThreadPoolExecutor(8) as pool:
        list(pool.map(lambda number: give_evidence(ann, number, is_full or number == 0), range(500)))
    gaps = approve(ann, "2027", 409)["gaps"]
    assert [[miss["outcome"]["code"] for miss in gap["misses"]] for gap in gaps] == [[code] for code in OUTCOMES]
    for page in ["curriculum", f"courses/{COURSES[0]}", "map", "coverage"]:
        read_together(committee, f"/years/2027/{page}")
    if is_full:
        crowd(ann, "GET", "/years/2027/coverage")
        check_crowds(ann, "2027")

    # This is slow for the matching. Each place in the last group needs a search of all the others.
    crowded = [(1, COURSES[:274])] * 48 + [(226, COURSES[48:]), (226, COURSES[:274])]
    timed(ADMIN, "PUT", "/years/2027/curriculum", curriculum(crowded))
    assert approve(ann, "2027", 200)["approval"]["member"] == "ann"

    approved = timed(ann, "GET", "/years/2027/map")
    timed(ADMIN, "POST", "/years", {"year": "2028", "copy_of": "2027"}, 201)
    check_review(ann, committee, all_but_one, is_full)
    check_handovers(ann, committee, is_full)
    check_departed_leads()
    check_many_drafts(all_but_one)
    check_dropping("2028", all_but_one)
    return ann, approved, call(ann, "GET", "/years/2029/map")


if __name__ == "__main__":
    server = start()
    try:
        ann, approved, challenged = check_routes()
        server.kill()
        server.wait()
        server = start()
        assert timed(ann, "GET", "/years/2027/map") == approved, "the approved map has changed"
        assert timed(ann, "GET", "/years/2029/map") == challenged, "the challenged map has changed"
        server.terminate()
        assert server.wait(20) == 0, "the server didn't stop cleanly"
    finally:
        server.kill()
