#!/usr/bin/env python3
"""Sends the largest curriculum through each route of the built server, and prints the times.

It needs the program's path in PROGRAM and a free port in PORT. With --full, every course also gets
all the evidence and challenges that it can hold, which takes minutes.

That's too slow to set up more than once, so the checks share one server, and run in the order of
`main`. Each says what it needs from the earlier ones, and what it leaves for the later ones.
"""
import json
import random
import sys
import time
from collections import namedtuple
from concurrent.futures import ThreadPoolExecutor

from helpers import ADMIN, add_member, call, reconnect, send, start, timed

TITLE = "\x01" * 500  # JSON takes six bytes for each of these, so no title makes a longer reply.


def codes(prefix, count):
    return [f"{prefix}{number:031}" for number in range(count)]


OUTCOMES, COURSES, GROUPS, EXAMS = codes("o", 100), codes("c", 500), codes("g", 50), codes("a", 50)

# A full course has every exam, and claims every outcome. Without --full, just the first is full, so
# that one course's limits are still tried.
IS_FULL_RUN = "--full" in sys.argv
FULL_COURSES = COURSES if IS_FULL_RUN else COURSES[:1]

# Each of the first 100 courses is the only one to master its outcome.
MASTERED_IN = dict(zip(OUTCOMES, COURSES))


def claimed_by(course):
    """A course that isn't full claims just the outcome that it masters, if there is one."""
    if course in FULL_COURSES:
        return OUTCOMES
    return [outcome for outcome in OUTCOMES if MASTERED_IN[outcome] == course]


CLAIM_COUNT = sum(len(claimed_by(course)) for course in COURSES)


def curriculum(groups):
    """Ann leads every course. Each group is how many to pick, and the courses to pick from."""
    return {
        "outcomes": [{"code": code, "title": TITLE, "required_level": "mastered"} for code in OUTCOMES],
        "courses": [{"code": code, "title": TITLE, "lead": "ann"} for code in COURSES],
        "required": [],
        "electives": [
            {"code": code, "pick": pick, "courses": courses}
            for code, (pick, courses) in zip(GROUPS, groups)
        ],
    }


def led_by(name, plan):
    return dict(plan, courses=[dict(course, lead=name) for course in plan["courses"]])


# A student leaves out just one course, so each outcome needs a route of its own.
ALL_BUT_ONE = curriculum([(10, COURSES)] * 49 + [(9, COURSES)])

# This is slow for the matching. Each place in the last group needs a search of all the others.
HARD_TO_MATCH = curriculum([(1, COURSES[:274])] * 48 + [(226, COURSES[48:]), (226, COURSES[:274])])


# ## Requests

Person = namedtuple("Person", "name token")


def add_with_longest_name(name):
    padded = name.ljust(32, "_")
    return Person(padded, add_member(padded))


def for_each_course(work):
    with ThreadPoolExecutor(8) as pool:
        list(pool.map(work, COURSES))


def give_evidence(lead, year, course):
    path = f"/years/{year}/courses/{course}"
    exams = EXAMS if course in FULL_COURSES else EXAMS[:1]
    for exam in exams:
        call(lead.token, "PUT", f"{path}/assessments/{exam}", {"title": TITLE, "kind": "exam"})
    for outcome in claimed_by(course):
        level = "mastered" if MASTERED_IN[outcome] == course else "practiced"
        call(lead.token, "PUT", f"{path}/claims/{outcome}", {"level": level, "assessments": exams[-10:]})


def challenge_claims(member, year, course):
    for outcome in claimed_by(course):
        path = f"/years/{year}/courses/{course}/claims/{outcome}/challenge"
        call(member.token, "PUT", path, {"reason": TITLE})


def read_revision(person, year):
    return timed(person.token, "GET", f"/years/{year}/coverage")["status"]["revision"]


def confirm_year(lead, year, revision):
    for course in COURSES:
        send(lead.token, "POST", f"/years/{year}/courses/{course}/confirmation", {"revision": revision})


def approve(member, year, status):
    return timed(member.token, "POST", f"/years/{year}/approval", {"revision": read_revision(member, year)}, status)


def expect_todo(person, path, reasons):
    """The to-do list at this path has every claim, each for just these reasons. Returns them."""
    claims = timed(person.token, "GET", path)["claims"]
    assert len(claims) == CLAIM_COUNT
    assert all(claim["reasons"] == reasons for claim in claims)
    return claims


def expect_handover(giver, heir, years, approved_years=()):
    """It moves every course of just these years, and passes over the approved ones."""
    reply = timed(ADMIN, "POST", f"/people/{giver.name}/handover", {"to": heir.name})
    assert [changed["year"] for changed in reply["years"]] == years
    assert all(changed["courses"] == COURSES for changed in reply["years"])
    assert reply["approved_years"] == list(approved_years)


def expect_handover_too_large(giver, heir):
    before = timed(ADMIN, "GET", "/years")
    timed(ADMIN, "POST", f"/people/{giver.name}/handover", {"to": heir.name}, 413)
    assert call(ADMIN, "GET", "/years") == before


def read_together(members, path):
    """All of the members read it at once, a few times over, and each gets what one alone would."""
    reconnect()
    alone = send(members[0].token, "GET", path)
    began = time.monotonic()
    with ThreadPoolExecutor(len(members)) as pool:
        assert all(pool.map(lambda member: send(member.token, "GET", path) == alone, members * 3))
    print(f"{time.monotonic() - began:6.2f} s  200 GET {path}, {3 * len(members)} times", flush=True)


def crowd(member, method, path, body=None, status=200):
    """Sends this 60 times at once, which is more than a server of four cores keeps running if
    they're slow. It would then turn other people's away too."""
    began = time.monotonic()
    with ThreadPoolExecutor(60) as pool:
        list(pool.map(lambda _: send(member.token, method, path, body, status), range(60)))
    print(f"{time.monotonic() - began:6.2f} s  {status} {method} {path}, 60 at once", flush=True)


def crowd_search(member, year, revision):
    """Crowds both ways to search the routes of a year that isn't covered."""
    crowd(member, "POST", f"/years/{year}/approval", {"revision": revision}, 409)
    crowd(member, "GET", f"/years/{year}/coverage")


# ## The checks


def check_gaps(ann, committee):
    """Leaves 2027 a draft with all of its evidence, in which Ann leads every course."""
    timed(ADMIN, "PUT", "/years/2027/curriculum", ALL_BUT_ONE)
    for_each_course(lambda course: give_evidence(ann, "2027", course))
    gaps = approve(ann, "2027", 409)["gaps"]
    assert [[miss["outcome"]["code"] for miss in gap["misses"]] for gap in gaps] == [[code] for code in OUTCOMES]
    for page in ["curriculum", f"courses/{COURSES[0]}", "map", "coverage"]:
        read_together(committee, f"/years/2027/{page}")


def check_crowds(member):
    """Needs the draft of 2027, and leaves it other electives. They're drawn to have from a few gaps
    to many."""
    crowd(member, "GET", "/years/2027/coverage")
    draw = random.Random(1)
    for left_out in [1, 2, 5, 50]:
        cuts = [0] + sorted(draw.sample(range(1, 500 - left_out), draw.randint(1, 49))) + [500 - left_out]
        groups = [(end - begin, draw.sample(COURSES, 500)) for begin, end in zip(cuts, cuts[1:])]
        saved = timed(ADMIN, "PUT", "/years/2027/curriculum", curriculum(groups))
        crowd_search(member, "2027", saved["revision"])


def check_approval(ann):
    """Needs the draft of 2027, and leaves it approved. Returns its map."""
    timed(ADMIN, "PUT", "/years/2027/curriculum", HARD_TO_MATCH)
    assert approve(ann, "2027", 200)["approval"]["member"] == "ann"
    return timed(ann.token, "GET", "/years/2027/map")


def check_challenges(ann, challenger, committee):
    """Needs 2027. Leaves 2028 and 2029, which are copies of it with every claim unconfirmed and
    challenged. That makes the largest map and to-do list."""
    timed(ADMIN, "POST", "/years", {"year": "2028", "copy_of": "2027"}, 201)
    for_each_course(lambda course: challenge_claims(challenger, "2028", course))
    listed = expect_todo(ann, "/years/2028/todo", ["unconfirmed", "challenged"])
    for page in [f"courses/{COURSES[0]}", "map", "todo", "todo?lead=ann", "coverage"]:
        read_together(committee, f"/years/2028/{page}")
    crowd_search(challenger, "2028", read_revision(challenger, "2028"))

    timed(ADMIN, "POST", "/years", {"year": "2029", "copy_of": "2028"}, 201)
    assert timed(ann.token, "GET", "/years/2029/todo")["claims"] == listed


def check_unconfirming(ann, new_lead):
    """Needs the challenged 2028, which Ann leads, and leaves all of it to the new lead. Claims are
    confirmed first, so that each curriculum has to write every course's evidence."""
    outcomes = [dict(outcome, title=TITLE[1:] + "!") for outcome in ALL_BUT_ONE["outcomes"]]
    reworded = dict(ALL_BUT_ONE, outcomes=outcomes)
    revision = read_revision(ann, "2028")
    for changed in [reworded, led_by(new_lead.name, reworded)]:
        confirm_year(ann, "2028", revision)
        expect_todo(ann, "/years/2028/todo", ["challenged"])
        revision = timed(ADMIN, "PUT", "/years/2028/curriculum", changed)["revision"]
        expect_todo(ann, "/years/2028/todo", ["unconfirmed", "challenged"])


def check_one_course(ann, challenger):
    """Needs 2029 as it was copied, and leaves every claim still challenged."""
    course = f"/years/2029/courses/{FULL_COURSES[0]}"
    timed(ann.token, "POST", f"{course}/confirmation", {"revision": 1})
    timed(challenger.token, "DELETE", f"{course}/claims/{OUTCOMES[0]}/challenge")
    timed(challenger.token, "PUT", f"{course}/claims/{OUTCOMES[0]}/challenge", {"reason": TITLE})


def check_handovers(ann, second_lead, third_lead):
    """Needs Ann to lead the approved 2027 and the challenged 2029, and the second lead 2028. Leaves
    both drafts to the third. Claims are confirmed first, so that a handover has to write every
    course's evidence."""
    confirm_year(ann, "2029", read_revision(ann, "2029"))
    expect_handover(ann, second_lead, ["2029"], approved_years=["2027"])
    expect_todo(ann, f"/years/2029/todo?lead={second_lead.name}", ["unconfirmed", "challenged"])

    for year in ["2028", "2029"]:
        confirm_year(second_lead, year, read_revision(second_lead, year))
    if IS_FULL_RUN:
        # Two full years are too much to save at once, so one has to be given its new lead by itself.
        expect_handover_too_large(second_lead, third_lead)
        fetched = call(ADMIN, "GET", "/years/2028/curriculum")
        timed(ADMIN, "PUT", "/years/2028/curriculum", led_by(third_lead.name, fetched))
        expect_handover(second_lead, third_lead, ["2029"])
    else:
        expect_handover(second_lead, third_lead, ["2028", "2029"])


def check_departed_leads():
    """Needs the draft of 2029. Gives each course a lead of its own who has no token, and copies
    that year to 2030."""
    leads = codes("l", 500)[::-1]
    fetched = timed(ADMIN, "GET", "/years/2029/curriculum")
    changed = dict(fetched, courses=[dict(course, lead=lead) for course, lead in zip(fetched["courses"], leads)])
    for lead in leads:
        add_member(lead)
        send(ADMIN, "DELETE", f"/people/{lead}/token", status=204)
    timed(ADMIN, "PUT", "/years/2029/curriculum", changed)
    assert timed(ADMIN, "PUT", "/years/2029/curriculum", fetched, 409)["error"] == "map_changed"
    assert timed(ADMIN, "POST", "/years", {"year": "2030", "copy_of": "2029"}, 201)["leads_without_token"] == leads


def check_many_drafts():
    """Even with no evidence, 50 of the largest curricula can be saved at once, and 60 can't. This
    has its own people and years."""
    first, second = add_with_longest_name("first"), add_with_longest_name("second")
    years = codes("y", 60)
    timed(ADMIN, "PUT", f"/years/{years[0]}/curriculum", led_by(first.name, ALL_BUT_ONE))
    for year in years[1:50]:
        send(ADMIN, "POST", "/years", {"year": year, "copy_of": years[0]}, 201)
    expect_handover(first, second, years[:50])
    for year in years[50:]:
        send(ADMIN, "POST", "/years", {"year": year, "copy_of": years[0]}, 201)
    expect_handover_too_large(second, first)


def check_dropping():
    """Needs the draft of 2028 with its evidence, and leaves it none. It drops one outcome, and then
    every course and outcome that's left."""
    path = "/years/2028/curriculum"
    fewer = dict(ALL_BUT_ONE, outcomes=ALL_BUT_ONE["outcomes"][1:], drop={"courses": [], "outcomes": OUTCOMES[:1]})
    assert timed(ADMIN, "PUT", path, fewer) == timed(ADMIN, "PUT", path, fewer)

    renamed = json.loads(json.dumps(ALL_BUT_ONE).replace('"c0', '"C0').replace('"o0', '"O0'))
    drop = timed(ADMIN, "PUT", path, renamed, 409)["drop"]
    assert drop == {"courses": COURSES, "outcomes": OUTCOMES[1:]}

    # Codes that name nothing fill the rest of the largest body.
    drop["courses"] = [f"{number:x}" for number in range(135_000)] + drop["courses"]
    timed(ADMIN, "PUT", path, dict(renamed, drop=drop))
    assert call(ADMIN, "GET", "/years/2028/map")["evidence"] == {}


def main():
    server = start()
    try:
        ann = Person("ann", add_member("ann"))
        challenger, second_lead, third_lead = map(add_with_longest_name, ["cy", "bo", "di"])
        readers = [add_with_longest_name(f"reader{number}") for number in range(5)]
        committee = [challenger, second_lead, third_lead] + readers

        check_gaps(ann, committee)
        if IS_FULL_RUN:
            check_crowds(ann)
        approved = check_approval(ann)
        check_challenges(ann, challenger, committee)
        check_unconfirming(ann, second_lead)
        check_one_course(ann, challenger)
        check_handovers(ann, second_lead, third_lead)
        check_departed_leads()
        check_many_drafts()
        check_dropping()

        challenged = call(ann.token, "GET", "/years/2029/map")
        server.kill()
        server.wait()
        server = start()
        assert timed(ann.token, "GET", "/years/2027/map") == approved, "the approved map has changed"
        assert timed(ann.token, "GET", "/years/2029/map") == challenged, "the challenged map has changed"
        server.terminate()
        assert server.wait(20) == 0, "the server didn't stop cleanly"
    finally:
        server.kill()


if __name__ == "__main__":
    main()
