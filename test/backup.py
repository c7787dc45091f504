#!/usr/bin/env python3
"""Takes a backup and puts it back, by running README.md's own commands in a shell.

It needs the program's path in PROGRAM and a free port in PORT.
"""
import json
import os
import re
import signal
import subprocess
import textwrap

with open(os.path.join(os.path.dirname(__file__), "..", "README.md")) as readme:
    README = readme.read()


def blocks(heading):
    """The section's blocks of commands. One that begins with a brace is a reply."""
    assert f"\n## {heading}" in README, f"README.md has no section on {heading}"
    section = README.split(f"\n## {heading}")[1].split("\n## ")[0]
    found = [textwrap.dedent(block) for block in re.findall(r"(?<=\n\n)(?:    .*\n)+", section)]
    return [block for block in found if not block.startswith("{")]


EXAMPLE = "".join(blocks("Running it")).replace("stet build\n", "")
APPROVE = """call $CY POST /years/2027/approval '{"revision": 5}'\n"""
UNTIL_APPROVAL = EXAMPLE[: EXAMPLE.index(APPROVE)]
TAKE, PUT_BACK = blocks("Backups")


def ann_reads(name):
    return f"call $ANN GET /years/2027/map > {name}.json\n"


def run(folder, steps, **settings):
    """Runs the example until just before the approval, and then these steps. Returns a function
    that gives each map that Ann read."""
    os.makedirs(f"{folder}/tmp")
    os.symlink(os.environ["PROGRAM"], f"{folder}/tmp/main")
    script = (UNTIL_APPROVAL + "".join(steps) + "kill $SERVER; wait\n").replace("8080", os.environ["PORT"])
    environment = {name: value for name, value in os.environ.items() if name != "DATA"} | settings
    shell = subprocess.Popen(["sh", "-c", script], cwd=folder, env=environment, start_new_session=True)
    try:
        shell.wait(60)
    except subprocess.TimeoutExpired:
        os.killpg(shell.pid, signal.SIGKILL)
        raise

    def read(name):
        with open(f"{folder}/{name}.json") as saved:
            return json.load(saved)

    return read


def check_restoring(folder, mishap="", **settings):
    """Puts the backup back twice, since the first time mustn't use it up."""
    steps = [ann_reads("before"), TAKE, APPROVE, ann_reads("approved"), mishap, PUT_BACK, ann_reads("restored")]
    read = run(folder, steps + [APPROVE, ann_reads("approved-again"), PUT_BACK, ann_reads("restored-again")], **settings)
    assert read("before")["status"] == {"year": "2027", "revision": 5, "approval": None}
    for name in ["approved", "approved-again"]:
        assert read(name)["status"]["approval"]["member"] == "cy"
    assert read("restored") == read("restored-again") == read("before")


check_restoring("plain")
check_restoring("lost", mishap="kill -9 $SERVER; wait; rm -r data\n")

os.mkdir("other disk", 0o700)
os.symlink("other disk", "link")
check_restoring("linked", DATA="../link/")
assert os.path.islink("link")

# A backup that isn't there leaves the data as it was.
read = run("mistyped", [TAKE, APPROVE, ann_reads("approved"), "BACKUP=nowhere\n", PUT_BACK, ann_reads("kept")])
assert read("kept") == read("approved") and read("kept")["status"]["approval"]["member"] == "cy"
