#!/usr/bin/env python3
"""Builds the earlier releases from git, updates each on a plain host, and lets the browser's cache go back to it.

The page tests only stand in for those releases. Run this from the project's top, with releases' names to try only those.
"""
import json, os, pathlib, re, shutil, subprocess, sys, tempfile, time

sys.dont_write_bytecode = True
sys.path.insert(0, "test")
from browser import Chromium, Device, plain_host

TABLE = pathlib.Path("site/src/rules/releases/release.stet").read_text()
COMMITS = dict(re.findall(r'^ +(\w+) +\| "([0-9a-f]{7})"', TABLE, re.MULTILINE))
SISA = {
    "name": "Sisa", "level": "highland", "solved": 1,
    "work": {"problem": {"dividend": 7459, "divisor": 23}},
    "target": {"level": "highland", "difficulty": "subtraction", "index": 1},
}


def build(project):
    subprocess.run(["stet", "build"], cwd=project, check=True, capture_output=True)
    return pathlib.Path(project, "site/tmp/site")


def publish(site, host, age):
    shutil.copytree(site, host, dirs_exist_ok=True)
    for file in site.rglob("*"):
        os.utime(host / file.relative_to(site), (time.time() - age,) * 2)


def scripts_of(device):
    return device.run("return [...document.scripts].map(it => it.src)")


def tablet_with_a_stuck_child(browser, address):
    # The sample class shows where this release saves the class, and any spare.
    tablet = Device(browser, address)
    tablet.desk("Who needs what", "await press('Look around with a sample class'); await pause(200)")
    saved = json.dumps(json.dumps({"next_id": 2, "pupils": [[1, SISA]]}))
    tablet.run(f"for (const key in localStorage) if (key.endsWith('classroom')) localStorage[key] = {saved}")
    tablet.reload()
    tablet.open("pupil-1")
    tablet.press_keys("369 15 !369 14 !369 16 ")
    return tablet


def go_back_by_cache(browser, address, folder, earlier, today):
    publish(earlier, folder / "host", age=86400)
    tablet = tablet_with_a_stuck_child(browser, address)
    tablet.switch_to("es")
    before = scripts_of(tablet)
    tablet.switch_to("en")

    def go_back(work):
        tablet.switch_to("es")
        assert scripts_of(tablet) == before, "the earlier release didn't open"
        tablet.open("pupil-1")
        work()
        tablet.switch_to("en")
        tablet.reload()

    def solve_and_join():
        tablet.solve()
        tablet.join("Inti")
        tablet.solve()

    publish(today, folder / "host", age=0)
    tablet.reload()

    # A release before :tries only counted her first try.
    if not tablet.slips():
        tablet.open("pupil-1")
        tablet.press_keys("!369 17 ")
    tablet.explain()
    file = tablet.save(folder / "first.json")
    phone = Device(browser, address)
    phone.bring_in(file)

    for work, roll in [(lambda: tablet.press_keys("4"), "Sisa 1"), (solve_and_join, "Inti 1 Sisa 2")]:
        go_back(work)
        found = (tablet.note(), tablet.bring_in(file), tablet.roll())
        assert found == (["Sisa"], "Nothing new", roll), found

    phone.bring_in(tablet.save(folder / "second.json"))
    assert phone.roll() == "Inti 1 Sisa 2", phone.roll()
    tablet.put_back()
    assert tablet.slips() == ["2 slips"], tablet.slips()


def pass_both_ways(browser, address, folder, earlier, today):
    """For a release that saves just as today's page does, and so loses nothing."""
    def switch_to(site, age):
        before = scripts_of(tablet)
        publish(site, folder / "host", age)
        tablet.reload()
        assert scripts_of(tablet) != before, "the other release didn't open"

    publish(earlier, folder / "host", age=120)
    tablet = tablet_with_a_stuck_child(browser, address)
    tablet.explain()
    first = tablet.save(folder / "first.json")

    switch_to(today, age=60)
    found = (tablet.note(), tablet.bring_in(first))
    assert found == (["Sisa"], "Nothing new"), found
    tablet.put_back()
    second = tablet.save(folder / "second.json")

    switch_to(earlier, age=0)
    found = (tablet.roll(), tablet.slips(), tablet.bring_in(first), tablet.bring_in(second))
    assert found == ("Sisa 1", ["2 slips"], "Nothing new", "Nothing new"), found


today = build(".")
with tempfile.TemporaryDirectory() as top, Chromium() as browser:
    for release in sys.argv[1:] or COMMITS:
        folder = pathlib.Path(top, release)
        folder.mkdir()
        source = subprocess.run(["git", "archive", COMMITS[release]], check=True, capture_output=True).stdout
        subprocess.run(["tar", "-x", "-C", folder], input=source, check=True)
        earlier = build(folder)
        for play in [go_back_by_cache] + [pass_both_ways] * (release == "spare_copy"):
            with plain_host(folder / "host") as address:
                play(browser, address, folder, earlier, today)
        print(f"{release}: nothing was lost, and nothing counted twice.", flush=True)
