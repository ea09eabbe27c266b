#!/usr/bin/env python3
"""Builds the earlier releases from git, updates each on a plain host, and lets the browser's cache go back to it.

The page tests only stand in for those releases. Run this from the project's top.
"""
import http.server, json, os, pathlib, shutil, subprocess, sys, tempfile, threading, time

sys.dont_write_bytecode = True
sys.path.insert(0, "test")
from browser import Chromium, Site

RELEASES = ["2e24265", "ce4761f", "bbda664", "6e75699", "060c497", "d303f9e"]
SISA = {
    "name": "Sisa", "level": "highland", "solved": 1,
    "work": {"problem": {"dividend": 7459, "divisor": 23}},
    "target": {"level": "highland", "difficulty": "subtraction", "index": 1},
}


def build(project):
    subprocess.run(["stet", "build"], cwd=project, check=True, capture_output=True)
    return pathlib.Path(project, "site/tmp/site")


def publish(site, host, age):
    shutil.copytree(site, host, dirs_exist_ok=True)
    for file in site.rglob("*"):
        os.utime(host / file.relative_to(site), (time.time() - age,) * 2)


class Device:
    def __init__(self, browser, address):
        self.browser = browser
        target = browser.call("Target.createTarget", url=address, **browser.call("Target.createBrowserContext"))
        self.tab = browser.call("Target.attachToTarget", flatten=True, **target)["sessionId"]
        time.sleep(1)

    def run(self, code):
        texts = "const texts = selector => [...document.querySelectorAll(selector)].map(it => it.textContent);"
        result = self.browser.run(self.tab, f"{texts} return JSON.stringify(await (async () => {{ {code} }})() ?? null)")
        return json.loads(result["value"])

    def leave_by(self, code):
        self.run(f"setTimeout(() => {{ {code} }})")
        time.sleep(1.5)

    def switch_to(self, language):
        self.leave_by(f"document.querySelector('a[lang={language}]').click()")

    def open(self, screen):
        self.run(f"location.hash = '{screen}'; await pause(200)")

    def release(self):
        return self.run("return [...document.scripts].map(it => it.src)")

    def press_keys(self, keys):
        for key in keys:
            name, code = {" ": ("Enter", 13), "!": ("Escape", 27)}.get(key, (key, ord(key)))
            for kind in ["keyDown", "keyUp"]:
                self.browser.call("Input.dispatchKeyEvent", self.tab, type=kind, key=name, windowsVirtualKeyCode=code)
        time.sleep(0.2)

    def solve(self):
        dividend, divisor = map(int, self.run("return [...texts('.writing-dividend'), ...texts('.writing-divisor')]"))
        for later_steps in reversed(range(len(str(dividend // divisor)))):
            head = dividend // 10**later_steps
            digit = head // divisor % 10
            self.press_keys(f"!{digit}{digit * divisor} {head % divisor} ")

    def desk(self, section, code=""):
        self.open("teacher")
        return self.run(f"await press('{section}'); await pause(200); {code}")

    def roll(self):
        return self.desk("Class", "return texts('tbody td:nth-child(-n+2)').join(' ')")

    def note(self):
        return self.desk("Who needs what", "return texts('.last-explained strong')")

    def save(self, path):
        self.desk("Devices")
        path.write_text(self.browser.save_file(self.tab), "utf-8")
        return path

    def bring_in(self, path):
        self.desk("Class")
        self.desk("Devices")
        self.browser.choose_file(self.tab, path)
        return self.run("""
            await until(() => outcome() || button('Yes, bring it in'));
            if (!outcome()) await press('Yes, bring it in');
            return until(outcome)""")


def try_release(browser, folder, earlier, today):
    host = folder / "host"
    publish(earlier, host, age=86400)
    server = http.server.ThreadingHTTPServer(("127.0.0.1", 0), lambda *request: Site(*request, directory=host))
    threading.Thread(target=server.serve_forever, daemon=True).start()
    address = f"http://127.0.0.1:{server.server_port}/index.html"

    # The sample class shows where this release saves the class.
    tablet = Device(browser, address)
    tablet.desk("Who needs what", "await press('Look around with a sample class'); await pause(200)")
    saved = json.dumps(json.dumps({"next_id": 2, "pupils": [[1, SISA]]}))
    tablet.leave_by(f"localStorage[Object.keys(localStorage).find(it => it.endsWith('classroom'))] = {saved}; location.reload()")
    tablet.open("pupil-1")
    tablet.press_keys("369 15 !369 14 !369 16 ")
    tablet.switch_to("es")
    before = tablet.release()
    tablet.switch_to("en")

    def go_back(work):
        tablet.switch_to("es")
        assert tablet.release() == before, "the earlier release didn't open"
        tablet.open("pupil-1")
        work()
        tablet.switch_to("en")
        tablet.leave_by("location.reload()")

    def solve_and_join():
        tablet.solve()
        tablet.open("home")
        tablet.run("document.querySelector('form input').focus()")
        browser.call("Input.insertText", tablet.tab, text="Inti")
        tablet.run("document.querySelector('form button').click(); await until(() => texts('.keypad').length)")
        tablet.solve()

    publish(today, host, age=0)
    tablet.leave_by("location.reload()")

    # The two oldest releases only counted her first try.
    if not tablet.desk("Who needs what", "return texts('.evidence').length"):
        tablet.open("pupil-1")
        tablet.press_keys("!369 17 ")
    tablet.desk("Who needs what", "await press('I’ve explained it')")
    file = tablet.save(folder / "first.json")
    phone = Device(browser, address)
    phone.bring_in(file)

    for work, roll in [(lambda: tablet.press_keys("4"), "Sisa 1"), (solve_and_join, "Inti 1 Sisa 2")]:
        go_back(work)
        found = (tablet.note(), tablet.bring_in(file), tablet.roll())
        assert found == (["Sisa"], "Nothing new", roll), found

    phone.bring_in(tablet.save(folder / "second.json"))
    assert phone.roll() == "Inti 1 Sisa 2", phone.roll()
    slips = tablet.desk("Who needs what", "await press('Put back'); await pause(200); return texts('.evidence .badge')")
    assert slips == ["2 slips"], slips
    server.shutdown()


today = build(".")
with tempfile.TemporaryDirectory(ignore_cleanup_errors=True) as top:
    browser = Chromium(f"{top}/profile")
    try:
        for release in sys.argv[1:] or RELEASES:
            folder = pathlib.Path(top, release)
            folder.mkdir()
            source = subprocess.run(["git", "archive", release], check=True, capture_output=True).stdout
            subprocess.run(["tar", "-x", "-C", folder], input=source, check=True)
            try_release(browser, folder, build(folder), today)
            print(f"{release}: nothing was lost, and nothing counted twice.", flush=True)
    finally:
        browser.process.terminate()
        browser.process.wait()
