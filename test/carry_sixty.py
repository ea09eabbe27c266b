#!/usr/bin/env python3
"""Carries sixty children between two browsers and puts one back, on the built site and in real time.

A page test reads a file at once, so it can't see what happens while a real one is being read.
"""
import functools, http.server, itertools, json, os, pathlib, shutil, subprocess, tempfile, threading, time

HELPERS = """
const pause = ms => new Promise(resolve => setTimeout(resolve, ms));
const until = async find => {
  for (let tries = 0; tries < 3000; tries++, await pause(10)) if (find()) return find();
  throw Error(`${find} never came. The page says: ${document.body.innerText}`);
};
const button = text => [...document.querySelectorAll('button')].find(it => it.textContent.trim() == text);
// A press straight after another would be ignored, as half of a double press.
const press = async text => { await until(() => button(text)); await pause(700); button(text).click() };
const outcome = () => document.querySelector('.devices .alert')?.textContent;
"""


class Site(http.server.SimpleHTTPRequestHandler):
    def log_message(self, *_):
        pass


class Chromium:
    def __init__(self, profile):
        names = [os.environ.get("CHROME_PATH"), os.environ.get("CHROME"), "chromium", "chrome-headless-shell"]
        program = next(name for name in names if name and shutil.which(name))
        flags = ["--headless", "--no-sandbox", "--remote-debugging-pipe", f"--user-data-dir={profile}"]
        self.process = subprocess.Popen(
            ["sh", "-c", 'exec "$@" 3<&0 4>&1 >/dev/null 2>&1', "sh", program, *flags],
            stdin=subprocess.PIPE, stdout=subprocess.PIPE)
        self.ids, self.unread = itertools.count(1), b""

    def call(self, method, tab=None, **params):
        request = {"id": next(self.ids), "method": method, "params": params}
        self.process.stdin.write(json.dumps(request | ({"sessionId": tab} if tab else {})).encode() + b"\0")
        self.process.stdin.flush()
        while True:
            while b"\0" not in self.unread:
                more = self.process.stdout.read1()
                assert more, "Chromium has gone"
                self.unread += more
            text, self.unread = self.unread.split(b"\0", 1)
            reply = json.loads(text)
            if reply.get("id") == request["id"]:
                assert "result" in reply and "exceptionDetails" not in reply["result"], reply
                return reply["result"]

    def run(self, tab, code):
        expression = f"(async () => {{ {HELPERS} {code} }})()"
        return self.call("Runtime.evaluate", tab, expression=expression, awaitPromise=True)["result"]

    def open_device(self, address, saved_class):
        context = self.call("Target.createBrowserContext")
        target = self.call("Target.createTarget", url="about:blank", **context)
        tab = self.call("Target.attachToTarget", flatten=True, **target)["sessionId"]
        self.call("Page.enable", tab)
        seed = f"localStorage.setItem('stet-account/:unsent/classroom', {json.dumps(json.dumps(saved_class))})"
        self.call("Page.addScriptToEvaluateOnNewDocument", tab, source=seed)
        self.call("Page.navigate", tab, url=address)
        self.run(tab, "await press('Devices')")
        return tab

    def save_file(self, tab):
        return self.run(tab, """
            let file;
            const make = URL.createObjectURL;
            URL.createObjectURL = blob => make(file = blob);
            await press('Save to a file');
            return (await until(() => file)).text()""")["value"]

    def choose_file(self, tab, path):
        field = self.run(tab, "return until(() => document.querySelector('input[type=file]'))")
        self.call("DOM.setFileInputFiles", tab, files=[str(path)], objectId=field["objectId"])


def sixty_children(spell):
    rosa = json.loads(pathlib.Path("site/src/rules/first_release.json").read_text())["pupils"][1][1]
    pupils = [[id, rosa | {"name": spell(f"María Ñusta Quispe Huamán {id}")}] for id in range(1, 61)]
    return {"next_id": 61, "pupils": pupils}


server = http.server.ThreadingHTTPServer(("127.0.0.1", 0), functools.partial(Site, directory=os.environ["SITE"]))
threading.Thread(target=server.serve_forever, daemon=True).start()
address = f"http://127.0.0.1:{server.server_port}/index.html#teacher"

with tempfile.TemporaryDirectory(ignore_cleanup_errors=True) as folder:
    browser = Chromium(f"{folder}/profile")
    try:
        file = pathlib.Path(folder, "class.json")
        file.write_text(browser.save_file(browser.open_device(address, sixty_children(str.upper))), "utf-8")
        phone = browser.open_device(address, sixty_children(str))

        started = time.monotonic()
        browser.choose_file(phone, file)
        question = browser.run(phone, "return (await until(() => document.querySelector('dialog p'))).textContent")
        print(f"The question came after {time.monotonic() - started:.2f} s.")
        assert question["value"].count("Huamán") == 60, question

        said = browser.run(phone, "await press('Yes, bring it in'); return until(outcome)")
        assert said["value"] == "The file was brought in.", said
        browser.choose_file(phone, file)
        browser.run(phone, "await until(() => outcome() == 'Nothing new')")

        # Each had solved six on each device.
        assert [pupil["solved"] for pupil in json.loads(browser.save_file(phone))["pupils"]] == [12] * 60

        # Each had three slips on each device, which a file in between mustn't lose or count again.
        browser.run(phone, "await press('Who needs what'); await press('I’ve explained it'); await press('Devices')")
        browser.save_file(phone)
        shown = browser.run(phone, """
            const texts = selector => [...document.querySelectorAll(selector)].map(it => it.textContent);
            await press('Who needs what');
            await press('Put back');
            await until(() => texts('.evidence').length);
            return `${texts('.evidence .badge')}, ${texts('.last-explained strong').length} in the note`""")
        assert shown["value"] == "6 slips, 59 in the note", shown
    finally:
        browser.process.terminate()
        browser.process.wait()
