"""Drives Chromium, for the scripts that try the built site."""
import contextlib, functools, http.server, itertools, json, os, shutil, subprocess, tempfile, threading, time

# The code that a Device runs can use these.
HELPERS = """
const pause = ms => new Promise(resolve => setTimeout(resolve, ms));
const until = async find => {
  for (let tries = 0; tries < 3000; tries++, await pause(10)) if (find()) return find();
  throw Error(`${find} never came. The page says: ${document.body.innerText}`);
};
const texts = selector => [...document.querySelectorAll(selector)].map(it => it.textContent);
const button = text => [...document.querySelectorAll('button')].find(it => it.textContent.trim() == text);
// A press straight after another would be ignored, as half of a double press.
const press = async text => { await until(() => button(text)); await pause(700); button(text).click() };
const outcome = () => document.querySelector('.devices .alert')?.textContent;
"""


class QuietHandler(http.server.SimpleHTTPRequestHandler):
    def log_message(self, *_):
        pass


@contextlib.contextmanager
def plain_host(folder):
    """Serves the folder on the loopback address, and gives the page's address."""
    server = http.server.ThreadingHTTPServer(("127.0.0.1", 0), functools.partial(QuietHandler, directory=folder))
    threading.Thread(target=server.serve_forever, daemon=True).start()
    try:
        yield f"http://127.0.0.1:{server.server_port}/index.html"
    finally:
        server.shutdown()


class Chromium:
    def __enter__(self):
        names = [os.environ.get("CHROME_PATH"), os.environ.get("CHROME"), "chromium", "chrome-headless-shell"]
        program = next(name for name in names if name and shutil.which(name))
        self.profile = tempfile.TemporaryDirectory(ignore_cleanup_errors=True)
        flags = ["--headless", "--no-sandbox", "--remote-debugging-pipe", f"--user-data-dir={self.profile.name}"]
        self.process = subprocess.Popen(
            ["sh", "-c", 'exec "$@" 3<&0 4>&1 >/dev/null 2>&1', "sh", program, *flags],
            stdin=subprocess.PIPE, stdout=subprocess.PIPE)
        self.ids, self.unread = itertools.count(1), b""
        return self

    def __exit__(self, *_):
        self.process.terminate()
        self.process.wait()
        self.profile.cleanup()

    def call(self, method, tab=None, **params):
        request = {"id": next(self.ids), "method": method, "params": params}
        self.process.stdin.write(json.dumps(request | ({"sessionId": tab} if tab else {})).encode() + b"\0")
        self.process.stdin.flush()
        while True:
            while b"\0" not in self.unread:
                more = self.process.stdout.read1()
                assert more, "Chromium has gone"
                self.unread += more
            text, self.unread = self.unread.split(b"\0", 1)
            reply = json.loads(text)
            if reply.get("id") == request["id"]:
                assert "result" in reply and "exceptionDetails" not in reply["result"], reply
                return reply["result"]


class Device:
    """A tab with storage and a cache of its own, which may start with a class as today's page saves it."""

    def __init__(self, browser, address, saved_class=None):
        self.browser = browser
        target = browser.call("Target.createTarget", url="about:blank", **browser.call("Target.createBrowserContext"))
        self.tab = browser.call("Target.attachToTarget", flatten=True, **target)["sessionId"]
        self.call("Page.enable")
        if saved_class:
            seed = f"localStorage['stet-account/:unsent/classroom'] ??= {json.dumps(json.dumps(saved_class))}"
            self.call("Page.addScriptToEvaluateOnNewDocument", source=seed)
        self.call("Page.navigate", url=address)
        self.run("await until(() => texts('main').length)")

    def call(self, method, **params):
        return self.browser.call(method, self.tab, **params)

    def run(self, code, by_value=True):
        expression = f"(async () => {{ {HELPERS} {code} }})()"
        result = self.call("Runtime.evaluate", expression=expression, awaitPromise=True, returnByValue=by_value)["result"]
        return result.get("value") if by_value else result["objectId"]

    def leave_by(self, code):
        self.run(f"setTimeout(() => {{ {code} }})")
        time.sleep(1.5)

    def reload(self):
        self.leave_by("location.reload()")

    def switch_to(self, language):
        self.leave_by(f"document.querySelector('a[lang={language}]').click()")

    def open(self, screen):
        self.run(f"location.hash = '{screen}'; await pause(200)")

    def join(self, name):
        self.open("home")
        self.run("document.querySelector('form input').focus()")
        self.call("Input.insertText", text=name)
        self.run("document.querySelector('form button').click(); await until(() => texts('.keypad').length)")

    def press_keys(self, keys):
        for key in keys:
            name, code = {" ": ("Enter", 13), "!": ("Escape", 27)}.get(key, (key, ord(key)))
            for kind in ["keyDown", "keyUp"]:
                self.call("Input.dispatchKeyEvent", type=kind, key=name, windowsVirtualKeyCode=code)
        time.sleep(0.2)

    def solve(self):
        dividend, divisor = map(int, self.run("return [...texts('.writing-dividend'), ...texts('.writing-divisor')]"))
        for later_steps in reversed(range(len(str(dividend // divisor)))):
            head = dividend // 10**later_steps
            digit = head // divisor % 10
            self.press_keys(f"!{digit}{digit * divisor} {head % divisor} ")

    def desk(self, section, code=""):
        self.open("teacher")
        return self.run(f"await press('{section}'); await pause(200); {code}")

    def roll(self):
        return self.desk("Class", "return texts('tbody td:nth-child(-n+2)').join(' ')")

    def slips(self):
        return self.desk("Who needs what", "return texts('.evidence .badge')")

    def explain(self):
        self.desk("Who needs what", "await press('I’ve explained it')")

    def note(self):
        return self.desk("Who needs what", "return texts('.last-explained strong')")

    def put_back(self):
        self.desk("Who needs what", "await press('Put back')")

    def save(self, path):
        path.write_text(self.desk("Devices", """
            let file;
            const make = URL.createObjectURL;
            URL.createObjectURL = blob => make(file = blob);
            await press('Save to a file');
            return (await until(() => file)).text()"""), "utf-8")
        return path

    def choose_file(self, path):
        field = self.run("return until(() => document.querySelector('input[type=file]'))", by_value=False)
        self.call("DOM.setFileInputFiles", files=[str(path)], objectId=field)

    def bring_in(self, path):
        # Leaving the tab clears what it said about the last file.
        self.desk("Class")
        self.desk("Devices")
        self.choose_file(path)
        return self.run("""
            await until(() => outcome() || button('Yes, bring it in'));
            if (!outcome()) await press('Yes, bring it in');
            return until(outcome)""")
