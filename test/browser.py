"""Drives Chromium, for the scripts that try the built site."""
import http.server, itertools, json, os, shutil, subprocess

HELPERS = """
const pause = ms => new Promise(resolve => setTimeout(resolve, ms));
const until = async find => {
  for (let tries = 0; tries < 3000; tries++, await pause(10)) if (find()) return find();
  throw Error(`${find} never came. The page says: ${document.body.innerText}`);
};
const button = text => [...document.querySelectorAll('button')].find(it => it.textContent.trim() == text);
// A press straight after another would be ignored, as half of a double press.
const press = async text => { await until(() => button(text)); await pause(700); button(text).click() };
const outcome = () => document.querySelector('.devices .alert')?.textContent;
"""


class Site(http.server.SimpleHTTPRequestHandler):
    def log_message(self, *_):
        pass


class Chromium:
    def __init__(self, profile):
        names = [os.environ.get("CHROME_PATH"), os.environ.get("CHROME"), "chromium", "chrome-headless-shell"]
        program = next(name for name in names if name and shutil.which(name))
        flags = ["--headless", "--no-sandbox", "--remote-debugging-pipe", f"--user-data-dir={profile}"]
        self.process = subprocess.Popen(
            ["sh", "-c", 'exec "$@" 3<&0 4>&1 >/dev/null 2>&1', "sh", program, *flags],
            stdin=subprocess.PIPE, stdout=subprocess.PIPE)
        self.ids, self.unread = itertools.count(1), b""

    def call(self, method, tab=None, **params):
        request = {"id": next(self.ids), "method": method, "params": params}
        self.process.stdin.write(json.dumps(request | ({"sessionId": tab} if tab else {})).encode() + b"\0")
        self.process.stdin.flush()
        while True:
            while b"\0" not in self.unread:
                more = self.process.stdout.read1()
                assert more, "Chromium has gone"
                self.unread += more
            text, self.unread = self.unread.split(b"\0", 1)
            reply = json.loads(text)
            if reply.get("id") == request["id"]:
                assert "result" in reply and "exceptionDetails" not in reply["result"], reply
                return reply["result"]

    def run(self, tab, code):
        expression = f"(async () => {{ {HELPERS} {code} }})()"
        return self.call("Runtime.evaluate", tab, expression=expression, awaitPromise=True)["result"]

    def open_device(self, address, saved_class):
        context = self.call("Target.createBrowserContext")
        target = self.call("Target.createTarget", url="about:blank", **context)
        tab = self.call("Target.attachToTarget", flatten=True, **target)["sessionId"]
        self.call("Page.enable", tab)
        seed = f"localStorage.setItem('stet-account/:unsent/classroom', {json.dumps(json.dumps(saved_class))})"
        self.call("Page.addScriptToEvaluateOnNewDocument", tab, source=seed)
        self.call("Page.navigate", tab, url=address)
        self.run(tab, "await press('Devices')")
        return tab

    def save_file(self, tab):
        return self.run(tab, """
            let file;
            const make = URL.createObjectURL;
            URL.createObjectURL = blob => make(file = blob);
            await press('Save to a file');
            return (await until(() => file)).text()""")["value"]

    def choose_file(self, tab, path):
        field = self.run(tab, "return until(() => document.querySelector('input[type=file]'))")
        self.call("DOM.setFileInputFiles", tab, files=[str(path)], objectId=field["objectId"])
