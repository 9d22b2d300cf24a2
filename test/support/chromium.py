"""Drives the built site in a real Chromium, for what a page test can't ask of the browser."""
import functools
import http.server
import json
import os
import select
import shutil
import subprocess
import tempfile
import threading
import time

# In seconds. It's only ever used up by a check that fails.
PATIENCE = 30


class Refused(Exception):
    pass


class Files(http.server.SimpleHTTPRequestHandler):
    def log_message(self, *_):
        pass


class Browser:
    """A new profile, with the site served on the loopback address."""

    def __init__(self, *flags):
        files = functools.partial(Files, directory=os.environ["SITE"])
        self.server = http.server.ThreadingHTTPServer(("127.0.0.1", 0), files)
        threading.Thread(target=self.server.serve_forever, daemon=True).start()
        self.address = f"http://127.0.0.1:{self.server.server_port}/"

        # Chromium reads DevTools' commands from descriptor 3, and answers on 4.
        program = os.environ.get("CHROME_PATH") or shutil.which("chromium")
        self.profile = tempfile.mkdtemp()
        self.process = subprocess.Popen(
            ["sh", "-c", 'exec "$@" 3<&0 4>&1 >/dev/null 2>&1', "sh", program, "--headless",
             "--no-sandbox", "--remote-debugging-pipe", f"--user-data-dir={self.profile}", *flags],
            stdin=subprocess.PIPE, stdout=subprocess.PIPE, bufsize=0)
        self.unread, self.sent = b"", 0

    def __enter__(self):
        return self

    def __exit__(self, *_):
        self.process.stdin.close()
        try:
            self.process.wait(PATIENCE)
        finally:
            self.process.kill()
            self.server.shutdown()
            shutil.rmtree(self.profile, ignore_errors=True)

    def send(self, method, session=None, **params):
        self.sent += 1
        command = {"id": self.sent, "method": method, "params": params}
        if session:
            command["sessionId"] = session
        self.process.stdin.write(json.dumps(command).encode() + b"\0")

    def call(self, method, session=None, **params):
        self.send(method, session, **params)
        while (message := self.receive()).get("id") != self.sent:
            pass
        if "error" in message:
            raise Refused(method, message["error"])
        return message["result"]

    def receive(self):
        while b"\0" not in self.unread:
            assert select.select([self.process.stdout], [], [], PATIENCE)[0], "Chromium hangs"
            more = self.process.stdout.read(1 << 20)
            assert more, "Chromium has gone"
            self.unread += more
        message, self.unread = self.unread.split(b"\0", 1)
        return json.loads(message)


class Tab:
    def __init__(self, browser):
        self.browser = browser
        self.target = browser.call("Target.createTarget", url="about:blank")["targetId"]
        attached = browser.call("Target.attachToTarget", targetId=self.target, flatten=True)
        self.session = attached["sessionId"]
        self.call("Page.enable")
        self.resize(1280, 800)

    def call(self, method, **params):
        return self.browser.call(method, self.session, **params)

    def run(self, script):
        answer = self.call(
            "Runtime.evaluate", expression=script, awaitPromise=True, returnByValue=True)
        assert "exceptionDetails" not in answer, answer["exceptionDetails"]
        return answer["result"].get("value")

    def settle(self):
        self.run("new Promise(done => requestAnimationFrame(() => requestAnimationFrame(done)))")

    def resize(self, width, height):
        self.call("Emulation.setDeviceMetricsOverride",
                  width=width, height=height, deviceScaleFactor=1, mobile=False)

    def set_font(self, pixels):
        """As the browser's settings would."""
        self.call("Page.setFontSizes", fontSizes={"standard": pixels})

    def layout_faults(self):
        with open(os.path.join(os.path.dirname(__file__), "layout.js")) as script:
            return self.run(script.read())

    def ask_for_less_motion(self):
        self.call("Emulation.setEmulatedMedia",
                  features=[{"name": "prefers-reduced-motion", "value": "reduce"}])

    def visit(self, address=None):
        self.call("Page.navigate", url=address or self.browser.address)
        if not address:
            wait_until(lambda: self.text("#date"), "the page opens")
            self.run("document.fonts.ready.then(() => {})")
            self.settle()

    def go_back(self):
        history = self.call("Page.getNavigationHistory")
        entry = history["entries"][history["currentIndex"] - 1]
        self.call("Page.navigateToHistoryEntry", entryId=entry["id"])
        wait_until(lambda: self.has_arrived(entry), "it has gone back")

    def has_arrived(self, entry):
        try:
            history = self.call("Page.getNavigationHistory")
            return (history["entries"][history["currentIndex"]]["id"] == entry["id"]
                    and self.run("location.href") == entry["url"])
        except Refused:  # There's no page to ask while one gives way to another.
            return False

    def open_diary(self, **bookmark):
        self.run(f"localStorage.setItem('diary', {json.dumps(json.dumps(bookmark))})")
        self.visit()

    def text(self, selector):
        return self.run(f"""[...document.querySelectorAll({json.dumps(selector)})]
            .map(element => element.innerText.replace(/\\s+/g, ' ').trim()).join(' | ')""")

    def middle_of(self, label):
        """Scrolls to a control if it has to, and gives where its middle then is."""
        return self.run(f"""(() => {{
            const control = [...document.querySelectorAll('button, input')].find(
                it => (it.ariaLabel ?? it.innerText.trim()).split(',')[0] == {json.dumps(label)})
            control.scrollIntoView({{block: 'nearest', inline: 'nearest'}})
            const box = control.getBoundingClientRect()
            return [box.x + box.width / 2, box.y + box.height / 2]
        }})()""")

    def click(self, label):
        x, y = self.middle_of(label)
        for kind in ["mousePressed", "mouseReleased"]:
            self.call("Input.dispatchMouseEvent", type=kind, x=x, y=y, button="left", clickCount=1)
        self.settle()

    def book(self, *dates):
        self.click("Plan a party")
        for date in dates:
            while not self.text(".months h2").startswith(date.split()[1]):
                self.click("Next month")
            self.click(date)
        self.click("Close")


def wait_until(condition, what):
    deadline = time.monotonic() + PATIENCE
    while not condition():
        assert time.monotonic() < deadline, f"waited in vain until {what}"
        time.sleep(0.05)
