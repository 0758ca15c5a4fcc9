"""Drives the built page in Chromium through DevTools, for what a page test can't do."""
import contextlib
import functools
import http.server
import json
import os
import shutil
import signal
import subprocess
import tempfile
import threading
import time


class Site(http.server.SimpleHTTPRequestHandler):
    def log_message(self, *_):
        pass


def find_chromium():
    names = [os.getenv("CHROME"), os.getenv("CHROME_PATH"), "chromium", "google-chrome"]
    found = [name for name in names if name and shutil.which(name)]
    assert found, "Chromium isn't on PATH, and CHROME_PATH doesn't name it"
    return found[0]


class Browser:
    def __init__(self, process, address):
        self.process, self.address = process, address
        self.commands_sent, self.unread = 0, b""

    def send(self, method, session=None, **params):
        self.commands_sent += 1
        command = {"id": self.commands_sent, "method": method, "params": params}
        if session:
            command["sessionId"] = session
        self.process.stdin.write(json.dumps(command).encode() + b"\0")
        self.process.stdin.flush()
        while True:
            while b"\0" not in self.unread:
                more = self.process.stdout.read1()
                assert more, "Chromium has gone"
                self.unread += more
            text, self.unread = self.unread.split(b"\0", 1)
            reply = json.loads(text)
            if reply.get("id") == self.commands_sent:
                assert "error" not in reply, (method, reply["error"])
                return reply["result"]

    def open_window(self, width=1280, height=800, script=None):
        """Opens the page. The script, if any, runs before the page's own, on every visit."""
        target = self.send("Target.createTarget", url="about:blank", newWindow=True)["targetId"]
        tab = Tab(self, self.send("Target.attachToTarget", targetId=target, flatten=True)["sessionId"])
        tab.resize(width, height)
        if script:
            tab.send("Page.enable")
            tab.send("Page.addScriptToEvaluateOnNewDocument", source=script)
        tab.visit()
        return tab


class Tab:
    def __init__(self, browser, session):
        self.address = browser.address
        self.send = functools.partial(browser.send, session=session)

    def run(self, script):
        reply = self.send("Runtime.evaluate", expression=script, awaitPromise=True, returnByValue=True)
        assert "exceptionDetails" not in reply, reply
        return reply["result"].get("value")

    def wait_for(self, condition, seconds=60):
        deadline = time.monotonic() + seconds
        while not self.run(f"Boolean({condition})"):
            assert time.monotonic() < deadline, f"never true: {condition}"
            time.sleep(0.02)

    def wait_for_frames(self, count=2):
        for _ in range(count):
            self.run("new Promise(requestAnimationFrame)")

    def visit(self):
        self.run("window.isOld = true")
        self.send("Page.navigate", url=self.address)
        self.wait_for("!window.isOld && document.querySelector('.caption')")
        self.wait_for_frames()

    def click(self, selector):
        self.run(f"document.querySelector({json.dumps(selector)}).click()")

    def pixel_of(self, x, height):
        """A place is given by how far it's to the right of center stage, and how far above the floor."""
        right, bottom = self.run("{ const it = document.getElementById('show'); [it.clientWidth, it.clientHeight] }")
        zoom = min(right / 780, bottom / 660)
        return right / 2 + x * zoom, bottom - (104 + height) * zoom

    def mouse(self, event, x, height, button="left"):
        across, down = self.pixel_of(x, height)
        self.send("Input.dispatchMouseEvent", type=event, x=across, y=down, button=button, clickCount=1)

    def teach(self, trick):
        """Presses one of the glove's buttons, and waits for the crash to be over."""
        self.run(f"[...document.querySelectorAll('button')].find(b => b.innerText == '{trick}').click()")
        for caption in ["Listen to her land", "She has decided"]:
            self.wait_for(f"document.querySelector('.caption').innerText.startsWith('{caption}')")

    def playbill(self):
        """The lessons, lettered in the order in which they were taught. "A*" has a star."""
        stars = self.run("[...document.querySelectorAll('.star')].map(s => [s.ariaLabel, s.ariaPressed])")
        marks = {"true": "*", "false": ""}
        return " ".join("ABCDEFG"[int(name.split()[-1]) - 1] + marks[state] for name, state in stars)

    def keep_gallops(self):
        """Has her know four Runaway Gallops, which have the longest title."""
        taps = [{"at": 15 * i, "step": {"pair": i % 10, "force": 80}} for i in range(20)]
        lessons = [{"id": id, "rhythm": {"taps": taps, "ticks_heard": 300}} for id in range(1, 5)]
        self.run(f"localStorage.routine = JSON.stringify({json.dumps({'lessons': lessons, 'taught': 4})})")
        self.visit()

    def resize(self, width, height, text_size=16, is_phone=False):
        self.send("Emulation.setDeviceMetricsOverride", width=width, height=height, deviceScaleFactor=1, mobile=is_phone)
        self.send("Page.setFontSizes", fontSizes={"standard": text_size})


@contextlib.contextmanager
def launch(*more_flags):
    site = functools.partial(Site, directory=os.environ["SITE"])
    server = http.server.ThreadingHTTPServer(("127.0.0.1", 0), site)
    threading.Thread(target=server.serve_forever, daemon=True).start()
    with tempfile.TemporaryDirectory(ignore_cleanup_errors=True) as profile:
        # Chromium's sandbox can't start in a container, and it only loads our own page.
        flags = ["--headless", "--no-sandbox", "--disable-gpu", "--disable-background-networking"]
        flags += ["--remote-debugging-pipe", f"--user-data-dir={profile}", *more_flags]

        # It reads commands from descriptor 3, and replies on 4.
        process = subprocess.Popen(
            ["sh", "-c", 'exec "$@" 3<&0 4>&1 >/dev/null', "sh", find_chromium(), *flags],
            stdin=subprocess.PIPE,
            stdout=subprocess.PIPE,
            stderr=subprocess.DEVNULL,
            start_new_session=True,
        )
        try:
            yield Browser(process, f"http://127.0.0.1:{server.server_port}/")
        finally:
            os.killpg(process.pid, signal.SIGKILL)
            process.wait()
