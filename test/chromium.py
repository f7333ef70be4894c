"""Drives the built site in Chromium, for the scripts that try what a page test has no step for.

This runs in real time, so it waits for what it expects, and never relies on a stroke's speed.
"""
import functools
import http.server
import json
import os
import shutil
import signal
import subprocess
import sys
import tempfile
import threading
import time

PATIENCE = 60  # The seconds to wait for the page, which is ample on a busy machine.
CANT_KEEP = "This browser can't keep your painting. Use Save to download it."

# This is how a script holds up the browser's storage. An IndexedDB transaction can't end while it
# has a request pending, and others have to wait for one that may write. So `keepBusy` asks such a
# transaction's store for a count, and asks again at each answer, for as long as `isHeld()` is true.
KEEP_BUSY = """window.keepBusy = (store, isHeld) => {
        if (isHeld()) store.count().onsuccess = () => keepBusy(store, isHeld)
    };"""


class Tab:
    """A tab in Chromium, which takes commands on its descriptor 3 and answers on 4."""

    def __init__(self, program, profile):
        flags = ["--headless", "--remote-debugging-pipe", "--disable-background-networking",
                 "--force-prefers-reduced-motion", "--window-size=1280,900",
                 f"--user-data-dir={profile}"]
        if os.geteuid() == 0:
            flags.append("--no-sandbox")  # Chromium won't start as root without this.
        self.process = subprocess.Popen(
            ["sh", "-c", 'exec "$@" 3<&0 4>&1 </dev/null >/dev/null 2>&1', "sh", program, *flags],
            stdin=subprocess.PIPE, stdout=subprocess.PIPE)
        self.sent, self.unread, self.session = 0, b"", {}

    def open(self, address, is_apart=False):
        """Opens another window, which gets the commands until `session` is changed."""
        self.session = {}
        storage = self.call("Target.createBrowserContext") if is_apart else {}
        target = self.call("Target.createTarget", url=address, newWindow=True, **storage)
        self.session = self.call("Target.attachToTarget", flatten=True, **target)
        self.wait_until("window.paper?.width == 1440")

    def close(self):
        self.process.terminate()
        self.process.wait()

    def receive(self):
        while b"\0" not in self.unread:
            more = self.process.stdout.read1()
            assert more, "Chromium has quit"
            self.unread += more
        message, self.unread = self.unread.split(b"\0", 1)
        return json.loads(message)

    def call(self, method, **params):
        self.sent += 1
        command = {"id": self.sent, "method": method, "params": params, **self.session}
        self.process.stdin.write(json.dumps(command).encode() + b"\0")
        self.process.stdin.flush()
        while True:
            reply = self.receive()
            if reply.get("id") == self.sent:
                assert "error" not in reply, reply
                return reply["result"]

    def run(self, script):
        reply = self.call("Runtime.evaluate", expression=f"{{ {script} }}", returnByValue=True,
                          awaitPromise=True)
        assert "exceptionDetails" not in reply, reply
        return reply["result"].get("value")

    def wait_until(self, condition):
        deadline = time.monotonic() + PATIENCE / 2
        while not self.run(condition):
            assert time.monotonic() < deadline, f"This never became true: {condition}"
            time.sleep(0.1)

    def reload(self, fault=""):
        """Loads the page again, after running a script that breaks something in the browser."""
        self.call("Page.enable")
        added = self.call("Page.addScriptToEvaluateOnNewDocument", source=fault)
        self.call("Page.reload")
        while self.receive().get("method") != "Page.loadEventFired":
            pass
        self.wait_until("window.paper?.width == 1440")
        self.call("Page.removeScriptToEvaluateOnNewDocument", **added)

    def settle(self):
        """Lets the page draw all that it has been sent."""
        for _ in range(3):
            self.run("new Promise(done => requestAnimationFrame(done))")

    def listen(self):
        """Has `said` list each change of the warning, with the `seconds()` since a stroke."""
        self.run("""window.said = []
            paper.addEventListener("pointerup", () => window.start ??= performance.now())
            window.seconds = () => (performance.now() - start) / 1000
            const region = document.querySelector("header [aria-live]")
            new MutationObserver(() => said.push([region.textContent, seconds()]))
                .observe(region, { subtree: true, childList: true, characterData: true })""")

    def click(self, label):
        self.run(f"""[...document.querySelectorAll("button")]
            .find(button => (button.ariaLabel ?? button.textContent) == "{label}").click()""")
        self.settle()

    def place(self, x, y):
        """Where a pixel of the sheet is in the window."""
        box = self.run("paper.getBoundingClientRect().toJSON()")
        scale = box["width"] / self.run("paper.width")
        return {"x": box["x"] + x * scale, "y": box["y"] + y * scale}

    def pen(self, kind, x, y, pressure):
        self.call("Input.dispatchMouseEvent", type=f"mouse{kind}", pointerType="pen",
                  force=pressure, button="left", buttons=int(kind != "Released"),
                  **self.place(x, y))

    def hover(self, x, y):
        self.call("Input.dispatchMouseEvent", type="mouseMoved", pointerType="pen",
                  **self.place(x, y))

    def mouse(self, kind, x, y):
        self.call("Input.dispatchMouseEvent", type=f"mouse{kind}", button="left",
                  buttons=int(kind != "Released"), **self.place(x, y))

    def finger(self, kind, *at):
        self.call("Input.dispatchTouchEvent", type=f"touch{kind}",
                  touchPoints=[self.place(*at)] if at else [])

    def rest_finger(self, x, y):
        self.finger("Start", x, y)
        time.sleep(0.5)
        self.finger("End")

    def line(self, x):
        """Paints a short black line across one column of the sheet."""
        self.click("Line")
        self.pen("Pressed", x - 50, 450, 0.9)
        self.pen("Moved", x + 100, 450, 0.9)
        self.pen("Released", x + 100, 450, 0)
        assert self.black_width(x) > 0

    def black_width(self, x):
        """How far it is from the first black pixel to the last, in one column of the sheet."""
        self.settle()
        reds = self.run(f"""[...paper.getContext("2d")
            .getImageData({x}, 0, 1, paper.height).data].filter((_, at) => at % 4 == 0)""")
        rows = [y for y, red in enumerate(reds) if red < 100]
        return rows[-1] - rows[0] + 1 if rows else 0


def keep_a_line(tab, x, fault=""):
    # Nothing shows when a save has reached the disk, so this tries until one has.
    while tab.black_width(x) == 0:
        tab.line(x)
        time.sleep(0.5)
        tab.reload(fault)


class QuietHandler(http.server.SimpleHTTPRequestHandler):
    def log_message(self, *_):
        pass


def run(*checks):
    names = [os.environ.get("CHROME"), os.environ.get("CHROME_PATH"), "chromium", "google-chrome"]
    program = next(filter(None, (name and shutil.which(name) for name in names)), None)
    if program is None:
        with open(os.environ["SKIP_FILE"], "w") as reason:
            reason.write("Chromium isn't installed.")
        return

    signal.signal(signal.SIGALRM, lambda *_: sys.exit("The page has stopped answering."))
    handler = functools.partial(QuietHandler, directory=os.environ["SITE"])
    server = http.server.ThreadingHTTPServer(("127.0.0.1", 0), handler)
    threading.Thread(target=server.serve_forever, daemon=True).start()
    with tempfile.TemporaryDirectory(ignore_cleanup_errors=True) as profile:
        tab = Tab(program, profile)
        try:
            signal.alarm(PATIENCE)
            tab.open(f"http://127.0.0.1:{server.server_port}/")
            for check in checks:
                signal.alarm(PATIENCE)
                tab.reload()
                tab.click("New sheet")
                tab.click("Dip in black")
                check(tab)
                print("ok:", check.__name__.replace("_", " "))
        finally:
            tab.close()
