#!/usr/bin/env python3
"""Tries on the built site what a page test has no step for, such as Chromium's emulated pen.

This runs in real time, so it waits for what it expects, and never relies on a stroke's speed.
"""
import functools
import http.server
import json
import os
import shutil
import signal
import subprocess
import sys
import tempfile
import threading
import time

PATIENCE = 60  # The seconds to wait for the page, which is ample on a busy machine.


class Tab:
    """A tab in Chromium, which takes commands on its descriptor 3 and answers on 4."""

    def __init__(self, program, profile):
        flags = ["--headless", "--remote-debugging-pipe", "--disable-background-networking",
                 "--force-prefers-reduced-motion", "--window-size=1280,900",
                 f"--user-data-dir={profile}"]
        if os.geteuid() == 0:
            flags.append("--no-sandbox")  # Chromium won't start as root without this.
        self.process = subprocess.Popen(
            ["sh", "-c", 'exec "$@" 3<&0 4>&1 </dev/null >/dev/null 2>&1', "sh", program, *flags],
            stdin=subprocess.PIPE, stdout=subprocess.PIPE)
        self.sent, self.unread, self.session = 0, b"", {}

    def open(self, address):
        """Opens another window, which gets the commands until `session` is changed."""
        self.session = {}
        target = self.call("Target.createTarget", url=address, newWindow=True)["targetId"]
        self.session = self.call("Target.attachToTarget", targetId=target, flatten=True)
        self.wait_until("window.paper?.width == 1440")

    def close(self):
        self.process.terminate()
        self.process.wait()

    def receive(self):
        while b"\0" not in self.unread:
            more = self.process.stdout.read1()
            assert more, "Chromium has quit"
            self.unread += more
        message, self.unread = self.unread.split(b"\0", 1)
        return json.loads(message)

    def call(self, method, **params):
        self.sent += 1
        command = {"id": self.sent, "method": method, "params": params, **self.session}
        self.process.stdin.write(json.dumps(command).encode() + b"\0")
        self.process.stdin.flush()
        while True:
            reply = self.receive()
            if reply.get("id") == self.sent:
                assert "error" not in reply, reply
                return reply["result"]

    def run(self, script):
        reply = self.call("Runtime.evaluate", expression=f"{{ {script} }}", returnByValue=True,
                          awaitPromise=True)
        assert "exceptionDetails" not in reply, reply
        return reply["result"].get("value")

    def wait_until(self, condition):
        deadline = time.monotonic() + PATIENCE / 2
        while not self.run(condition):
            assert time.monotonic() < deadline, f"This never became true: {condition}"
            time.sleep(0.1)

    def reload(self, fault=""):
        """Loads the page again, after running a script that breaks something in the browser."""
        self.call("Page.enable")
        added = self.call("Page.addScriptToEvaluateOnNewDocument", source=fault)
        self.call("Page.reload")
        while self.receive().get("method") != "Page.loadEventFired":
            pass
        self.wait_until("window.paper?.width == 1440")
        self.call("Page.removeScriptToEvaluateOnNewDocument", **added)

    def settle(self):
        """Lets the page draw all that it has been sent."""
        for _ in range(3):
            self.run("new Promise(done => requestAnimationFrame(done))")

    def click(self, label):
        self.run(f"""[...document.querySelectorAll("button")]
            .find(button => (button.ariaLabel ?? button.textContent) == "{label}").click()""")
        self.settle()

    def place(self, x, y):
        """Where a pixel of the sheet is in the window."""
        box = self.run("paper.getBoundingClientRect().toJSON()")
        scale = box["width"] / self.run("paper.width")
        return {"x": box["x"] + x * scale, "y": box["y"] + y * scale}

    def pen(self, kind, x, y, pressure):
        self.call("Input.dispatchMouseEvent", type=f"mouse{kind}", pointerType="pen",
                  force=pressure, button="left", buttons=int(kind != "Released"),
                  **self.place(x, y))

    def hover(self, x, y):
        self.call("Input.dispatchMouseEvent", type="mouseMoved", pointerType="pen",
                  **self.place(x, y))

    def mouse(self, kind, x, y):
        self.call("Input.dispatchMouseEvent", type=f"mouse{kind}", button="left",
                  buttons=int(kind != "Released"), **self.place(x, y))

    def finger(self, kind, *at):
        self.call("Input.dispatchTouchEvent", type=f"touch{kind}",
                  touchPoints=[self.place(*at)] if at else [])

    def rest_finger(self, x, y):
        self.finger("Start", x, y)
        time.sleep(0.5)
        self.finger("End")

    def line(self, x):
        """Paints a short black line across one column of the sheet."""
        self.click("Line")
        self.pen("Pressed", x - 50, 450, 0.9)
        self.pen("Moved", x + 100, 450, 0.9)
        self.pen("Released", x + 100, 450, 0)
        assert self.black_width(x) > 0

    def black_width(self, x):
        """How far it is from the first black pixel to the last, in one column of the sheet."""
        self.settle()
        reds = self.run(f"""[...paper.getContext("2d")
            .getImageData({x}, 0, 1, paper.height).data].filter((_, at) => at % 4 == 0)""")
        rows = [y for y, red in enumerate(reds) if red < 100]
        return rows[-1] - rows[0] + 1 if rows else 0


def pressure_spreads_the_hairs(tab):
    widths = []
    for pressure in [0.1, 0.5, 0.9]:
        tab.click("New sheet")
        tab.click("Dip in black")
        tab.pen("Pressed", 100, 450, pressure)
        for x in range(130, 401, 30):
            tab.pen("Moved", x, 450, pressure)
        tab.pen("Released", 400, 450, 0)
        widths.append(tab.black_width(300))

    # The brush is 160 wide when it's fully spread.
    light, middling, hard = widths
    assert 0 < light < 50 and light + 20 < middling < hard - 20 and hard > 120, widths


def each_report_in_one_event_has_its_own_place_and_pressure(tab):
    tab.run("paper.addEventListener('pointerdown', event => window.penId = event.pointerId)")
    tab.pen("Pressed", 100, 450, 0.9)
    reports = []
    for x in range(120, 901, 20):
        at = tab.place(x, 450)
        reports.append({"clientX": at["x"], "clientY": at["y"], "pressure": 0.9 if x < 450 else 0.1})

    # A browser packs reports together only when it's busy, so this event is made by hand.
    tab.run(f"""
        const move = report => new PointerEvent("pointermove",
            {{ bubbles: true, pointerId: penId, pointerType: "pen", buttons: 1, ...report }})
        const reports = {json.dumps(reports)}
        paper.dispatchEvent(move({{ ...reports.at(-1), coalescedEvents: reports.map(move) }}))""")
    tab.pen("Released", 900, 450, 0)
    widths = tab.black_width(350), tab.black_width(750)
    assert widths[0] > 120 and 0 < widths[1] < 70, widths


def a_pen_takes_the_brush_from_a_palm(tab):
    tab.finger("Start", 1000, 700)
    tab.pen("Pressed", 100, 200, 0.5)
    tab.finger("Move", 600, 700)
    tab.finger("End")
    for x in [200, 300, 400]:
        tab.pen("Moved", x, 200, 0.5)
    tab.pen("Released", 400, 200, 0)
    widths = tab.black_width(250), tab.black_width(800)
    assert widths[0] > 0 and widths[1] == 0, widths


def a_palm_makes_no_mark_between_strokes_of_the_pen(tab):
    tab.line(200)
    tab.rest_finger(1000, 700)
    assert tab.black_width(1000) == 0
    tab.click("Undo")
    assert tab.black_width(200) == 0

    for kind, x in [("Pressed", 450), ("Moved", 600), ("Released", 600)]:
        tab.mouse(kind, x, 450)
    assert tab.black_width(500) > 0

    tab.reload()
    tab.click("Dip in black")
    tab.rest_finger(1000, 700)
    assert tab.black_width(1000) > 0


def load_scantly(tab):
    """This ink doesn't bleed, so the paper won't change by itself."""
    tab.click("Rain")
    tab.click("Blot half")


def all_that_shows(tab):
    tab.settle()
    return tab.run("""[paper.toDataURL(), document.body.innerText,
        [...document.querySelectorAll("button")].map(button => button.disabled),
        document.querySelector(".ring")?.style.cssText]""")


def paw_the_paper(tab):
    """Taps, rests and drags fingers on the paper, and expects that to change nothing at all."""
    before = all_that_shows(tab)
    tab.finger("Start", 300, 700)
    tab.finger("End")
    tab.rest_finger(600, 700)
    tab.finger("Start", 900, 700)
    tab.finger("Move", 1200, 600)
    tab.finger("End")
    assert all_that_shows(tab) == before, "A finger changed the page."

    # Some browsers open their menu for a finger that's held still.
    assert not tab.run("""paper.dispatchEvent(new PointerEvent("contextmenu",
        { bubbles: true, cancelable: true, pointerType: "touch" }))""")


def however_a_pen_has_come_fingers_work_only_the_controls(tab):
    def tap(button):
        for kind in ["Pressed", "Released"]:
            tab.call("Input.dispatchMouseEvent", type=f"mouse{kind}", pointerType="pen",
                     button=button, **tab.place(100, 100))

    for show_pen in [lambda: tab.hover(100, 100), lambda: tap("left"), lambda: tap("middle")]:
        tab.reload()
        load_scantly(tab)
        show_pen()
        paw_the_paper(tab)

    # Nor does a finger bring a painting back from under a storm.
    tab.line(200)
    tab.click("Watch a storm")
    tab.rest_finger(600, 700)
    tab.settle()
    assert tab.run("document.body.textContent.includes('only for watching')")

    box = tab.run("document.querySelector('.caption button').getBoundingClientRect().toJSON()")
    tab.call("Input.dispatchTouchEvent", type="touchStart",
             touchPoints=[{"x": box["x"] + box["width"] / 2, "y": box["y"] + box["height"] / 2}])
    tab.finger("End")
    tab.wait_until("!document.body.textContent.includes('only for watching')")


def a_palm_thats_already_down_stops_when_the_pen_hovers(tab):
    load_scantly(tab)
    tab.finger("Start", 1000, 700)
    tab.settle()
    tab.hover(100, 100)
    before = all_that_shows(tab)
    time.sleep(0.3)
    tab.finger("Move", 600, 700)
    tab.finger("End")
    assert all_that_shows(tab) == before, "The palm went on painting."


def the_brush_lifts_when_the_window_loses_focus(tab):
    tab.pen("Pressed", 100, 450, 0.5)
    for x in [200, 300]:
        tab.pen("Moved", x, 450, 0.5)
    tab.settle()
    tab.run("dispatchEvent(new Event('blur'))")
    tab.settle()
    for x in [600, 900]:
        tab.pen("Moved", x, 450, 0.5)
    tab.pen("Released", 900, 450, 0)
    widths = tab.black_width(200), tab.black_width(600)
    assert widths[0] > 0 and widths[1] == 0, widths


# Each step of reading a painting may fail, and the browser may never answer at all.
READ_FAULTS = [
    "IDBFactory.prototype.open = () => { throw new DOMException('', 'UnknownError') }",
    "IDBObjectStore.prototype.get = () => { throw new DOMException('', 'UnknownError') }",
    "Blob.prototype.arrayBuffer = () => Promise.reject(new DOMException('', 'NotFoundError'))",
    "Blob.prototype.arrayBuffer = () => Promise.reject(new DOMException('', 'NotReadableError'))",
    "Blob.prototype.arrayBuffer = () => new Promise(() => {})",
]


def keep_a_line(tab, x, fault=""):
    # Nothing shows when a save has reached the disk, so this tries until one has.
    while tab.black_width(x) == 0:
        tab.line(x)
        time.sleep(0.5)
        tab.reload(fault)


def a_painting_that_cant_be_read_stops_nothing_and_isnt_replaced(tab):
    keep_a_line(tab, 200)
    for fault in READ_FAULTS:
        signal.alarm(PATIENCE)
        tab.reload(fault)
        tab.wait_until("document.body.textContent.includes('reload to try again')")
        tab.line(800)
        tab.wait_until("document.body.textContent.includes('Use Save to download it')")
        tab.reload()
        assert tab.black_width(200) > 0 and tab.black_width(800) == 0, fault


# Holds up every tab's reads and writes for two seconds, so that their saves are sure to overlap.
BUSY_STORAGE = """indexedDB.databases().then(all => Promise.all(all.map(({ name }) =>
    new Promise(held => indexedDB.open(name).onsuccess = ({ target: { result: base } }) => {
        const names = [...base.objectStoreNames], until = Date.now() + 2000
        const store = base.transaction(names, "readwrite").objectStore(names[0])
        const hold = () => { if (Date.now() < until) store.count().onsuccess = hold; held() }
        store.count().onsuccess = hold
    }))))"""

COUNT_WRITES = """window.writes = 0
    const put = IDBObjectStore.prototype.put
    IDBObjectStore.prototype.put = function (...given) { writes++; return put.apply(this, given) }"""


def of_two_tabs_that_save_at_once_one_is_kept_and_the_other_warns(tab):
    keep_a_line(tab, 200)
    sessions = {500: tab.session}
    tab.open(tab.run("location.href"))
    sessions[1000] = tab.session
    for x, tab.session in sessions.items():
        tab.run(COUNT_WRITES)
        tab.click("Line")
        tab.pen("Pressed", x - 50, 450, 0.9)
        tab.pen("Moved", x + 100, 450, 0.9)
    tab.run(BUSY_STORAGE)
    for x, tab.session in sessions.items():
        tab.pen("Released", x + 100, 450, 0)

    warned, deadline = [], time.monotonic() + PATIENCE / 2
    while not warned:
        assert time.monotonic() < deadline, "Neither tab gave a warning."
        time.sleep(0.1)
        for x, tab.session in sessions.items():
            if tab.run("document.body.textContent.includes('Another tab has changed')"):
                warned.append(x)

    writers = [x for x, tab.session in sessions.items() if tab.run("writes") > 0]
    tab.session = sessions[1000]
    tab.call("Page.close")
    tab.session = sessions[500]
    tab.reload()
    kept = [x for x in sessions if tab.black_width(x) > 0]
    assert writers == kept and sorted(warned + kept) == [500, 1000], (warned, writers, kept)


def a_tab_that_cant_get_its_turn_to_save_says_so(tab):
    tab.run("navigator.locks.request('painting', () => new Promise(() => {})); null")
    tab.line(200)
    tab.wait_until("document.body.textContent.includes('t keep your painting')")


def a_page_with_no_locks_still_saves(tab):
    fault = """Object.defineProperty(window, "isSecureContext", { value: false })
        delete Navigator.prototype.locks"""
    tab.reload(fault)
    keep_a_line(tab, 700, fault)


def wipe(tab, canvas):
    """Does to a canvas what Chromium does when its graphics process has to start again."""
    tab.run(f"""{canvas}.getContext("2d").reset()
        {canvas}.dispatchEvent(new Event("contextrestored"))""")


def the_painting_comes_back_when_the_browser_wipes_it(tab):
    tab.line(200)
    wipe(tab, "paper")
    widths = tab.black_width(200), tab.black_width(800)
    assert 0 < widths[0] < 50 and widths[1] == 0, widths


def every_canvas_is_drawn_again_in_full(tab):
    tab.click("Wipe dry")
    for canvas in tab.run("[...document.querySelectorAll('canvas')].map(canvas => canvas.id)"):
        # The second wipe catches a canvas that happened to be drawn for some other reason.
        for _ in range(2):
            wipe(tab, canvas)
            tab.wait_until(f"""{canvas}.getContext("2d")
                .getImageData(0, 0, {canvas}.width, {canvas}.height)
                .data.every((value, at) => at % 4 < 3 || value == 255)""")


class QuietHandler(http.server.SimpleHTTPRequestHandler):
    def log_message(self, *_):
        pass


def main():
    names = [os.environ.get("CHROME"), os.environ.get("CHROME_PATH"), "chromium", "google-chrome"]
    program = next(filter(None, (name and shutil.which(name) for name in names)), None)
    if program is None:
        with open(os.environ["SKIP_FILE"], "w") as reason:
            reason.write("Chromium isn't installed.")
        return

    signal.signal(signal.SIGALRM, lambda *_: sys.exit("The page has stopped answering."))
    handler = functools.partial(QuietHandler, directory=os.environ["SITE"])
    server = http.server.ThreadingHTTPServer(("127.0.0.1", 0), handler)
    threading.Thread(target=server.serve_forever, daemon=True).start()
    with tempfile.TemporaryDirectory(ignore_cleanup_errors=True) as profile:
        tab = Tab(program, profile)
        try:
            signal.alarm(PATIENCE)
            tab.open(f"http://127.0.0.1:{server.server_port}/")
            for check in [pressure_spreads_the_hairs,
                          each_report_in_one_event_has_its_own_place_and_pressure,
                          a_pen_takes_the_brush_from_a_palm,
                          a_palm_makes_no_mark_between_strokes_of_the_pen,
                          however_a_pen_has_come_fingers_work_only_the_controls,
                          a_palm_thats_already_down_stops_when_the_pen_hovers,
                          the_brush_lifts_when_the_window_loses_focus,
                          a_painting_that_cant_be_read_stops_nothing_and_isnt_replaced,
                          of_two_tabs_that_save_at_once_one_is_kept_and_the_other_warns,
                          a_tab_that_cant_get_its_turn_to_save_says_so,
                          a_page_with_no_locks_still_saves,
                          the_painting_comes_back_when_the_browser_wipes_it,
                          every_canvas_is_drawn_again_in_full]:
                signal.alarm(PATIENCE)
                tab.reload()
                tab.click("New sheet")
                tab.click("Dip in black")
                check(tab)
                print("ok:", check.__name__.replace("_", " "))
        finally:
            tab.close()


main()
