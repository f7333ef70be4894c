#!/usr/bin/env python3
"""Has the browser fail to read the painting, or wipe a canvas."""
import signal
import time

from chromium import CANT_KEEP, PATIENCE, keep_a_line, run

# Each step of reading a painting may fail, and the browser may never answer at all.
READ_FAULTS = [
    "IDBFactory.prototype.open = () => { throw new DOMException('', 'UnknownError') }",
    "IDBObjectStore.prototype.get = () => { throw new DOMException('', 'UnknownError') }",
    "Blob.prototype.arrayBuffer = () => Promise.reject(new DOMException('', 'NotFoundError'))",
    "Blob.prototype.arrayBuffer = () => Promise.reject(new DOMException('', 'NotReadableError'))",
    "Blob.prototype.arrayBuffer = () => new Promise(() => {})",
]


def a_painting_that_cant_be_read_stops_nothing_and_isnt_replaced(tab):
    keep_a_line(tab, 200)
    for fault in READ_FAULTS:
        signal.alarm(PATIENCE)
        tab.reload(fault)
        tab.wait_until("document.body.textContent.includes('reload to try again')")
        tab.line(800)
        tab.wait_until("document.body.textContent.includes('Use Save to download it')")
        tab.reload()
        assert tab.black_width(200) > 0 and tab.black_width(800) == 0, fault


def that_tab_still_saves_nothing_once_reads_work_again(tab):
    keep_a_line(tab, 200)
    tab.reload(f"window.read = IDBObjectStore.prototype.get; {READ_FAULTS[1]}")
    tab.run("IDBObjectStore.prototype.get = read; null")
    tab.line(800)
    time.sleep(6)  # It has tried again by now.
    assert CANT_KEEP in tab.run("document.body.innerText")
    tab.reload()
    assert tab.black_width(200) > 0 and tab.black_width(800) == 0


def wipe(tab, canvas):
    """Does to a canvas what Chromium does when its graphics process has to start again."""
    tab.run(f"""{canvas}.getContext("2d").reset()
        {canvas}.dispatchEvent(new Event("contextrestored"))""")


def the_painting_comes_back_when_the_browser_wipes_it(tab):
    tab.line(200)
    wipe(tab, "paper")
    widths = tab.black_width(200), tab.black_width(800)
    assert 0 < widths[0] < 50 and widths[1] == 0, widths


def every_canvas_is_drawn_again_in_full(tab):
    tab.click("Wipe dry")
    for canvas in tab.run("[...document.querySelectorAll('canvas')].map(canvas => canvas.id)"):
        # The second wipe catches a canvas that happened to be drawn for some other reason.
        for _ in range(2):
            wipe(tab, canvas)
            tab.wait_until(f"""{canvas}.getContext("2d")
                .getImageData(0, 0, {canvas}.width, {canvas}.height)
                .data.every((value, at) => at % 4 < 3 || value == 255)""")


run(a_painting_that_cant_be_read_stops_nothing_and_isnt_replaced,
    that_tab_still_saves_nothing_once_reads_work_again,
    the_painting_comes_back_when_the_browser_wipes_it,
    every_canvas_is_drawn_again_in_full)
