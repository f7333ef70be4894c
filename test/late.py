#!/usr/bin/env python3
"""Has the browser take half a minute over a write. A page test can't, so this is in real time."""
import time

from chromium import CANT_KEEP, KEEP_BUSY, keep_a_line, run

LATE_WRITE = KEEP_BUSY + """const put = IDBObjectStore.prototype.put
    IDBObjectStore.prototype.put = function (...all) {
        IDBObjectStore.prototype.put = put
        const request = put.apply(this, all), until = Date.now() + 30000
        keepBusy(this, () => Date.now() < until)
        return request
    }"""


def a_late_write_brings_a_warning_and_then_the_latest_painting_is_kept(tab):
    keep_a_line(tab, 200)
    tab.listen()
    tab.run(LATE_WRITE)
    tab.line(600)
    time.sleep(5)
    tab.line(1000)
    tab.wait_until("seconds() > 25")
    assert [words for words, _ in tab.run("said")] == [CANT_KEEP], tab.run("said")
    tab.wait_until("said.length > 1")

    (_, came), (words, went) = tab.run("said")
    assert 10 <= came <= 12 and words == "" and 30 <= went <= 45, tab.run("said")
    tab.reload()
    assert all(tab.black_width(x) > 0 for x in [200, 600, 1000])


run(a_late_write_brings_a_warning_and_then_the_latest_painting_is_kept)
