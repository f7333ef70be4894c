#!/usr/bin/env python3
"""Holds up each step of saving, alone and together, in windows that share no storage."""
import json

from chromium import CANT_KEEP, KEEP_BUSY, run

STUCK = 1000

# The seconds that a window's first few locks, reads and writes are each held up.
STALLS = [
    {"lock": [STUCK]},
    {"readonly": [STUCK]},
    {"readwrite": [STUCK]},
    {"lock": [6], "readonly": [6], "readwrite": [STUCK]},
    {"readwrite": [8, STUCK]},
]

# This is slow, but it keeps every change within ten seconds.
DAWDLE = {"lock": [1, 1], "readonly": [1, 1], "readwrite": [1, 1]}

# Each lock and each transaction has to wait behind an extra one, which is held for its delay.
HOLD_UP = KEEP_BUSY + """window.isFreed = false
    const timer = step => {
        const until = Date.now() + 1000 * (delays[step]?.shift() ?? 0)
        return () => !isFreed && Date.now() < until
    }
    const request = LockManager.prototype.request
    LockManager.prototype.request = function (name, ...rest) {
        const isHeld = timer("lock")
        request.call(this, name, async () => {
            while (isHeld()) await new Promise(done => setTimeout(done, 50))
        })
        return request.call(this, name, ...rest)
    }
    const transaction = IDBDatabase.prototype.transaction
    IDBDatabase.prototype.transaction = function (names, mode = "readonly", ...rest) {
        const store = transaction.call(this, names, "readwrite").objectStore([names].flat()[0])
        keepBusy(store, timer(mode))
        return transaction.call(this, names, mode, ...rest)
    }"""


def whatever_holds_up_a_save_theres_a_warning_from_ten_seconds_until_its_kept(tab):
    address, windows = tab.run("location.href"), []
    for delays in STALLS + [DAWDLE]:
        tab.open(address, is_apart=True)
        windows.append((delays, tab.session))

    for delays, tab.session in windows:
        tab.listen()
        tab.run(f"window.delays = {json.dumps(delays)}; {HOLD_UP}")
        tab.line(200)
        tab.line(600)
        tab.run("window.lastStroke = seconds()")

    for delays, tab.session in windows:
        tab.wait_until("seconds() > lastStroke + 12")
        said, latest = tab.run("isFreed = true; [said, lastStroke + 12]")
        in_time = [(words, 10 <= came <= latest) for words, came in said]
        assert in_time == ([(CANT_KEEP, True)] if delays in STALLS else []), (delays, said)

    for delays, tab.session in windows:
        if delays in STALLS:
            tab.wait_until("said.length > 1")
            assert [words for words, _ in tab.run("said")] == [CANT_KEEP, ""], delays
        tab.reload()
        assert tab.black_width(200) > 0 and tab.black_width(600) > 0, delays


run(whatever_holds_up_a_save_theres_a_warning_from_ten_seconds_until_its_kept)
