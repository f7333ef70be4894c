#!/usr/bin/env python3
"""Has two tabs save at once, and tries a lock that's stuck or missing."""
import time

from chromium import KEEP_BUSY, PATIENCE, keep_a_line, run

# Holds up every tab's reads and writes for two seconds, so that their saves are sure to overlap.
BUSY_STORAGE = KEEP_BUSY + """indexedDB.databases().then(all => Promise.all(all.map(({ name }) =>
    new Promise(held => indexedDB.open(name).onsuccess = ({ target: { result: base } }) => {
        const names = [...base.objectStoreNames], until = Date.now() + 2000
        const store = base.transaction(names, "readwrite").objectStore(names[0])
        store.count().onsuccess = held  // The first answer shows that it has the store.
        keepBusy(store, () => Date.now() < until)
    }))))"""

COUNT_WRITES = """window.writes = 0
    const put = IDBObjectStore.prototype.put
    IDBObjectStore.prototype.put = function (...all) { writes++; return put.apply(this, all) }"""


def of_two_tabs_that_save_at_once_one_is_kept_and_the_other_warns(tab):
    keep_a_line(tab, 200)
    sessions = {500: tab.session}
    tab.open(tab.run("location.href"))
    sessions[1000] = tab.session
    for x, tab.session in sessions.items():
        tab.run(COUNT_WRITES)
        tab.click("Line")
        tab.pen("Pressed", x - 50, 450, 0.9)
        tab.pen("Moved", x + 100, 450, 0.9)
    tab.run(BUSY_STORAGE)
    for x, tab.session in sessions.items():
        tab.pen("Released", x + 100, 450, 0)

    warned, deadline = [], time.monotonic() + PATIENCE / 2
    while not warned:
        assert time.monotonic() < deadline, "Neither tab gave a warning."
        time.sleep(0.1)
        for x, tab.session in sessions.items():
            if tab.run("document.body.textContent.includes('Another tab has changed')"):
                warned.append(x)

    writers = [x for x, tab.session in sessions.items() if tab.run("writes") > 0]
    tab.session = sessions[1000]
    tab.call("Page.close")
    tab.session = sessions[500]
    tab.reload()
    kept = [x for x in sessions if tab.black_width(x) > 0]
    assert writers == kept and sorted(warned + kept) == [500, 1000], (warned, writers, kept)


def a_tab_that_cant_get_its_turn_to_save_says_so(tab):
    tab.run("navigator.locks.request('painting', () => new Promise(() => {})); null")
    tab.line(200)
    tab.wait_until("document.body.textContent.includes('t keep your painting')")


def a_page_with_no_locks_still_saves(tab):
    fault = """Object.defineProperty(window, "isSecureContext", { value: false })
        delete Navigator.prototype.locks"""
    tab.reload(fault)
    keep_a_line(tab, 700, fault)


run(of_two_tabs_that_save_at_once_one_is_kept_and_the_other_warns,
    a_tab_that_cant_get_its_turn_to_save_says_so,
    a_page_with_no_locks_still_saves)
