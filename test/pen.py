#!/usr/bin/env python3
"""Paints with Chromium's emulated pen, and with a palm beside it."""
import json
import time

from chromium import run


def pressure_spreads_the_hairs(tab):
    widths = []
    for pressure in [0.1, 0.5, 0.9]:
        tab.click("New sheet")
        tab.click("Dip in black")
        tab.pen("Pressed", 100, 450, pressure)
        for x in range(130, 401, 30):
            tab.pen("Moved", x, 450, pressure)
        tab.pen("Released", 400, 450, 0)
        widths.append(tab.black_width(300))

    # The brush is 160 wide when it's fully spread.
    light, middling, hard = widths
    assert 0 < light < 50 and light + 20 < middling < hard - 20 and hard > 120, widths


def packed_stroke(tab, xs, pressure_at, gap):
    """Presses a pen at 100, and sends one event with a report for each x, `gap` ms apart."""
    tab.run("paper.addEventListener('pointerdown', event => window.penId = event.pointerId)")
    tab.pen("Pressed", 100, 450, pressure_at(100))
    reports = []
    for x in xs:
        at = tab.place(x, 450)
        reports.append({"clientX": at["x"], "clientY": at["y"], "pressure": pressure_at(x)})

    # A browser packs reports together only when it's busy, so this event is made by hand.
    tab.run(f"""
        const reports = {json.dumps(reports)}, start = performance.now()
        const move = (report, count) => Object.defineProperty(
            new PointerEvent("pointermove",
                {{ bubbles: true, pointerId: penId, pointerType: "pen", buttons: 1, ...report }}),
            "timeStamp", {{ value: start + count * {gap} }})
        const coalescedEvents = reports.map((report, at) => move(report, at + 1))
        paper.dispatchEvent(move({{ ...reports.at(-1), coalescedEvents }}, reports.length))""")
    tab.pen("Released", xs[-1], 450, 0)


def each_report_in_one_event_has_its_own_time(tab):
    widths = []
    for gap in [50, 2]:
        for label in ["New sheet", "Cloud", "Dip in black"]:
            tab.click(label)
        packed_stroke(tab, range(110, 501, 10), lambda x: 0.2, gap)
        widths.append(tab.black_width(350))
        tab.click("Undo")  # This puts the hairs back, so that only the speed differs.

    slow, fast = widths
    assert abs(slow - 22) <= 3 and abs(fast - 53) <= 3, widths


def each_report_in_one_event_has_its_own_place_and_pressure(tab):
    packed_stroke(tab, range(120, 901, 20), lambda x: 0.9 if x < 450 else 0.1, gap=0)
    widths = tab.black_width(350), tab.black_width(750)
    assert widths[0] > 120 and 0 < widths[1] < 70, widths


def a_pen_takes_the_brush_from_a_palm(tab):
    tab.finger("Start", 1000, 700)
    tab.pen("Pressed", 100, 200, 0.5)
    tab.finger("Move", 600, 700)
    tab.finger("End")
    for x in [200, 300, 400]:
        tab.pen("Moved", x, 200, 0.5)
    tab.pen("Released", 400, 200, 0)
    widths = tab.black_width(250), tab.black_width(800)
    assert widths[0] > 0 and widths[1] == 0, widths


def a_palm_makes_no_mark_between_strokes_of_the_pen(tab):
    tab.line(200)
    tab.rest_finger(1000, 700)
    assert tab.black_width(1000) == 0
    tab.click("Undo")
    assert tab.black_width(200) == 0

    for kind, x in [("Pressed", 450), ("Moved", 600), ("Released", 600)]:
        tab.mouse(kind, x, 450)
    assert tab.black_width(500) > 0

    tab.reload()
    tab.click("Dip in black")
    tab.rest_finger(1000, 700)
    assert tab.black_width(1000) > 0


def load_scantly(tab):
    """This ink doesn't bleed, so the paper won't change by itself."""
    tab.click("Rain")
    tab.click("Blot half")


def all_that_shows(tab):
    tab.settle()
    return tab.run("""[paper.toDataURL(), document.body.innerText,
        [...document.querySelectorAll("button")].map(button => button.disabled),
        document.querySelector(".ring")?.style.cssText]""")


def paw_the_paper(tab):
    """Taps, rests and drags fingers on the paper, and expects that to change nothing at all."""
    before = all_that_shows(tab)
    tab.finger("Start", 300, 700)
    tab.finger("End")
    tab.rest_finger(600, 700)
    tab.finger("Start", 900, 700)
    tab.finger("Move", 1200, 600)
    tab.finger("End")
    assert all_that_shows(tab) == before, "A finger changed the page."

    # Some browsers open their menu for a finger that's held still.
    assert not tab.run("""paper.dispatchEvent(new PointerEvent("contextmenu",
        { bubbles: true, cancelable: true, pointerType: "touch" }))""")


def however_a_pen_has_come_fingers_work_only_the_controls(tab):
    def tap(button):
        for kind in ["Pressed", "Released"]:
            tab.call("Input.dispatchMouseEvent", type=f"mouse{kind}", pointerType="pen",
                     button=button, **tab.place(100, 100))

    for show_pen in [lambda: tab.hover(100, 100), lambda: tap("left"), lambda: tap("middle")]:
        tab.reload()
        load_scantly(tab)
        show_pen()
        paw_the_paper(tab)

    # Nor does a finger bring a painting back from under a storm.
    tab.line(200)
    tab.click("Watch a storm")
    tab.rest_finger(600, 700)
    tab.settle()
    assert tab.run("document.body.textContent.includes('only for watching')")

    box = tab.run("document.querySelector('.caption button').getBoundingClientRect().toJSON()")
    tab.call("Input.dispatchTouchEvent", type="touchStart",
             touchPoints=[{"x": box["x"] + box["width"] / 2, "y": box["y"] + box["height"] / 2}])
    tab.finger("End")
    tab.wait_until("!document.body.textContent.includes('only for watching')")


def a_palm_thats_already_down_stops_when_the_pen_hovers(tab):
    load_scantly(tab)
    tab.finger("Start", 1000, 700)
    tab.settle()
    tab.hover(100, 100)
    before = all_that_shows(tab)
    time.sleep(0.3)
    tab.finger("Move", 600, 700)
    tab.finger("End")
    assert all_that_shows(tab) == before, "The palm went on painting."


def the_brush_lifts_when_the_window_loses_focus(tab):
    tab.pen("Pressed", 100, 450, 0.5)
    for x in [200, 300]:
        tab.pen("Moved", x, 450, 0.5)
    tab.settle()
    tab.run("dispatchEvent(new Event('blur'))")
    tab.settle()
    for x in [600, 900]:
        tab.pen("Moved", x, 450, 0.5)
    tab.pen("Released", 900, 450, 0)
    widths = tab.black_width(200), tab.black_width(600)
    assert widths[0] > 0 and widths[1] == 0, widths


run(pressure_spreads_the_hairs,
    each_report_in_one_event_has_its_own_time,
    each_report_in_one_event_has_its_own_place_and_pressure,
    a_pen_takes_the_brush_from_a_palm,
    a_palm_makes_no_mark_between_strokes_of_the_pen,
    however_a_pen_has_come_fingers_work_only_the_controls,
    a_palm_thats_already_down_stops_when_the_pen_hovers,
    the_brush_lifts_when_the_window_loses_focus)
