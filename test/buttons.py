#!/usr/bin/env python3
"""Paints with a pen's side button, or a mouse's other buttons, going down and up meanwhile."""
import itertools
import signal

from chromium import PATIENCE, run

BITS = {"left": 1, "right": 2, "middle": 4}


class Pointer:
    """A pen or a mouse that goes along one row of the sheet. A pen's tip is its left button."""

    def __init__(self, tab, kind, y):
        self.tab, self.kind, self.x, self.y, self.buttons = tab, kind, 100, y, 0
        self.pressure = None  # Unless this is set, it goes by the left button.
        self.send("Moved")

    def send(self, event, button=None):
        held = next((name for name, bit in BITS.items() if self.buttons & bit), "none")
        force = self.pressure or 0.6 * (self.buttons & 1)
        self.tab.call("Input.dispatchMouseEvent", type=f"mouse{event}", pointerType=self.kind,
                      button=button or held, buttons=self.buttons, force=force,
                      **self.tab.place(self.x, self.y))

    def toggle(self, button):
        self.buttons ^= BITS[button]
        self.send("Pressed" if self.buttons & BITS[button] else "Released", button)

    def do(self, *steps):
        """Each step is a button to press or let go, or an x to move to."""
        for step in steps:
            if step in BITS:
                self.toggle(step)
            else:
                for self.x in range(self.x + 100, step + 1, 100):
                    self.send("Moved")

    def marks(self):
        """Each x that has any ink near this row."""
        self.tab.settle()
        return self.tab.run(f"""
            const band = paper.getContext("2d").getImageData(0, {self.y - 20}, 1440, 40).data
            const rows = [...Array(40).keys()]
            const isInked = x => rows.some(y => band[4 * (y * 1440 + x) + 1] < 215);
            [...Array(1440).keys()].filter(isInked)""")


def a_stroke_ends_though_another_button_is_still_down(tab):
    for kind in ["pen", "mouse"]:
        tab.click("New sheet")
        tab.click("Line")
        pointer = Pointer(tab, kind, 300)
        pointer.do("left", 300, "right", "left", 900, "right")
        assert 290 <= max(pointer.marks()) <= 330, (kind, max(pointer.marks()))

        pointer.do("left", 1100, "left")
        assert set(range(910, 1090)) <= set(pointer.marks()), kind


def another_button_doesnt_break_a_stroke(tab):
    for kind in ["pen", "mouse"]:
        tab.click("Line")
        pointer = Pointer(tab, kind, 300)
        pointer.do("left", 200, "right", 300, "right", 500, "left")
        assert set(range(110, 490)) <= set(pointer.marks()), kind
        tab.click("Undo")
        assert pointer.marks() == [], kind


def a_pen_may_report_its_side_button_in_place_of_its_tip(tab):
    tab.click("Line")
    pointer = Pointer(tab, "pen", 300)
    pointer.do("left", 200)
    pointer.buttons, pointer.pressure = BITS["right"], 0.6
    pointer.do(500)
    pointer.pressure = None
    pointer.do(900, "right")
    assert set(range(110, 490)) <= set(pointer.marks()) and max(pointer.marks()) <= 530


def a_pen_that_cant_feel_pressure_still_lifts(tab):
    tab.click("Line")
    pointer = Pointer(tab, "pen", 300)
    pointer.pressure = 0.5  # A browser gives this for as long as any button is down.
    pointer.do("left", 300, "right", "left", 900, "right")
    assert 290 <= max(pointer.marks()) <= 330


def in_any_order_theres_ink_just_while_the_left_button_that_came_first_is_down(tab):
    tab.click("Line")
    tab.run("document.querySelector('[role=switch]').click()")  # This loads it for each stroke.
    for kind, other in [("pen", "right"), ("mouse", "right"), ("mouse", "middle")]:
        signal.alarm(PATIENCE)
        tab.click("New sheet")
        for row, order in enumerate(itertools.product(["left", other], repeat=4)):
            pointer, is_painting, expected = Pointer(tab, kind, 30 + 55 * row), False, {}
            for button in order:
                if button == "left":
                    is_painting = pointer.buttons == 0
                pointer.do(button, pointer.x + 100)
                expected[pointer.x - 50] = is_painting

            pointer.do(*[name for name, bit in BITS.items() if pointer.buttons & bit])
            marks = pointer.marks()
            assert {x: x in marks for x in expected} == expected, (kind, order)


run(a_stroke_ends_though_another_button_is_still_down,
    another_button_doesnt_break_a_stroke,
    a_pen_may_report_its_side_button_in_place_of_its_tip,
    a_pen_that_cant_feel_pressure_still_lifts,
    in_any_order_theres_ink_just_while_the_left_button_that_came_first_is_down)
