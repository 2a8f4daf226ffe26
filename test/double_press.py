#!/usr/bin/env python3
"""Checks that a double click or tap on whatever closes something does just what a single one does.

It's a script since it moves each kind of control behind each button, and sets each press's time.
"""
from chromium import button, open_site

LOAN = {"id": 1, "name": "Mortgage", "payoff": 300_000, "good_through": "2027-07-15"}
SALE = {
    "home": {"loans": [{**LOAN, "daily_interest": 0}]},
    "offers": [{"id": 1, "price": 525_000, "closing_day": "2027-07-15"}],
}

# Each button that closes something comes after those that bring it up.
CLOSERS = [
    ["New", "New"],
    ["New", "Blank sheet"],
    ["New", "Blank sheet", "Keep mine"],
    ["New", "Example sale", "Open it"],
    ["Edit Mortgage", "Save"],
    ["Edit Mortgage", "Cancel"],
    ["Edit Mortgage", "Remove"],
    ["Edit Mortgage", "Remove", "Undo that"],
    ["Edit Mortgage", "Remove", "Dismiss"],
]
SLIDER = "[type=range]"
CONTROLS = [SLIDER, ".price .input input", ".goal select", "#day-9"]

STATE = """[
  localStorage.sale,
  document.querySelector("[aria-label=Undo]").disabled,
  document.activeElement.matches("input, select, .day") && document.activeElement.ariaLabel,
  [...document.querySelectorAll(":open, [role=menu], .toast")].map(it => it.innerText),
  `${getSelection()}`,
]"""


def settle(tab):
    drawn = "new Promise(done => requestAnimationFrame(() => requestAnimationFrame(done)))"
    tab.call("Runtime.evaluate", expression=drawn, awaitPromise=True)
    tab.run("document.getAnimations().forEach(it => it.finish())")


def place_of(tab, element):
    """Returns a point that's well to the left of its middle, where a slider's handle isn't."""
    box = tab.run(f"{element}.getBoundingClientRect().toJSON()")
    return box["x"] + box["width"] / 4, box["y"] + box["height"] / 2


def press(tab, x, y, by_touch=False, after=0, count=1):
    """The page's clock moves only by `after` seconds, so that a slow machine can't part two presses."""
    tab.run(f"{{ const now = performance.now() + {after * 1000}; performance.now = () => now }}")
    for is_down in [True, False]:
        if by_touch:
            kind, points = ("touchStart", [{"x": x, "y": y}]) if is_down else ("touchEnd", [])
            tab.call("Input.dispatchTouchEvent", type=kind, touchPoints=points)
        else:
            mouse = {"x": x, "y": y, "button": "left", "clickCount": count}
            kind = "mousePressed" if is_down else "mouseReleased"
            tab.call("Input.dispatchMouseEvent", type=kind, **mouse)
    settle(tab)


def bring_up(tab, steps, behind):
    """Returns a point on the last step's button, which then has that control behind it."""
    tab.show(SALE)
    tab.run("document.querySelector('.page').style.overflow = 'clip'")
    for name in steps[:-1]:
        tab.click(name)
        settle(tab)
    x, y = place_of(tab, button(steps[-1]))
    if steps[-1] != "New":
        left, top = place_of(tab, f"document.querySelector('{behind}')")
        tab.run(f"document.querySelector('main').style.translate = '{x - left}px {y - top}px'")
    settle(tab)
    return x, y


def state_after(tab, steps, behind, by_touch, gaps):
    x, y = bring_up(tab, steps, behind)
    for i, gap in enumerate([0, *gaps]):
        # A finger never lands in quite the same place twice.
        press(tab, x + i * (6 if by_touch else 1), y, by_touch, after=gap, count=i + 1)
    return tab.run(STATE)


def check_closers(tab, by_touch):
    tab.set_touch(by_touch)
    for steps in CLOSERS:
        single = state_after(tab, steps, SLIDER, by_touch, gaps=[])
        assert steps[-1] == "New" or tab.run(f"!{button(steps[-1])}"), f"{steps[-1]} closed nothing"
        for behind in CONTROLS:
            double = state_after(tab, steps, behind, by_touch, gaps=[0.15])
            assert double == single, f"{steps[-1]} over {behind}, {by_touch=}: {double} != {single}"


def check_slow_and_separate_clicks(tab):
    steps = ["New", "Blank sheet", "Keep mine"]
    single = state_after(tab, steps, SLIDER, False, gaps=[])

    # A person can set their computer to count slower clicks as double.
    for gaps in [[0.8], [0.15, 0.15], [0.8, 0.8]]:
        assert state_after(tab, steps, SLIDER, False, gaps) == single, gaps

    # Without that count, a second click is dropped only if it's both near and soon.
    for distance, gap, is_dropped in [(6, 0.15, True), (0, 1, False), (100, 0.15, False)]:
        x, y = bring_up(tab, steps, SLIDER)
        press(tab, x, y)
        press(tab, x + distance, y, after=gap)
        assert (tab.run(STATE)[0] == single[0]) == is_dropped, f"{distance} px and {gap} s away"


def check_browser_menu(tab):
    """The page sees no click in a select's own menu. A key that's never let go stands in for one."""
    for is_by_key in [False, True]:
        tab.show(SALE)
        press(tab, *place_of(tab, "document.querySelector('.goal select')"))
        tab.wait_for("!!document.querySelector(':open')")
        slider = place_of(tab, f"document.querySelector('{SLIDER}')")
        for key, code in [("ArrowDown", 40), ("Enter", 13)]:
            for kind in ["rawKeyDown", "keyUp"] if is_by_key else ["rawKeyDown"]:
                tab.call("Input.dispatchKeyEvent", type=kind, key=key, windowsVirtualKeyCode=code)
        tab.wait_for("localStorage.sale.includes('thousand') && !document.querySelector(':open')")
        saved = tab.run("localStorage.sale")
        press(tab, *slider, after=0.15)
        assert (tab.run("localStorage.sale") != saved) == is_by_key, f"{is_by_key=}"


with open_site() as tab:
    tab.resize(1200, 1000)
    check_closers(tab, by_touch=True)
    check_closers(tab, by_touch=False)
    check_slow_and_separate_clicks(tab)
    check_browser_menu(tab)
