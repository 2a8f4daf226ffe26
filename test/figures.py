#!/usr/bin/env python3
"""Measures the dollar figures of the built site in SITE, since a page test can't see part of a text."""
from chromium import open_site

# Returns each figure that's drawn, with what's wrong with it, if anything.
MEASURE = r"""(() => {
  const root = document.querySelector("dialog") ?? document.body
  const walker = document.createTreeWalker(root, NodeFilter.SHOW_TEXT)
  const figures = []
  while (walker.nextNode()) {
    const text = walker.currentNode, element = text.parentElement
    for (const match of text.data.matchAll(/[−+]?\$[\d,.]*\d|^[−+][\d,.]+[KMBT]?$/g)) {
      const range = new Range()
      range.setStart(text, match.index)
      range.setEnd(text, match.index + match[0].length)
      const lines = range.getClientRects()
      if (lines.length) figures.push({ text: match[0], element, lines, box: lines[0] })
    }
  }

  const spills = ({ element, box }) => {
    for (let holder = element; holder; holder = holder.parentElement) {
      const edges = holder.getBoundingClientRect()
      if (edges.width && (box.left < edges.left - 0.5 || box.right > edges.right + 0.5)) return true
      const style = getComputedStyle(holder)
      if (style.textOverflow == "ellipsis" && holder.scrollWidth > holder.clientWidth) return true
    }
  }

  // A line's box is a little taller than its digits.
  const touch = (a, b) => Math.min(a.right, b.right) - Math.max(a.left, b.left) > -2
    && Math.min(a.bottom, b.bottom) - Math.max(a.top, b.top) > Math.min(a.height, b.height) / 4
  const least_size = element => element.closest(".day") ? 10.5 : 12
  return figures.map(it => [it.text,
    it.lines.length > 1 ? "is broken"
    : spills(it) ? "is cut"
    : parseFloat(getComputedStyle(it.element).fontSize) < least_size(it.element) ? "is too small"
    : figures.some(other => other != it && touch(it.box, other.box)) ? "touches another"
    : null])
})()"""

IS_SIDE_BY_SIDE = """new Set(
  [...document.querySelectorAll(".is-total td + td")].map(it => it.getBoundingClientRect().top)
).size == 1"""

SCROLLS_SIDEWAYS = """[...document.querySelectorAll("html, dialog, .controls, .data-table")]
  .some(it => it.scrollWidth > it.clientWidth)"""

DAY = "2027-07-15"


def sale_of(prices=(525_000, 535_000, 519_000), payoff=300_000, goal=0):
    agent = {"id": 1, "name": "Listing agent", "kind": "commission", "basis": {"percent": 2.5}}
    loan = {"id": 1, "name": "Mortgage", "payoff": payoff, "good_through": DAY, "daily_interest": 0}
    offers = [
        {"id": i, "buyer": buyer, "price": price, "closing_day": DAY, "buyer_agent": 2.5}
        for i, (buyer, price) in enumerate(zip(["Adams", "Baker", "Clark"], prices), 1)
    ]
    return {"home": {"costs": [agent], "loans": [loan]}, "offers": offers, "goal": goal}


def check(tab, width, has_touch, is_side_by_side=False):
    """Checks that every figure can be read on such a screen, and returns them."""
    tab.call("Emulation.setTouchEmulationEnabled", enabled=has_touch)
    screen = {"width": width, "height": 800, "deviceScaleFactor": 1, "mobile": has_touch}
    tab.call("Emulation.setDeviceMetricsOverride", **screen)
    tab.wait_for(f"matchMedia('(pointer: coarse)').matches == {str(has_touch).lower()}")
    where = f"at {width} px {'with' if has_touch else 'without'} touch"
    figures = tab.run(MEASURE)
    faults = [f"{text} {fault}" for text, fault in figures if fault]
    assert not faults, f"{where}, {'; '.join(faults)}"
    assert not tab.run(SCROLLS_SIDEWAYS), f"{where}, something scrolls sideways"
    assert not is_side_by_side or tab.run(IS_SIDE_BY_SIDE), f"{where}, the offers are stacked"
    return [text for text, _ in figures]


def check_goal_over_a_million(tab):
    tab.show(sale_of(goal=700_000))
    for width in [320, 360, 390, 570, 1000]:
        figures = check(tab, width, has_touch=True, is_side_by_side=True)
        assert figures.count("$1,052,700") == 3 and figures.count("−$300,000.00") == 4, figures
        assert {"$525,000.00", "$198,750.00", "$208,250.00", "$193,050.00"} <= set(figures), figures


def check_prices_over_a_million(tab):
    for price, total in [(1_462_000, "$288,900.00"), (1_000_000_000, "$948,900,000.00")]:
        tab.show(sale_of((price, 535_000, 519_000), payoff=1_100_000))
        wanted = {f"${price:,}.00", "−$1,100,000.00", "−$591,750.00", "−$606,950.00"}
        for width in [320, 360, 375]:
            for has_touch in [True, False]:
                figures = check(tab, width, has_touch)

                # The total is in the summary, on its offer's tab and on the sheet.
                assert wanted <= set(figures) and figures.count(total) == 3, figures


with open_site() as tab:
    check_goal_over_a_million(tab)
    check_prices_over_a_million(tab)
