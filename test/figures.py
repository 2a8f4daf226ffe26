#!/usr/bin/env python3
"""Measures the dollar figures of the built site in SITE, since a page test can't see part of a text."""
from chromium import open_site

# Returns each figure that's drawn, with what's wrong with it, if anything.
MEASURE = r"""(() => {
  const root = document.querySelector("dialog") ?? document.body
  const walker = document.createTreeWalker(root, NodeFilter.SHOW_TEXT)
  const figures = []
  while (walker.nextNode()) {
    const text = walker.currentNode, element = text.parentElement
    for (const match of text.data.matchAll(/[−+]?\$[\d,.]*\d|^[−+][\d,.]+[KMBT]?$/g)) {
      const range = new Range()
      range.setStart(text, match.index)
      range.setEnd(text, match.index + match[0].length)
      const lines = range.getClientRects()
      if (lines.length) figures.push({ text: match[0], element, lines, box: lines[0] })
    }
  }

  const spills = ({ element, box }) => {
    for (let holder = element; holder; holder = holder.parentElement) {
      const edges = holder.getBoundingClientRect()
      if (edges.width && (box.left < edges.left - 0.5 || box.right > edges.right + 0.5)) return true
      const style = getComputedStyle(holder)
      if (style.textOverflow == "ellipsis" && holder.scrollWidth > holder.clientWidth) return true
    }
  }

  // A line's box is a little taller than its digits.
  const touch = (a, b) => Math.min(a.right, b.right) - Math.max(a.left, b.left) > -2
    && Math.min(a.bottom, b.bottom) - Math.max(a.top, b.top) > Math.min(a.height, b.height) / 4

  // On a screen that's 12 px, or nearly 11 in the calendar.
  const rem = parseFloat(getComputedStyle(document.documentElement).fontSize)
  const least_size = element => rem * (element.closest(".day") ? 0.675 : 0.75)
  return figures.map(it => [it.text,
    it.lines.length > 1 ? "is broken"
    : spills(it) ? "is cut"
    : parseFloat(getComputedStyle(it.element).fontSize) < least_size(it.element) ? "is too small"
    : figures.some(other => other != it && touch(it.box, other.box)) ? "touches another"
    : null])
})()"""

# Returns what's in each field or list that has too little room for its amount.
CUT_FIELDS = r"""[...(document.querySelector("dialog") ?? document).querySelectorAll("input, select")]
  .filter(it => it.checkVisibility())
  .filter(it => it.previousElementSibling?.innerText == "$" || it.selectedOptions?.[0].text.includes("$"))
  .filter(it => {
    if (!it.selectedOptions) return it.scrollWidth > it.clientWidth
    const style = getComputedStyle(it), pen = new OffscreenCanvas(1, 1).getContext("2d")
    pen.font = `${style.fontSize} ${style.fontFamily}`
    const room = it.clientWidth - parseFloat(style.paddingLeft) - parseFloat(style.paddingRight)
    const wraps = style.whiteSpace == "normal" && it.scrollHeight <= it.clientHeight
    return !wraps && pen.measureText(it.selectedOptions[0].text).width > room
  })
  .map(it => it.selectedOptions?.[0].text ?? it.value)"""

IS_SIDE_BY_SIDE = """new Set(
  [...document.querySelectorAll(".is-total td + td")].map(it => it.getBoundingClientRect().top)
).size == 1"""

SCROLLS_SIDEWAYS = """[...document.querySelectorAll("html, dialog, .controls, .data-table")]
  .some(it => it.scrollWidth > it.clientWidth)"""

DAY = "2027-07-15"


def plain_sale(prices=(525_000, 535_000, 519_000), payoff=300_000, goal=0):
    agent = {"id": 1, "name": "Listing agent", "kind": "commission", "basis": {"percent": 2.5}}
    loan = {"id": 1, "name": "Mortgage", "payoff": payoff, "good_through": DAY, "daily_interest": 0}
    offers = [
        {"id": i, "buyer": buyer, "price": price, "closing_day": DAY, "buyer_agent": 2.5}
        for i, (buyer, price) in enumerate(zip(["Adams", "Baker", "Clark"], prices), 1)
    ]
    return {"home": {"costs": [agent], "loans": [loan]}, "offers": offers, "goal": goal}


def check(tab, width, has_touch, is_side_by_side=False):
    """Checks that every figure can be read on such a screen, and returns them."""
    tab.resize(width, 800, is_phone=has_touch)
    tab.set_touch(has_touch)
    where = f"at {width} px {'with' if has_touch else 'without'} touch"
    figures = tab.run(MEASURE)
    faults = [f"{text} {fault}" for text, fault in figures if fault]
    faults += [f"a field cuts {text}" for text in tab.run(CUT_FIELDS)]
    assert not faults, f"{where}, {'; '.join(faults)}"
    assert not tab.run(SCROLLS_SIDEWAYS), f"{where}, something scrolls sideways"
    assert not is_side_by_side or tab.run(IS_SIDE_BY_SIDE), f"{where}, the offers are stacked"
    return [text for text, _ in figures]


def check_goal_over_a_million(tab):
    tab.show(plain_sale(goal=700_000))
    for width in [320, 360, 390, 570, 1000]:
        figures = check(tab, width, has_touch=True, is_side_by_side=True)
        assert figures.count("$1,052,700") == 3 and figures.count("−$300,000.00") == 4, figures
        assert {"$525,000.00", "$198,750.00", "$208,250.00", "$193,050.00"} <= set(figures), figures


def check_prices_over_a_million(tab):
    for price, total in [(1_462_000, "$288,900.00"), (1_000_000_000, "$948,900,000.00")]:
        tab.show(plain_sale((price, 535_000, 519_000), payoff=1_100_000))
        wanted = {f"${price:,}.00", "−$1,100,000.00", "−$591,750.00", "−$606,950.00"}
        for width in [320, 360, 375]:
            for has_touch in [True, False]:
                figures = check(tab, width, has_touch)

                # The total is in the summary, on its offer's tab and on the sheet.
                assert wanted <= set(figures) and figures.count(total) == 3, figures


def full_sale(digits, offer_count):
    """Has every kind of figure, note and warning, and amounts of up to that many digits."""
    most = 10**digits - 0.01
    sale = plain_sale([most, 0.01, round(most * 0.81, 2)][:offer_count], round(most * 0.6, 2), most)
    part = round(most / 11, 2)
    sale["offers"][0]["buyer"] = "W" * 30
    sale["offers"][-1].update(repair_credit=part, closing_help=part)
    sale["home"]["loans"][0].update(good_through="2027-07-20", daily_interest=round(most / 1e3, 2))
    bands = {"lower": [{"rate": 0, "limit": most - 1}], "top_rate": 12.3456, "reach": "whole_price"}
    tax = {"name": "City tax", "kind": "fee", "basis": {"by_bands": bands}, "maximum": most}
    sale["home"]["costs"].append({"id": 2, **tax})
    bill = {"amount": part, "term": {"repeats": "yearly"}, "payment": "prepaid"}
    sale["home"]["bills"] = [
        {"id": 1, "name": "Dues", "first_day": "2027-07-01", **bill},
        {"id": 2, "name": "W" * 60, "first_day": "2027-08-01", **bill},
    ]
    sale["goal"] = round(most * 0.4, 2)
    return sale


# These are closest where there's least room, and on each side of each change of layout.
WIDTHS = [320, 340, 360, 375, 390, 430, 500, 577, 600, 660, 680, 700, 800, 991, 992, 1100, 1150, 1400]


def check_everywhere(tab, sale, widths=WIDTHS, is_side_by_side=False):
    tab.show(sale)
    for has_touch in [True, False]:
        for width in widths:
            assert check(tab, width, has_touch, is_side_by_side)


def check_every_size(tab):
    for digits in range(6, 10):
        for offer_count in [2, 3]:
            check_everywhere(tab, full_sale(digits, offer_count), is_side_by_side=digits == 6)

    # The totals are as far apart as any under $1 million can be.
    sale = plain_sale([999_999.99] * 3, payoff=0)
    sale["offers"][0].update(price=0, repair_credit=999_999.99)
    check_everywhere(tab, sale, is_side_by_side=True)

    # A century's interest, on loans that are each as large as they can be.
    sale = full_sale(9, 3)
    loan = {"name": "Loan", "payoff": 1e9, "good_through": "2000-01-01", "daily_interest": 1e9}
    sale["home"]["loans"] = [{"id": i, **loan} for i in range(30)]
    sale["offers"][0]["closing_day"] = "2099-12-15"
    check_everywhere(tab, sale)
    tab.set_printing(True)
    check(tab, 720, has_touch=False, is_side_by_side=True)
    tab.set_printing(False)


def check_fields(tab):
    most = 999_999_999.99
    sale = full_sale(9, 3)
    sale["goal"] = most
    sale["offers"][0].update(repair_credit=most, closing_help=most, buyer_agent=12.3456)
    stamps = {"name": "Stamps", "kind": "fee", "basis": {"per_bracket": [1, "thousand"]}}
    sale["home"]["costs"].append({"id": 3, "minimum": most, "maximum": most, **stamps})
    check_everywhere(tab, sale)
    for name in ["Mortgage", "City tax", "Stamps", "Dues"]:
        tab.show(sale)
        tab.click(f"Edit {name}")
        tab.wait_for("!!document.querySelector('dialog') && !document.getAnimations().length")
        for has_touch in [True, False]:
            for width in WIDTHS[:8]:
                check(tab, width, has_touch)


with open_site() as tab:
    check_goal_over_a_million(tab)
    check_prices_over_a_million(tab)
    check_every_size(tab)
    check_fields(tab)
