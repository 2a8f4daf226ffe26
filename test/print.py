#!/usr/bin/env python3
"""Prints the built site in SITE to a PDF, since a page test isn't split into sheets of paper."""
import base64
import itertools
import re

from chromium import open_site

# A PDF lists the place of each link in plain text. So this makes a link of every word that's drawn,
# and returns the words in the order of their links' numbers.
LINK_EVERY_WORD = r"""{
  const walker = document.createTreeWalker(document.querySelector(".page"), NodeFilter.SHOW_TEXT)
  const texts = [], words = []
  while (walker.nextNode()) texts.push(walker.currentNode)
  for (const text of texts.filter(it => it.parentElement.offsetWidth > 1 && it.data.trim())) {
    const span = document.createElement("span")
    for (const word of text.data.split(/(?<= )/)) {
      const link = span.appendChild(document.createElement("a"))
      link.textContent = word
      link.style.all = "unset"
      if (word.trim()) link.href = `/word/${words.push(word.trim()) - 1}`
    }
    text.replaceWith(span)
  }
  words
}"""


def show_sale(tab, fee_count):
    costs = [{"id": i, "name": "Fee", "kind": "fee", "basis": {"flat": 1}} for i in range(fee_count)]

    # One offer has to bring money, one is just over the tax's jump, and the goal is missed there.
    prices = [150_000, 426_000, 500_000]
    offers = [{"id": i, "price": it, "closing_day": "2027-04-16"} for i, it in enumerate(prices)]
    offers[0].update(stet_version=2, closing_help={"percent": 0.001})
    bands = {"lower": [{"rate": 0, "limit": 425_500}], "top_rate": 1, "reach": "whole_price"}
    tax = {"name": "City tax", "kind": "fee", "basis": {"by_bands": bands}, "maximum": 4500}
    costs.append({"id": fee_count, **tax})

    # The closing comes before both of these days, so each offer has a refund and a warning.
    loan = {"payoff": 200_000, "good_through": "2027-05-16", "daily_interest": 30}
    bill = {"amount": 7320, "first_day": "2027-07-01", "term": {"repeats": "yearly"}}
    home = {
        "costs": costs,
        "loans": [{"id": 1, "name": "Mortgage", **loan}],
        "bills": [{"id": 1, "name": "Property tax", "payment": "unpaid", **bill}],
    }
    tab.show({"home": home, "offers": offers, "goal": 225_000})


def print_pages(tab):
    """Returns the words, and for each page the number and the box of each word that's on it."""
    tab.set_printing(True)
    words = tab.run(LINK_EVERY_WORD)
    pdf = base64.b64decode(tab.call("Page.printToPDF")["data"]).decode("latin-1")
    objects = dict(re.findall(r"(\d+) 0 obj(.*?)endobj", pdf, re.DOTALL))

    def place(link):
        box = re.search(r"/Rect \[(.*?)\]", link)[1].split()
        return int(re.search(r"/word/(\d+)", link)[1]), [float(edge) for edge in box]

    pages = re.findall(r"/Annots \[(.*?)\]", pdf, re.DOTALL)
    return words, [[place(objects[id]) for id in re.findall(r"(\d+) 0 R", page)] for page in pages]


def overlap(a, b):
    # The boxes of neighboring words and lines can share a point or two.
    return all(min(a[i + 2], b[i + 2]) - max(a[i], b[i]) > 3 for i in (0, 1))


def check_printout(tab, fee_count):
    """Checks that every word is printed, and none over another. Returns the number of pages."""
    show_sale(tab, fee_count)
    words, pages = print_pages(tab)
    text = " ".join(words)
    assert text.count("Not counted: any Property tax before Jul 1, 2027.") == 3, text
    assert "Interest refunded later an estimate $900.00" in text and "With that refund" in text, text
    assert "0% up to $425,500, then 1%, on the whole price; at most $4,500" in text, text
    assert "$425,500 would leave $3,760.00 more." in text and "the seller has to bring this" in text, text
    assert text.count("Just over $425,500, the goal is missed again until $429,") == 3, text
    assert "Closing cost help −$1.50 0.001% — —" in text, text
    printed = {number for page in pages for number, _ in page}
    missing = [word for number, word in enumerate(words) if number not in printed]
    assert not missing, f"with {fee_count} fees, these aren't printed: {missing}"
    for page in pages:
        for (i, a), (j, b) in itertools.combinations(page, 2):
            # Chromium lists a repeated table heading's links twice.
            assert i == j or not overlap(a, b), f"with {fee_count} fees, {words[i]} is on {words[j]}"
    return len(pages)


def check_print_button(tab):
    tab.run("window.print = () => window.was_printed = true")
    tab.click("Print")
    tab.wait_for("window.was_printed")


with open_site() as tab:
    check_print_button(tab)

    # As the sheet grows, a page's end falls in each part of the printout in turn.
    assert {check_printout(tab, fee_count) for fee_count in range(0, 70, 2)} == {1, 2, 3}
