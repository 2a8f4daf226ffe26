#!/usr/bin/env python3
"""Prints the built site in SITE to a PDF, since a page test isn't split into sheets of paper."""
import base64
import contextlib
import functools
import http.server
import itertools
import json
import os
import re
import shutil
import subprocess
import tempfile
import threading
import time

# A PDF lists the place of each link in plain text. So this makes a link of every word that's drawn,
# and returns the words in the order of their links' numbers.
LINK_EVERY_WORD = r"""{
  const walker = document.createTreeWalker(document.querySelector(".page"), NodeFilter.SHOW_TEXT)
  const texts = [], words = []
  while (walker.nextNode()) texts.push(walker.currentNode)
  for (const text of texts.filter(it => it.parentElement.offsetWidth > 1 && it.data.trim())) {
    const span = document.createElement("span")
    for (const word of text.data.split(/(?<= )/)) {
      const link = span.appendChild(document.createElement("a"))
      link.textContent = word
      link.style.all = "unset"
      if (word.trim()) link.href = `/word/${words.push(word.trim()) - 1}`
    }
    text.replaceWith(span)
  }
  words
}"""


class Tab:
    """A tab in Chromium, driven by the DevTools protocol over a pipe."""

    def __init__(self, browser):
        self.browser, self.unread, self.session = browser, b"", {}
        target = self.call("Target.createTarget", url="about:blank")
        self.session = self.call("Target.attachToTarget", flatten=True, **target)

    def call(self, method, **params):
        request = {"id": 1, "method": method, "params": params, **self.session}
        self.browser.stdin.write(json.dumps(request).encode() + b"\0")
        self.browser.stdin.flush()
        while True:
            while b"\0" not in self.unread:
                more = self.browser.stdout.read1()
                assert more, "Chromium stopped"
                self.unread += more
            message, self.unread = self.unread.split(b"\0", 1)
            reply = json.loads(message)
            if "id" in reply:
                assert "result" in reply, reply
                return reply["result"]

    def run(self, script):
        answer = self.call("Runtime.evaluate", expression=script, returnByValue=True)
        assert "exceptionDetails" not in answer, answer
        return answer["result"].get("value")

    def wait_for(self, condition):
        deadline = time.monotonic() + 60
        while not self.run(condition):
            assert time.monotonic() < deadline, f"never true: {condition}"
            time.sleep(0.05)


class QuietHandler(http.server.SimpleHTTPRequestHandler):
    def log_message(self, *_):
        pass


@contextlib.contextmanager
def open_site():
    handler = functools.partial(QuietHandler, directory=os.environ["SITE"])
    server = http.server.ThreadingHTTPServer(("127.0.0.1", 0), handler)
    threading.Thread(target=server.serve_forever, daemon=True).start()
    chromium = os.environ.get("CHROME") or os.environ.get("CHROME_PATH") or shutil.which("chromium")
    assert chromium, "put Chromium on PATH, or set CHROME_PATH"
    with tempfile.TemporaryDirectory(ignore_cleanup_errors=True) as profile:
        flags = ["--headless", "--remote-debugging-pipe", f"--user-data-dir={profile}"]
        if os.geteuid() == 0:
            flags.append("--no-sandbox")  # Chromium has none for root.

        # The protocol is spoken on descriptors 3 and 4.
        command = ["sh", "-c", 'exec "$@" 3<&0 4>&1 >/dev/null 2>&1', "sh", chromium, *flags]
        with subprocess.Popen(command, stdin=subprocess.PIPE, stdout=subprocess.PIPE) as browser:
            try:
                tab = Tab(browser)
                tab.call("Page.navigate", url="http://%s:%d/" % server.server_address)
                tab.wait_for("!!document.querySelector('.is-total')")
                yield tab
            finally:
                browser.terminate()


def show_sale(tab, fee_count):
    costs = [{"id": i, "name": "Fee", "kind": "fee", "basis": {"flat": 1}} for i in range(fee_count)]

    # One offer has to bring money, one is just over the tax's jump, and the goal is missed there.
    prices = [150_000, 426_000, 500_000]
    offers = [{"id": i, "price": it, "closing_day": "2027-04-16"} for i, it in enumerate(prices)]
    offers[0].update(stet_version=2, closing_help={"percent": 0.001})
    bands = {"lower": [{"rate": 0, "limit": 425_500}], "top_rate": 1, "reach": "whole_price"}
    tax = {"name": "City tax", "kind": "fee", "basis": {"by_bands": bands}, "maximum": 4500}
    costs.append({"id": fee_count, **tax})

    # The closing comes before both of these days, so each offer has a refund and a warning.
    loan = {"payoff": 200_000, "good_through": "2027-05-16", "daily_interest": 30}
    bill = {"amount": 7320, "first_day": "2027-07-01", "term": {"repeats": "yearly"}}
    home = {
        "costs": costs,
        "loans": [{"id": 1, "name": "Mortgage", **loan}],
        "bills": [{"id": 1, "name": "Property tax", "payment": "unpaid", **bill}],
    }
    sale = json.dumps({"home": home, "offers": offers, "goal": 225_000})
    tab.run(f"localStorage.sale = {json.dumps(sale)}; window.is_old = true")
    tab.call("Page.reload")
    tab.wait_for("!window.is_old && !!document.querySelector('.is-total')")


def print_pages(tab):
    """Returns the words, and for each page the number and the box of each word that's on it."""
    tab.call("Emulation.setEmulatedMedia", media="print")
    words = tab.run(LINK_EVERY_WORD)
    pdf = base64.b64decode(tab.call("Page.printToPDF")["data"]).decode("latin-1")
    objects = dict(re.findall(r"(\d+) 0 obj(.*?)endobj", pdf, re.DOTALL))

    def place(link):
        box = re.search(r"/Rect \[(.*?)\]", link)[1].split()
        return int(re.search(r"/word/(\d+)", link)[1]), [float(edge) for edge in box]

    pages = re.findall(r"/Annots \[(.*?)\]", pdf, re.DOTALL)
    return words, [[place(objects[id]) for id in re.findall(r"(\d+) 0 R", page)] for page in pages]


def overlap(a, b):
    # The boxes of neighboring words and lines can share a point or two.
    return all(min(a[i + 2], b[i + 2]) - max(a[i], b[i]) > 3 for i in (0, 1))


def check_printout(tab, fee_count):
    """Checks that every word is printed, and none over another. Returns the number of pages."""
    show_sale(tab, fee_count)
    words, pages = print_pages(tab)
    text = " ".join(words)
    assert text.count("Not counted: any Property tax before Jul 1, 2027.") == 3, text
    assert "Interest refunded later an estimate $900.00" in text and "With that refund" in text, text
    assert "0% up to $425,500, then 1%, on the whole price; at most $4,500" in text, text
    assert "$425,500 would leave $3,760.00 more." in text and "the seller has to bring this" in text, text
    assert text.count("Just over $425,500, the goal is missed again until $429,") == 3, text
    assert "Closing cost help −$1.50 0.001% — —" in text, text
    printed = {number for page in pages for number, _ in page}
    missing = [word for number, word in enumerate(words) if number not in printed]
    assert not missing, f"with {fee_count} fees, these aren't printed: {missing}"
    for page in pages:
        for (i, a), (j, b) in itertools.combinations(page, 2):
            # Chromium lists a repeated table heading's links twice.
            assert i == j or not overlap(a, b), f"with {fee_count} fees, {words[i]} is on {words[j]}"
    return len(pages)


def check_print_button(tab):
    tab.run("window.print = () => window.was_printed = true")
    tab.run("[...document.querySelectorAll('button')].find(it => it.innerText == 'Print').click()")
    tab.wait_for("window.was_printed")


with open_site() as tab:
    check_print_button(tab)

    # As the sheet grows, a page's end falls in each part of the printout in turn.
    assert {check_printout(tab, fee_count) for fee_count in range(0, 70, 2)} == {1, 2, 3}
