"""Opens the built site in SITE in Chromium, for the scripts beside this."""
import contextlib
import functools
import http.server
import json
import os
import shutil
import subprocess
import tempfile
import threading
import time


def button(name):
    """Returns a script whose value is the button with that label or text."""
    return f"""[...document.querySelectorAll("button")]
      .find(it => (it.ariaLabel ?? it.innerText) == {json.dumps(name)})"""


class Tab:
    """A tab in Chromium, driven by the DevTools protocol over a pipe."""

    def __init__(self, browser):
        self.browser, self.unread, self.session = browser, b"", {}
        target = self.call("Target.createTarget", url="about:blank")
        self.session = self.call("Target.attachToTarget", flatten=True, **target)

    def call(self, method, **params):
        request = {"id": 1, "method": method, "params": params, **self.session}
        self.browser.stdin.write(json.dumps(request).encode() + b"\0")
        self.browser.stdin.flush()
        while True:
            while b"\0" not in self.unread:
                more = self.browser.stdout.read1()
                assert more, "Chromium stopped"
                self.unread += more
            message, self.unread = self.unread.split(b"\0", 1)
            reply = json.loads(message)
            if "id" in reply:
                if "navigated" in reply.get("error", {}).get("message", ""):
                    return self.call(method, **params)  # It went to a page that was being replaced.
                assert "result" in reply, reply
                return reply["result"]

    def run(self, script):
        answer = self.call("Runtime.evaluate", expression=script, returnByValue=True)
        assert "exceptionDetails" not in answer, answer
        return answer["result"].get("value")

    def wait_for(self, condition):
        deadline = time.monotonic() + 60
        while not self.run(condition):
            assert time.monotonic() < deadline, f"never true: {condition}"
            time.sleep(0.05)

    def resize(self, width, height, is_phone=False):
        screen = {"width": width, "height": height, "deviceScaleFactor": 1, "mobile": is_phone}
        self.call("Emulation.setDeviceMetricsOverride", **screen)

    def set_touch(self, has_touch):
        self.call("Emulation.setTouchEmulationEnabled", enabled=has_touch)
        self.wait_for(f"matchMedia('(pointer: coarse)').matches == {json.dumps(has_touch)}")

    def set_printing(self, is_printing):
        self.call("Emulation.setEmulatedMedia", media="print" if is_printing else "")

    def click(self, name):
        """Clicks a button from a script, so no pointer is involved."""
        self.run(f"{button(name)}.click()")

    def show(self, sale):
        self.run(f"localStorage.sale = {json.dumps(json.dumps(sale))}; window.is_old = true")
        self.call("Page.reload")
        self.wait_for("!window.is_old && !!document.querySelector('.is-total')")


class QuietHandler(http.server.SimpleHTTPRequestHandler):
    def log_message(self, *_):
        pass


@contextlib.contextmanager
def open_site():
    handler = functools.partial(QuietHandler, directory=os.environ["SITE"])
    server = http.server.ThreadingHTTPServer(("127.0.0.1", 0), handler)
    threading.Thread(target=server.serve_forever, daemon=True).start()
    chromium = os.environ.get("CHROME") or os.environ.get("CHROME_PATH") or shutil.which("chromium")
    assert chromium, "put Chromium on PATH, or set CHROME_PATH"
    with tempfile.TemporaryDirectory(ignore_cleanup_errors=True) as profile:
        flags = ["--headless", "--remote-debugging-pipe", f"--user-data-dir={profile}"]
        if os.geteuid() == 0:
            flags.append("--no-sandbox")  # Chromium has none for root.

        # The protocol is spoken on descriptors 3 and 4.
        command = ["sh", "-c", 'exec "$@" 3<&0 4>&1 >/dev/null 2>&1', "sh", chromium, *flags]
        with subprocess.Popen(command, stdin=subprocess.PIPE, stdout=subprocess.PIPE) as browser:
            try:
                tab = Tab(browser)
                tab.call("Page.navigate", url="http://%s:%d/" % server.server_address)
                tab.wait_for("!!document.querySelector('.is-total')")
                yield tab
            finally:
                browser.terminate()
