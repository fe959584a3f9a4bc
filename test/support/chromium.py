"""Opens the built site in a real Chromium, for what Stet's page tests can't do."""
import contextlib
import functools
import http.server
import json
import os
import shutil
import signal
import subprocess
import threading
import time


class QuietHandler(http.server.SimpleHTTPRequestHandler):
    def log_message(self, *_):
        pass


def serve_site():
    """Serves the site until the script ends, and returns its address."""
    handler = functools.partial(QuietHandler, directory=os.environ["SITE"])
    server = http.server.ThreadingHTTPServer(("127.0.0.1", 0), handler)
    threading.Thread(target=server.serve_forever, daemon=True).start()
    return f"http://127.0.0.1:{server.server_port}/"


@contextlib.contextmanager
def open_tab(profile):
    """Starts a browser, and kills it afterward, with no chance to finish its writes."""
    program = os.environ.get("CHROME_PATH") or shutil.which("chromium")
    flags = ["--headless", "--no-sandbox", "--disable-background-networking",
             "--remote-debugging-pipe", f"--user-data-dir={profile}"]

    # Chromium reads commands from descriptor 3, and answers on 4.
    browser = subprocess.Popen(
        ["sh", "-c", 'exec "$@" 3<&0 4>&1 </dev/null >/dev/null 2>&1', "sh", program, *flags],
        stdin=subprocess.PIPE, stdout=subprocess.PIPE, start_new_session=True)
    try:
        yield Tab(browser)
    finally:
        os.killpg(browser.pid, signal.SIGKILL)
        browser.wait()


class Tab:
    def __init__(self, browser):
        self.browser, self.unread, self.calls, self.session = browser, b"", 0, {}
        target = self.call("Target.createTarget", url="about:blank")
        self.session = self.call("Target.attachToTarget", flatten=True, **target)
        self.call("Page.enable")

    def call(self, method, **params):
        self.calls += 1
        command = {"id": self.calls, "method": method, "params": params, **self.session}
        self.browser.stdin.write(json.dumps(command).encode() + b"\0")
        self.browser.stdin.flush()
        while True:
            while b"\0" not in self.unread:
                more = self.browser.stdout.read1()
                assert more, "Chromium has stopped"
                self.unread += more
            text, self.unread = self.unread.split(b"\0", 1)
            reply = json.loads(text)
            if reply.get("id") == self.calls:
                assert "result" in reply, reply
                return reply["result"]

    def run(self, code):
        reply = self.call("Runtime.evaluate", expression=code, returnByValue=True)
        assert "exceptionDetails" not in reply, reply
        return reply["result"].get("value")

    def visit(self, address, older_exam=None):
        """Loads the page, after saving any exam as an older version of it would have."""
        if older_exam:
            source = f"localStorage.setItem('exam', {json.dumps(json.dumps(older_exam))})"
            self.call("Page.addScriptToEvaluateOnNewDocument", source=source)
        self.call("Page.navigate", url=address)
        self.wait_for(".seat")

    def wait_for(self, selector):
        deadline = time.monotonic() + 30
        while not self.run(f"!!document.querySelector({json.dumps(selector)})"):
            assert time.monotonic() < deadline, f"the page never showed {selector}"
            time.sleep(0.05)

    def click(self, label):
        self.run(f"""[...document.querySelectorAll('button, input')]
            .find(control => (control.ariaLabel ?? control.textContent) == {json.dumps(label)})
            .click()""")
