"""What the scripts share: the built site, and a real browser to open it in."""
import functools
import http.server
import json
import os
import shutil
import signal
import subprocess
import sys
import threading
import time


def serve_site():
    """Returns the site's address. The script then has four minutes to finish."""
    signal.signal(signal.SIGALRM, lambda *_: sys.exit("The page didn't finish in time."))
    signal.alarm(240)
    files = functools.partial(http.server.SimpleHTTPRequestHandler, directory=os.environ["SITE"])
    server = http.server.ThreadingHTTPServer(("127.0.0.1", 0), files)
    threading.Thread(target=server.serve_forever, daemon=True).start()
    return f"http://127.0.0.1:{server.server_port}/"


class Chromium:
    """One tab, driven through the DevTools pipe, which is file descriptors 3 and 4."""

    def __init__(self, profile):
        names = [os.environ.get("CHROME_PATH"), os.environ.get("CHROME"), "chromium", "google-chrome"]
        program = next(filter(None, map(shutil.which, filter(None, names))), None)
        if program is None:
            sys.exit("This needs Chromium, as the page tests do.")

        # It has its sandbox unless Stet's own tests have been told to do without.
        sandbox = ["--no-sandbox"] if os.environ.get("STET_NO_BROWSER_SANDBOX") == "1" else []
        self.process = subprocess.Popen(
            ["sh", "-c", 'exec "$@" 3<&0 4>&1 </dev/null >/dev/null 2>&1', "sh", program,
             "--headless", "--remote-debugging-pipe", "--disable-background-networking",
             f"--user-data-dir={profile}", *sandbox],
            stdin=subprocess.PIPE, stdout=subprocess.PIPE, start_new_session=True)
        self.unread, self.calls, self.session = b"", 0, {}

    def open(self, address, first_script=""):
        target = self.call("Target.createTarget", url="about:blank")
        self.session = self.call("Target.attachToTarget", **target, flatten=True)
        self.call("Page.enable")
        self.call("Page.addScriptToEvaluateOnNewDocument", source=first_script)
        self.call("Page.navigate", url=address)
        while not self.evaluate("document.querySelector('[role=tab]') != null"):
            time.sleep(0.05)

    def call(self, method, **params):
        self.calls += 1
        request = {"id": self.calls, "method": method, "params": params, **self.session}
        self.process.stdin.write(json.dumps(request).encode() + b"\0")
        self.process.stdin.flush()
        while True:
            while b"\0" not in self.unread:
                self.unread += self.process.stdout.read1() or sys.exit("Chromium has gone.")
            message, self.unread = self.unread.split(b"\0", 1)
            reply = json.loads(message)
            if reply.get("id") == self.calls:
                assert "error" not in reply, reply
                return reply["result"]

    def evaluate(self, script):
        reply = self.call("Runtime.evaluate", expression=script, awaitPromise=True)
        assert "exceptionDetails" not in reply, reply
        return reply["result"].get("value")

    def quit(self):
        """Closes the browser as a person would, which lets it save."""
        self.session = {}
        self.call("Browser.close")
        self.process.wait()

    def kill(self):
        """Ends all of this browser's processes, with no chance to save anything."""
        if self.process.returncode is None:
            os.killpg(self.process.pid, signal.SIGKILL)
        self.process.wait()
