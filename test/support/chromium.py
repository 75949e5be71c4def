"""Serves the built site on the loopback address, and drives Chromium through a pipe."""
import contextlib
import http.server
import json
import os
import shutil
import subprocess
import tempfile
import threading


class SiteHandler(http.server.SimpleHTTPRequestHandler):
    def __init__(self, *args):
        super().__init__(*args, directory=os.environ["SITE"])

    def log_message(self, *args):
        pass


def serve_site():
    """Returns the site's address. It's served until the script ends."""
    server = http.server.ThreadingHTTPServer(("127.0.0.1", 0), SiteHandler)
    threading.Thread(target=server.serve_forever, daemon=True).start()
    return "http://%s:%d/" % server.server_address


def find_chromium():
    names = [os.environ.get("CHROME"), os.environ.get("CHROME_PATH")]
    names += ["chrome-headless-shell", "chromium", "chromium-browser", "google-chrome"]
    for name in names:
        if name and shutil.which(name):
            return name
    raise SystemExit("Chromium isn't on PATH, or in CHROME or CHROME_PATH.")


@contextlib.contextmanager
def start(has_scrollbars=False):
    with tempfile.TemporaryDirectory(ignore_cleanup_errors=True) as profile:
        command = [find_chromium(), "--headless", "--remote-debugging-pipe"]
        command += ["--disable-gpu", "--disable-background-networking", f"--user-data-dir={profile}"]
        if not has_scrollbars:
            command.append("--hide-scrollbars")
        if os.environ.get("STET_NO_BROWSER_SANDBOX") == "1":
            command.append("--no-sandbox")

        # Chromium reads descriptor 3 and writes 4, and stops when they're closed.
        redirected = ["sh", "-c", 'exec "$@" 3<&0 4>&1 >/dev/null 2>&1', "sh", *command]
        with subprocess.Popen(redirected, stdin=subprocess.PIPE, stdout=subprocess.PIPE) as browser:
            yield browser


class Tab:
    def __init__(self, browser):
        self.browser, self.session = browser, {}
        target = self.call("Target.createTarget", url="about:blank", newWindow=True)
        self.session = self.call("Target.attachToTarget", flatten=True, **target)
        self.call("Page.enable")

    def call(self, method, **params):
        request = {"id": 1, "method": method, "params": params, **self.session}
        self.browser.stdin.write(json.dumps(request).encode() + b"\0")
        self.browser.stdin.flush()
        while "id" not in (reply := self.next_message()):
            pass
        assert "error" not in reply, reply
        return reply["result"]

    def next_message(self):
        pipe, message = self.browser.stdout, bytearray()
        while not message.endswith(b"\0"):
            waiting = pipe.peek()
            assert waiting, "Chromium has stopped"
            message += pipe.read(waiting.find(b"\0") + 1 or len(waiting))
        return json.loads(message[:-1])

    def resize(self, width, height):
        size = {"width": width, "height": height, "deviceScaleFactor": 1, "mobile": False}
        self.call("Emulation.setDeviceMetricsOverride", **size)

    def visit(self, address, first_script):
        self.call("Page.addScriptToEvaluateOnNewDocument", source=first_script)
        self.call("Page.navigate", url=address)

    def run(self, function, *args):
        """Calls a function in the page, and waits for its answer."""
        code = f"{function}(...{json.dumps(args)})"
        reply = self.call("Runtime.evaluate", expression=code, awaitPromise=True, returnByValue=True)
        assert "exceptionDetails" not in reply, reply["exceptionDetails"]["exception"]["description"]
        return reply["result"].get("value")
