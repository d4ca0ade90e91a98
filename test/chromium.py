"""Opens the built site in Chromium, for the input and output that a page test can't reach."""
import contextlib
import http.server
import json
import os
import socket
import subprocess
import tempfile
import threading
import time

PATIENCE_SECONDS = 60


class Site(http.server.SimpleHTTPRequestHandler):
    def __init__(self, *args):
        super().__init__(*args, directory=os.environ["SITE"])

    def log_message(self, *_):
        pass


@contextlib.contextmanager
def open_browser():
    server = http.server.ThreadingHTTPServer(("127.0.0.1", 0), Site)
    threading.Thread(target=server.serve_forever, daemon=True).start()
    ours, theirs = socket.socketpair()
    ours.settimeout(PATIENCE_SECONDS)
    with tempfile.TemporaryDirectory(ignore_cleanup_errors=True) as profile:
        program = os.environ.get("CHROME") or os.environ.get("CHROME_PATH") or "chromium"
        command = [program, "--headless", "--remote-debugging-pipe", f"--user-data-dir={profile}"]
        if os.getuid() == 0:
            command.append("--no-sandbox")  # Chromium won't start as root without this.

        # It talks on descriptors 3 and 4, and quits when they're closed.
        process = subprocess.Popen(
            ["sh", "-c", 'exec "$@" 3<&0 4>&0', "sh", *command],
            stdin=theirs, stdout=subprocess.DEVNULL, stderr=subprocess.DEVNULL,
        )
        theirs.close()
        try:
            yield Browser(ours, f"http://127.0.0.1:{server.server_port}/")
        finally:
            ours.close()
            process.terminate()
            process.wait()


class Browser:
    def __init__(self, pipe, url):
        self.pipe, self.url, self.unread, self.calls = pipe, url, b"", 0

    def send(self, method, session=None, **params):
        """Makes a call of the DevTools protocol, where a zero byte ends each message."""
        self.calls += 1
        call = {"id": self.calls, "method": method, "params": params}
        if session:
            call["sessionId"] = session
        self.pipe.sendall(json.dumps(call).encode() + b"\0")
        while True:
            while b"\0" not in self.unread:
                more = self.pipe.recv(65536)
                assert more, "Chromium has gone"
                self.unread += more
            message, self.unread = self.unread.split(b"\0", 1)
            reply = json.loads(message)
            if reply.get("id") == self.calls:
                assert "error" not in reply, reply
                return reply["result"]


class Tab:
    def __init__(self, browser, preload=""):
        self.browser = browser
        target = browser.send("Target.createTarget", url="about:blank")
        self.session = browser.send("Target.attachToTarget", **target, flatten=True)["sessionId"]
        self.send("Page.enable")
        self.send("Page.addScriptToEvaluateOnNewDocument", source=preload)
        self.send("Page.navigate", url=browser.url)
        self.until("document.readyState == 'complete' && location.protocol == 'http:'")

    def send(self, method, **params):
        return self.browser.send(method, self.session, **params)

    def read(self, code):
        reply = self.send("Runtime.evaluate", expression=code, returnByValue=True, awaitPromise=True)
        assert "exceptionDetails" not in reply, (code, reply)
        return reply["result"].get("value")

    def until(self, code):
        deadline = time.monotonic() + PATIENCE_SECONDS
        while not self.read(code):
            assert time.monotonic() < deadline, f"this never came true: {code}"
            time.sleep(0.02)

    def wait_frames(self):
        """Waits until what has been pressed so far has reached the game, and is drawn."""
        for _ in range(4):
            self.read("new Promise(requestAnimationFrame)")

    def attribute(self, selector, name):
        return self.read(f"document.querySelector(`{selector}`).getAttribute(`{name}`)")

    def text(self, selector):
        return self.read(f"document.querySelector(`{selector}`).textContent")

    def middle(self, selector):
        self.until(f"document.querySelector(`{selector}`) != null")
        self.read(f"document.querySelector(`{selector}`).scrollIntoView({{block: 'nearest'}})")
        box = self.read(f"document.querySelector(`{selector}`).getBoundingClientRect().toJSON()")
        return {"x": box["x"] + box["width"] / 2, "y": box["y"] + box["height"] / 2}

    def click(self, selector):
        at = self.middle(selector)
        for kind in ["mousePressed", "mouseReleased"]:
            self.send("Input.dispatchMouseEvent", type=kind, button="left", clickCount=1, **at)

    # `code` is the key itself, and `key` is what it types at that moment.
    def key_down(self, code, key, shift=False):
        self.send("Input.dispatchKeyEvent", type="keyDown", code=code, key=key, modifiers=8 * shift)

    def key_up(self, code, key):
        self.send("Input.dispatchKeyEvent", type="keyUp", code=code, key=key)

    def press(self, code, key):
        self.key_down(code, key)
        self.key_up(code, key)

    def start_breakfast(self):
        self.click("[aria-label='Work the shift: Breakfast']")
        self.until("document.querySelector('#lever') != null")
