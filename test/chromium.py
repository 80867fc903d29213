"""Serves the built site and plays it in Chromium, for what a page test can't set up or observe.

The scripts beside this file import it. To run one alone, set SITE to the folder that `stet build`
names.
"""
import functools
import http.server
import json
import os
import shutil
import socket
import subprocess
import tempfile
import threading
import time

# The page's clock starts at noon on 8 January 2027.
SET_THE_DATE = """{
  const now = Date.now, shift = Date.UTC(2027, 0, 8, 12) - now()
  Date.now = () => now() + shift
}"""


def expect(found, wanted, what):
    if found != wanted:
        raise SystemExit(f"{what}: expected {wanted!r}, but found {found!r}")


class Files(http.server.SimpleHTTPRequestHandler):
    def end_headers(self):
        self.send_header("Cache-Control", "no-store")
        super().end_headers()

    def log_message(self, *_):
        pass


class Server(http.server.ThreadingHTTPServer):
    def handle_error(self, *_):
        pass  # The browser hangs up on a request that it no longer wants.


class Browser:
    """A fresh browser, with a server of its own. Use it in a `with`, which ends them both."""

    def __init__(self, files=Files):
        site = os.path.abspath(os.environ["SITE"])
        self.server = Server(("127.0.0.1", 0), functools.partial(files, directory=site))
        threading.Thread(target=self.server.serve_forever, daemon=True).start()
        self.profile = tempfile.mkdtemp()
        program = os.environ.get("CHROME_PATH") or os.environ.get("CHROME") or "chromium"
        flags = ["--headless", "--no-sandbox", "--disable-gpu", "--remote-debugging-pipe"]

        # Chromium takes its commands on descriptor 3, and answers on 4.
        self.pipe, far_end = socket.socketpair()
        self.pipe.settimeout(60)
        self.process = subprocess.Popen(
            ["sh", "-c", 'exec "$@" 3<&0 4>&0 </dev/null', "sh", program, *flags,
             f"--user-data-dir={self.profile}"],
            stdin=far_end, stdout=subprocess.DEVNULL, stderr=subprocess.DEVNULL,
            env={**os.environ, "TZ": "UTC"},
        )
        far_end.close()
        self.unread, self.last_id = b"", 0

    def __enter__(self):
        return self

    def __exit__(self, *_):
        self.pipe.close()  # Chromium quits when its pipe closes.
        self.process.wait(30)
        self.server.shutdown()
        self.server.server_close()
        shutil.rmtree(self.profile, ignore_errors=True)

    def call(self, method, session=None, **params):
        self.last_id += 1
        message = {"id": self.last_id, "method": method, "params": params}
        if session:
            message["sessionId"] = session
        self.pipe.sendall(json.dumps(message).encode() + b"\0")
        while True:
            while b"\0" not in self.unread:
                more = self.pipe.recv(1 << 20)
                if not more:
                    raise SystemExit("Chromium has quit")
                self.unread += more
            text, self.unread = self.unread.split(b"\0", 1)
            reply = json.loads(text)
            if reply.get("id") == self.last_id:
                expect(reply.get("error"), None, method)
                return reply["result"]


class Tab:
    """A tab of 1280 by 800 on the first yard. `script` runs before the page's own."""

    def __init__(self, browser, script="", pixel_ratio=1):
        target = browser.call("Target.createTarget", url="about:blank")["targetId"]
        session = browser.call("Target.attachToTarget", targetId=target, flatten=True)["sessionId"]
        self.call = functools.partial(browser.call, session=session)
        self.call("Emulation.setDeviceMetricsOverride",
                  width=1280, height=800, deviceScaleFactor=pixel_ratio, mobile=False)
        self.call("Page.enable")
        self.call("Page.setBypassCSP", enabled=bool(script))
        self.call("Page.addScriptToEvaluateOnNewDocument", source=SET_THE_DATE + script)
        self.call("Page.navigate", url=f"http://127.0.0.1:{browser.server.server_port}/")
        self.wait_for("the page", lambda: self.ask("sessionStorage.length > 0"))

    def ask(self, code):
        reply = self.call("Runtime.evaluate", expression=code, returnByValue=True, awaitPromise=True)
        expect(reply.get("exceptionDetails"), None, code)
        return reply["result"].get("value")

    def wait_for(self, what, condition, seconds=20):
        deadline = time.monotonic() + seconds
        while True:
            is_met = condition()
            if time.monotonic() > deadline:
                raise SystemExit(f"{what} didn't come within {seconds} seconds")
            if is_met:
                return
            time.sleep(0.01)

    def set_media(self, features):
        features = [{"name": name, "value": value} for name, value in features.items()]
        self.call("Emulation.setEmulatedMedia", features=features)

    def texts(self, selector):
        return self.ask(f"[...document.querySelectorAll({selector!r})].map(it => it.textContent)")

    def figures(self):
        """The string's length, the cloud's distance, the thefts and the par, if a yard is ready."""
        return " ".join(self.texts(".gauge:not(.unready) dd"))

    def click(self, selector, text=""):
        x, y = self.ask(f"""{{
          const target = [...document.querySelectorAll({selector!r})]
            .find(it => it.textContent.includes({text!r}))
          target.scrollIntoView({{ block: "nearest" }})
          const box = target.getBoundingClientRect();
          [box.x + box.width / 2, box.y + box.height / 2]
        }}""")
        for kind in ["mousePressed", "mouseReleased"]:
            self.call("Input.dispatchMouseEvent", type=kind, x=x, y=y, button="left", clickCount=1)

    def steal(self, *names):
        for name in names:
            before = self.figures()
            self.click(".choice .name", name)
            self.wait_for(f"the theft of {name}", lambda: (
                self.figures() != before and not self.texts(".choice[aria-disabled=true]")
            ))
