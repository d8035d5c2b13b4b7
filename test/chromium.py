"""Drives one headless Chromium tab through its debugging pipe, for the scripts beside this."""
import json
import os
import shutil
import subprocess
import time
from pathlib import Path

from server import URL


def command():
    names = [os.environ.get("CHROME_PATH", ""), "chromium", "chromium-browser", "google-chrome"]
    program = next(filter(None, map(shutil.which, names)), None)
    if not program:
        raise SystemExit("Chromium isn't on the PATH, or at CHROME_PATH.")
    flags = ["--headless", "--remote-debugging-pipe", "--disable-background-networking"]
    flags += ["--no-proxy-server", f"--user-data-dir={Path('profile').resolve()}"]

    # This follows the setting that Stet's own page tests go by.
    if os.environ.get("STET_NO_BROWSER_SANDBOX") == "1":
        flags.append("--no-sandbox")
    return [program, *flags]


def use_standard_streams_as_pipe():
    """Chromium reads its commands from descriptor 3, and answers on 4."""
    for source, target in [(0, 3), (1, 4)]:
        os.dup2(source, target)
    os.dup2(2, 1)


class Tab:
    def __enter__(self):
        with open("chromium.log", "w") as log:
            self.process = subprocess.Popen(
                command(),
                stdin=subprocess.PIPE,
                stdout=subprocess.PIPE,
                stderr=log,
                close_fds=False,
                preexec_fn=use_standard_streams_as_pipe,
            )
        self.sent, self.session, self.errors = 0, {}, []
        target = self.send("Target.createTarget", url="about:blank")
        self.session = self.send("Target.attachToTarget", flatten=True, **target)
        self.send("Runtime.enable")
        return self

    def __exit__(self, *_):
        self.process.terminate()
        self.process.wait()

    def send(self, method, **params):
        self.sent += 1
        request = {"id": self.sent, "method": method, "params": params} | self.session
        self.process.stdin.write(json.dumps(request).encode() + b"\0")
        self.process.stdin.flush()
        while (message := self.receive()).get("id") != self.sent:
            details = message.get("params", {})
            if "exceptionDetails" in details or details.get("type") == "error":
                self.errors.append(details)
        if "error" in message:
            raise SystemExit(f"{method}: {message['error']}")
        return message["result"]

    def receive(self):
        message = bytearray()
        while (byte := self.process.stdout.read(1)) != b"\0":
            if not byte:
                raise SystemExit("Chromium stopped:\n" + Path("chromium.log").read_text())
            message += byte
        return json.loads(message)

    def show(self, who, path, selector="main h1", count=1, language="en"):
        """Loads a screen afresh as the Client `who`, and waits for `count` of `selector`."""
        self.send("Page.navigate", url="about:blank")
        self.wait_for("main", 0)
        self.send("Network.clearBrowserCookies")
        for cookie in who.jar:
            self.send("Network.setCookie", url=URL, name=cookie.name, value=cookie.value)
        self.send("Page.navigate", url=f"{URL}{path}?lang={language}")
        self.wait_for(selector, count)

    def page_width(self):
        return self.evaluate("document.documentElement.scrollWidth")

    def evaluate(self, script):
        answer = self.send("Runtime.evaluate", expression=script, returnByValue=True)
        assert "exceptionDetails" not in answer, answer
        return answer["result"].get("value")

    def texts(self, selector):
        found = f"[...document.querySelectorAll({json.dumps(selector)})]"
        return [" ".join(text.split()) for text in self.evaluate(f"{found}.map(e => e.innerText)")]

    def click(self, selector):
        self.evaluate(f"document.querySelector({json.dumps(selector)}).click()")

    def is_in_sight(self, selector):
        """Whether the middle of each element that matches is on the screen, with nothing over it."""
        return self.evaluate(f"""[...document.querySelectorAll({json.dumps(selector)})].every(e => {{
            const box = e.getBoundingClientRect();
            return document.elementFromPoint(box.x + box.width / 2, box.y + box.height / 2) === e;
        }})""")

    def wait_for(self, selector, count):
        """Waits until just this many elements match, and fails if the page has had an error."""
        counting = f"document.querySelectorAll({json.dumps(selector)}).length"
        deadline = time.monotonic() + 60
        while (found := self.evaluate(counting)) != count:
            assert time.monotonic() < deadline, f"{selector}: {found}, and not {count}"
            time.sleep(0.02)
        assert not self.errors, self.errors
