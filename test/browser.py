"""Drives a headless Chromium, with its cache on as usual. The scripts that need a browser share this."""
import base64
import contextlib
import json
import os
import re
import select
import shutil
import subprocess
import sys
import tempfile

PATIENCE_SECONDS = 120


class PageGone(Exception):
    """The page was replaced while a command was waiting on it."""


class Tab:
    """Speaks the DevTools protocol, in which each message is JSON and ends with a zero byte."""

    def __init__(self, commands, replies):
        self.commands, self.replies = commands, replies
        self.unread, self.count, self.session = b"", 0, {}
        target = self.send("Target.createTarget", url="about:blank")
        self.session = self.send("Target.attachToTarget", **target, flatten=True)
        self.send("Page.enable")

    def receive(self):
        while b"\0" not in self.unread:
            assert select.select([self.replies], [], [], PATIENCE_SECONDS)[0], "Chromium is silent"
            more = os.read(self.replies, 1 << 20)
            assert more, "Chromium has quit"
            self.unread += more
        message, self.unread = self.unread.split(b"\0", 1)
        return json.loads(message)

    def send(self, method, **params):
        self.count += 1
        command = {"id": self.count, "method": method, "params": params, **self.session}
        self.commands.write(json.dumps(command).encode() + b"\0")
        self.commands.flush()
        while (reply := self.receive()).get("id") != self.count:
            pass
        if re.search("navigated|destroyed", reply.get("error", {}).get("message", "")):
            raise PageGone
        assert "error" not in reply, (method, reply["error"])
        return reply["result"]

    def load(self, method, **params):
        """Sends a command that loads a page, and waits until it has."""
        self.send(method, **params)
        while self.receive().get("method") != "Page.loadEventFired":
            pass

    def visit(self, url):
        self.load("Page.navigate", url=url)

    def go_back(self):
        """Fails if the earlier page only resumes from memory, and isn't loaded again."""
        history = self.send("Page.getNavigationHistory")
        earlier = history["entries"][history["currentIndex"] - 1]
        self.load("Page.navigateToHistoryEntry", entryId=earlier["id"])

    def evaluate(self, script):
        reply = self.send("Runtime.evaluate", expression=script, awaitPromise=True, returnByValue=True)
        assert "exceptionDetails" not in reply, reply["exceptionDetails"]
        return reply["result"].get("value")

    def screenshot(self, width, height):
        """Returns the grays that a window of this size shows."""
        self.send(
            "Emulation.setDeviceMetricsOverride",
            width=width, height=height, deviceScaleFactor=1, mobile=False,
        )
        png = self.send("Page.captureScreenshot")["data"]
        return base64.b64decode(self.evaluate(f"""(async () => {{
          const picture = await createImageBitmap(new Blob([Uint8Array.fromBase64("{png}")]));
          const context = new OffscreenCanvas(picture.width, picture.height).getContext("2d");
          context.drawImage(picture, 0, 0);
          const rgba = context.getImageData(0, 0, picture.width, picture.height).data;
          return new Uint8Array(rgba).toBase64();
        }})()"""))[1::4]


@contextlib.contextmanager
def chromium():
    """Gives a tab in a new profile. If there's no Chromium, the script is skipped."""
    if not shutil.which("chromium"):
        with open(os.environ["SKIP_FILE"], "w", encoding="utf-8") as file:
            file.write("it needs chromium")
        sys.exit(0)

    their_commands, commands = os.pipe()
    replies, their_replies = os.pipe()
    with tempfile.TemporaryDirectory(ignore_cleanup_errors=True) as profile:
        # Chromium wants the pipes as 3 and 4. Its sandbox won't run as root, and it only opens
        # our own files.
        process = subprocess.Popen(
            ["bash", "-c", 'exec chromium "$@" 3<&0 4>&1 >&2', "-", "--headless", "--no-sandbox",
             "--remote-debugging-pipe", "--disable-background-networking", f"--user-data-dir={profile}"],
            stdin=their_commands, stdout=their_replies, stderr=subprocess.DEVNULL,
        )
        os.close(their_commands)
        os.close(their_replies)
        try:
            with open(commands, "wb") as pipe:  # Chromium quits when this closes.
                yield Tab(pipe, replies)
        finally:
            process.wait(PATIENCE_SECONDS)
