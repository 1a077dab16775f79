"""Drives the built page in Chromium, for every script in test/ and slow/."""
import contextlib
import functools
import http.server
import json
import os
import pathlib
import shutil
import signal
import subprocess
import sys
import tempfile
import threading
import time

CHROMIUM = os.environ.get("CHROME_PATH") or shutil.which("chromium")

# This lists each note that the page books, as its pitch and its start on the audio clock.
LISTENER = """
window.notes = [];
const start = OscillatorNode.prototype.start;
OscillatorNode.prototype.start = function (time) {
  window.audio = this.context;
  if (time !== undefined) notes.push([Math.round(this.frequency.value), time]);
  start.call(this, time);
};
"""


class QuietFiles(http.server.SimpleHTTPRequestHandler):
    def log_message(self, *_):
        pass


class Page:
    def __init__(self, process, address, script):
        self.process, self.unread, self.session = process, b"", None
        self.target = self.call("Target.createTarget", url="about:blank")["targetId"]
        self.session = self.call("Target.attachToTarget", targetId=self.target, flatten=True)["sessionId"]
        self.call("Page.enable")
        self.call("Page.addScriptToEvaluateOnNewDocument", source=script)
        self.call("Page.navigate", url=address)

    def call(self, method, **params):
        message = {"id": 1, "method": method, "params": params}
        if not method.startswith("Target."):
            message["sessionId"] = self.session
        self.process.stdin.write(json.dumps(message).encode() + b"\0")
        self.process.stdin.flush()
        reply = self.receive(lambda message: "id" in message)
        assert "result" in reply, reply
        return reply["result"]

    def receive(self, is_wanted):
        while True:
            while b"\0" not in self.unread:
                more = self.process.stdout.read1(1 << 20)
                assert more, "Chromium has gone."
                self.unread += more
            line, self.unread = self.unread.split(b"\0", 1)
            message = json.loads(line)
            if is_wanted(message):
                return message

    def value(self, expression):
        return self.call("Runtime.evaluate", expression=expression, returnByValue=True, userGesture=True)["result"].get("value")

    def wait_for(self, condition):
        deadline = time.monotonic() + 90
        while self.value(condition) is not True:
            assert time.monotonic() < deadline, f"This never came true: {condition}"
            time.sleep(0.02)

    def click(self, selector):
        self.value(f"document.querySelectorAll({json.dumps(selector)}).forEach(control => control.click())")

    def bar(self):
        return self.value("[...document.querySelectorAll('.play, .readout strong')].map(it => it.innerText.trim()).join(', ')")

    def reload(self):
        self.call("Page.reload")
        self.receive(lambda message: message.get("method") == "Page.loadEventFired")
        self.wait_for("document.querySelector('article') !== null")

    def hide(self):
        self.call("Target.createTarget", url="about:blank")
        self.wait_for("document.hidden")

    def show(self):
        self.call("Target.activateTarget", targetId=self.target)
        self.wait_for("!document.hidden")


@contextlib.contextmanager
def open_piece(site, piece, script=LISTENER):
    """Opens the link to a piece in a fresh browser, which runs `script` ahead of the page."""
    server = http.server.ThreadingHTTPServer(("127.0.0.1", 0), functools.partial(QuietFiles, directory=site))
    threading.Thread(target=server.serve_forever, args=[0.02], daemon=True).start()
    with tempfile.TemporaryDirectory(ignore_cleanup_errors=True) as profile:
        flags = ["--headless", "--disable-background-networking", "--remote-debugging-pipe", f"--user-data-dir={profile}"]
        if os.geteuid() == 0:
            flags.append("--no-sandbox")  # Chromium has no sandbox for root.

        # Chromium reads commands from descriptor 3, and answers on 4.
        command = ["sh", "-c", 'exec "$@" 3<&0 4>&1 </dev/null >/dev/null 2>&1', "sh", CHROMIUM, *flags]
        process = subprocess.Popen(command, stdin=subprocess.PIPE, stdout=subprocess.PIPE, start_new_session=True)
        try:
            page = Page(process, f"http://127.0.0.1:{server.server_port}/#{piece}", script)

            # The page has a card for each alignment, and there are as many of those as steps.
            pattern = piece.removeprefix("end_").split("_")[0]
            page.wait_for(f"document.querySelectorAll('article').length === {len(pattern)}")
            yield page
        finally:
            os.killpg(process.pid, signal.SIGKILL)
            process.wait()
            server.shutdown()


def skip_without_chromium():
    if not CHROMIUM:
        pathlib.Path(os.environ["SKIP_FILE"]).write_text("There's no Chromium.")
        sys.exit()


def check(what, found, due):
    """`due` is the right value, or a function that says whether a value is right."""
    print(f"{what}: {found}")
    if callable(due):
        assert due(found), "That's wrong."
    else:
        assert found == due, f"That should be {due}."
