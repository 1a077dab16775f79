"""Plays the built page in Chromium, on the real audio clock and with real background tabs."""
import contextlib
import functools
import http.server
import json
import os
import shutil
import signal
import subprocess
import tempfile
import threading
import time

CHROMIUM = os.environ.get("CHROME_PATH") or shutil.which("chromium")

# This is loaded ahead of the page. Each note is its pitch, and its start on the audio clock.
LISTENER = """
window.notes = [];
const start = OscillatorNode.prototype.start;
OscillatorNode.prototype.start = function (time) {
  window.audio = this.context;
  if (time !== undefined) notes.push([Math.round(this.frequency.value), time]);
  start.call(this, time);
};
"""


class QuietFiles(http.server.SimpleHTTPRequestHandler):
    def log_message(self, *_):
        pass


class Page:
    def __init__(self, process, address):
        self.process, self.unread, self.session = process, b"", None
        self.target = self.call("Target.createTarget", url="about:blank")["targetId"]
        self.session = self.call("Target.attachToTarget", targetId=self.target, flatten=True)["sessionId"]
        self.call("Page.enable")
        self.call("Page.addScriptToEvaluateOnNewDocument", source=LISTENER)
        self.call("Page.navigate", url=address)
        self.wait_for("document.querySelectorAll('article').length === 4")

    def call(self, method, **params):
        message = {"id": 1, "method": method, "params": params}
        if not method.startswith("Target."):
            message["sessionId"] = self.session
        self.process.stdin.write(json.dumps(message).encode() + b"\0")
        self.process.stdin.flush()
        while True:
            while b"\0" not in self.unread:
                more = self.process.stdout.read1()
                assert more, "Chromium has gone."
                self.unread += more
            line, self.unread = self.unread.split(b"\0", 1)
            reply = json.loads(line)
            if "id" in reply:
                assert "result" in reply, reply
                return reply["result"]

    def value(self, expression):
        return self.call("Runtime.evaluate", expression=expression, returnByValue=True, userGesture=True)["result"].get("value")

    def wait_for(self, condition):
        deadline = time.monotonic() + 60
        while self.value(condition) is not True:
            assert time.monotonic() < deadline, f"This never came true: {condition}"
            time.sleep(0.02)

    def click(self, selector):
        self.value(f"document.querySelectorAll({json.dumps(selector)}).forEach(control => control.click())")

    def bar(self):
        return self.value("[...document.querySelectorAll('.play, .readout strong')].map(it => it.innerText.trim()).join(', ')")

    def hide(self):
        self.call("Target.createTarget", url="about:blank")
        self.wait_for("document.hidden")

    def show(self):
        self.call("Target.activateTarget", targetId=self.target)
        self.wait_for("!document.hidden")


@contextlib.contextmanager
def open_piece(site, piece):
    """Opens a piece of four steps in a fresh browser."""
    server = http.server.ThreadingHTTPServer(("127.0.0.1", 0), functools.partial(QuietFiles, directory=site))
    threading.Thread(target=server.serve_forever, daemon=True).start()
    with tempfile.TemporaryDirectory(ignore_cleanup_errors=True) as profile:
        flags = ["--headless", "--disable-background-networking", "--remote-debugging-pipe", f"--user-data-dir={profile}"]
        if os.geteuid() == 0:
            flags.append("--no-sandbox")  # Chromium has no sandbox for root.

        # Chromium reads commands from descriptor 3, and answers on 4.
        command = ["sh", "-c", 'exec "$@" 3<&0 4>&1 </dev/null >/dev/null 2>&1', "sh", CHROMIUM, *flags]
        process = subprocess.Popen(command, stdin=subprocess.PIPE, stdout=subprocess.PIPE, start_new_session=True)
        try:
            yield Page(process, f"http://127.0.0.1:{server.server_port}/#{piece}")
        finally:
            os.killpg(process.pid, signal.SIGKILL)
            process.wait()
            server.shutdown()


def check(what, found, due):
    print(f"{what}: {found}")
    assert found == due, f"That should be {due}."
