#!/usr/bin/env python3
"""Records the built page's real synth in Chromium, and measures what comes out."""
import array
import cmath
import http.server
import math
import os
import pathlib
import queue
import shutil
import signal
import subprocess
import sys
import tempfile
import threading

RATE = 24000
SITE = pathlib.Path(os.environ["SITE"])
RECORDER = pathlib.Path(__file__).parent / "sound" / "recorder.js"
CHROMIUM = os.environ.get("CHROME_PATH") or shutil.which("chromium")
HERTZ = {"D": 293.66, "F": 349.23, "A": 440.0, "C": 523.25}

recordings = queue.Queue()


class Site(http.server.SimpleHTTPRequestHandler):
    def __init__(self, *args):
        super().__init__(*args, directory=SITE)

    def do_GET(self):
        if self.path == "/":
            page = (SITE / "index.html").read_bytes()
            self.reply("text/html", page.replace(b"</title>", b'</title><script src="/recorder.js"></script>'))
        elif self.path == "/recorder.js":
            self.reply("text/javascript", RECORDER.read_bytes())
        else:
            super().do_GET()

    def do_POST(self):
        body = self.rfile.read(int(self.headers["Content-Length"]))
        self.reply("text/plain", b"")
        recordings.put(array.array("f", body))

    def reply(self, kind, body):
        self.send_response(200)
        self.send_header("Content-Type", kind)
        self.end_headers()
        self.wfile.write(body)

    def log_message(self, *_):
        pass


def record(port, piece):
    """The left and right channels of six seconds at full volume, and then four after Pause."""
    with tempfile.TemporaryDirectory(ignore_cleanup_errors=True) as profile:
        flags = ["--headless", "--disable-background-networking", f"--user-data-dir={profile}"]
        if os.geteuid() == 0:
            flags.append("--no-sandbox")  # Chromium has no sandbox for root.
        address = f"http://127.0.0.1:{port}/#{piece}"
        browser = subprocess.Popen([CHROMIUM, *flags, address], stderr=subprocess.DEVNULL, start_new_session=True)
        try:
            samples = recordings.get(timeout=90)
        finally:
            os.killpg(browser.pid, signal.SIGKILL)
            browser.wait()
    return samples[: len(samples) // 2], samples[len(samples) // 2 :]


def between(channel, start, end):
    return channel[round(start * RATE) : round(end * RATE)]


def step(channel, number):
    """The first half of a step, at 120 steps a minute."""
    return between(channel, 0.05 + number / 2, 0.3 + number / 2)


def strength(samples, hertz):
    turn = -2j * math.pi * hertz / RATE
    return 2 * abs(sum(sample * cmath.exp(turn * i) for i, sample in enumerate(samples))) / len(samples)


def melody(channel):
    return "".join(max(HERTZ, key=lambda name: strength(step(channel, i), HERTZ[name])) for i in range(4))


def peak(samples):
    return max(map(abs, samples))


def check(what, found, is_right):
    print(f"{what}: {found}")
    if not is_right(found):
        sys.exit("That's wrong.")


def main():
    if not CHROMIUM:
        pathlib.Path(os.environ["SKIP_FILE"]).write_text("There's no Chromium.")
        return
    server = http.server.ThreadingHTTPServer(("127.0.0.1", 0), Site)
    threading.Thread(target=server.serve_forever, daemon=True).start()
    port = server.server_port

    left, right = record(port, "1425_nNnn_dusk_gentle_120_16")
    check("The steady generator, on the left", melody(left), lambda notes: notes == "DAFC")
    check("The drifting one, a step ahead on the right", melody(right), lambda notes: notes == "AFCD")
    check("The hum", strength(between(left, 2, 3), 73.42), lambda level: level > 0.02)
    check("What's left 3 s after Pause", peak(between(left, 9, 10)), lambda level: level < 0.001)
    fading = peak(step(left, 13)) / peak(step(left, 9))
    check("A step that Pause canceled, against one that played", fading, lambda ratio: ratio < 0.3)

    # The high tune is A A C C, so on this step the bell joins the A, and leaves the D alone.
    rung, _ = record(port, "1425_nHnn_dusk_gentle_120_16")
    lift = {name: strength(step(rung, 4), HERTZ[name]) / strength(step(left, 4), HERTZ[name]) for name in "AD"}
    check("The bell's lift", lift, lambda by: by["A"] > 1.4 and 0.9 < by["D"] < 1.1)

    # The loudest that a piece can be is all three instruments on one note, over and over.
    for piece in ["4444_nDnn_dusk_gentle_480_16", "1111_nDnn_dusk_gentle_120_16"]:
        check(f"The peak of {piece}", max(map(peak, record(port, piece))), lambda level: 0.3 < level < 1)


main()
