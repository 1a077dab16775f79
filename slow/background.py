#!/usr/bin/env python3
"""Leaves silent pieces in real background tabs, which takes three and a half minutes.

    stet build && slow/background.py site/tmp/site
"""
import concurrent.futures
import pathlib
import sys
import time

sys.dont_write_bytecode = True
sys.path.append(str(pathlib.Path(__file__).parent.parent / "test"))
from driving.chromium import check, open_piece

SITE = sys.argv[1]
MUTE = "document.querySelectorAll('.mute').forEach(button => button.click())"
TURN_DOWN = """const volume = document.querySelector('[aria-label=Volume]');
volume.value = 0;
volume.dispatchEvent(new Event('input', { bubbles: true }))"""


def comes_to_its_end(silence):
    with open_piece(SITE, "end_1425_nnnn_dusk_gentle_120_3") as page:
        page.value(silence)
        page.click(".play")
        page.hide()
        time.sleep(180)
        page.show()
        time.sleep(0.2)
        check("After three minutes", page.bar(), "Play, Locked in unison")


def keeps_its_place():
    with open_piece(SITE, "1425_nnnn_dusk_brisk_120_3") as page:
        page.value(MUTE)

        # The first note would be 0.05 s after this.
        start = page.value("document.querySelector('.play').click(), audio.currentTime") + 0.05
        page.hide()
        time.sleep(200)
        page.wait_for(f"audio.currentTime >= {start + 208.5}")
        page.show()
        page.wait_for(f"audio.currentTime >= {start + 209.2}")
        page.value(MUTE)
        check("At 209.2 s", page.bar(), "Pause, Locked 1 step apart")
        first = [(hertz, round(due - start, 1)) for hertz, due in page.value("notes")[:2]]
        check("The first notes, C5 and D4", first, [(523, 209.5), (294, 209.5)])


with concurrent.futures.ThreadPoolExecutor(3) as pool:
    for run in [pool.submit(comes_to_its_end, MUTE), pool.submit(comes_to_its_end, TURN_DOWN), pool.submit(keeps_its_place)]:
        run.result()
