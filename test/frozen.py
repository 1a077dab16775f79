#!/usr/bin/env python3
"""A browser may freeze a silent tab in the background, and that stops the audio clock too."""
import os
import sys
import time

sys.dont_write_bytecode = True
from driving.chromium import check, open_piece, skip_without_chromium


def main():
    skip_without_chromium()

    # The lock at 1 ahead is from 16 s to 48 s, so a slow machine has time to look.
    with open_piece(os.environ["SITE"], "1425_nNnn_dusk_brisk_120_16") as page:
        page.click(".mute")
        page.click(".play")
        page.wait_for("audio.currentTime > 0.1")
        page.hide()
        page.call("Page.setWebLifecycleState", state="frozen")
        time.sleep(18)
        page.call("Page.setWebLifecycleState", state="active")
        page.show()
        time.sleep(2)
        check("After 18 s of being frozen", page.bar(), "Pause, Locked 1 step apart")
        check("The notes so far", page.value("notes"), [])

        # Notes are booked by the audio clock, which is now 18 s behind the piece.
        page.click(".steady .mute")
        page.wait_for("notes.length > 0")
        check("The next note is due within a step or two", page.value("notes[0][1] - audio.currentTime < 1.1"), True)


main()
