#!/usr/bin/env python3
"""Undo goes back through exactly 1,000 changes, even after a reload."""
import os
import sys

sys.dont_write_bytecode = True
from driving.chromium import check, open_piece, skip_without_chromium

NIGHT_SHIFT = "1461.8416.74_nLHnnDHnnLnn_dusk_gentle_300_4"
G5_ON_STEP_1 = "#cell-0-7"


def main():
    skip_without_chromium()

    with open_piece(os.environ["SITE"], NIGHT_SHIFT) as page:
        for _ in range(1001):
            page.click(G5_ON_STEP_1)
        page.reload()

        undone = 0
        while undone <= 1001 and not page.value("document.querySelector('[aria-label=Undo]').disabled"):
            page.click("[aria-label=Undo]")
            undone += 1
        check("Changes undone", undone, 1000)

        # The first change is the one that can't be undone.
        check("The saved piece", page.value("JSON.parse(localStorage.piece)"), "8" + NIGHT_SHIFT[1:])
        check("G5 is on step 1", page.value(f"document.querySelector('{G5_ON_STEP_1}').ariaPressed"), "true")


main()
