#!/usr/bin/env python3
"""Records the built page's real synth in Chromium, and measures what comes out."""
import array
import base64
import cmath
import json
import math
import os
import pathlib
import sys

sys.dont_write_bytecode = True
from driving.chromium import check, open_piece, skip_without_chromium

RATE = 24000
RECORDER = (pathlib.Path(__file__).parent / "sound" / "recorder.js").read_text()
HERTZ = {"D": 293.66, "F": 349.23, "A": 440.0, "C": 523.25}
LINGERING = "1425_nNnn_dusk_gentle_120_16"


def record(piece, **meddling):
    """The left and right channels of six seconds at full volume, and then four after Pause.

    With `press` and `at`, the control that has that selector is pressed at that time, which can't
    be a whole second. `mute` names a generator that's muted from the start. For a piece that ends,
    `last` says that no note comes after that time, and then Pause isn't pressed.
    """
    with open_piece(os.environ["SITE"], piece, script=RECORDER) as page:
        page.value(f"record({json.dumps(meddling)})")
        page.wait_for("window.recording !== undefined")
        samples = array.array("f", base64.b64decode(page.value("recording")))
    return samples[: len(samples) // 2], samples[len(samples) // 2 :]


def between(channel, start, end):
    return channel[round(start * RATE) : round(end * RATE)]


def step(channel, number):
    """The first half of a step, at 120 steps a minute."""
    return between(channel, 0.05 + number / 2, 0.3 + number / 2)


def strength(samples, hertz):
    turn = -2j * math.pi * hertz / RATE
    return 2 * abs(sum(sample * cmath.exp(turn * i) for i, sample in enumerate(samples))) / len(samples)


def melody(channel):
    return "".join(max(HERTZ, key=lambda name: strength(step(channel, i), HERTZ[name])) for i in range(4))


def peak(samples):
    return max(map(abs, samples))


def check_same(what, one, other, start=0, end=10):
    """Compares two recordings by the most that any sample differs, between two times."""
    parts = ([between(channel, start, end) for channel in sound] for sound in [one, other])
    gap = max(abs(a - b) for channels in zip(*parts) for a, b in zip(*channels))
    check(f"{what} differs by", gap, lambda gap: gap < 0.001)


def check_canceling(lingering):
    """A change in mid-play has to sound just as if what it canceled had never been booked.

    A note that's left in, played twice or cut short makes a difference of over 0.1.
    """
    # At 0.2 s the first notes are ringing, and all three instruments have booked the old third step.
    edited = record("1425_nHnn_dusk_gentle_120_16", press="#cell-2-4", at=0.2)
    check_same("A note that's changed in mid-play", edited, record("1455_nHnn_dusk_gentle_120_16"))
    check("The steady generator after that change", melody(edited[0]), "DACC")

    # This piece's slip is due at 4.05 s, so its notes and its faster hum are booked by 3.8 s.
    passing = "1425_nnnn_dusk_gentle_120_16"
    check_same("A lock that's held just in time", record(passing, press=".hold", at=3.8), lingering)

    # A jump moves the beat, so what's booked next can't hide anything that was left behind.
    jump = {"press": "#alignment-1 .listen", "at": 3.8}
    check_same("A jump away from a slip", record(passing, **jump), record(LINGERING, **jump))

    # At 4.02 s the slip is too near to cancel, so Hold starts the lock again, as its round button does.
    late, again = (record(passing, press=control, at=4.02) for control in [".hold", "#alignment-1 .listen"])
    check_same("A lock that's held too late", late, again)


def check_ending():
    """The closing lock is from 4.05 s to 5.05 s, and its last notes are two C5s at 4.925 s."""
    left, _ = record("end_1425_nnn-n-_dusk_brisk_480_3", last=4.92)
    check("The last notes, just after the end", strength(between(left, 5.05, 5.1), HERTZ["C"]), lambda level: level > 0.005)
    check("What's left 4 s after the end", peak(between(left, 9, 10)), lambda level: level < 0.001)


def check_muting(both):
    """`both` is the lingering piece with neither muted."""
    steady, drifting = (record(LINGERING, mute=name) for name in ["Drifting", "Steady"])
    check("Steady alone, even on the right", melody(steady[1]), "DAFC")
    check("Drifting alone, even on the left", melody(drifting[0]), "AFCD")
    for name, (near, far) in [("Steady", steady), ("Drifting", drifting[::-1])]:
        side = strength(between(near, 0.05, 0.3), 73.42) / strength(between(far, 0.05, 0.3), 73.42)
        check(f"{name}'s hum on its own side, against the other", side, lambda ratio: ratio > 1.5)

    # A hum or a note that got past a mute would be counted twice.
    added = [[a + b for a, b in zip(*channels)] for channels in zip(steady, drifting)]
    check_same("The sum of the two alone", added, both)

    # A press at 1.2 s is heard from 1.55 s, and the notes, the hum and their echo then die away.
    press = {"press": ".drifting .mute", "at": 1.2}
    muted, unmuted = record(LINGERING, **press), record(LINGERING, mute="Drifting", **press)
    check_same("What comes before a mute", muted, both, 0, 1.55)
    check_same("What comes after a mute", muted, steady, 4, 10)
    check_same("What comes before an unmute", unmuted, steady, 0, 1.55)
    check_same("What comes after an unmute", unmuted, both, 4, 10)
    ring = [a - b for a, b in zip(step(muted[1], 3), step(steady[1], 3))]
    check("The muted generator's last note, ringing on", strength(ring, HERTZ["C"]), lambda level: level > 0.005)

    # At this tempo a step comes 25 ms after Pause, which is too near to cancel.
    left, _ = record("1425_nNnn_dusk_gentle_241_16")
    check("The hum 3 s after a Pause just before a step", peak(between(left, 9, 10)), lambda level: level < 0.001)


def main():
    skip_without_chromium()

    left, right = record(LINGERING)
    check("The steady generator, on the left", melody(left), "DAFC")
    check("The drifting one, a step ahead on the right", melody(right), "AFCD")
    check("The hum", strength(between(left, 2, 3), 73.42), lambda level: level > 0.02)
    check("What's left 3 s after Pause", peak(between(left, 9, 10)), lambda level: level < 0.001)
    fading = peak(step(left, 13)) / peak(step(left, 9))
    check("A step that Pause canceled, against one that played", fading, lambda ratio: ratio < 0.3)

    # The high tune is A A C C, so on this step the bell joins the A, and leaves the D alone.
    rung, _ = record("1425_nHnn_dusk_gentle_120_16")
    lift = {name: strength(step(rung, 4), HERTZ[name]) / strength(step(left, 4), HERTZ[name]) for name in "AD"}
    check("The bell's lift", lift, lambda by: by["A"] > 1.4 and 0.9 < by["D"] < 1.1)

    check_canceling((left, right))
    check_ending()
    check_muting((left, right))

    # The loudest that a piece can be is all three instruments on one note, over and over.
    for piece in ["4444_nDnn_dusk_gentle_480_16", "1111_nDnn_dusk_gentle_120_16"]:
        check(f"The peak of {piece}", max(map(peak, record(piece))), lambda level: 0.3 < level < 1)


main()
