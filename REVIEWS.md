# Reviews

## 2027-01-08, at fb25fad

Four bugs, none of which loses work. All were seen in the built page, in headless Chromium.

### What was tried

- 203 pieces, with repeating patterns and the longest piece among them, against a separate model. The groups, every tune, the time above the cards and every MIDI note's pitch, start and length agreed.
- Pieces played to their end on the real audio clock, with up to 46 Mute presses each. No note moved. A few presses counted a step later than the model said, and those that were timed came within 16 ms of the 50 ms line. The hums followed Mute, Pause and Restart.
- 2,500 random presses. There was no panic, and the bell never rang alone.
- Damaged links, a link with Undo and Redo, two tabs, full storage, a killed browser, a 4 s stall, a hidden tab, the keys, and widths from 320 to 1280 px.
- Not tried: listening, real headphone lag, a real phone, another browser, or a music program.

### Bugs, worst first

**1. With both generators muted, a tab in the background loses its place.**
- Input: open `#end_1425_nnnn_dusk_gentle_120_3`, which takes 1:56. Mute both, press Play, switch to another tab, and come back after three minutes.
- Right: it has ended, and the button reads Play, as it does with just Drifting muted. The ticket says that locks, slips and the ending "go on as they would have", and README.md that a muted machine "comes back just where it would have been".
- Seen: it's still playing, at "Slipping toward 3 ahead". After its first minute in the background, it plays only about three steps a minute. In 462 s of `#1425_nnnn_dusk_brisk_120_3` it got through 145 steps, against 927 with one muted. The volume at 0 does the same.

**2. While paused, a change of length is forgotten at the next one, and the page jumps back.**
- Input: in Night shift, press the round button at 11 ahead, and Pause. Press Remove a step, and the page says "Locked in unison". Press Add a step, and Play.
- Right: it stays in unison, as it does if the same presses are made in mid-play. README.md says that a change of length starts the alignment again, and that the unison it falls back to is the opening.
- Seen: Add a step takes it to "Locked 11 steps apart", and Play plays that.
- Likewise, pause `#1425_nnnn_dusk_brisk_120_3` at 9 s, in mid-slip. Add a step goes back to the lock just left, as it should. Remove a step then returns to "Slipping toward 1 ahead".

**3. On a phone that's 320 px wide, the volume can't be changed.**
- Input: open the page at that width with touch input, and tap or drag the volume slider.
- Right: the volume changes, as it does at 360 px. The page is meant to fit phones, and the rest of that bar does.
- Seen: the slider is 0 px wide, and the volume stays at 80. At 344 px, touches gave only 0, 50 and 100.

**4. Undo and then Redo saves someone else's piece over yours.**
- Input: place a note, so that you have a saved piece. Open `#8888_nnnn_rain_brisk_200_3`. Press Undo to compare it with yours, and Redo to hear theirs again.
- Right: theirs is shown, and yours is still the saved one, as before the Undo. README.md says "Opening someone's link doesn't replace your saved piece until you change theirs."
- Seen: theirs is now the saved piece, and the link has gone from the address. Undo still brings yours back, so it isn't lost.

### For the owner to decide

The first two are gaps that README.md names.

- **Should two tabs be able to lose a change without a word?** Of six tries each, one of two notes was lost in all six when they were placed at the same moment, in one at 5 ms apart, and in none at 20 ms. One person is unlikely to manage that.
- **Is it all right that a crash loses the latest changes?** A note was lost when the browser was killed 1 s after it was placed, and kept at 8 s.
- **Should Shift+R restart too?** On the closed Scale list it picks Rain, which changes and saves the piece. Plain R and R with Caps Lock leave the piece alone.
- **Should each choice by keyboard be its own step to undo?** Arrowing from Dusk to Daylight, and 3 s later to Rain, is one step, so Undo can't reach Daylight.
