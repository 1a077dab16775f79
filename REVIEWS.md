# Reviews

The owner has settled both reviews below. Five of their bugs have been fixed. The other two, and all seven questions, stay as they were, and README.md gives each as a rule or a known limit.

## 2027-01-08, at fb25fad

Four bugs, none of which loses work. All were seen in the built page, in headless Chromium.

### What was tried

- 203 pieces, with repeating patterns and the longest piece among them, against a separate model. The groups, every tune, the time above the cards and every MIDI note's pitch, start and length agreed.
- Pieces played to their end on the real audio clock, with up to 46 Mute presses each. No note moved. A few presses counted a step later than the model said, and those that were timed came within 16 ms of the 50 ms line. The hums followed Mute, Pause and Restart.
- 2,500 random presses. There was no panic, and the bell never rang alone.
- Damaged links, a link with Undo and Redo, two tabs, full storage, a killed browser, a 4 s stall, a hidden tab, the keys, and widths from 320 to 1280 px.
- Not tried: listening, real headphone lag, a real phone, another browser, or a music program.

### Bugs, worst first

**1. With both generators muted, a tab in the background loses its place.**
- Input: open `#end_1425_nnnn_dusk_gentle_120_3`, which takes 1:56. Mute both, press Play, switch to another tab, and come back after three minutes.
- Right: it has ended, and the button reads Play, as it does with just Drifting muted. The ticket says that locks, slips and the ending "go on as they would have", and README.md that a muted machine "comes back just where it would have been".
- Seen: it's still playing, at "Slipping toward 3 ahead". After its first minute in the background, it plays only about three steps a minute. In 462 s of `#1425_nnnn_dusk_brisk_120_3` it got through 145 steps, against 927 with one muted. The volume at 0 does the same.

**2. While paused, a change of length is forgotten at the next one, and the page jumps back.**
- Input: in Night shift, press the round button at 11 ahead, and Pause. Press Remove a step, and the page says "Locked in unison". Press Add a step, and Play.
- Right: it stays in unison, as it does if the same presses are made in mid-play. README.md says that a change of length starts the alignment again, and that the unison it falls back to is the opening.
- Seen: Add a step takes it to "Locked 11 steps apart", and Play plays that.
- Likewise, pause `#1425_nnnn_dusk_brisk_120_3` at 9 s, in mid-slip. Add a step goes back to the lock just left, as it should. Remove a step then returns to "Slipping toward 1 ahead".

**3. On a phone that's 320 px wide, the volume can't be changed.**
- Input: open the page at that width with touch input, and tap or drag the volume slider.
- Right: the volume changes, as it does at 360 px. The page is meant to fit phones, and the rest of that bar does.
- Seen: the slider is 0 px wide, and the volume stays at 80. At 344 px, touches gave only 0, 50 and 100.

**4. Undo and then Redo saves someone else's piece over yours.**
- Input: place a note, so that you have a saved piece. Open `#8888_nnnn_rain_brisk_200_3`. Press Undo to compare it with yours, and Redo to hear theirs again.
- Right: theirs is shown, and yours is still the saved one, as before the Undo. README.md says "Opening someone's link doesn't replace your saved piece until you change theirs."
- Seen: theirs is now the saved piece, and the link has gone from the address. Undo still brings yours back, so it isn't lost.

### For the owner to decide

The first two are gaps that README.md names.

- **Should two tabs be able to lose a change without a word?** Of six tries each, one of two notes was lost in all six when they were placed at the same moment, in one at 5 ms apart, and in none at 20 ms. One person is unlikely to manage that.
- **Is it all right that a crash loses the latest changes?** A note was lost when the browser was killed 1 s after it was placed, and kept at 8 s.
- **Should Shift+R restart too?** On the closed Scale list it picks Rain, which changes and saves the piece. Plain R and R with Caps Lock leave the piece alone.
- **Should each choice by keyboard be its own step to undo?** Arrowing from Dusk to Daylight, and 3 s later to Rain, is one step, so Undo can't reach Daylight.

## 2027-01-08, second review, at 9a40d5a

Three more bugs, none of which loses work for good. All were seen in the built page, in headless Chromium, with touch and high contrast emulated. The code hasn't changed since the review above, so its bugs and questions stand.

### What was tried

- Clicks and taps that take as long as a person's, swipes, and a tap on each of the dial's 16 numbers on a phone.
- Leaving the page and coming back, with and without the back/forward cache, while playing and after another tab's edit. Back and Forward among links, blocked storage, and Copy link over plain http. No work was lost, and blocked storage gave a warning.
- The captions and the drifting machine's drawn notes for 150 patterns, against a separate model. All agreed.
- The real synth at full volume, on 144 pieces with all three instruments on one note. None clipped, and the highest peak was 0.75.
- The longest piece at top tempo, with the processor slowed six times, during edits, mutes, a drag and Save MIDI. No note was booked late. Five minutes of play and a long drag of Tempo left no pile of audio nodes.
- High contrast, large text, a phone on its side, a Russian keyboard, and whether controls move during play at 15 widths. They move only at 320 px, by 16 px.
- Not tried: listening, a real phone, another browser, a screen reader, or a music program.

### Bugs, worst first

**1. On a phone, scrolling past the sliders can change the piece and save it.**
- Input: at 390 px with touch, place a note, so that you have a saved piece. Open `#1425_nnnn_dusk_brisk_120_3`. Swipe straight up to reach the cards, starting on the right part of the Tempo slider.
- Right: the page scrolls and nothing changes, as with a swipe from the grid, a list, a tick or a tune. README.md says "Opening someone's link doesn't replace your saved piece until you change theirs."
- Seen: the page scrolls, and the tempo goes from 120 to 430. Their piece, at that tempo, is now the saved one, and the link has gone from the address. Two Undos bring yours back.
- In Night shift, the same swipe on Linger for takes it from 4 loops to 14. Both sliders are nearly as wide as the screen, and lie between the grid and the cards. A bare slider in Chromium moves in the same way.

**2. A press that begins on "Hold this lock" can still lose the lock.**
- Input: play Night shift. 4.74 s after the first note is heard, press the mouse or a finger on "Hold this lock", and lift it 0.1 s later, as in an ordinary click.
- Right: unison is held, as it is by H at that moment. README.md says that Hold "keeps the lock that its label names, whenever you press it". This takes a press to be when the button goes down, which is when the listener has read the label.
- Seen: the machines slip, and are held at "Locked 1 step apart".
- The choices beside the grid do the same, though README.md says that they go "to the alignment that's named above it at the press". High, pressed at that moment under "Hidden at unison", replaces 1 ahead's Low tune. Linger, pressed then, is unticked at 1 ahead. Both changes are saved.

**3. In a light high-contrast theme, the generators' patterns and names can't be seen.**
- Input: open the page with `forced-colors: active` and a light color scheme.
- Right: each rotor shows its pegs, and each plate its name, as they do in a dark high-contrast theme.
- Seen: the pegs are black on a near-black rotor (#000000 on #0a0f12), and "Steady" and "Drifting" are black on dark gray. The chosen tune is pale pink on paler pink. The grid and the controls still work.

### For the owner to decide

- **Should a slider that's dragged away and back count as a change?** Place two notes, Undo, and drag Tempo away from 300 and back before letting go. The piece is as it was, but Redo has forgotten the second note, and the next Undo does nothing.
- **Should a paused page go idle?** It used 0.1% of a core before the first Play, and about 10% for the minute that was measured after Pause, with its audio still running.
- **Should P, H and R work on a keyboard that isn't Latin?** With a Russian layout, the P and R keys did nothing, though Ctrl+Z worked.
