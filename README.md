# Two Generators Drifting

Two humming machines play the same short pattern. One runs slightly fast until it has gained a step, locks in, and later slips again. At each alignment the page picks out the high, low and doubled notes that the ear may hear as new tunes, and a soft bell brings forward the one that you choose. All the sound is synthesized in the page.

It's written in Stet, whose pages are experimental. It has only been tried in Chromium.

    stet run --watch    # serves it at http://127.0.0.1:8080
    stet prove --thorough && stet test --thorough --scripts

## Using it

- Press **Play**, and write on the grid, even while it plays. A pattern has 4 to 16 steps. **New piece** has an empty grid, a surprise and four presets.
- Every alignment is listed below. Tick **Linger** to stay there for longer than two loops, and press **High**, **Low** or **Doubled** to give that tune to the bell.
- To go straight to an alignment, press its round button, or its number on the dial. **Hold this lock** keeps you there.
- The browser saves the piece that you last changed, in whichever tab. **Copy link** puts a whole piece in an address. Opening someone's link doesn't replace your saved piece until you change theirs.

## The rules that it keeps

**At each lock, the machines are a whole number of steps apart, with no accumulated drift.** Time is counted in whole ticks (phase.stet).
- Proved: at a lock, the drifting generator is exactly on the beat, and a whole number of steps ahead. A slip gains exactly one step. From one step to the next, the generator never skips or repeats a note, and keeps an even pace right up to the lock.
- Only tested: how long locks and slips last, and turning ticks into seconds, including after a pause or a stall. Jumping to an alignment, or changing the pattern's length, restarts both machines at a lock.

**A highlighted tune uses only notes that are really sounding then** (tunes.stet, score.stet).
- Proved: each note of a tune is one that a generator plays on that step. In the score, the bell only strikes a pitch that a generator strikes at the same instant, and at a lock it plays every note of the chosen tune. The high tune is exactly each step's top note where that's above the dashed line, the low tune its bottom note where that's below, and the doubled tune the notes that both play.
- Only tested: that the line is halfway up the pattern's range, that the bell rests during a slip, and that the rule still holds when booked notes are replaced after an edit in mid-play. A bell note dies away a little more slowly than the note that it doubles.

**Alignments that produce the same combined pattern are grouped together** (groups.stet). The brief doesn't define "the same". Here it means the same notes in the same order, whichever machine plays them, and wherever the loop starts. So 3 ahead is grouped with 9 ahead, out of 12.
- Proved: two alignments are given the same group exactly when that's so.
- Only tested: that the list of groups has each alignment once.

Nothing that's drawn, saved or heard is proved. Page tests read back the drawings and the booked notes, and compare them with answers that were worked out separately. test/sound.py records the real synth in Chromium, and measures its pitches, the bell, the silence after Pause, and that two very loud pieces don't clip. The sound has been measured, but nobody has yet judged it by ear.

## The code

It's all in site/src.

| Part | Files |
|-|-|
| Rules, with no vars or views | pattern, tunes, groups, phase, scales, piece, score, schedule, notation, presets, invention |
| State | studio (the piece), player (playing it), sharing, keys |
| Sound | speakers (a port, which tests fake), browser_speakers, synth |
| Views and their helpers | app, and the rest |

The page uses Stet's look, icons, dialog, menus, toasts, tooltips, shortcuts, list_keys and extra/undo. It leaves extra/data_table, since the alignments are pictures with nothing to sort or filter, and tabs, since an alignment's three tunes are meant to be seen together and none need be chosen.
