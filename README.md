# Two Generators Drifting

This web page is for hearing the tunes that hide in a pattern when it's played against itself. You write one short pattern, and two humming generators play it together. One of them runs slightly fast until it's a step ahead, locks in, and later slips ahead again. At each lock your ear picks out tunes that neither generator is playing, and a soft bell brings forward the one that you choose. All the sound is synthesized in the page.

## Its words

- A **pattern** has 4 to 16 **steps**, and each step is a note or a rest. Once through the pattern is a **loop**.
- The two **generators**, which the page also calls machines, both play the pattern. **Steady** keeps the beat, and **Drifting** gains on it.
- An **alignment** is a whole number of steps that Drifting is ahead by, such as "3 ahead". At **unison** it isn't ahead at all.
- A **lock** is a stay at one alignment, with both generators on the beat. To **linger** is to stay for longer than the usual two loops.
- A **slip** takes Drifting from one lock to the next. Once the slips have gained a whole loop, the generators are in unison again, and that's a **lap**.
- Each alignment has three hidden **tunes**. They're made of its high notes, its low notes, and the doubled notes that both generators play at once. The **bell** plays along with the one that you choose.
- A **piece** is a pattern with all your choices for it. It begins with a lock in unison, which is the **opening**. If it ends, it does so with another, which is the **closing lock**.

## Try it

The page is written in Stet, whose pages are experimental, and it has only been tried in Chromium. Run this in the project's folder, and open http://127.0.0.1:8080.

    stet run --watch

A first visit shows a piece called Night shift, which you can hear by pressing **Play**. To make one of your own, start from that first visit and follow these steps.

1. **Write a pattern.** Choose **Empty grid** from **New piece**, and press the minus button above the grid until it says "4 steps". Press the squares for D4, A4, F4 and C5, on steps 1 to 4.
2. **Hear a hidden tune.** Press **Hold this lock**, so that the generators will stay where you put them. Below the grid, each alignment has a card. On the one for "1 ahead", press **High**, and then the round button. The page says "Locked 1 step apart" and "The bell plays A4 A4 C5 C5." The generators take turns to play that tune:

   | Step | 1 | 2 | 3 | 4 |
   |-|-|-|-|-|
   | Steady | D4 | **A4** | F4 | **C5** |
   | Drifting | **A4** | F4 | **C5** | D4 |

3. **Hear a slip.** Press **Hold this lock** again to let go, and Drifting slips toward 2 ahead.
4. **Keep the piece.** The browser has already saved it, but it only saves one. Press **Copy link** for an address that holds all of it, and ends `#1425_nhnn_dusk_gentle_300_4`. **Save MIDI** downloads it for a music program.

## How far you can trust it

Stet's compiler has proved that, in the notes that the page works out, no drift builds up, the bell only doubles a note that's sounding, and alignments are grouped correctly. It has also proved that Undo and Redo lose no piece from their list. The controls, the timing in seconds, the sound, the drawings, saving, links and the MIDI file's bytes are only tested. [What's proved and what's tested](#whats-proved-and-whats-tested) has the details, and this runs every check:

    stet prove --thorough && stet test --thorough --scripts

## The rules

### Playing

- You can change the piece while it plays. A change, or a press on Mute, is heard from Steady's next step that's at least 50 ms away.
- Play begins with the step that was in the ear at Pause, even if a few notes are then heard twice. That's four steps at top tempo, on headphones that lag by 0.3 s.
- An alignment's round button, or its number on the dial, jumps straight there. Restart, or a jump to unison, goes to the opening.
- A change of the pattern's length starts the alignment again. In mid-slip it goes back to the lock just left, and if the alignment has gone it goes to the opening.
- **New piece** has an empty grid, a surprise and four presets. An empty grid or a surprise keeps your settings, and that includes the Ending. The presets go round.
- A tab in the background keeps its place, even if the browser lets it sleep or freezes it. The steps that it slept through are passed over, and never played late. After a stall in a tab that's in front, the music goes on from where it stopped. Neither rule depends on Mute or the volume.

### Tunes and groups

- Every alignment has a card, where **High**, **Low** or **Doubled** gives that tune to the bell. The bell rests during a slip.
- A note is high if it's at least halfway from the pattern's lowest note to its highest, counted in rows of the grid. The high tune is each step's top note where that's high, and the low tune is its bottom note where that's low.
- The bell only doubles notes that are sounding, which means that they're struck together. It may ring for longer, since it takes 5.6 steps to fall silent and a generator's note takes 3.5.
- Alignments that make the same combined pattern are grouped together. The brief doesn't define "the same". Here it means the same notes in the same order, whichever generator plays them, and wherever the loop starts. So 3 ahead is grouped with 9 ahead, out of 12. A note that both play isn't the same as that note from just one.

### Linger and Skip

- A lock lasts for two loops, unless **Linger** is ticked. Then it follows **Linger for**, or has its own number of loops, from 3 to 16, chosen from the list beside the tick. The list's first choice goes back to following. Unticking Linger remembers the number.
- Any alignment but unison can be ticked to **Skip**, which strikes it out on its card and on the dial. An added step's alignment isn't skipped.
- A slip heads for the next alignment that isn't skipped. However far that is, it takes the steps that **Drift** gives it, rounded up to whole loops.
- Skip only counts as a slip begins. One that's under way keeps its goal, and a lock at a skipped alignment plays as usual.
- A lock that has outstayed its number of loops slips at the end of the loop that it's on. A jump, a late Hold or a change of length can cut a lock or a slip short.

### Hold

- **Hold** keeps the lock that its label names, whenever you press it. Once the label reads **Hold next lock**, the slip that's shown goes on to the next lock.
- If the slip out of that lock can still be called off as you let go of the button, no note moves.
- Otherwise it's a late Hold, and both generators start the lock again from the top of the pattern, even if the piece has ended during the press. That lock has had its loops, so once Hold is off it slips at the end of the loop that it's on, unless you've since asked to linger there for longer.

### Ending

- **Ending** is **Go round** or **End at unison**. With the second, a unison that a slip led to is the closing lock. It has unison's loops and tune, and ends where it would have slipped. The last notes then ring out, and the page waits at the opening.
- A pause, a late Hold or a change of length in the closing lock leaves it the closing lock.
- Until its last step has been heard, Hold, Go round or more loops keep the generators going. If they had already stopped, there's a short gap.
- End at unison can be chosen for as long as that lock is in the ear. If the slip out of it has begun by then, the generators stop at once.

### Mute

- **Mute** silences one generator's notes, apart from those that have begun, and fades out its hum. The generator keeps its place, and comes back just where it would have been. A note that's placed while the page is paused still sounds.
- The bell leaves out a note of its tune that only a muted generator has, and rests if both are muted. A doubled note rings while either is heard. The grid's trace, and the line that says what the bell plays, leave out the same notes. The cards and the three tunes' buttons go on showing the whole piece.
- Like the volume, Mute isn't part of the piece. It isn't saved, shared with other tabs, linked, undone or written to MIDI, and it lasts until it's pressed again or the page is reloaded.

### Saving and links

- The browser saves one piece, and a change in one tab shows in the others. **Copy link** puts a whole piece in an address, which is the way to keep another.
- A link's piece isn't saved until you change it, whether you've just opened it or Undo or Redo has brought it back. It's shown with its link in the address, and a reload keeps this tab's place. The last of your own pieces that was shown stays saved, and other tabs go on showing that one.
- Once you've changed a link's piece it's yours, even if you undo that change. **New piece** replaces it without making it yours.

### Undo

- **Undo** goes back through 1,000 changes, from any tab and on a later visit. So it brings back a piece that a link or New piece has replaced.
- A change forgets whatever had been undone, but never the saved piece.
- A drag of a slider is one change. That's so even if it's dragged away and back, which clears Redo and leaves an Undo that changes nothing.
- Choices that are made one after another by keyboard, on Scale, Drift, Tempo or Linger for, are one change for that control, however far apart they come.

### MIDI

- **Save MIDI** downloads the time that's shown above the cards. That's one lap from the opening, or through to the end. The file depends on the piece alone, and has exactly the notes that the page plays when it's left alone and unmuted.
- Its tracks are Steady, Drifting and Bell, on channels 1 to 3, after one for the tempo. A step is a sixteenth note, a loop is a bar, and D4 is note 62.
- A note lasts until its instrument's next step, even if that's a rest. The generators' velocity is 100, and the bell's swells from 30 to 100.

### Keys, presses and phones

- **P** plays or pauses, **H** holds or lets go, and **R** restarts. They never change your piece. They work while a list, such as Scale or Drift, is closed and has the focus, and the arrow keys still choose from it. While a list is open the keys are the browser's, and a letter picks an option. Shift+R isn't Restart, so on the closed Scale list it picks Rain.
- A press on Hold, on Play or Pause, or on a tune, Linger or Skip beside the grid means what the page said as the mouse button, finger or Space went down, however long it stays down. It takes effect when you let go, and does nothing if you slide off or scroll. Enter acts once, as it goes down.
- A pressed choice goes on showing its alignment, and does nothing if that alignment has been removed. The list of loops beside the grid closes when the page moves on.
- A swipe that scrolls the page changes nothing, even if it begins on a slider. A finger sets a slider when it lifts, or as it goes, once it has gone 20 px along it.
- From 320 px up, the volume slider is at least 60 px wide, and the controls in its bar keep still while the page plays. Below 360 px, Restart shows just its icon.

## Known limits

- If two tabs save within a few milliseconds, one change may be lost without a word.
- A browser that crashes or is killed can lose its last minute of saves.
- Pieces that were on Undo's list before the page marked links all count as your own, so Undo or Redo saves one even if it came from a link.
- While the page is paused, a second change of length forgets the first, and can put the generators back where they were before it.
- Once it has played, a paused page keeps its audio running, which takes about 10% of a core.
- A tab in the background keeps its place by the audio clock. If the device stops that, as for a call, the piece waits too.
- P, H and R do nothing on a keyboard layout that isn't Latin.
- In a light high-contrast theme, the generators' pegs and names can't be seen, and the chosen tune is faint.

## What's proved and what's tested

The page works out each step's notes, and *books* them with the speakers a little ahead of time. After a change, it takes back the steps that haven't begun, and books them again. The proofs cover what's worked out, unless a call panics or never ends. That the controls ask for it, and that the speakers and the screen follow it, is only tested.

**Timing** (phase, score, schedule)
- Proved: at a lock, both generators strike exactly on the beat, a whole number of steps apart. A slip gains exactly the steps to its goal, at one even pace.
- Proved: through any run of locks and slips, neither generator skips or repeats a note. No step is lost or repeated when steps are taken back, except that a change of length in mid-play restarts the alignment. Such a change while paused isn't proved.
- Proved: a step lasts as long as the tempo says, and starts as the one before it ends, unless it's overdue. Each unmuted note is made once, and notes that are struck together get the same time.
- Proved: passing over a hidden tab's missed steps reaches the very step and time that playing them would have. It goes up to the present or the end, and passes none that's 50 ms or more away.
- Only tested: a note's frequency and its time in seconds within its step, the step that a change is heard from, restarting after a jump, and keeping the place after a stall, a pause or an Undo. So are noticing a hidden tab, passing its steps by the right piece, and counting frozen time.

**Linger, Skip, Hold and Ending** (phase, piece, schedule)
- Proved: left to run, locks and slips have the lengths and goals that the rules give, and a slip keeps its own whatever is done to Linger, Hold, Drift or Skip. Unison can't be skipped, and held steps never get past one lock.
- Proved: the steps stop just where a slip would leave the closing lock, and never in mid-loop, at the opening, on Hold or with Go round. A late Hold or a change of length keeps the closing lock.
- Proved: Hold calls for a restart exactly when the booked steps have left its lock, or it's told that the piece has ended. The restart is at the top of that lock, with its loops counted.
- Only tested: that Hold asks for the lock that its label named and makes that restart, that the page stops at the end or for an ending that's chosen late, and that a pause keeps the closing lock.

**Tunes, groups and Mute** (tunes, groups, score, muting, schedule)
- Proved: each tune has exactly the notes that the rules give it, and a pattern with two pitches always has a high and a low tune.
- Proved: every alignment is listed once, and two share a group exactly when their combined patterns are the same.
- Proved: the bell only strikes a pitch that an unmuted generator strikes at the same instant. At a lock it plays each such note of the chosen tune once, and in a slip it rests. No generator's note is turned down.
- Proved: in any one step, a muted generator has no notes, and an unmuted one has all of its own, unmoved. With neither muted, nothing is left out. Muting one leaves the other's mute alone.
- Checked by the compiler: only the player and the preview of a placed note send notes to the speakers. The preview is proved never to use the bell.
- Only tested: that the player sends just the notes that were worked out, and that the drawings and captions agree with them. So are the bell's loudness, the hums, that steps stay on time under a mute or at any volume, and that a mute stays out of the piece.

**MIDI** (performance, midi)
- Proved: the file's list of steps is the one that the page would play if left alone, and the time above the cards counts the same steps.
- Proved: in any one step, each note becomes one MIDI note, for the same instrument and note of the scale. Notes that are struck together start together, and rounding moves a start by less than 2 ms.
- Only tested: putting the file together, with its tempo, tracks and bars, and the notes' numbers, lengths and velocities. So is showing the time to the nearest second.

**Editing and Undo** (piece, history)
- Proved: placing a note, making a choice for an alignment, or adding or removing a step leaves the rest of the piece alone.
- Proved: Undo and Redo each move by one piece along their list, and lose none. Nor does opening a link. A change forgets only what had been undone or is over 1,000 back, and keeps the saved piece unless that's 1,000 back.
- Proved: the list never says to save a piece that's marked as a link's, and only an edit takes a mark off. It says to save each of your own as Undo or Redo reaches it. It splits into the parts that are stored, and comes back the same.
- Only tested: that a piece reads back as it was written. Every change is saved as a line of text and read back, so those three proofs rest on this, as links do.
- Only tested: that the page marks each link, tells an edit from a new piece, lists a piece before replacing it, saves what the list says, and keeps the address right.

### The main tests

- meddling.tests presses the controls in mid-play, in drawn orders and with a drawn lag of up to 2 s. It compares every note and hum with the plain player, a simple model that books nothing ahead. Stalls are left to schedule.tests and player.tests.
- undo.tests edits, undoes, reloads and opens links in two tabs, and checks what's saved after every move. test/longest_undo.py undoes 1,000 changes in the built page.
- background.tests compares a sleeping tab with the plain player, and test/frozen.py freezes a real one. Real background tabs take over three minutes, so try them by hand with `stet build && slow/background.py site/tmp/site`.
- midi.tests reads files back and compares them with the plain player. No music program has yet opened one.
- pressing.tests, swiping.tests, keys.tests and transport.tests try slow presses, swipes, the keys and 33 widths. Their touch is Chromium's emulation, and no real phone has been tried.
- test/sound.py records the real synth, and measures its pitches, its silences, its peaks, and what's heard after a change in mid-play. Nobody has yet judged it by ear.

## The code

The page is in site/src.

| Part | Files |
|-|-|
| Rules, with no vars or views | pattern, tunes, groups, phase, scales, piece, score, muting, schedule, performance, midi, notation, history, presets, invention, and the lemmas in proofs/ |
| State | studio (the piece that a tab shows, with its saving, its address and Undo), player (playing it), hidden_tab, sharing, keys |
| Sound | speakers (a port, which tests fake), browser_speakers, synth |
| Reading a press or a swipe | pressable, long_touch, slider |
| Views and their helpers | app, and the rest |
| Tests | The .tests files, each named for a module or a subject |
| What the tests share | helpers/, which has the fake speakers, the models (plain_player, plain_history and midi_reader), and ways to open, edit and read the page |

The scripts in test/ and slow/ drive the built page through test/driving/chromium.py. The spec functions and the models repeat the rules on purpose, so never merge one with the code that it checks.

The page uses Stet's look, icons, dialog, menus, toasts, tooltips, shortcuts and list_keys. It leaves extra/undo, whose steps can't be saved, extra/data_table, since the alignments are pictures with nothing to sort or filter, and tabs, since an alignment's three tunes are meant to be seen together and none need be chosen. It leaves widgets/range_slider, which has two thumbs, and extra/gestures, which takes scrolling away from the browser. Its lists are plain selects, since their options need no markup.
