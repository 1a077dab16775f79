# Two Generators Drifting

Two humming machines play the same short pattern. One runs slightly fast until it has gained a step, locks in, and later slips again. At each alignment the page picks out the high, low and doubled notes that the ear may hear as new tunes, and a soft bell brings forward the one that you choose. A piece can skip alignments, come to an end, and be saved as MIDI. Either machine can be muted, to hear the other alone. All the sound is synthesized in the page.

It's written in Stet, whose pages are experimental. It has only been tried in Chromium.

    stet run --watch    # serves it at http://127.0.0.1:8080
    stet prove --thorough && stet test --thorough --scripts

## Using it

- Press **Play**, and write on the grid, even while it plays. A pattern has 4 to 16 steps. **New piece** has an empty grid, a surprise and four presets.
- A swipe that scrolls the page changes nothing, even if it begins on a slider. A finger sets a slider when it lifts, or as it goes, once it has gone 20 px along it.
- From 320 px up, the volume slider is at least 60 px wide, and the controls in its bar keep still while it plays. Below 360 px, Restart shows just its icon.
- A change of length starts the alignment again. In mid-slip, it goes back to the lock just left.
- Play begins with the step that was in the ear at Pause, even if a few notes are then heard twice. That's four steps at top tempo, on headphones that lag by 0.3 s.
- Every alignment is listed below. Tick **Linger** to stay there for longer than two loops, and press **High**, **Low** or **Doubled** to give that tune to the bell.
- A press on Hold, on Play or Pause, or on a tune, Linger or Skip beside the grid means what the page said as the mouse button, finger or Space went down, however long it stays down. A pressed choice goes on showing that alignment. It takes effect when you let go, and does nothing if you slide off or scroll, or if that alignment has been removed. Enter acts once, as it goes down. The list of loops beside the grid closes when the page moves on.
- A lingered alignment can have its own number of loops, from 3 to 16, chosen from the list beside its tick. Until then it follows **Linger for**, and the list's first choice puts it back. Unticking Linger gives two loops, and remembers the number.
- Tick **Skip** at any alignment but unison, and slips pass over it. A slip heads for the next alignment that isn't skipped, and gains all those steps in the usual time. Skip only counts as a slip begins: one that's under way keeps its goal, and a lock at a skipped alignment plays as usual. An added step's alignment isn't skipped. A skipped one is struck out on its card and on the dial.
- **Ending** is **Go round** or **End at unison**. With the second, a unison that a slip led to is the closing lock. It has unison's loops and tune, and ends where it would have slipped. The last notes then ring out, and the page waits at the opening. An empty grid or a surprise keeps the Ending, as it does the other settings, and the presets go round.
- Restart, or a jump to unison, is the opening. So is the unison that a change of length falls back to when its alignment has gone. A pause, a late Hold or a change of length in the closing lock leaves it the closing lock.
- Until the closing lock's last step has been heard, Hold, Go round or more loops keep the machines going. If they had already stopped, there's a short gap. End at unison counts for as long as that lock is in the ear. If the slip out of it has begun by then, the machines stop at once.
- **Save MIDI** downloads the time that's shown above the cards, from the opening: one lap, or through to the end. Its tracks are Steady, Drifting and Bell, on channels 1 to 3, after one for the tempo. A step is a sixteenth note, a loop is a bar, and D4 is note 62. A note lasts until its instrument's next step, even if that's a rest. The generators' velocity is 100, and the bell's swells from 30 to 100. The file depends on the piece alone.
- To go straight to an alignment, press its round button, or its number on the dial.
- **Hold** keeps the lock that its label names, whenever you press it. If the slip out of that lock can still be called off as you let go, no note moves. If it's too late, both machines start the lock again from the top of the pattern, even if the piece has ended during the press. It has had its loops, so once Hold is off it slips at the end of the loop that it's on, unless you've since asked to linger there for longer. Once the label reads **Hold next lock**, the slip that's shown goes on to the next lock.
- **Mute**, by each generator, silences its notes and fades out its hum, from the steady generator's next step that's at least 50 ms away. It keeps its place, and comes back just where it would have been. A note that's placed while the page is paused still sounds.
- Mute is like the volume, and isn't part of the piece. It isn't saved, shared, linked, undone or written to MIDI, and it lasts until it's pressed again or the page is reloaded.
- A tab in the background keeps its place, even if it's silent and the browser lets it sleep or freezes it. The steps that it slept through are passed over, and never played late. After a stall in a tab that's in front, the music goes on from where it stopped. Neither rule depends on Mute or the volume.
- The bell only doubles notes that are sounding. So it leaves out a note of its tune that only a muted generator has, and rests if both are muted. A doubled note still rings while either is heard. The grid's trace, and the line that says what the bell plays, leave out the same notes. The cards and the three tunes' buttons go on showing the whole piece.
- **P** plays or pauses, **H** holds or lets go, and **R** restarts from unison. They never change your piece. They work while a list, such as Scale or Drift, is closed and has the focus, and the arrow keys still choose from it. While a list is open the keys are the browser's, and a letter picks an option. Shift+R isn't Restart, so on the closed Scale list it picks Rain.
- The browser saves one piece, and a change in one tab shows in the others. **Copy link** puts a whole piece in an address, which is the way to keep another. Opening someone's link doesn't replace your saved piece until you change theirs.
- **Undo** goes back 1,000 steps, from any tab and on a later visit. So it brings back a piece that a link or **New piece** has replaced. A change forgets whatever had been undone, but never the saved piece.
- Choices that are made one after another by keyboard, on Scale, Drift, Tempo or Linger for, are one step to undo for that control, however far apart they come.
- A slider that's dragged away and back counts as a change. It clears Redo, and leaves a step to undo that changes nothing.
- Until you change a link's piece, no Undo or Redo saves it. When one brings it back, it's shown with its link in the address, and the last of your own pieces that was shown stays saved. Other tabs go on showing that one, and a reload keeps this tab's place. **New piece** replaces a link's piece without making it yours. Once you've changed it, it's yours, even if you undo that change.

## Known limits

- If two tabs save within a few milliseconds, one change may be lost without a word.
- A browser that crashes or is killed can lose its last minute of saves.
- Undo steps that were saved before the page marked links all count as your own, so Undo or Redo saves one even if it came from a link.
- While the page is paused, a second change of length forgets the first, and can put the machines back where they were before it.
- Once it has played, a paused page keeps its audio running, which takes about 10% of a core.
- A tab in the background keeps its place by the audio clock. If the device stops that, as for a call, the piece waits too.
- P, H and R do nothing on a keyboard layout that isn't Latin.
- In a light high-contrast theme, the generators' pegs and names can't be seen, and the chosen tune is faint.

## The rules that it keeps

The page works out each step's notes, and *books* them with the speakers a little ahead of time. After a change, it takes back the steps that haven't begun, and books them again. The proofs are about what's worked out. That the controls ask for it, and that the speakers and the screen follow it, is only tested.

**At each lock, the machines are a whole number of steps apart, with no accumulated drift** (phase.stet, score.stet, schedule.stet, proofs/score.stet).
- Proved: at a lock, both generators strike exactly on the beat, and the drifting one is a whole number of steps ahead. A slip gains exactly the steps to its goal, at one even pace right up to the lock.
- Proved: through any number of locks and slips of one pattern, each generator has its notes in order, and never skips or repeats one.
- Proved: no step is lost or repeated, however often steps are taken back. The exception is a change of length in mid-play, which restarts the alignment, or unison if that alignment has gone.
- Proved: passing over the steps that a hidden tab slept through leaves the machines at the very step and time that playing them would have. It goes up to the present, or to the end, and passes none that's 50 ms or more away. Those steps keep their places but aren't heard.
- Proved: a step lasts as long as the tempo says, and starts as the one before it ends, unless it's already overdue, as after a stall. Each note that isn't muted is made once, and notes that are struck together get the very same time.
- Only tested: a note's frequency, and its time in seconds within its step, since the proofs count in exact fractions of a step. So is keeping the place after a stall, a pause or an Undo, and restarting both machines after a jump or a late Hold.
- A change of length while the page is paused isn't proved.

**The listener chooses where to go, how long to stay, and whether to end** (phase.stet, piece.stet, schedule.stet).
- Proved: a lock lasts for two loops, or where Linger is ticked, for its own number or else that of Linger for. A held lock never slips, and one that has outstayed its limit slips at the end of its loop.
- Proved: a slip sets out for the next alignment that isn't skipped, and unison can't be skipped. It takes its Drift's steps, rounded up to whole loops, and keeps its goal, whatever is done to Linger, Hold, Drift or Skip on the way.
- A jump, a late Hold or a change of length can still cut a lock or a slip short.
- Proved: with End at unison, the steps stop just where a slip would leave the closing lock. They never stop in mid-loop, at the opening, on Hold or with Go round. A late Hold or a change of length in the closing lock leaves it the closing lock.
- Only tested: that the page stops once the last step has been heard and waits at the opening, that it stops for an ending that's chosen late, and that a pause keeps the closing lock.
- Proved: Hold calls for a restart exactly when it's too late, which is when the booked steps have left the lock that it's asked to keep. The restart is at the top of that lock, with its loops counted. While Hold is on, the steps never get past one lock.
- Only tested: that the button and H ask for the lock that the label named as they went down, and make that restart, even after a pause or the end.
- Only tested: that a change is heard from the steady generator's next step that's at least 50 ms away, even if that was already booked.

**A highlighted tune uses only notes that are really sounding then** (tunes.stet, score.stet, muting.stet).
- Proved: the high tune is exactly each step's top note where that's high, the low tune its bottom note where that's low, and the doubled tune the notes that both play.
- Proved: a note is high if it's at least halfway from the pattern's lowest note to its highest, counted in rows of the grid. So a pattern with two or more pitches always has both a high and a low tune.
- Proved: the bell only strikes a pitch that an unmuted generator strikes at the same instant. At a lock it plays each such note of the chosen tune once, and in a slip it rests. No generator's note is made quieter than the others.
- Checked by the compiler: only two things send notes to the speakers. One is the player, and the other is the preview of a note that's being placed, which is proved never to use the bell.
- Only tested: that the player sends just the notes that were worked out, even when it takes some back and replaces them, that the grid's trace and "The bell plays…" agree with them, and how loud the bell is.
- What counts is that they're struck together. The bell may ring longer than the note that it doubles, and takes 5.6 steps to fall silent, against 3.5.

**Muting never moves a generator's notes, and with neither muted nothing is left out** (muting.stet, schedule.stet).
- Proved: in any one step, a muted generator has no notes, and one that isn't muted has all of its own, at the times and pitches that they'd have had anyway. With neither muted, the step has every note, bell and all. Muting or unmuting one machine leaves the other's mute alone.
- Only tested: that the steps themselves stay on time under a mute or at any volume. That includes noticing that the tab was hidden, passing its steps by the piece that was playing then, and counting the time that it was frozen.
- Only tested: that a press is heard from the right step, that the hums fade and begun notes ring out, and that a mute stays out of the piece, its link, Undo, other tabs and the MIDI file.

**Alignments that produce the same combined pattern are grouped together** (groups.stet). The brief doesn't define "the same". Here it means the same notes in the same order, whichever machine plays them, and wherever the loop starts. So 3 ahead is grouped with 9 ahead, out of 12. A note that both play isn't the same as that note from just one.
- Proved: the list of groups has every alignment exactly once, and two alignments share a group exactly when their combined patterns are the same.
- Only tested: that the page draws that list, and the captions on it.

**The MIDI file holds exactly the notes that the page plays when left alone and unmuted, and lasts as long as the page says** (performance.stet, midi.stet, and their lemmas in proofs/).
- Proved: the list of steps for the file is the one that the page would play, from the opening to the end of the lap or of the piece. The time above the cards counts the same number of steps.
- Proved: in any one step, each note becomes one MIDI note, for the same instrument and the same note of the scale. Notes that are struck together start together. Rounding a note's start and the tempo moves it by less than 2 ms.
- Only tested: putting the file together from those parts, so that it has every step's notes and the right tempo. So are the notes' numbers, lengths and velocities, the tracks and the bars, and showing the time to the nearest second.

**The listener's work is kept** (piece.stet, history.stet).
- Proved: placing a note, choosing an alignment's Linger, loops, tune or Skip, or adding or removing a step, leaves the rest of the piece alone.
- Proved: Undo and Redo each move by one piece along the list of earlier and undone ones, and lose none. Nor does opening a link. A change forgets only what had been undone, and any steps before the last 1,000. It keeps the piece that was saved, unless that's 1,000 steps back.
- Proved: a piece that's marked as a link's is never the one that the list says to save. Undo and Redo say to save each of your own as they reach it, and only an edit takes a mark off. The list splits into the parts that are stored, and comes back with the same pieces and marks.
- Only tested: that a piece reads back as it was written. Every change, even one note, is saved as a line of text and read back before it's shown, so both of those rules rest on this, as links do.
- Only tested: that the page marks each link and tells an edit from a new piece, adds each piece to the list before it replaces it, saves what the list says for every tab, and puts a link in the address.
- Only tested: that a swipe changes nothing, and that a slow press changes the alignment that it began on.

### Where the proofs stop

They say nothing about a call that panics or never ends. The controls, the keys, the player's timing, the synth, the drawings, saving, links and the MIDI file's bytes are only tested.

- meddling.tests presses the page's controls in mid-play, in drawn orders, at drawn times and with a drawn lag of up to 2 s: edits, skips, own loops, settings, the ending, presets, quick and slow Holds, Mute, Pause, jumps, Undo and Redo. It compares every note's pitch and time, which machines hum, and the hum's speed, with plain_player.tests, a simple model that books nothing ahead. Its speakers are fake, but cancel by the same rule as the synth. It has no stalls, which are drawn in schedule.tests, without the player, and tried once in player.tests.
- studio.tests edits, undoes, reloads and opens links in two tabs, in drawn orders, and then undoes it all from a third. It checks what's saved after every move.
- background.tests lets a hidden tab sleep for drawn times while another changes the piece, and compares it with the plain player. test/frozen.py freezes a real one. slow/background.py leaves real ones in the background for over three minutes, so the gate doesn't run it: `stet build && slow/background.py site/tmp/site`.
- midi.tests reads files back with a reader of its own, and compares them with the plain player, for drawn pieces and for the longest. saving_midi.tests compares a download with what the page books. No music program has yet opened one.
- pressing.tests keeps the mouse, a finger or a key down on a control while the music moves on. swiping.tests swipes from each kind of control, and transport.tests measures the bar at 33 widths. Their touch is Chromium's emulation, and no real phone has been tried.
- keys.tests presses P, H and R on every control that the Tab key reaches, and checks that each does its job and leaves the piece alone.
- Other page tests read back the drawings and the booked notes, and compare them with answers that were worked out separately.
- test/sound.py records the real synth in Chromium, and measures its pitches, the bell, the silence after Pause, the ring and the silence after an ending, and that two very loud pieces don't clip. After one edit, one Hold and one jump in mid-play, the sound has to match a recording in which what they canceled was never booked, and a late Hold has to sound like a jump to its lock. Each generator is recorded alone, and the two have to add up to the sound of both. A mute or an unmute in mid-play has to match those recordings before and after it. The sound has been measured, but nobody has yet judged it by ear.

## The code

It's all in site/src.

| Part | Files |
|-|-|
| Rules, with no vars or views | pattern, tunes, groups, phase, scales, piece, score, muting, schedule, performance, midi, notation, history, presets, invention, and the lemmas in proofs/ |
| State | studio (the piece), player (playing it), sharing, keys |
| Sound | speakers (a port, which tests fake), browser_speakers, synth |
| Reading a press or a swipe | pressable, slider |
| Views and their helpers | app, and the rest |

The page uses Stet's look, icons, dialog, menus, toasts, tooltips, shortcuts and list_keys. It leaves extra/undo, whose steps can't be saved, extra/data_table, since the alignments are pictures with nothing to sort or filter, and tabs, since an alignment's three tunes are meant to be seen together and none need be chosen. It leaves widgets/range_slider, which has two thumbs, and extra/gestures, which takes scrolling away from the browser. Its lists are plain selects, since their options need no markup.
