// Presses the page's controls while it plays, and compares all that reaches the speakers with what
// the plain player would have played.
import test_tabs { BrowserTab, css, wait }
import ./helpers/editing { Change, apply }
import ./helpers/fake_speakers { FakeSpeakers }
import ./helpers/opening { start_playing }
import ./helpers/pieces { piece_of }
import ./helpers/plain_player { PlainPlayer }
import ./helpers/readings { named_lock }
import ./muting { Machine }
import ./pattern { Lead }
import ./piece { Piece }
import ./presets { Preset }
import ./score { Voice }
import ./speakers { Speakers }

with test_tabs, Speakers = FakeSpeakers {}

// In milliseconds.
type PressTime = Int where 0 <= it <= 6000

type Move =
  | play_or_pause
  | hold
  | slow_hold(down_for: PressTime)
  | restart
  | listen_at(Lead)
  | mute(Machine)
  | undo
  | redo
  | change(Change)

type Session {
  tab: BrowserTab,
  model: PlainPlayer,
  elapsed_ms: Int = 0,
  undone: List<Piece> = [],
  earlier: List<Piece> = [],
  last_knob: Text? = none,
}

// A step takes 125 ms. The first slip is from 1.05 s to 4.05 s, and the second starts at 5.55 s.
const quick_piece = "18.5_lHdl_dusk_brisk_480_3"

// This one slips from unison to unison, and its closing lock is from 4.05 s to 5.05 s.
const short_piece = "end_18.5_lH-d-l-_dusk_brisk_480_3"

fn Session.new(lag: F64, line: Str = quick_piece) -> Session {
  var model = PlainPlayer(piece_of(line), lag)
  model.play()

  // Opening a link can be undone too.
  Session { tab: start_playing(line: line), model, earlier: [Preset.night_shift.piece()] }
}

// The fake's clock may stand still until a wait ends, so this waits half a second at a time.
fn Session.listen(edit self, ms: Int) {
  for done in 0..ms by 500 { wait(Duration.from_ms(min(500, ms - done))) }
  @elapsed_ms += ms
  @model.wait_until(F64(@elapsed_ms) / 1000.0)

  // The page may only notice the end at its next timer.
  if @model.has_heard_the_end() {
    @model.finish()
    for _ in 0..2 { @listen(250) }
  }
}

fn Session.make(edit self, move: Move) {
  match move {
    :play_or_pause if @model.is_playing => {
      @tab.click("Pause")
      @model.pause()
    }
    :play_or_pause => {
      @tab.click("Play")
      @model.play()
    }
    :hold => @use_hold(none)
    :slow_hold(down_for) => @use_hold(down_for)
    :restart => {
      @tab.click("Restart")
      @model.jump(0)
    }
    :listen_at(number) => {
      lead = number % @model.piece.pattern.size
      @tab.click(css("#alignment-{lead} .listen"))
      @model.jump(lead)
      @model.play()
    }
    :mute(machine) => {
      @tab.click(css(".{machine.name} .mute"))
      @model.toggle_mute(machine)
    }
    :undo => if @earlier.pop() is some(piece) {
      @tab.click("Undo")
      @undone.push(replace(edit @model.piece, piece))
      @last_knob = none
    }
    :redo => if @undone.pop() is some(piece) {
      @tab.click("Redo")
      @earlier.push(replace(edit @model.piece, piece))
      @last_knob = none
    }
    :change(change) => @change(change)
  }

  @model.reconsider()
  if not @model.is_playing { expect Speakers.humming() == [] }
}

// Clicks Hold, or keeps Space down on it for a while.
fn Session.use_hold(edit self, down_for: PressTime?) {
  // Moving the focus draws a frame, which may change the label.
  if down_for is not none { @tab.focus(css(".hold")) }
  @model.press_hold(named_lock(@tab), @tab.texts(css(".hold")) == ["Hold this lock"])
  if down_for is some(ms) {
    @tab.key_down("space")
    @listen(ms)
    @tab.key_up("space")
  } else {
    @tab.click(css(".hold"))
  }

  if @model.is_held { @model.let_go() } else { @model.lift_hold() }
}

fn Session.change(edit self, change: Change) {
  before = copy @model.piece
  knob = apply(change, @tab, edit @model.piece)
  if change is :note(step, _) {
    @model.audition(@model.piece.pattern[step % before.pattern.size])
  }

  if change is :preset(_) { @model.jump(0) }
  if @model.piece == before { return }
  if knob is none or knob != @last_knob { @earlier.push(before) }
  @undone.clear()
  @last_knob = knob
}

// Pauses, so that nothing is booked ahead, and then compares every note since the page was opened.
fn Session.compare(edit self) {
  if @model.is_playing { @make(:play_or_pause) }
  for voice in Voice.all {
    heard = Speakers.notes.filter(note => note.voice == voice)
    due = @model.sounds.filter(sound => sound.voice == voice)
    expect heard.map(note => note.hertz.round()) == due.map(sound => sound.hertz.round())
    for i, note in heard { expect (note.start - due[i].start).abs() < 0.000001 }
  }

  expect Speakers.hum_speeds == @model.hum_speeds
  for hum in @model.hums {
    (first, last) = (hum.start + 0.000001, hum.end - 0.000001)
    if first > last { continue }
    expect Speakers.humming(time: first) == hum.voices
      and Speakers.humming(time: last) == hum.voices
  }
}

// In milliseconds.
type Gap = Int where 0 <= it <= 2500
type Lag = Int where 0 <= it <= 2000
type Moves = List<(Gap, Move)> where it.size <= 20

test "whatever is pressed in mid-play, the page plays what the plain player does" (
  moves: Moves,
  lag: Lag,
  is_short: Bool,
) {
  set_time_limit(240s)
  Speakers.lag = F64(lag) / 1000.0
  var session = Session(Speakers.lag, line: if is_short { short_piece } else { quick_piece })
  for (gap, move) in moves {
    session.listen(gap)
    session.make(move)
  }

  session.listen(4500)
  session.compare()
}

// Drawn moves seldom build on each other, so these do.
const tour: List<Move> = [
  :change(:note(2, 6)), :hold, :change(:tune(0, :high)), :undo, :hold, :change(:tempo(33)),
  :play_or_pause, :redo, :change(:note(0, 3)), :play_or_pause, :change(:drift(:gentle)), :undo,
  :listen_at(3), :change(:lengthen), :undo, :redo, :listen_at(4), :change(:shorten),
  :change(:linger(0)), :change(:linger_for(5)), :change(:own_loops(0, 3)),
  :change(:own_loops(0, none)),
  :change(:scale(:rain)), :change(:linger(0)),
  :play_or_pause, :restart, :play_or_pause, :change(:preset(:seven_pylons)), :undo, :restart,
  :change(:skip(0)), :change(:skip(1)), :undo, :redo,
  :mute(:steady), :listen_at(1), :mute(:drifting), :hold, :mute(:steady), :play_or_pause,
  :mute(:drifting), :play_or_pause, :hold,
]

test "it does so for every kind of move, whether they come at once or far apart" {
  set_time_limit(240s)
  gap = each(0, 40, 300, 900, 2100)
  var session = Session(Speakers.lag)
  for move in tour {
    session.listen(gap)
    session.make(move)
  }

  session.listen(4500)
  session.compare()
  expect Voice.all.all(voice => Speakers.notes.any(note => note.voice == voice))
}

// The presses fall all over two locks and the slip between them, and some are too late for a step.
test "muting over and over leaves every other note where it was" {
  set_time_limit(240s)
  Speakers.lag = each(0.0, 1.8)
  var session = Session(Speakers.lag)
  for press in 0..36 {
    session.listen(170)
    session.make(:mute(if press % 3 == 0 { :steady } else { :drifting }))
  }

  session.listen(1000)
  session.compare()
}

// These come on both sides of the ends of the first two locks, as they're booked and as they're
// heard. With the longest lag, the machines have left even the lock that's named as the next.
test "Hold keeps the lock that its label names, whenever it's pressed" {
  set_time_limit(240s)
  Speakers.lag = each(0.0, 0.3, 1.8)
  var session = Session(Speakers.lag)
  session.listen(each(990, 1020, 1300, 2500, 3900, 5490, 5520, 5800))
  named = named_lock(session.tab)
  session.make(:hold)
  session.listen(6500)
  expect session.tab.is_visible("Held until you let go") and named_lock(session.tab) == named

  // Letting go shows that the lock's loops were counted.
  session.make(:hold)
  session.listen(1500)
  session.compare()
}

// A press that begins at a lock or in a slip lifts in that one, in the next, or after the end.
test "Hold keeps the lock that its label named as it went down, however long it stays down" {
  set_time_limit(240s)
  line = each(quick_piece, short_piece)
  var session = Session(Speakers.lag, line: line)
  (time, down_for) =
    each((300, 400), (900, 300), (900, 6000), (1050, 5254), (2500, 2000), (2500, 4000), (4990, 900))
  session.listen(time)
  session.tab.focus(css(".hold"))
  named = named_lock(session.tab)
  session.make(:slow_hold(down_for))
  session.listen(3500)
  expect session.tab.is_visible("Held until you let go") and named_lock(session.tab) == named
  session.make(:slow_hold(200))
  session.listen(1500)
  session.compare()
}

// With every alignment skipped, one lock in unison is from 4.05 s to 5.05 s, and the next begins
// at 8.05 s.
test "Hold tells one lock in unison from the next" {
  set_time_limit(240s)
  Speakers.lag = each(0.0, 1.8)
  var session = Session(Speakers.lag, line: "18.5_lH-d-l-_dusk_brisk_480_3")
  session.listen(each(1020, 3900, 5020, 5800, 6500))
  session.make(:hold)
  session.listen(5000)
  expect session.tab.is_visible("Held until you let go") and named_lock(session.tab) == 0
  session.make(:hold)
  session.listen(1500)
  session.compare()
}

// These come as the end is booked, just too late to cancel a step, and as its last steps are heard.
test "a press near the end does what the plain player does" {
  set_time_limit(240s)
  (lag, time) = each((0.0, 4700), (0.0, 5020), (0.3, 5200), (1.8, 5400), (1.8, 6300))
  Speakers.lag = lag
  moves: List<(Text, Move)> = [
    (short_piece, :hold),
    (short_piece, :mute(:steady)),
    (short_piece, :change(:ending(:go_round))),
    (short_piece, :change(:lengthen)),
    (short_piece, :change(:linger(0))),
    (short_piece.replace("end_", ""), :change(:ending(:end_at_unison))),
  ]

  (line, move) = moves[each(0..6)]
  var session = Session(lag, line: line)
  session.listen(time)
  session.make(move)
  session.listen(3500)
  expect session.tab.is_visible("Pause") == session.model.is_playing
  session.compare()
}
