// How the page puts things into words.
import ./groups { Group }
import ./muting { Muted }
import ./pattern { Lead, Pattern, Pitch }
import ./phase { Phase }
import ./piece { Piece }
import ./scales { Scale }

pub fn alignment(lead: Lead) -> Text {
  if lead == 0 { "Unison" } else { "{lead} ahead" }
}

pub fn spell(notes: [Pitch?], scale: Scale) -> Text {
  notes.map(note => if note is some(pitch) { scale.note_name(pitch) } else { "rest" }).join(" ")
}

pub fn group_caption(pattern: Pattern, group: Group) -> Text {
  match group.leads {
    [_] => "One of a kind"
    [first, second] if groups.echo_delay(pattern, first, second) is some(delay) and delay > 0 => {
      "The same combined pattern. At {alignment(second)} it starts {delay.with_noun("step", "steps")} later."
    }
    else => "The same combined pattern at {group.leads.size} alignments"
  }
}

pub fn headline(piece: Piece, phase: Phase) -> Text {
  if not phase.is_locked() {
    return "Slipping toward {alignment(phase.lock_lead()).lower_ascii()}"
  }

  if piece.is_closing(phase) { return "Closing lock in unison" }
  if phase.lead == 0 { return "Locked in unison" }
  "Locked {phase.lead.with_noun("step", "steps")} apart"
}

pub fn progress(piece: Piece, phase: Phase, is_held: Bool) -> Text {
  :locked(loops_done) =
    phase.stage else return "Running {((phase.speed() - 1.0) * 100.0).to_fixed(1)}% fast"

  // A lock that was held past its time ends with the loop that it's on.
  loops = piece.loops_at(phase.lead)
  if is_held { "Held until you let go" } else { "Loop {min(loops_done + 1, loops)} of {loops}" }
}

pub fn bell_line(piece: Piece, lead: Lead, muted: Muted) -> Text {
  if piece.pattern.all(note => note is none) {
    return "Place a few notes, and their tunes will show here."
  }

  if piece.stops[lead].tune is none { return "Pick a tune, and a soft bell will bring it forward." }
  whole = piece.featured(lead).filter(note => note is not none)
  if whole.is_empty() { return "That tune has no notes now, so the bell rests." }
  notes = muting.bell_tune(piece, lead, muted).filter(note => note is not none)
  if notes.is_empty() { return "That tune's notes are all muted, so the bell rests." }
  spelled = spell(notes, piece.settings.scale)
  if notes == whole {
    "The bell plays {spelled}."
  } else {
    "The bell plays {spelled}, and leaves out the muted notes."
  }
}

pub fn plan_at(piece: Piece, lead: Lead) -> Text {
  if piece.stops[lead].is_skipped { return "{alignment(lead)}: skipped" }
  stay = "{alignment(lead)}: {piece.loops_at(lead)} loops"
  if piece.stops[lead].tune is some(tune) { "{stay}, with the {tune.name} tune" } else { stay }
}

pub fn total_time(piece: Piece) -> Text {
  tempo = piece.settings.tempo
  seconds = (piece.total_steps() * 60 + tempo / 2) / tempo
  "{seconds / 60}:{(seconds % 60).zero_pad(2)}"
}
