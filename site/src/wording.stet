// How the page puts things into words.
import ./groups { Group }
import ./pattern { Lead, Pattern, Pitch }
import ./scales { Scale }

pub fn alignment(lead: Lead) -> Text {
  if lead == 0 { "Unison" } else { "{lead} ahead" }
}

pub fn spell(notes: [Pitch?], scale: Scale) -> Text {
  notes.map(note => if note is some(pitch) { scale.note_name(pitch) } else { "rest" }).join(" ")
}

pub fn group_caption(pattern: Pattern, group: Group) -> Text {
  match group.leads {
    [_] => "One of a kind"
    [first, second] if groups.echo_delay(pattern, first, second) is some(delay) and delay > 0 => {
      "The same combined pattern, {delay.with_noun("step", "steps")} later at {alignment(second)}"
    }
    else => "The same combined pattern at {group.leads.size} alignments"
  }
}
