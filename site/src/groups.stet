// Which alignments make the same combined pattern. A loop has no beginning, so two count as the
// same even if one starts further round than the other.
import ./pattern { Chord, Lead, Pattern, combined }

// Whether `echo` plays each chord of `original`, `delay` steps later.
fn is_echo(original: [Chord], echo: [Chord], delay: Size) -> Bool {
  require original.size == echo.size and delay < echo.size
  claim result == echoes(original, echo, delay)

  for step, chord in original {
    if echo[(step + delay) % echo.size] != chord { return false }
  }

  true
}

spec fn echoes(original: [Chord], echo: [Chord], delay: Int) -> Bool {
  original.size == echo.size
    and 0 <= delay < echo.size
    and every step in 0..echo.size { echo[wrapped(step + delay, echo.size)] == original[step] }
}

spec fn wrapped(step: Int, size: Int) -> Int {
  if step < size { step } else { step - size }
}

spec fn sound_alike(pattern: Pattern, a: Lead, b: Lead) -> Bool {
  any delay in 0..pattern.size { echoes(combined(pattern, a), combined(pattern, b), delay) }
}

// How many steps later alignment `b` plays what `a` does, or none if it plays something else.
pub fn echo_delay(pattern: Pattern, a: Lead, b: Lead) -> Size? {
  claim (result is not none) == sound_alike(pattern, a, b)
  claim if result is some(delay) { echoes(combined(pattern, a), combined(pattern, b), delay) }

  (original, echo) = (combined(pattern, a), combined(pattern, b))
  for delay in 0..pattern.size {
    if is_echo(original, echo, delay) { return delay }
  }

  none
}

// A group is named by its first alignment.
pub fn group_of(pattern: Pattern, lead: Lead) -> Lead {
  claim result <= lead and sound_alike(pattern, result, lead)
  claim every earlier in 0..result { not sound_alike(pattern, earlier, lead) }

  for earlier in 0..lead {
    if echo_delay(pattern, earlier, lead) is not none { return earlier }
  }

  prove echoes(combined(pattern, lead), combined(pattern, lead), 0)
  lead
}

pub data Group { key first: Lead, leads: List<Lead> }

pub fn groups(pattern: Pattern) -> List<Group> {
  // Every alignment is listed, and nothing else is.
  claim every lead in 0..pattern.size {
    any group in result { group.leads.has(lead) }
  }

  claim every group in result {
    every lead in group.leads { lead < pattern.size }
  }

  // An alignment's group has all the alignments that sound like it, and no others.
  claim every group in result {
    every member in group.leads {
      every lead in 0..pattern.size { group.leads.has(lead) == sound_alike(pattern, member, lead) }
    }
  }

  // No alignment is listed twice, either in one group or in two.
  claim every group in result { rises(group.leads) }
  claim every later, group in result {
    every earlier in 0..later {
      every lead in group.leads { not result[earlier].leads.has(lead) }
    }
  }

  // Each group is named by its first alignment, and they're in that order.
  claim every group in result { group.leads.first() == group.first }
  claim every i in 1..result.size { result[i - 1].first < result[i].first }

  var found = List<Group>()
  for lead in 0..pattern.size {
    invariant every group in found { group.first < lead and is_whole(pattern, group) }

    if group_of(pattern, lead) == lead { found.push(gather(pattern, lead)) }
  }

  prove every a: Lead, b: Lead {
    (group_of(pattern, a) == group_of(pattern, b)) == sound_alike(pattern, a, b)
  } by {
    alike_alignments_share_a_group(pattern, a, b)
  }

  // A group's first alignment is in that group, so the loop missed no group.
  prove every lead in 0..pattern.size {
    group_of(pattern, group_of(pattern, lead)) == group_of(pattern, lead)
  }

  found
}

spec fn rises(leads: [Lead]) -> Bool {
  every later, lead in leads {
    every earlier in 0..later { leads[earlier] < lead }
  }
}

// Whether it has just the alignments that `group_of` gives to its first one, in order.
spec fn is_whole(pattern: Pattern, group: Group) -> Bool {
  rises(group.leads) and group.leads.first() == group.first and every lead: Lead {
    group.leads.has(lead) == (lead < pattern.size and group_of(pattern, lead) == group.first)
  }
}

fn gather(pattern: Pattern, first: Lead) -> Group {
  proved require first < pattern.size and group_of(pattern, first) == first
  claim result.first == first and is_whole(pattern, result)

  var leads = List<Lead>()
  for lead in 0..pattern.size {
    if group_of(pattern, lead) == first { leads.push(lead) }
  }

  Group { first, leads }
}

// Two alignments are in one group exactly when they make the same combined pattern.
pub proof fn alike_alignments_share_a_group(pattern: Pattern, a: Lead, b: Lead) {
  claim (group_of(pattern, a) == group_of(pattern, b)) == sound_alike(pattern, a, b)

  (first_a, first_b) = (group_of(pattern, a), group_of(pattern, b))

  // If they share a group, each sounds like its first alignment, and so like the other.
  if first_a == first_b {
    alike_is_mutual(pattern, first_a, a)
    alike_passes_on(pattern, a, first_a, b)
  }

  // If they sound alike, each sounds like the other's first alignment, so neither is earlier.
  if sound_alike(pattern, a, b) {
    alike_is_mutual(pattern, a, b)
    alike_passes_on(pattern, first_a, a, b)
    alike_passes_on(pattern, first_b, b, a)
  }
}

proof fn alike_is_mutual(pattern: Pattern, a: Lead, b: Lead) {
  require sound_alike(pattern, a, b)
  claim sound_alike(pattern, b, a)

  delay = echo_delay(pattern, a, b) else 0
  prove echoes(
    combined(pattern, b),
    combined(pattern, a),
    wrapped(pattern.size - delay, pattern.size),
  )
}

proof fn alike_passes_on(pattern: Pattern, a: Lead, b: Lead, c: Lead) {
  require sound_alike(pattern, a, b) and sound_alike(pattern, b, c)
  claim sound_alike(pattern, a, c)

  delay = (echo_delay(pattern, a, b) else 0) + (echo_delay(pattern, b, c) else 0)
  prove echoes(combined(pattern, a), combined(pattern, c), wrapped(delay, pattern.size))
}
