// How far a note in the file can be from its true time.
part of midi

// A note's pulse and the tempo are both rounded. Together they never move it by 2 ms, even at the
// end of the longest piece.
pub proof fn notes_start_within_2_ms(piece: Piece, number: Size, tick: u8, ticks_per_step: u8) {
  require number < piece.total_steps() and tick < ticks_per_step

  spec tempo = piece.settings.tempo
  spec ticks = number * ticks_per_step + tick
  spec pulse = pulse_at(number, tick, ticks_per_step)
  spec quarter = quarter_microseconds(tempo)

  // In microseconds, the file's time is `pulse * quarter / 1920`, and the true time is
  // `ticks * 60_000_000 / scale`.
  spec scale = ticks_per_step * tempo
  spec error = pulse * quarter * scale - ticks * 60_000_000 * 1920
  claim -2000 * 1920 * scale < error < 2000 * 1920 * scale

  spec pulse_error = pulse * ticks_per_step - 480 * ticks
  spec tempo_error = quarter * tempo - 240_000_000

  // The tempo's error grows with time, and the pulse's doesn't.
  prove error == 480 * (ticks * tempo_error) + quarter * tempo * pulse_error
  bound_product(ticks, 7000 * ticks_per_step, tempo_error, tempo)
  bound_product(quarter * tempo, 2_000_000 * tempo, pulse_error, ticks_per_step)
}

proof fn bound_product(amount: Int, most: Int, error: Int, unit: Int) {
  require 0 <= amount <= most and -unit <= 2 * error <= unit
  claim -(most * unit) <= 2 * (amount * error) <= most * unit
}
