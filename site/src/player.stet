// Plays the piece, and knows where it has got to.
import ./pattern { Pitch }
import ./schedule { Note, notice }
import ./speakers { Speakers }
import ./studio

// Sounds a note as it's placed.
pub fn audition(pitch: Pitch) {
  if not Speakers.open() { return }
  hertz = studio.piece.settings.scale.hertz(pitch)
  Speakers.book(Note { voice: :steady, hertz, start: Speakers.now() + notice, seconds: 0.3 })
}
