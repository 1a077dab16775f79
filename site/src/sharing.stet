// Ways to take a piece away: a link that carries all of it, or a MIDI file.
import browser
import router
import widgets/toasts
import ./midi
import ./notation
import ./player
import ./studio

pub action copy_link() {
  skip if running

  router.replace("#{notation.write(studio.piece)}")
  if await Clipboard.write(window.location.href) {
    toasts.show("Copied a link to this piece.", kind: :success)
  } else {
    toasts.show("This browser wouldn't copy it, but the link is in the address bar.")
  }
}

pub fn save_midi() {
  bytes = midi.file_of(studio.piece)
  Files.download(Files.from_bytes("two-generators-drifting.mid", "audio/midi", bytes))
}

task open_link {
  restart on router.fragment()

  line = router.fragment()
  named = if line.is_empty() { some(studio.own) } else { notation.read(line) }
  wanted = named else {
    toasts.show("That link's piece couldn't be read. It may have been cut short.", kind: :warning)
    return
  }

  if wanted == studio.piece { return }
  studio.visit(wanted)
  player.go_to(0)
}
