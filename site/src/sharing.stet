// Takes a piece away, as a link that carries all of it or as a MIDI file, and opens such links.
import browser
import widgets/toasts
import ./midi
import ./player
import ./studio

pub action copy_link() {
  skip if running

  studio.put_link_in_address()
  if await Clipboard.write(window.location.href) {
    toasts.show("Copied a link to this piece.", kind: :success)
  } else {
    toasts.show("This browser wouldn't copy it, but the link is in the address bar.")
  }
}

pub fn save_midi() {
  bytes = midi.file_of(studio.piece)
  Files.download(Files.from_bytes("two-generators-drifting.mid", "audio/midi", bytes))
}

task open_link {
  restart on studio.address

  match studio.follow_address() {
    :same_piece => {}
    :other_piece => player.go_to(0)
    :unreadable =>
      toasts.show("That link's piece couldn't be read. It may have been cut short.", kind: :warning)
  }
}
