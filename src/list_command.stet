// The command that --buffers chooses. It lists a ring's pending buffers, and changes nothing.
import io
import ./command_line { Options }
import ./editing
import ./messages { Exit, print_report }
import ./ring { Ring }
import ./ring_text
import ./snapshot

pub fn run(options: Options) -> u8 {
  claim never uses files except [files.read]
  claim never uses programs

  // What's listed is the ring in the file.
  claim before print_report(ring, is_in_order, form) {
    is_in_order == options.in_order
      and form is :listing
      and last io.read returned bytes
      and if options.text {
        editing.means(bytes.utf8_lossy(), ring)
      } else {
        snapshot.holds(bytes, ring)
      }
  }

  // It's listed in full, or else refused with nothing on standard output.
  claim if result <= 1 {
    last print_report returned exit and result == exit.code
  } else {
    result == 2 and io.printed() == []
  }

  path = options.file.path()
  ring = read_ring(path, options.text) catch e {
    return match e {
      io.Error(reason) => messages.bad_input("{reason}")
      snapshot.Invalid(reason) => messages.invalid_snapshot(path, reason)
      ring_text.Unreadable(unreadable) => {
        messages.note_mistakes(unreadable.mistakes)
        Exit.bad_input.code
      }
    }
  }

  print_report(ring, options.in_order, :listing).code
}

fn read_ring(path: Path, is_text: Bool) -> Ring {
  if is_text {
    // Bytes that aren't UTF-8 are replaced, as they are in a text from the editor.
    editing.parse_saved(io.read(path).utf8_lossy())
  } else {
    snapshot.decode(io.read(path, max_bytes: snapshot.max_bytes))
  }
}
