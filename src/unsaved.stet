// The user's changes while no snapshot holds them, and how they're kept if the save never happens.
import codec
import file_details
import io
import tasks

// The changes can be in memory, on the disk, or both.
pub data Changes {
  // The text that the editor last returned, unless that was unchanged or emptied. It's only in
  // memory, so keeping it takes a new file.
  returned_text: Text? = none,

  // The editor's own file, if it saved a change and then failed, or couldn't be read back. That's
  // the later version, but it may have been cut short, so it doesn't replace the returned text.
  editor_file: Path? = none,
}

// Leaves each version in a private file, and returns the messages that say where they are. It
// doesn't use as_cleanup, whose time runs out while the program is suspended.
pub fn Changes.keep(self) -> List<Text> {
  var whereabouts = List<Text>()
  if @returned_text is some(text) {
    description = if @editor_file is none { "your text" } else { "your earlier text" }
    whereabouts.push(write_or_quote(text, description))
  }

  if @editor_file is some(path) {
    tasks.uncanceled(forever, () => make_private(path)) catch e {
      whereabouts.push("couldn't make your text private: {e}")
    }

    whereabouts.push("your text is in {path}")
  }

  whereabouts
}

// If the editor's file can't be read back, as when that times out while the program is suspended,
// it's left in place, and only the failure names it.
pub fn editor_file_named_by(failure: io.Error) -> Path? {
  (_, some(name)) = failure.path.cut_last('/') else return none
  path: Path = "{io.temp_folder()}/{name}"
  found = io.stat_no_follow(path) catch _ { return none }
  if found?.kind is some(:file) { path } else { none }
}

// A full disk that stopped the save may stop this too, and there's no other copy of the text.
fn write_or_quote(text: Str, description: Str) -> Text {
  path = tasks.uncanceled(forever, () => write_to_new_file(text)) catch e {
    return "couldn't keep {description} in a file, so it's below: {e}\n{text.trim_suffix("\n")}"
  }

  "{description} is in {path}"
}

fn write_to_new_file(text: Str) -> Path fails io.Error {
  path: Path = "{io.temp_folder()}/ringedit-{codec.hex(Random.bytes(8))}.txt"

  // A save's wait for the disk has a time limit of its own, which a suspension can use up.
  io.save_private(path, text) catch _ { io.save_private(path, text) }
  path
}

// The editor's file starts out private, but the editor may have put a new one in its place.
fn make_private(editor_file: Path) fails io.Error { file_details.chmod(editor_file, 0o600) }
