// ringedit [--in-order] SNAPSHOT [-o FILE]
// ringedit --buffers [--text] [--in-order] SNAPSHOT
//
// Opens a snapshot of a packed descriptor ring as text in the user's editor, saves the result, and
// names the first descriptor that contradicts the driver's wrap counter, and the first fault in a
// pending buffer. With --buffers, it lists those buffers instead of opening the editor.
//
// This file chooses the command, and has the rules that hold of the whole program.
import cli
import io
import user
import ./command_line { Options }
import ./edit_command
import ./editing
import ./list_command
import ./messages { print_report }
import ./noted_file { bytes_of }
import ./saving { Output, save }
import ./snapshot
import ./unsaved

// The editor is first shown the ring that was read from the snapshot.
claim before snapshot.decode(decoded) { last io.read returned bytes and decoded == bytes }

claim before user.any_editor(shown, _, _) {
  user.any_editor called or (last snapshot.decode returned ring and editing.means(shown, ring))
}

// Only the ring that the user's last text describes is saved, so never a text that can't be read.
claim before save(_, _, edited) {
  last user.any_editor returned :saved(text)
    and snapshot.decode(edited) returns ring
    and editing.means(text, ring)
}

// If that text still describes the ring that was read, the bytes are the original ones.
claim before save(source, _, edited) {
  last snapshot.decode(bytes) returned ring
    and bytes_of(source) == bytes
    and last user.any_editor returned :saved(text)
    and if editing.means(text, ring) { edited == bytes }
}

// What a save compares -o with was noted before the editor opened.
claim before Output.new(_, _) { user.any_editor never called }

// An edit's report is about the ring that the last text describes.
claim before print_report(ring, _, form) {
  if form is :brief {
    last user.any_editor returned :saved(text) and editing.means(text, ring)
  }
}

// A print can block until a signal ends the run, so none comes before the user's text is kept.
claim before unsaved.write_to_new_file(_) {
  Console.print never called and io.print_error never called and io.report never called
}

// A listing never opens the editor or saves.
claim before edit_command.run(options) { not options.buffers }

// No other code writes a file.
claim never uses files except [
  files.read,
  save,
  unsaved.write_to_new_file,
  unsaved.make_private,
  user.any_editor,
]

fn main() -> u8 {
  options = cli.read<Options>("ringedit") catch e { return cli.report(e) }
  if options.buffers { list_command.run(options) } else { edit_command.run(options) }
}
