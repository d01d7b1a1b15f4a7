// ringedit [--in-order] SNAPSHOT [-o FILE]
// ringedit --buffers [--text] [--in-order] SNAPSHOT
//
// Opens a snapshot of a packed descriptor ring as text in the user's editor, saves the result, and
// names the first descriptor that contradicts the driver's wrap counter, and the first fault in a
// pending buffer. With --buffers, it lists those buffers instead of opening the editor.
import cli
import io
import tasks
import user
import ./editing
import ./messages { Exit, print_report }
import ./noted_file { NotedFile, bytes_of }
import ./ring { Ring }
import ./ring_text
import ./saving { Output, save }
import ./signals
import ./snapshot
import ./unsaved

// The editor is first shown the ring that was read from the snapshot.
claim before snapshot.decode(decoded) { last io.read returned bytes and decoded == bytes }

claim before user.any_editor(shown, _, _) {
  user.any_editor called or (last snapshot.decode returned ring and editing.means(shown, ring))
}

// Only the ring that the user's last text describes is saved, so never a text that can't be read.
claim before save(_, _, edited) {
  last user.any_editor returned :saved(text)
    and snapshot.decode(edited) returns ring
    and editing.means(text, ring)
}

// If that text still describes the ring that was read, the bytes are the original ones.
claim before save(source, _, edited) {
  last snapshot.decode(bytes) returned ring
    and bytes_of(source) == bytes
    and last user.any_editor returned :saved(text)
    and if editing.means(text, ring) { edited == bytes }
}

// What a save compares -o with was noted before the editor opened.
claim before Output.new(_, _) { user.any_editor never called }

// An edit's report is about the ring that the last text describes.
claim before print_report(ring, _, form) {
  if form is :brief {
    last user.any_editor returned :saved(text) and editing.means(text, ring)
  }
}

// A print can block until a signal ends the run, so none comes before the user's text is kept.
claim before unsaved.write_to_new_file(_) {
  Console.print never called and io.print_error never called and io.report never called
}

// A listing never opens the editor or saves.
claim before edit_snapshot(options) { not options.buffers }

// No other code writes a file.
claim never uses files except [
  files.read,
  save,
  unsaved.write_to_new_file,
  unsaved.make_private,
  user.any_editor,
]

// Opens a packed-ring snapshot in your editor, saves your changes, and checks the ring.
data Options {
  file: cli.File,
  out: cli.File?,  // save to FILE, and leave the snapshot as it is
  buffers: Bool,   // list the pending buffers instead of editing
  text: Bool,      // with --buffers, read the editor's text instead of a snapshot
  in_order: Bool,  // the device finishes buffers in order, so a repeated id is a fault
}
  where not buffers or out is none, "--buffers saves nothing, so it can't go with -o",
    buffers or not text, "--text needs --buffers"

Options is cli.Cli { file as "SNAPSHOT", out as "-o --out FILE" }

// What the user has to be told after an edit. By then, their changes have been saved or kept.
data Outcome {
  ending: Ending,
  warnings: List<Warning> = [],
  whereabouts: List<Text> = [],  // where the changes were kept, if they weren't saved
}

type Ending =
  | saved(Ring)
  | save_failed(Ring, reason: io.Error)
  | stopped(List<ring_text.Mistake>, reason: Text)

// Why the report may not be about what the user thinks it is.
type Warning = text_untouched | snapshot_changed

fn Warning.message(self, snapshot_name: Str) -> Text {
  match self {
    :text_untouched =>
      "the text wasn't changed. If your editor is still open, make its command wait."
    :snapshot_changed =>
      "{snapshot_name} changed while you edited, so the report is about the ring in the editor."
  }
}

fn read_snapshot(path: Path) -> (NotedFile, Ring) fails io.Error | snapshot.Invalid {
  is_regular = io.stat(path)?.kind is some(:file)
  bytes = io.read(path, max_bytes: snapshot.max_bytes)
  ring = snapshot.decode(bytes)
  (NotedFile { path, held: if is_regular { :bytes(bytes) } else { :streamed(bytes) } }, ring)
}

fn edit_and_save(edit session: editing.Session, source: NotedFile, out: Output?) -> Outcome {
  proved require bytes_of(source) is not none

  // A signal sets no deadline for this, so it can't risk a print that blocks.
  claim Console.print never called and io.print_error never called and io.report never called

  claim if result.ending is :saved(ring) | :save_failed(ring, _) {
    last user.any_editor returned :saved(text) and editing.means(text, ring)
  }

  edited = session.run() catch e {
    reason = if tasks.is_canceled() { "interrupted" } else { "{e}" }
    mistakes = if e is editing.Stopped(:gave_up(found)) { found } else { [] }
    return Outcome { ending: :stopped(mistakes, reason), whereabouts: session.changes.keep() }
  }

  var warnings = List<Warning>()
  if session.is_untouched { warnings.push(:text_untouched) }

  // A snapshot that can't be read any more may be a new capture, so it counts as changed.
  is_stale = source.has_changed() catch e { e.reason is not :canceled }
  proof snapshot.encoding_undoes_decoding(bytes_of(source) else [])
  save(source, out, snapshot.encode(edited)) catch e {
    // In place, the refusal already says that the snapshot changed.
    if is_stale and out is some(other) and not other.was_snapshot {
      warnings.push(:snapshot_changed)
    }

    return Outcome {
      ending: :save_failed(edited, e),
      warnings,
      whereabouts: session.changes.keep(),
    }
  }

  if is_stale { warnings.push(:snapshot_changed) }
  Outcome { ending: :saved(edited), warnings }
}

fn Outcome.print(self, options: Options) -> u8 {
  for warning in @warnings { messages.note(warning.message(options.file.text())) }
  match @ending {
    :saved(edited) => print_report(edited, options.in_order, :brief).code
    :save_failed(edited, reason) => {
      _ = print_report(edited, options.in_order, :brief)
      messages.not_saved("couldn't save: {reason}", @whereabouts)
    }
    :stopped(mistakes, reason) => {
      messages.note_mistakes(mistakes)
      messages.not_saved("nothing was saved: {reason}", @whereabouts)
    }
  }
}

fn edit_snapshot(options: Options) -> u8 {
  // The codes 0 and 1 mean that the save succeeded, and are the verdict that was printed.
  claim if result <= 1 {
    save returned _ and last print_report returned exit and result == exit.code
  }

  claim before print_report(ring, is_in_order, form) {
    is_in_order == options.in_order
      and form is :brief
      and last user.any_editor returned :saved(text)
      and editing.means(text, ring)
  }

  claim before save(_, out, _) {
    if options.out is none { out is none } else { last Output.new returned noted and out == noted }
  }

  path = options.file.path()
  var out: Output? = none
  if options.out?.path() is some(other) {
    out = Output.new(other, path) catch e { return messages.bad_input("{e}") }
  }

  (source, captured) = read_snapshot(path) catch e {
    return match e {
      io.Error(reason) => messages.bad_input("{reason}")
      snapshot.Invalid(reason) => messages.invalid_snapshot(path, reason)
    }
  }

  var session = editing.Session.new(captured, options.in_order)
  outcome = signals.without_deadline(() => edit_and_save(edit session, source, out))
  outcome.print(options)
}

fn read_ring(path: Path, is_text: Bool) -> Ring {
  if is_text {
    // Bytes that aren't UTF-8 are replaced, as they are in a text from the editor.
    editing.parse_saved(io.read(path).utf8_lossy())
  } else {
    snapshot.decode(io.read(path, max_bytes: snapshot.max_bytes))
  }
}

fn list_buffers(options: Options) -> u8 {
  claim never uses files except [files.read]
  claim never uses programs

  // What's listed is the ring in the file.
  claim before print_report(ring, is_in_order, form) {
    is_in_order == options.in_order
      and form is :listing
      and last io.read returned bytes
      and if options.text {
        editing.means(bytes.utf8_lossy(), ring)
      } else {
        snapshot.holds(bytes, ring)
      }
  }

  // It's listed in full, or else refused with nothing on standard output.
  claim if result <= 1 {
    last print_report returned exit and result == exit.code
  } else {
    result == 2 and io.printed() == []
  }

  path = options.file.path()
  ring = read_ring(path, options.text) catch e {
    return match e {
      io.Error(reason) => messages.bad_input("{reason}")
      snapshot.Invalid(reason) => messages.invalid_snapshot(path, reason)
      ring_text.Unreadable(unreadable) => {
        messages.note_mistakes(unreadable.mistakes)
        Exit.bad_input.code
      }
    }
  }

  print_report(ring, options.in_order, :listing).code
}

fn main() -> u8 {
  options = cli.read<Options>("ringedit") catch e { return cli.report(e) }
  if options.buffers { return list_buffers(options) }
  signals.with_deadline(() => edit_snapshot(options))
}
