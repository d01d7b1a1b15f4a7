// ringedit [--in-order] SNAPSHOT [-o FILE]
// ringedit --buffers [--text] [--in-order] SNAPSHOT
//
// Opens a snapshot of a packed descriptor ring as text in the user's editor, saves the result, and
// names the first descriptor that contradicts the driver's wrap counter, and the first fault in a
// pending buffer. With --buffers, it lists those buffers instead of opening the editor.
import cli
import exec
import file_changes
import io
import system
import tasks
import user
import ./buffers
import ./contents
import ./editing
import ./findings
import ./output { Output }
import ./ring { Ring }
import ./ring_text
import ./signals
import ./snapshot
import ./unsaved

// The editor is first shown the ring that was read from the snapshot.
claim before snapshot.decode(decoded) { last io.read returned bytes and decoded == bytes }

claim before user.any_editor(shown, _, _) {
  user.any_editor called or (last snapshot.decode returned ring and editing.means(shown, ring))
}

// Only the ring that the user's last text describes is saved, so never a text that can't be read.
claim before save(_, _, _, edited) {
  last user.any_editor returned :saved(text)
    and snapshot.decode(edited) returns ring
    and editing.means(text, ring)
}

// If that text still describes the ring that was read, the bytes are the original ones.
claim before save(_, _, original, edited) {
  last snapshot.decode(bytes) returned ring
    and original == bytes
    and last user.any_editor returned :saved(text)
    and if editing.means(text, ring) { edited == original }
}

// What a save compares -o with was noted before the editor opened.
claim before Output.new(_, _) { user.any_editor never called }

// The report is about the ring that the last text describes.
claim before print_verdict(ring, _) {
  last user.any_editor returned :saved(text) and editing.means(text, ring)
}

// A print can block until a signal ends the run, so none comes before the user's text is kept.
claim before unsaved.write_to_new_file(_) {
  Console.print never called and io.print_error never called and io.report never called
}

// A listing never opens the editor or saves.
claim before edit_snapshot(options) { not options.buffers }

// No other code writes a file.
claim never uses files except [
  files.read,
  save,
  unsaved.write_to_new_file,
  unsaved.make_private,
  user.any_editor,
]

// Opens a packed-ring snapshot in your editor, saves your changes, and checks the ring.
data Options {
  file: cli.File,
  out: cli.File?,  // save to FILE, and leave the snapshot as it is
  buffers: Bool,   // list the pending buffers instead of editing
  text: Bool,      // with --buffers, read the editor's text instead of a snapshot
  in_order: Bool,  // the device finishes buffers in order, so a repeated id is a fault
}
  where not buffers or out is none, "--buffers saves nothing, so it can't go with -o",
    buffers or not text, "--text needs --buffers"

Options is cli.Cli { file as "SNAPSHOT", out as "-o --out FILE" }

table Exit     | code: u8 {
  consistent   | 0
  inconsistent | 1
  bad_input    | 2
  not_saved    | 3
}

// How an edit ended. By then, the user's changes have been saved or kept. `is_stale` means that
// the user has to be told that the snapshot changed.
type Outcome =
  | saved(Ring, is_stale: Bool)
  | save_failed(Ring, is_stale: Bool, reason: io.Error, whereabouts: List<Text>)
  | stopped(List<ring_text.Mistake>, reason: Text, whereabouts: List<Text>)

fn save(path: Path, out: Output?, original: [u8], edited: [u8]) {
  claim never uses files except [
    files.read,
    file_changes.Snapshot.replace_if_unchanged,
    exec.output_to,
  ]
  claim if out is none and edited == original {
    file_changes.Snapshot.replace_if_unchanged never called and exec.output_to never called
  }

  claim before file_changes.Snapshot.replace_if_unchanged(expected, target, bytes) {
    bytes == edited
      and ((target == path and expected.bytes == original)
        or (out is some(other) and target == other.path and other.held == contents.of(expected)))
  }

  claim before exec.output_to(target, _) {
    out is some(other)
      and target == other.path
      and last contents.at(target) returned found
      and found == other.held
  }

  claim if succeeds and edited != original {
    file_changes.Snapshot.replace_if_unchanged returned _ or exec.output_to returned _
  }

  if out is some(other) and not other.is_snapshot(path) {
    other.replace(edited)
  } else if edited != original {
    // A new capture may have replaced the snapshot while the editor was open.
    file_changes.Snapshot { bytes: copy original }.replace_if_unchanged(path, edited)
  }
}

// Whether standard output or standard error goes to this file or pipe. A terminal or /dev/null
// doesn't count, since it keeps nothing.
fn is_printed_to(path: Path) -> Bool {
  if io.stat(path)?.kind is some(:char_device) { return false }
  io.is_same_file(path, "/dev/stdout") or io.is_same_file(path, "/dev/stderr")
}

fn print_verdict(ring: Ring, is_in_order: Bool) -> Exit {
  claim result
    == if findings.check(ring, is_in_order).is_consistent() {
      Exit.consistent
    } else {
      :inconsistent
    }

  claim io.printed() == ring_text.ended_lines(findings.check(ring, is_in_order).report())

  found = findings.check(ring, is_in_order)
  for line in found.report() { Console.print(line) }
  if found.is_consistent() { :consistent } else { :inconsistent }
}

fn print_listing(ring: Ring, is_in_order: Bool) -> Exit {
  claim result
    == if findings.check(ring, is_in_order).is_consistent() {
      Exit.consistent
    } else {
      :inconsistent
    }

  claim io.printed()
    == ring_text.ended_lines(buffers.lines(ring) + findings.check(ring, is_in_order).full_report())

  found = findings.check(ring, is_in_order)
  for line in buffers.lines(ring) + found.full_report() { Console.print(line) }
  if found.is_consistent() { :consistent } else { :inconsistent }
}

fn report_error(exit: Exit, message: Str) -> u8 {
  io.report(exit.code, "ringedit: {system.unquoted_line(message)}")
}

fn warn(message: Str) { io.print_error("ringedit: {message}") }

fn report_invalid(path: Path, reason: snapshot.Invalid) -> u8 {
  report_error(:bad_input, "{path} isn't a valid snapshot: {reason}")
}

fn print_mistakes(mistakes: [ring_text.Mistake]) {
  for mistake in mistakes { io.print_error("ringedit: {mistake}") }
}

fn report_not_saved(message: Str, whereabouts: [Text]) -> u8 {
  code = report_error(:not_saved, message)
  for place in whereabouts { io.print_error("ringedit: {place}") }
  code
}

// A snapshot that can't be read any more may be a new capture, so it counts as changed.
fn has_changed(path: Path, original: [u8]) -> Bool {
  found = contents.at(path) catch e { return e.reason is not :canceled }
  found != :bytes(original)
}

fn edit_and_save(
  edit session: editing.Session,
  path: Path,
  out: Output?,
  original: [u8],
  was_file: Bool,
) -> Outcome {
  // A signal sets no deadline for this, so it can't risk a print that blocks.
  claim Console.print never called and io.print_error never called and io.report never called

  edited = session.run() catch e {
    reason = if tasks.is_canceled() { "interrupted" } else { "{e}" }
    mistakes = if e is editing.Stopped(:gave_up(found)) { found } else { [] }
    return :stopped(mistakes, reason, session.changes.keep())
  }

  is_stale = was_file and has_changed(path, original)
  proof snapshot.encoding_undoes_decoding(original)
  save(path, out, original, snapshot.encode(edited)) catch e {
    // In place, the refusal already says that the snapshot changed.
    is_elsewhere = out is some(other) and not other.was_snapshot
    return :save_failed(edited, is_stale and is_elsewhere, e, session.changes.keep())
  }

  :saved(edited, is_stale)
}

fn edit_snapshot(options: Options) -> u8 {
  // The codes 0 and 1 mean that the save succeeded, and are the verdict that was printed.
  claim if result <= 1 {
    save returned _ and last print_verdict returned exit and result == exit.code
  }

  claim before print_verdict(_, is_in_order) { is_in_order == options.in_order }
  claim before save(_, out, _, _) {
    if options.out is none { out is none } else { last Output.new returned noted and out == noted }
  }

  path = options.file.path()
  var out: Output? = none
  if options.out?.path() is some(other) {
    is_shared = is_printed_to(other) catch e { return report_error(:bad_input, "{e}") }
    if is_shared {
      return report_error(:bad_input, "can't save to {other}, since it's standard output or error")
    }

    out = Output.new(other, path) catch e { return report_error(:bad_input, "{e}") }
  }

  before = io.stat(path) catch e { return report_error(:bad_input, "{e}") }
  was_file = before?.kind is some(:file)
  original = io.read(path, max_bytes: snapshot.max_bytes) catch e {
    return report_error(:bad_input, "{e}")
  }

  captured = snapshot.decode(original) catch e { return report_invalid(path, e) }

  var session = editing.Session.new(captured, options.in_order)
  outcome =
    signals.without_deadline(() => edit_and_save(edit session, path, out, original, was_file))
  if session.is_untouched {
    warn("the text wasn't changed. If your editor is still open, make its command wait.")
  }

  if outcome is :saved(_, true) | :save_failed(_, true, _, _) {
    name = options.file.text()
    warn("{name} changed while you edited, so the report is about the ring in the editor.")
  }

  match outcome {
    :saved(edited, _) => print_verdict(edited, options.in_order).code
    :save_failed(edited, _, reason, whereabouts) => {
      _ = print_verdict(edited, options.in_order)
      report_not_saved("couldn't save: {reason}", whereabouts)
    }
    :stopped(mistakes, reason, whereabouts) => {
      print_mistakes(mistakes)
      report_not_saved("nothing was saved: {reason}", whereabouts)
    }
  }
}

fn read_ring(path: Path, is_text: Bool) -> Ring {
  if is_text {
    // Bytes that aren't UTF-8 are replaced, as they are in a text from the editor.
    editing.parse_saved(io.read(path).utf8_lossy())
  } else {
    snapshot.decode(io.read(path, max_bytes: snapshot.max_bytes))
  }
}

fn list_buffers(options: Options) -> u8 {
  claim never uses files except [files.read]
  claim never uses programs

  // What's listed is the ring in the file.
  claim before print_listing(ring, is_in_order) {
    is_in_order == options.in_order
      and last io.read returned bytes
      and if options.text {
        editing.means(bytes.utf8_lossy(), ring)
      } else {
        snapshot.holds(bytes, ring)
      }
  }

  // It's listed in full, or else refused with nothing on standard output.
  claim if result <= 1 {
    last print_listing returned exit and result == exit.code
  } else {
    result == 2 and io.printed() == []
  }

  path = options.file.path()
  ring = read_ring(path, options.text) catch e {
    return match e {
      io.Error(reason) => report_error(:bad_input, "{reason}")
      snapshot.Invalid(reason) => report_invalid(path, reason)
      ring_text.Unreadable(unreadable) => {
        print_mistakes(unreadable.mistakes)
        Exit.bad_input.code
      }
    }
  }

  print_listing(ring, options.in_order).code
}

fn main() -> u8 {
  options = cli.read<Options>("ringedit") catch e { return cli.report(e) }
  if options.buffers { return list_buffers(options) }
  signals.with_deadline(() => edit_snapshot(options))
}
