// The main command. It opens a snapshot in the user's editor, saves the result and reports on it.
import io
import tasks
import user
import ./command_line { Options }
import ./editing
import ./messages { print_report }
import ./noted_file { NotedFile, bytes_of }
import ./ring { Ring }
import ./ring_text
import ./saving { Output, save }
import ./signals
import ./snapshot

// What's known before the editor opens. `source` is the snapshot, and `ring` is what it holds.
data Start { ring: Ring, source: NotedFile, out: Output? }

// What the user has to be told after an edit. By then, their changes have been saved or kept.
data Outcome {
  ending: Ending,
  warnings: List<Warning> = [],
  whereabouts: List<Text> = [],  // where the changes were kept, if they weren't saved
}

type Ending =
  | saved(Ring)
  | save_failed(Ring, reason: io.Error)
  | stopped(List<ring_text.Mistake>, reason: Text)

// Why the report may not be about what the user thinks it is.
type Warning = text_untouched | snapshot_changed

pub fn run(options: Options) -> u8 { signals.with_deadline(() => edit_snapshot(options)) }

fn edit_snapshot(options: Options) -> u8 {
  // The codes 0 and 1 mean that the save succeeded, and are the verdict that was printed.
  claim if result <= 1 {
    save returned _ and last print_report returned exit and result == exit.code
  }

  claim before print_report(ring, is_in_order, form) {
    is_in_order == options.in_order
      and form is :brief
      and last user.any_editor returned :saved(text)
      and editing.means(text, ring)
  }

  claim before save(_, out, _) {
    if options.out is none { out is none } else { last Output.new returned noted and out == noted }
  }

  start = prepare(options) catch e {
    return match e {
      io.Error(reason) => messages.bad_input("{reason}")
      saving.SharedOutput(reason) => messages.bad_input("{reason}")
      snapshot.Invalid(reason) => messages.invalid_snapshot(options.file.path(), reason)
    }
  }

  var session = editing.Session.new(start.ring, options.in_order)
  outcome = signals.without_deadline(() => edit_and_save(edit session, start))
  outcome.print(options)
}

// Notes both files. Fails if -o is hopeless, or else if the snapshot is unreadable or invalid.
fn prepare(options: Options) -> Start fails io.Error | saving.SharedOutput | snapshot.Invalid {
  path = options.file.path()
  var out: Output? = none
  if options.out?.path() is some(other) { out = Output.new(other, path) }

  is_regular = io.stat(path)?.kind is some(:file)
  bytes = io.read(path, max_bytes: snapshot.max_bytes)
  ring = snapshot.decode(bytes)
  source = NotedFile { path, held: if is_regular { :bytes(bytes) } else { :streamed(bytes) } }
  Start { ring, source, out }
}

fn edit_and_save(edit session: editing.Session, start: Start) -> Outcome {
  proved require bytes_of(start.source) is not none

  // A signal sets no deadline for this, so it can't risk a print that blocks.
  claim Console.print never called and io.print_error never called and io.report never called

  // The ring that's reported on is the one that the last text describes.
  claim if result.ending is :saved(ring) | :save_failed(ring, _) {
    last user.any_editor returned :saved(text) and editing.means(text, ring)
  }

  edited = session.run() catch e {
    reason = if tasks.is_canceled() { "interrupted" } else { "{e}" }
    mistakes = if e is editing.Stopped(:gave_up(found)) { found } else { [] }
    return Outcome { ending: :stopped(mistakes, reason), whereabouts: session.changes.keep() }
  }

  Start { source, out, .. } = start
  var warnings = List<Warning>()
  if session.is_untouched { warnings.push(:text_untouched) }

  // A snapshot that can't be read any more may be a new capture, so it counts as changed.
  is_stale = source.has_changed() catch e { e.reason is not :canceled }
  proof snapshot.encoding_undoes_decoding(bytes_of(source) else [])
  save(source, out, snapshot.encode(edited)) catch e {
    // In place, the refusal already says that the snapshot changed.
    if is_stale and out is some(other) and not other.was_snapshot {
      warnings.push(:snapshot_changed)
    }

    return Outcome {
      ending: :save_failed(edited, e),
      warnings,
      whereabouts: session.changes.keep(),
    }
  }

  if is_stale { warnings.push(:snapshot_changed) }
  Outcome { ending: :saved(edited), warnings }
}

fn Outcome.print(self, options: Options) -> u8 {
  for warning in @warnings { messages.note(warning.message(options.file.text())) }
  match @ending {
    :saved(edited) => print_report(edited, options.in_order, :brief).code
    :save_failed(edited, reason) => {
      _ = print_report(edited, options.in_order, :brief)
      messages.not_saved("couldn't save: {reason}", @whereabouts)
    }
    :stopped(mistakes, reason) => {
      messages.note_mistakes(mistakes)
      messages.not_saved("nothing was saved: {reason}", @whereabouts)
    }
  }
}

fn Warning.message(self, snapshot_name: Str) -> Text {
  match self {
    :text_untouched =>
      "the text wasn't changed. If your editor is still open, make its command wait."
    :snapshot_changed =>
      "{snapshot_name} changed while you edited, so the report is about the ring in the editor."
  }
}
