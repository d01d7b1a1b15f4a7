// Lets the user change a ring in their own editor.
import exec
import io
import user
import ./error_marks
import ./ring { Ring }
import ./ring_text { Mistake }
import ./validation

const instructions = """
  Change the ring, then save and quit. To cancel, delete all of this text.
  Numbers are decimal, or hexadecimal after 0x. A flag is set if it's listed.
  The flags are next, write, indirect, avail and used, and the other bits go by number, as in bit3.
  """

// Why the editor gave no ring.
pub type Stopped = no_editor | editor_failed(exec.ExitStatus) | canceled | gave_up(List<Mistake>)

Stopped is Shown {
  fn text(self) -> Text {
    match self {
      :no_editor => "set VISUAL or EDITOR to the command for your editor"
      :editor_failed(:exited(code)) => "the editor exited with code {code}"
      :editor_failed(:killed(signal)) => "the editor was killed by signal {signal}"
      :editor_failed(_) => "the editor couldn't be run"
      :canceled => "canceled, since the text is empty"
      :gave_up(_) => "the text still has errors"
    }
  }
}

// Reopens the editor until the text can be read, or the user leaves its errors as they are.
pub fn edit_ring(ring: Ring) -> Ring fails Stopped | io.Error {
  var text = run_editor(opening_text(ring))
  loop {
    if text.is_blank() { fail Stopped.canceled }
    return ring_text.parse(text) catch e {
      corrected = run_editor(error_marks.add(text, e.mistakes))
      if corrected == text { fail Stopped.gave_up(e.mistakes) }
      text = corrected
      continue
    }
  }
}

fn opening_text(ring: Ring) -> Text {
  verdict = validation.validate(ring).lines().join("\n")
  ring_text.format(ring, "{instructions}\n\nBefore your changes:\n{verdict}\n")
}

fn run_editor(text: Str) -> Text fails Stopped | io.Error {
  match user.any_editor(text, io.temp_folder(), ".txt") {
    :saved(edited) => error_marks.remove(edited)
    :no_editor => fail Stopped.no_editor
    :failed(status) | :draft_left(_, status) => fail Stopped.editor_failed(status)
  }
}
