// Lets the user change a ring in their own editor.
import exec
import io
import user
import ./error_marks
import ./findings
import ./ring { Ring }
import ./ring_text { Mistake }
import ./unsaved

part proofs/editing

const instructions = """
  Change the ring, then save and quit. To cancel, delete all of this text.
  Numbers are decimal, or hexadecimal after 0x. A flag is set if it's listed.
  The flags are next, write, indirect, avail and used, and the other bits go by number, as in bit3.
  `desc N empty` is short for `desc N addr 0 len 0 id 0 flags`.
  """

// Why the editor gave no ring.
pub type Stopped = no_editor | editor_failed(exec.ExitStatus) | canceled | gave_up(List<Mistake>)

Stopped is Shown {
  fn text(self) -> Text {
    match self {
      :no_editor => "set VISUAL or EDITOR to the command for your editor"
      :editor_failed(:exited(code)) => "the editor exited with code {code}"
      :editor_failed(:killed(signal)) => "the editor was killed by signal {signal}"
      :editor_failed(_) => "the editor couldn't be run"
      :canceled => "canceled, since the text is empty"
      :gave_up(_) => "the text still has errors"
    }
  }
}

// Remembers the user's changes, so that they can be kept if the snapshot isn't saved.
pub type Session {
  opening: Text,
  pub readonly changes: unsaved.Changes = unsaved.Changes {},

  // Whether the first editor returned the very text that it got, as one that doesn't wait does.
  pub readonly is_untouched: Bool = false,
}

pub fn Session.new(ring: Ring, is_in_order: Bool) -> Session {
  Session { opening: opening_text(ring, is_in_order) }
}

// Reopens the editor until the text can be read, or the user leaves its errors as they are.
pub fn Session.run(edit self) -> Ring fails Stopped | io.Error {
  // The result is what the user last saved, and a text that describes a ring is never turned down.
  claim if succeeds {
    last user.any_editor returned :saved(saved) and means(saved, result)
  }

  claim every ring: Ring {
    if last user.any_editor returned :saved(saved) and means(saved, ring) {
      succeeds and result == ring
    }
  }

  var text = @run_editor(@opening)
  loop {
    invariant last user.any_editor returned :saved(saved) and mean_the_same(saved, text)

    return ring_text.parse(text) catch e {
      corrected = @run_editor(error_marks.add(text, e.mistakes))
      if corrected == text { fail Stopped.gave_up(e.mistakes) }
      text = corrected
      continue
    }
  }
}

// Reads a text as the editor saved it. Error marks are comments, so they can stay in, and the
// mistakes then have the text's own line numbers.
pub fn parse_saved(saved: Str) -> Ring fails ring_text.Unreadable {
  claim if succeeds { means(saved, result) }
  claim every ring: Ring {
    if means(saved, ring) { succeeds and result == ring }
  }

  ring_text.parse(error_marks.without_byte_order_marks(saved))
}

fn Session.run_editor(edit self, shown: Str) -> Text fails Stopped | io.Error {
  claim if succeeds {
    last user.any_editor returned :saved(saved) and mean_the_same(saved, result)
  }

  claim every ring: Ring {
    if last user.any_editor returned :saved(saved) and means(saved, ring) { succeeds }
  }

  ending = user.any_editor(shown, io.temp_folder(), ".txt") catch e {
    @changes.editor_file = unsaved.editor_file_named_by(e)
    fail e
  }

  match ending {
    :saved(edited) => {
      @is_untouched = shown == @opening and edited == shown
      text = error_marks.remove(edited)
      proof unmarked_text_means_the_same(edited, text)
      @changes.returned_text = if text.is_blank() or text == @opening { none } else { text }
      if text.is_blank() { fail Stopped.canceled }
      text
    }
    :no_editor => fail Stopped.no_editor
    :failed(status) => fail Stopped.editor_failed(status)
    :draft_left(path, status) => {
      @changes.editor_file = path
      fail Stopped.editor_failed(status)
    }
  }
}

fn opening_text(ring: Ring, is_in_order: Bool) -> Text {
  claim means(result, ring)

  verdict = findings.check(ring, is_in_order).report().join("\n")
  comment = "{instructions}\n\nBefore your changes:\n{verdict}\n"
  proof written_text_means(ring, comment)
  ring_text.format(ring, comment)
}
