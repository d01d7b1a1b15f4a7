// The options of both commands. The comments on `Options` are the text of --help.
import cli

// Opens a packed-ring snapshot in your editor, saves your changes, and checks the ring.
pub data Options {
  file: cli.File,
  out: cli.File?,  // save to FILE, and leave the snapshot as it is
  buffers: Bool,   // list the pending buffers instead of editing
  text: Bool,      // with --buffers, read the editor's text instead of a snapshot
  in_order: Bool,  // the device finishes buffers in order, so a repeated id is a fault
}
  where not buffers or out is none, "--buffers saves nothing, so it can't go with -o",
    buffers or not text, "--text needs --buffers"

pub Options is cli.Cli { file as "SNAPSHOT", out as "-o --out FILE" }
