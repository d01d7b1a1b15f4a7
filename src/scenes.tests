// Helpers for the tests that run the real main on a simulated machine, with a scripted editor.
import file_changes
import file_details
import io
import system
import tasks
import unix
import server/scenarios {
  CommandResult, HostProcess, main_host, read_file, start_command, write_file,
}
import ./error_marks
import ./main
import ./samples { broken_chain_bytes, sample_bytes }
import ./snapshot

// Running the program

// Runs a test's commands on a machine whose editor is opened once for each line of `script`.
pub fn with_editor(script: [Str], scene: fn()) {
  scenarios.run(
    main.main,
    autostart: false,
    settings: ["EDITOR=scripted"],
    files: [
      ("ring.bin", sample_bytes()),
      ("script", script.map(line => "{line}\n").join("").bytes),
      ("/tmp/other", "".bytes),
    ],
    other_programs: _ => scripted_editor(),
    scene,
  )
}

// Runs a test's commands on a machine that has no editor, and checks that they change no file.
pub fn with_file(name: Str, contents: [u8], scene: fn()) {
  scenarios.run(main.main, autostart: false, files: [(name, contents)], () => {
    before = main_host().edit_disk(disk => copy disk.files)
    scene()
    expect main_host().edit_disk(disk => disk.files == before)
  })
}

// Calls `interfere` while the editor sleeps, and returns how the command ended, within `limit`.
pub fn run_and_interfere(
  arguments: Str,
  limit: Duration = 2m,
  interfere: fn(HostProcess),
) -> CommandResult {
  command = start_command(arguments)
  scenarios.wait(1s)
  interfere(command)
  exit_code = command.wait_for_exit(limit) else panic("the command is still running")
  CommandResult { exit_code, stdout: command.stdout(), stderr: command.stderr() }
}

// The scripted editor

// A step that sets the used bit of the sample's pending descriptor.
pub const mark_used = "id 1 flags avail>id 1 flags avail used"

// The text that the editor was last given.
pub fn seen() -> Text { read_file("seen") else panic("the editor was opened") }

// Stands in for the shell that runs the editor. Each time it's opened, it takes one line from the
// file "script", and does that line's steps, which have a `;` between them. It saves after each
// step that doesn't quit. The step `OLD>NEW` replaces text.
fn scripted_editor() -> u8 {
  play_script() catch e { io.report(1, "editor: {e}") }
}

fn play_script() -> u8 {
  file = system.any_path(Env.get("APP_FILE") else panic("the editor is given a file"))
  var text = io.read_text(file)
  io.save("seen", text)
  script = io.read_text("script")
  (steps, some(later)) = script.cut('\n') else panic("the editor was opened too often")
  io.save("script", later)
  for step in steps.split(';') {
    match step.cut('>') {
      (from, some(to)) => text = text.replace(from, to)
      ("clear", none) => text = ""
      ("unmark", none) => text = error_marks.remove(text)
      ("renew", none) => io.remove(file)  // So it saves a new file, with the usual permissions.
      ("block", none) => io.make_folders("out.bin")  // So a save to out.bin fails.
      ("sleep_then_save", none) => _ = tasks.sleep(1m)
      ("sleep_then_quit", none) => {
        _ = tasks.sleep(1m)
        return 0
      }
      ("abort", none) => return 1
      else => {}
    }

    io.save(file, text)
  }

  0
}

// What the program prints

pub const all_clear = "No descriptor contradicts the driver's wrap counter.\n"

pub const not_changed =
  "ringedit: the text wasn't changed. If your editor is still open, make its command wait.\n"

pub const marked_used_report = """
  Descriptor 1 contradicts the driver's wrap counter, 1: it has avail=1 used=1.
  It's below the driver's next index, so it's from this lap and needs avail=1.
  The device hasn't reached it, so it needs used=0.

  """

pub fn changed_meanwhile(path: Str) -> Text {
  "ringedit: {path} changed while you edited, so the report is about the ring in the editor.\n"
}

pub fn refused(exit_code: Int, message: Str) -> CommandResult {
  CommandResult { exit_code, stderr: "ringedit: {message}\n" }
}

// What it leaves on the disk

// Returns the file that a command said it kept the user's text in.
pub fn kept_path(stderr: Str) -> Text {
  (_, some(path)) = stderr.cut_text("your text is in ") else panic("no kept text was named")
  path.trim()
}

pub fn kept_text(stderr: Str) -> Text {
  read_file(kept_path(stderr)) else panic("the kept text is missing")
}

pub fn details_of(path: Str) -> unix.Metadata {
  found = main_host().run_function(() => file_details.metadata(system.any_path(path), follow: true))
  found else panic("the file exists")
}

pub fn temporary_files() -> List<Text> {
  paths = main_host().edit_disk(disk => disk.files.keys())
  paths.filter(path => path.starts_with("/tmp/") and path != "/tmp/other")
}

// Unlike read_file_bytes, this follows links.
pub fn contents_of(path: Str) -> List<u8>? {
  main_host().run_function(() => file_changes.snapshot(system.any_path(path)).bytes)
}

// Links, and other programs

// Names for files that all start with the sample's bytes, each with the name that it leads to.
pub const names: List<(Text, Text)> = [
  ("ring.bin", "ring.bin"),
  ("./ring.bin", "ring.bin"),
  ("to-ring.bin", "ring.bin"),
  ("hard.bin", "hard.bin"),
  ("to-hard.bin", "hard.bin"),
  ("copy.bin", "copy.bin"),
]

pub fn make_names() {
  write_file("copy.bin", sample_bytes())
  main_host().run_function(() => {
    file_details.make_hard_link("ring.bin", "hard.bin")
    file_details.make_symlink("ring.bin", "to-ring.bin")
    file_details.make_symlink("hard.bin", "to-hard.bin")
  })
}

// What another program may do to a file while the editor is open.
pub type Meddling = nothing | same_bytes | other_ring | emptied | too_long | removed

// Returns what a file holds afterward, if it held `before`.
pub fn Meddling.result(self, before: List<u8>?) -> List<u8>? {
  match self {
    :nothing | :same_bytes => before
    :other_ring => broken_chain_bytes()
    :emptied => List<u8>()
    :too_long => concat([before else [], List.filled(snapshot.max_bytes, u8(0))])
    :removed => none
  }
}

pub fn Meddling.apply(self, path: Str) {
  if self is :nothing { return }
  after = @result(contents_of(path))
  main_host().run_function(() => {
    io.remove(system.any_path(path))
    if after is some(bytes) { io.save(system.any_path(path), bytes) }
  })
}
