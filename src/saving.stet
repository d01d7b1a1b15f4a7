// Where an edited ring is saved: over the snapshot that it came from, or at the path that -o names.
import exec
import file_changes
import file_details
import io
import ./noted_file { NotedFile, bytes_of, is_compared }

// The place that -o names. It may be the snapshot under another name, and since a link can change
// during the edit, that's asked at two times:
// - `was_snapshot` is what the user meant, and decides what they're told after a failed save. It
//   needs no look at the disk, which may be failing by then.
// - `is_still_snapshot` is what's true at the save, and decides which file is written.
pub type Output { pub readonly file: NotedFile, pub readonly was_snapshot: Bool }

// -o names the file or pipe that the editor and the report print to.
pub data SharedOutput { path: Path }

SharedOutput is Shown {
  fn text(self) -> Text { "can't save to {@path}, since it's standard output or error" }
}

// Fails if `path` is printed to, is a folder, or isn't in one.
pub fn Output.new(path: Path, snapshot_path: Path) -> Output fails SharedOutput | io.Error {
  claim if succeeds {
    result.file.path == path
      and last noted_file.contents_at(path) returned held
      and result.file.held == held
  }

  if is_printed_to(path) { fail SharedOutput { path } }
  if io.stat(path) is some(found) {
    if found.kind is :folder { fail io.error(path, :is_folder) }
  } else {
    check_folder_of(path)
  }

  Output {
    file: NotedFile { path, held: noted_file.contents_at(path) },
    was_snapshot: leads_to_same_name(path, snapshot_path),
  }
}

// `source` is the snapshot. Fails if the file that would be replaced has changed during the edit.
pub fn save(source: NotedFile, out: Output?, edited: [u8]) fails io.Error {
  proved require bytes_of(source) is not none

  claim never uses files except [
    files.read,
    file_changes.Snapshot.replace_if_unchanged,
    exec.output_to,
  ]
  claim if out is none and bytes_of(source) == edited {
    file_changes.Snapshot.replace_if_unchanged never called and exec.output_to never called
  }

  claim before file_changes.Snapshot.replace_if_unchanged(expected, target, bytes) {
    bytes == edited
      and (is_compared(source, expected, target)
        or (out is some(other) and is_compared(other.file, expected, target)))
  }

  claim before exec.output_to(target, _) {
    out is some(other)
      and target == other.file.path
      and last noted_file.contents_at(target) returned found
      and found == other.file.held
  }

  claim if succeeds and bytes_of(source) != edited {
    file_changes.Snapshot.replace_if_unchanged returned _ or exec.output_to returned _
  }

  if out is some(other) and not other.is_still_snapshot(source.path) {
    other.file.replace(edited)
  } else if not source.had(edited) {
    source.replace(edited)
  }
}

// If the snapshot has been removed, a name that led to it still counts.
fn Output.is_still_snapshot(self, snapshot_path: Path) -> Bool {
  if not @was_snapshot { return false }
  leads_to_same_name(@file.path, snapshot_path)
    or (io.stat(@file.path) is none and io.stat(snapshot_path) is none)
}

// Whether standard output or standard error goes to this file or pipe. A terminal or /dev/null
// doesn't count, since it keeps nothing.
fn is_printed_to(path: Path) -> Bool {
  if io.stat(path)?.kind is some(:char_device) { return false }
  io.is_same_file(path, "/dev/stdout") or io.is_same_file(path, "/dev/stderr")
}

// Fails unless there's a folder for a new file at `path`, or where the link at `path` leads.
fn check_folder_of(path: Path) {
  target = file_details.resolve_link(path)
  if target.display().ends_with("/") { fail io.error(path, :missing) }

  // The limits don't list the folder, and this is the one way to it that they allow.
  if FileInfo.open_parent(target, :read) is :failed(reason) { fail io.error(path, reason) }
}

// A save replaces one name, so a hard link to a file is a different place to save.
fn leads_to_same_name(first: Path, second: Path) -> Bool {
  io.is_same_file(first, second) and io.real_path(first) == io.real_path(second)
}
