// The path that -o names, as it was before the editor opened, and how to save there.
import exec
import file_changes
import file_details
import io
import ./contents { Contents }

pub type Output {
  pub readonly path: Path,
  pub readonly held: Contents,
  pub readonly was_snapshot: Bool,
}

// Fails if `path` is a folder, or isn't in one.
pub fn Output.new(path: Path, snapshot_path: Path) -> Output {
  claim if succeeds {
    result.path == path and last contents.at(path) returned held and result.held == held
  }

  if io.stat(path) is some(found) {
    if found.kind is :folder { fail io.error(path, :is_folder) }
  } else {
    check_folder_of(path)
  }

  Output { path, held: contents.at(path), was_snapshot: leads_to_same_name(path, snapshot_path) }
}

// Whether saving here is an edit in place. During the edit, a link may have been changed to lead
// elsewhere, or the snapshot may have been removed.
pub fn Output.is_snapshot(self, snapshot_path: Path) -> Bool {
  if not @was_snapshot { return false }
  leads_to_same_name(@path, snapshot_path)
    or (io.stat(@path) is none and io.stat(snapshot_path) is none)
}

// Fails if a regular file has appeared here, changed or been removed since the editor opened.
pub fn Output.replace(self, edited: [u8]) {
  // The first two take turns with other runs, which may be saving here at the same moment.
  match @held {
    :bytes(bytes) => file_changes.Snapshot { bytes }.replace_if_unchanged(@path, edited)
    :no_file if io.stat(@path) is none =>
      file_changes.Snapshot { bytes: none }.replace_if_unchanged(@path, edited)
    :no_file | :unread(_) => {
      if contents.at(@path) != @held { fail io.error(@path, :changed) }

      // Unlike io.save_or_print, this can be stopped by a signal while it waits for a pipe's
      // reader.
      exec.output_to(@path, add => add(edited))
    }
  }
}

// Fails unless there's a folder for a new file at `path`, or where the link at `path` leads.
fn check_folder_of(path: Path) {
  target = file_details.resolve_link(path)
  if target.display().ends_with("/") { fail io.error(path, :missing) }

  // The limits don't list the folder, and this is the one way to it that they allow.
  if FileInfo.open_parent(target, :read) is :failed(reason) { fail io.error(path, reason) }
}

// A save replaces one name, so a hard link to a file is a different place to save.
fn leads_to_same_name(first: Path, second: Path) -> Bool {
  io.is_same_file(first, second) and io.real_path(first) == io.real_path(second)
}
