// A file as it was before the editor opened, so that a change during the edit can be noticed. Both
// the snapshot and the file at -o are noted this way.
import exec
import file_changes
import file_details
import io
import system { FileTime }
import unix { Metadata }

// A file that's larger than this is far from being a snapshot, and may not fit in memory.
const max_bytes_compared = 64 << 20

pub data NotedFile { path: Path, held: Contents }

pub type Contents =
  | no_file  // nothing, or anything but a regular file
  | bytes(List<u8>)
  | unread(Stamp)       // a regular file that's huge, or that this user can't read
  | streamed(List<u8>)  // what was read from a pipe or a device, which can't be read twice

// Any write changes this, and so does a `touch` or a `chmod`.
pub data Stamp { device: Int, inode: Int, size: Int, changed: FileTime }

// Whether these are the very bytes that were read from the file.
pub fn NotedFile.had(self, bytes: [u8]) -> Bool {
  @held is :bytes(found) | :streamed(found) and found == bytes
}

// Whether a regular file has appeared, changed or been removed since this was noted. A stream has
// nothing left to compare, so it never counts as changed.
pub fn NotedFile.has_changed(self) -> Bool fails io.Error {
  @held is not :streamed(_) and contents_at(@path) != @held
}

// Fails, and leaves the file as it is, if it has changed.
pub fn NotedFile.replace(self, edited: [u8]) fails io.Error {
  // The first two take turns with other runs, which may be saving here at the same moment.
  match @held {
    :bytes(bytes) | :streamed(bytes) =>
      file_changes.Snapshot { bytes }.replace_if_unchanged(@path, edited)
    :no_file if io.stat(@path) is none =>
      file_changes.Snapshot { bytes: none }.replace_if_unchanged(@path, edited)
    :no_file | :unread(_) => {
      if @has_changed() { fail io.error(@path, :changed) }

      // Unlike io.save_or_print, this can be stopped by a signal while it waits for a pipe's
      // reader.
      exec.output_to(@path, add => add(edited))
    }
  }
}

// Reads only a regular file, so that looking at a pipe takes nothing out of it.
pub fn contents_at(path: Path) -> Contents fails io.Error {
  claim if succeeds { result is not :streamed(_) }

  found = file_details.metadata(path, follow: true) else return :no_file
  if found.kind is not :file { return :no_file }

  bytes = io.read(path, max_bytes: max_bytes_compared) catch e {
    if e.reason is not :too_large | :denied { fail e }
    Metadata { device, inode, size, changed, .. } = found
    return :unread(Stamp { device, inode, size, changed })
  }

  :bytes(bytes)
}

// The bytes that were read from the file, if any were.
pub spec fn bytes_of(file: NotedFile) -> List<u8>? {
  match file.held {
    :bytes(bytes) | :streamed(bytes) => bytes
    :no_file | :unread(_) => none
  }
}

// Whether `expected.replace_if_unchanged(target, …)` compares this file with what was noted of it.
pub spec fn is_compared(file: NotedFile, expected: file_changes.Snapshot, target: Path) -> Bool {
  target == file.path and file.held is not :unread(_) and expected.bytes == bytes_of(file)
}
