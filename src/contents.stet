// Notes what a path holds, so that a change during the edit can be noticed.
import file_changes
import file_details
import io
import system { FileTime }
import unix { Metadata }

// A file that's larger than this is far from being a snapshot, and may not fit in memory.
const max_bytes_compared = 64 << 20

pub type Contents =
  | no_file  // nothing, or anything but a regular file
  | bytes(List<u8>)
  | unread(Stamp)  // a regular file that's huge, or that this user can't read

// Any write changes this, and so does a `touch` or a `chmod`.
pub data Stamp { device: Int, inode: Int, size: Int, changed: FileTime }

pub fn at(path: Path) -> Contents fails io.Error {
  found = file_details.metadata(path, follow: true) else return :no_file
  if found.kind is not :file { return :no_file }

  bytes = io.read(path, max_bytes: max_bytes_compared) catch e {
    if e.reason is not :too_large | :denied { fail e }
    Metadata { device, inode, size, changed, .. } = found
    return :unread(Stamp { device, inode, size, changed })
  }

  :bytes(bytes)
}

// What a path has to hold for `expected.replace_if_unchanged` to replace it.
pub spec fn of(expected: file_changes.Snapshot) -> Contents {
  if expected.bytes is some(bytes) { :bytes(bytes) } else { :no_file }
}
