// Keeps two runs from saving in one folder at once, which would mix their scales.
import file_details
import io

pub table Problem | message: Str {
  in_use          | "the folder is in use by another run"
  replaced        | "the folder was replaced while this run was saving"
}

// Keeps other runs out until the result is dropped, or this one ends. It's none if the folder can't
// be locked, which is no reason not to save there.
pub fn acquire(folder: Path) -> io.Lock? {
  // `io.lock` would need a slash after the path, and then fails for one such as `out/.`.
  io.Folder.open_to_edit(folder).lock(0s) catch error {
    if error.reason is :busy { fail Problem.in_use }
    return none
  }
}

// A save goes by the path, so if that now leads to another folder, the lock doesn't cover it.
pub fn confirm(folder: Path, lock: io.Lock?) {
  if lock is some(held) and is_replaced(folder, held) { fail Problem.replaced }
}

// It's false if the path leads nowhere, since the save then says why.
fn is_replaced(folder: Path, lock: io.Lock) -> Bool {
  locked = file_details.metadata_of(lock.file) catch _ { return false }
  found = file_details.metadata(folder, follow: true) catch _ { return false }
  found is some(other) and not other.is_same_file(locked)
}
