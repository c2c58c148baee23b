// The folder below the outputs where converters and verifiers work, and may leave anything.
import file_details
import io
import ./folders { own_folder }

pub const folder = "{own_folder}/work"

// Gives a folder's owner all rights to it again, if that's this user.
pub fn open_up(outputs: io.Folder, path: Str) {
  proved require path.starts_with(folder)

  // A file may be a hard link to one elsewhere, so only a folder is changed.
  claim before file_details.set_metadata<io.Folder>(_, changed, _, _, _, _, _) {
    last file_details.metadata_in(path: changed) returned some(found) and found.kind is :folder
  }

  {
    found = file_details.metadata_in(outputs, path) else return
    if found.kind is :folder and found.mode & 0o700 != 0o700 {
      file_details.set_metadata(outputs, path, mode: found.mode | 0o700)
    }
  } catch io.Error { reason: :denied | :link, .. } {}
}

// Removes a folder, whatever the modes in it. Returns false if some of it has to stay, as another
// user's folder does.
pub fn discard(outputs: io.Folder, path: Str, durable: Bool = false) -> Bool {
  proved require path.starts_with(folder)

  if remove_if_allowed(outputs, path, durable) { return true }

  open_up(outputs, path)
  _ = outputs.walk(
    path,
    enter: below => {
      open_up(outputs, "{path}/{below}")
      true
    },
    on_failure: (_, e) => if e.reason is not :denied { fail e },
  ) catch io.Error { reason: :denied, .. } {
    []
  }

  remove_if_allowed(outputs, path, durable)
}

fn remove_if_allowed(outputs: io.Folder, path: Str, durable: Bool) -> Bool {
  outputs.remove_tree(path, durable) catch io.Error { reason: :denied, .. } { return false }
  true
}
