// The folder below the outputs where converters and verifiers work, and may leave anything.
import file_details
import io
import ./folders { own_folder }

pub const folder = "{own_folder}/work"

// One file's place in the work folder. Converters often go by a file's name, so its input and its
// output have their real ones. Every path is below the outputs.
pub type Scratch { pub readonly top: Text, file_name: Text, suffix: Text }
  claim @top.starts_with(folder)

// `top` has to be unused, and `name` is the original's.
pub fn Scratch.new(top: Str, name: Str, suffix: Str) -> Scratch {
  proved require top.starts_with(folder)

  Scratch { top, file_name: name.cut_last('/').1 else name, suffix }
}

pub fn Scratch.input(self) -> Text { "{@top}/in/{@file_name}" }
pub fn Scratch.output_folder(self) -> Text { "{@top}/out" }
pub fn Scratch.output(self) -> Text { "{@output_folder()}/{@file_name}{@suffix}" }

// It's beside the programs' folders, where their modes can't reach it.
pub fn Scratch.draft(self) -> Text { "{@top}.draft" }

// Discards the input, and returns a free path for another. That's the same one, if it could go.
pub fn Scratch.make_way_for_input(self, outputs: io.Folder) -> Text {
  if discard(outputs, "{@top}/in") { @input() } else { "{@top}/fresh/{@file_name}" }
}

// A program may have taken away the rights to the folders on the way to its output.
pub fn Scratch.open_up_output(self, outputs: io.Folder) {
  open_up(outputs, @top)
  open_up(outputs, @output_folder())
}

// Gives a folder's owner all rights to it again, if that's this user.
fn open_up(outputs: io.Folder, path: Str) {
  proved require path.starts_with(folder)

  // A file may be a hard link to one elsewhere, so only a folder is changed.
  claim before file_details.set_metadata<io.Folder>(_, changed, _, _, _, _, _) {
    last file_details.metadata_in(path: changed) returned some(found) and found.kind is :folder
  }

  {
    found = file_details.metadata_in(outputs, path) else return
    if found.kind is :folder and found.mode & 0o700 != 0o700 {
      file_details.set_metadata(outputs, path, mode: found.mode | 0o700)
    }
  } catch io.Error { reason: :denied | :link, .. } {}
}

// Removes a folder, whatever the modes in it. Returns false if some of it has to stay, as another
// user's folder does.
pub fn discard(outputs: io.Folder, path: Str, durable: Bool = false) -> Bool {
  proved require path.starts_with(folder)

  if remove_if_allowed(outputs, path, durable) { return true }

  open_up(outputs, path)
  _ = outputs.walk(
    path,
    enter: below => {
      open_up(outputs, "{path}/{below}")
      true
    },
    on_failure: (_, e) => if e.reason is not :denied { fail e },
  ) catch io.Error { reason: :denied, .. } {
    []
  }

  remove_if_allowed(outputs, path, durable)
}

fn remove_if_allowed(outputs: io.Folder, path: Str, durable: Bool) -> Bool {
  outputs.remove_tree(path, durable) catch io.Error { reason: :denied, .. } { return false }
  true
}
