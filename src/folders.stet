// A job's three folders. Each may be a link, so the files can stay on the disks where they belong.
import codec
import error
import io

// The name that this program keeps for itself, at the top of the originals and of the outputs.
pub const own_folder = ".letgo"
const marker = "{own_folder}/job"

pub type Job { pub readonly ledger: Path, pub readonly originals: Path, pub readonly outputs: Path }

pub fn Job.at(top: Path) -> Job {
  Job { ledger: "{top}/ledger", originals: "{top}/originals", outputs: "{top}/outputs" }
}

// No path can leave these, and no link inside them is followed.
pub type Trees {
  pub readonly originals: io.Folder,
  pub readonly outputs: io.Folder,
  outputs_path: Path,
}

// Names something below the outputs, for another program.
pub fn Trees.path_to(self, below: Str) -> Path {
  @outputs_path.inside(below) else panic("the name was made from one in a listing")
}

// A new folder is private, since it will hold statements or their names. To share one, make it
// beforehand.
pub fn make_if_missing(folder: Path) {
  if not io.exists(folder) { io.make_private_folders(folder) }
  io.sync_parent(folder)
}

// Marks the originals and the outputs as this job's. It's safe to repeat after a crash.
pub fn Job.mark_trees(self) {
  trees = @open_unmarked()
  if trees.outputs.list_names().any(name => name != own_folder and name != "lost+found") {
    fail error.other("{@outputs.display()} has to be empty")
  }

  id_path: Path = "{@ledger}/id"
  if not io.exists(id_path) { io.save(id_path, codec.hex(Random.bytes(16))) }
  io.sync(@ledger)
  id = io.read_text(id_path)
  mark(trees.originals, id, :originals)
  mark(trees.outputs, id, :outputs)
}

// A mark says which folder it's on, since two disks can be mounted in each other's places.
type Role = originals | outputs

fn mark_for(id: Str, role: Role) -> Text { "{id} {role.name}" }

fn has_mark(tree: io.Folder, id: Str, role: Role) -> Bool {
  if not tree.exists(marker) { return false }
  found = tree.read_text(marker)
  found == mark_for(id, role) or found == id  // An earlier release wrote just the id on both.
}

fn mark(tree: io.Folder, id: Str, role: Role) {
  if tree.exists(marker) and not has_mark(tree, id, role) {
    fail error.other("{tree.name} belongs to another job")
  }

  tree.make_folders(own_folder)
  tree.save(marker, mark_for(id, role))
}

// Without the markers, a disk that isn't mounted would look as if all its files had been removed.
pub fn Job.open_trees(self) -> Trees {
  trees = @open_unmarked()
  id = io.read_text("{@ledger}/id")
  check_mark(trees.originals, id, :originals)
  check_mark(trees.outputs, id, :outputs)
  trees
}

fn check_mark(tree: io.Folder, id: Str, role: Role) {
  if not has_mark(tree, id, role) {
    fail error.other("{tree.name} isn't the folder that this job was created with. Is it mounted?")
  }
}

// Whether a folder below the tree is some job's originals or outputs.
pub fn is_marked(tree: io.Folder, below: Str) -> Bool {
  tree.stat("{below}/{own_folder}")?.kind == :folder and tree.exists("{below}/{marker}")
}

fn Job.open_unmarked(self) -> Trees {
  if overlap(@originals, @outputs) or overlap(@originals, @ledger) or overlap(@outputs, @ledger) {
    fail error.other("none of originals, outputs and ledger may be inside another")
  }

  Trees {
    originals: io.Folder.open_to_edit(@originals),
    outputs: io.Folder.open_to_edit(@outputs),
    outputs_path: @outputs,
  }
}

fn overlap(a: Path, b: Path) -> Bool { io.is_within(a, b) or io.is_within(b, a) }

// Whether there's a regular file at that name, with no link on the way to it.
pub fn has_file(tree: io.Folder, name: Str) -> Bool {
  (tree.stat(name)?.kind == :file) catch io.Error { reason: :link, .. } { false }
}

// Returns "" for a name at the top of its tree.
pub fn parent_of(name: Str) -> Str { name[..name.find_last('/') else 0] }

// Makes the files durable, along with every name on the way to them.
pub fn sync_with_parents(tree: io.Folder, names: [Text]) {
  var paths = Set<Text>()
  for name in names {
    var path: Str = name
    while paths.add(path) { path = parent_of(path) }
  }

  tree.sync_all(paths.keys())
}
