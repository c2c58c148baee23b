// Runs the supplied programs on one file. They may be faulty, so they only ever see a copy of it.
import error
import exec
import file_details
import io
import unix
import ./digests
import ./events { Converter }
import ./folders { Trees }
import ./lots { Digest }
import ./work

// Each program is run as `PROGRAM INPUT OUTPUT`, and exits with 0 if all is well.
pub data Programs { version: Text, converter: Path, verifier: Path?, timeout: Duration }

// A verified output that's still in the work folder, at `path` below the outputs. Other modules
// can't make one.
pub type Draft {
  pub readonly path: Text,
  pub readonly original: Digest,
  pub readonly output: Digest,
}

// This file can't be converted, though others may be.
pub data Unconvertible { reason: Text }

pub fn Programs.identify(self) -> Converter {
  Converter {
    version: @version,
    program: digests.of_file(file_details.open_regular_file(@converter)),
    verifier: if @verifier is some(path) {
      digests.of_file(file_details.open_regular_file(path))
    } else {
      none
    },
  }
}

// Converts the original called `name`. `scratch` is an unused name in the work folder.
pub fn Programs.make_draft(self, trees: Trees, name: Str, suffix: Str, scratch: Str) -> Draft {
  proved require scratch.starts_with(work.folder)

  // The output is only taken once the converter, and then any verifier, have succeeded.
  claim if succeeds { copy_output returned result.output }
  claim before copy_output(_, _, _, _, _) { Programs.run(role: "the converter") returned _ }
  claim if succeeds and @verifier is not none {
    last Programs.run(_, _, role, _, _) returned _ and role == "the verifier"
  }

  // It was alone in its folder once the converter had ended.
  claim if succeeds {
    after Programs.run(_, _, role, _, _) returned _ {
      role != "the converter" or any io.Folder.list_names(tree, path) returned names {
        tree.name == trees.outputs.name and path == "{scratch}/out" and names.size == 1
      }
    }
  }

  // The output had the draft's digest both before and after the verifier ran.
  claim before Programs.run(_, _, role, _, _) { role != "the verifier" or copy_output returned _ }
  claim copy_output.calls.size <= 1
  claim if succeeds and @verifier is not none {
    last copy_output(_, _, _, copied, _) returned _
      and after Programs.run returned _ { digests.find(name: copied) returned some(result.output) }
  }

  // Converters often go by a file's name, so both files have their real ones.
  file_name = name.cut_last('/').1 else name
  input = "{scratch}/in/{file_name}"
  output = "{scratch}/out/{file_name}{suffix}"
  trees.outputs.make_folders("{scratch}/out", durable: false)

  // While it's open, no new file can pass for it.
  source = trees.originals.open(name) catch e { fail unreadable("original", e) }
  original = copy_original(trees, source, input)
  @run(
    @converter,
    "the converter",
    trees.path_to(input),
    trees.path_to(output),
  ) catch Unconvertible(failure) {
    _ = expect_in_place(trees.originals, name, source)
    fail failure
  }

  _ = expect_in_place(trees.originals, name, source)
  open_up_output(trees, scratch)
  draft = Draft {
    path: "{scratch}.draft",
    original,
    output: copy_output(trees, name, source, output, "{scratch}.draft"),
  }

  // Anything else may be part of the conversion, and would go with the work folder.
  written = trees.outputs.list_names("{scratch}/out") catch e { fail unreadable("output", e) }
  if written.size != 1 {
    fail Unconvertible { reason: "the converter left more than its output" }
  }

  if @verifier is some(verifier) {
    // The converter may have changed its copy.
    is_cleared = work.discard(trees.outputs, "{scratch}/in")
    fresh = if is_cleared { input } else { "{scratch}/fresh/{file_name}" }
    if copy_original(trees, source, fresh) != original { fail original_changed() }

    @run(verifier, "the verifier", trees.path_to(fresh), trees.path_to(output))
    open_up_output(trees, scratch)

    // Otherwise there's no telling which bytes it was satisfied with.
    left = digests.find(trees.outputs, output) catch e { fail unreadable("output", e) }
    if left != draft.output {
      fail Unconvertible { reason: "the verifier changed the output" }
    }
  }

  _ = work.discard(trees.outputs, scratch)
  draft
}

// A program may have taken away the rights to the folders on the way to its output.
fn open_up_output(trees: Trees, scratch: Str) {
  proved require scratch.starts_with(work.folder)

  work.open_up(trees.outputs, scratch)
  work.open_up(trees.outputs, "{scratch}/out")
}

fn copy_original(trees: Trees, source: io.File, path: Str) -> Digest {
  trees.outputs.make_folders(folders.parent_of(path), durable: false)
  digests.copy_file(source, trees.outputs.create_new(path, replacing: none)) catch e {
    // One bad original mustn't stop every run at the same place, though a full disk should.
    if e.path == source.name { fail unreadable("original", e) }
    fail e
  }
}

fn unreadable(role: Str, cause: io.Error) -> Unconvertible {
  Unconvertible { reason: "the {role} can't be read: {cause.reason}" }
}

fn original_changed() -> Unconvertible {
  Unconvertible { reason: "the original changed during the conversion" }
}

// Fails unless the name is still this open file's.
fn expect_in_place(folder: io.Folder, name: Str, original: io.File) -> unix.Metadata {
  found = file_details.metadata_in(folder, name) catch e {
    fail if e.reason is :link { original_changed() } else { unreadable("original", e) }
  }

  present = found else fail original_changed()
  if not present.is_same_file(file_details.metadata_of(original)) { fail original_changed() }
  present
}

// The draft is a new file, so it isn't a link to anything, and has the original's permissions.
fn copy_output(trees: Trees, name: Str, original: io.File, output: Str, draft: Str) -> Digest {
  claim if succeeds {
    any io.File.size(_) returned size { size != 0 }
  }

  source = trees.outputs.open(output) catch e { fail unreadable("output", e) }
  if source.size() == 0 { fail Unconvertible { reason: "the output is empty" } }
  digests.copy_file(source, create_draft(trees, name, original, draft))
}

// Permissions, with their ACL and attributes, can only be copied by name. So the original has to
// have its name before and after, with the same change time, which a move away and back would set.
fn create_draft(trees: Trees, name: Str, original: io.File, draft: Str) -> io.File {
  trees.originals.with_parent(name, (folder, own_name) => {
    seen = expect_in_place(folder, own_name, original)
    target = trees.outputs.create_new(draft, replacing: own_name, replacing_in: folder)
    if expect_in_place(folder, own_name, original).changed != seen.changed {
      fail original_changed()
    }

    target
  }) catch io.Error { reason: :missing | :link | :is_folder | :not_folder | :not_file, .. } {
    fail original_changed()
  }
}

fn Programs.run(self, program: Path, role: Str, input: Path, output: Path) {
  claim if succeeds {
    any exec.run returned run { run.status == :exited(0) and run.complete }
      or any exec.run failed e { e.result.status == :exited(0) and e.result.complete }
  }

  // A tree ends whatever the program leaves running, which could otherwise go on writing.
  options = exec.Start { output: :discard, error: :inherit, group: :tree(0s) }
  command: Command = "{program} {exec.any_argument(input)} {exec.any_argument(output)}"
  result = exec.run(command, options, timeout: @timeout) catch e { e.result }
  problem = match result.status {
    :exited(0) => if result.complete { return } else { "left a process running" }
    :exited(code) => "exited with {code}"
    :killed(signal) => "was killed by signal {signal}"
    :timed_out => "took too long"
    :needs_terminal => "needed the terminal"
    :too_large | :canceled => "was stopped"
    // These are no fault of the file's, and every other file would meet them too.
    :not_runnable => fail error.other("{program.display()} isn't a program that can be run")
    :failed(cause) => fail io.error(program, cause)
  }

  fail Unconvertible { reason: "{role} {problem}" }
}
