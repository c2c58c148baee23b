// Runs the supplied programs on one file. They may be faulty, so they only ever see a copy of it.
import error
import exec
import file_details
import io
import unix
import ./digests
import ./events { Converter }
import ./folders { Trees }
import ./lots { Digest }
import ./work { Scratch }

// Each program is run as `PROGRAM INPUT OUTPUT`, and exits with 0 if all is well.
pub data Programs { version: Text, converter: Path, verifier: Path?, timeout: Duration }

// A verified output that's still in the work folder, at `path` below the outputs. Other modules
// can't make one.
pub type Draft {
  pub readonly path: Text,
  pub readonly original: Digest,
  pub readonly output: Digest,
}

// This file can't be converted, though others may be.
pub data Unconvertible { reason: Text }

pub fn Programs.identify(self) -> Converter {
  Converter {
    version: @version,
    program: digests.of_file(file_details.open_regular_file(@converter)),
    verifier: if @verifier is some(path) {
      digests.of_file(file_details.open_regular_file(path))
    } else {
      none
    },
  }
}

// An original that's being converted. While it's open, no new file can pass for it.
type Original { name: Text, file: io.File }

// Converts the original called `name`.
pub fn Programs.make_draft(self, trees: Trees, name: Str, scratch: Scratch) -> Draft {
  // The output is only taken once the converter, and then any verifier, have succeeded.
  claim if succeeds { take_output returned result.output }
  claim before take_output(_, _, _, _) { Programs.run(role: "the converter") returned _ }
  claim if succeeds and @verifier is not none {
    last Programs.run(_, _, role, _, _) returned _ and role == "the verifier"
  }

  // It was alone in its folder once the converter had ended.
  claim if succeeds {
    after Programs.run(_, _, role, _, _) returned _ {
      role != "the converter" or any io.Folder.list_names(tree, path) returned names {
        tree.name == trees.outputs.name and path == "{scratch.top}/out" and names.size == 1
      }
    }
  }

  // The output had the draft's digest both before and after the verifier ran.
  claim before Programs.run(_, _, role, _, _) { role != "the verifier" or take_output returned _ }
  claim take_output.calls.size <= 1
  claim if succeeds and @verifier is not none {
    last take_output(_, _, taken, _) returned _
      and after Programs.run returned _ { digests.find(name: taken) returned some(result.output) }
  }

  trees.outputs.make_folders(scratch.output_folder(), durable: false)
  original = open_original(trees, name)
  input_digest = copy_original(trees, original, scratch.input())
  @run_converter(trees, original, scratch)

  output_digest = take_output(trees, original, scratch.output(), scratch.draft())
  expect_lone_output(trees, scratch)
  draft = Draft { path: scratch.draft(), original: input_digest, output: output_digest }
  if @verifier is some(verifier) { @run_verifier(verifier, trees, original, scratch, draft) }

  _ = work.discard(trees.outputs, scratch.top)
  draft
}

// If the original has left its place meanwhile, that's the reason, even if the converter failed.
fn Programs.run_converter(self, trees: Trees, original: Original, scratch: Scratch) {
  (input, output) = (trees.path_to(scratch.input()), trees.path_to(scratch.output()))
  @run(@converter, "the converter", input, output) catch Unconvertible(failure) {
    _ = expect_in_place(trees.originals, original.name, original.file)
    fail failure
  }

  _ = expect_in_place(trees.originals, original.name, original.file)
  scratch.open_up_output(trees.outputs)
}

// Fails unless the verifier is satisfied with the very bytes that the draft's digests are of.
fn Programs.run_verifier(
  self,
  verifier: Path,
  trees: Trees,
  original: Original,
  scratch: Scratch,
  draft: Draft,
) {
  // The converter may have changed its copy.
  input = scratch.make_way_for_input(trees.outputs)
  if copy_original(trees, original, input) != draft.original { fail original_changed() }

  @run(verifier, "the verifier", trees.path_to(input), trees.path_to(scratch.output()))
  scratch.open_up_output(trees.outputs)

  left = digests.find(trees.outputs, scratch.output()) catch e { fail unreadable("output", e) }
  if left != draft.output {
    fail Unconvertible { reason: "the verifier changed the output" }
  }
}

fn Programs.run(self, program: Path, role: Str, input: Path, output: Path) {
  claim if succeeds {
    any exec.run returned run { run.status == :exited(0) and run.complete }
      or any exec.run failed e { e.result.status == :exited(0) and e.result.complete }
  }

  // A tree ends whatever the program leaves running, which could otherwise go on writing.
  options = exec.Start { output: :discard, error: :inherit, group: :tree(0s) }
  command: Command = "{program} {exec.any_argument(input)} {exec.any_argument(output)}"
  result = exec.run(command, options, timeout: @timeout) catch e { e.result }
  problem = match result.status {
    :exited(0) => if result.complete { return } else { "left a process running" }
    :exited(code) => "exited with {code}"
    :killed(signal) => "was killed by signal {signal}"
    :timed_out => "took too long"
    :needs_terminal => "needed the terminal"
    :too_large | :canceled => "was stopped"
    // These are no fault of the file's, and every other file would meet them too.
    :not_runnable => fail error.other("{program.display()} isn't a program that can be run")
    :failed(cause) => fail io.error(program, cause)
  }

  fail Unconvertible { reason: "{role} {problem}" }
}

fn open_original(trees: Trees, name: Str) -> Original {
  Original { name, file: trees.originals.open(name) catch e { fail unreadable("original", e) } }
}

fn copy_original(trees: Trees, original: Original, path: Str) -> Digest {
  trees.outputs.make_folders(folders.parent_of(path), durable: false)
  digests.copy_file(original.file, trees.outputs.create_new(path, replacing: none)) catch e {
    // One bad original mustn't stop every run at the same place, though a full disk should.
    if e.path == original.file.name { fail unreadable("original", e) }
    fail e
  }
}

// Fails unless the name is still this open file's.
fn expect_in_place(folder: io.Folder, name: Str, original: io.File) -> unix.Metadata {
  found = file_details.metadata_in(folder, name) catch e {
    fail if e.reason is :link { original_changed() } else { unreadable("original", e) }
  }

  present = found else fail original_changed()
  if not present.is_same_file(file_details.metadata_of(original)) { fail original_changed() }
  present
}

// Takes the output as the draft, if it's fit to be one. That's a new file, so it isn't a link to
// anything.
fn take_output(trees: Trees, original: Original, output: Str, draft: Str) -> Digest {
  claim if succeeds {
    any io.File.size(_) returned size { size != 0 }
  }

  source = open_output_unless_empty(trees, output)
  target = create_with_permissions_of(original, trees, draft)
  digests.copy_file(source, target)
}

fn open_output_unless_empty(trees: Trees, path: Str) -> io.File {
  output = trees.outputs.open(path) catch e { fail unreadable("output", e) }
  if output.size() == 0 { fail Unconvertible { reason: "the output is empty" } }
  output
}

// Permissions, with their ACL and attributes, can only be copied by name. So this fails unless the
// original has its name before and after, with the same change time, which any move would set.
fn create_with_permissions_of(original: Original, trees: Trees, path: Str) -> io.File {
  trees.originals.with_parent(original.name, (folder, own_name) => {
    seen = expect_in_place(folder, own_name, original.file)
    target = trees.outputs.create_new(path, replacing: own_name, replacing_in: folder)
    if expect_in_place(folder, own_name, original.file).changed != seen.changed {
      fail original_changed()
    }

    target
  }) catch io.Error { reason: :missing | :link | :is_folder | :not_folder | :not_file, .. } {
    fail original_changed()
  }
}

// Anything else in the output's folder may be part of the conversion, and would be discarded.
fn expect_lone_output(trees: Trees, scratch: Scratch) {
  names = trees.outputs.list_names(scratch.output_folder()) catch e { fail unreadable("output", e) }
  if names.size != 1 {
    fail Unconvertible { reason: "the converter left more than its output" }
  }
}

fn unreadable(role: Str, cause: io.Error) -> Unconvertible {
  Unconvertible { reason: "the {role} can't be read: {cause.reason}" }
}

fn original_changed() -> Unconvertible {
  Unconvertible { reason: "the original changed during the conversion" }
}
