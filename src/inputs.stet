// Hashes what the stages are declared to depend on. An input counts by its contents, so a file
// that's only touched is unchanged, and one that's rewritten under its old size and time isn't.
import codec
import file_details
import io
import sha256
import unix { Metadata }
import ./changes { Member, Waypoint, path_of }
import ./pipeline { Stage }
import ./recipe { Digest, Input, Reading, Recipe, Step }
import ./walk
import ./watcher { Watcher }

// `digest` is what the member counts as in a recipe.
data Hashed { member: Member, digest: Digest }

// What a declared name holds, and what leads there.
data Tree { members: List<Hashed>, waypoints: List<Waypoint> }

// `recipe` has a step for each of the stages, and `trees` has each one's declared files.
pub type Snapshot {
  pub readonly recipe: Recipe,
  pub readonly readings: List<Reading>,
  trees: List<List<Tree>>,
  pub watcher: Watcher,
}

// The files that repipe keeps in `store_folder` are left out of any folder that holds them, and so
// is anything named .repipe.
pub fn snapshot(stages: [Stage], store_folder: Path?, readings: [Reading] = []) -> Snapshot {
  claim if succeeds {
    result.recipe.steps.size == stages.size and recipe.begins(result.recipe, stages)
  }

  claim if succeeds {
    every index, step in result.recipe.steps {
      every command: Text {
        recipe.has_input(step.inputs, :probe, command) == recipe.was_read(readings, index, command)
      }
    }
  }

  own_store = walk.find_store(store_folder)
  var steps = List<Step>(), trees = List<List<Tree>>(), watcher = Watcher.new()
  for index, stage in stages {
    var own_trees = List<Tree>()
    var step = read_step(stage, own_store, edit own_trees, edit watcher)
    step.inputs.append(probed_inputs(readings, index))
    steps.push(step)
    trees.push(own_trees)
  }

  Snapshot { recipe: Recipe { folder: io.real_path("."), steps }, readings, trees, watcher }
}

fn read_step(
  stage: Stage,
  own_store: Metadata?,
  edit trees: List<Tree>,
  edit watcher: Watcher,
) -> Step {
  claim if succeeds { recipe.is_step_for(result, stage) }
  claim if succeeds {
    every input in result.inputs { input.kind is not :probe }
  }

  var inputs = List<Input>()
  file_names = in_order(stage.inputs)
  for at, name in file_names {
    invariant recipe.has_just(inputs, file_names[..at], [])

    // A misspelled name would otherwise count as unchanged forever.
    if not changes.exists(name) { fail io.error(path_of(name), :missing) }
    tree = read_tree(name, own_store, edit watcher)
    inputs.push(Input { kind: :file, name, digest: tree.digest() })
    trees.push(tree)
  }

  variables = in_order(stage.variables)
  for at, name in variables {
    invariant recipe.has_just(inputs, file_names, variables[..at])

    value = if Env.get_any(name) is some(set) { "={set}" } else { "" }
    inputs.push(Input { kind: :variable, name, digest: recipe.digest_of(value) })
  }

  Step { command: stage.command, inputs }
}

// As with the other inputs, their order and any repeats don't count.
fn probed_inputs(readings: [Reading], stage: Size) -> List<Input> {
  claim every input in result { input.kind is :probe }
  claim every command: Text {
    recipe.has_input(result, :probe, command) == recipe.was_read(readings, stage, command)
  }

  own = readings.filter(reading => reading.stage == stage)
  pairs = Set.of(own.map(reading => (reading.command, reading.digest))).keys().sorted()
  pairs.map(((name, digest)) => Input { kind: :probe, name, digest })
}

fn in_order(names: [Text]) -> List<Text> {
  claim every name: Text { result.has(name) == names.has(name) }

  Set.of(names).keys().sorted()
}

fn read_tree(name: Str, own_store: Metadata?, edit watcher: Watcher) -> Tree {
  var members = List<Hashed>()
  waypoints = walk.each_member(name, own_store, edit watcher, member => {
    digest = digest_of(member)
    members.push(Hashed { member, digest })
  })

  Tree { members, waypoints }
}

fn Tree.digest(self) -> Digest {
  lines = @members.map(hashed => "{hashed.member.path}\u{0}{hashed.digest}\u{0}")
  recipe.digest_of(lines.join(""))
}

// Saved streams' keys are made from these, so they can't be reworded.
fn digest_of(member: Member) -> Digest {
  match member.kind {
    :missing => "missing"
    :file(_) => digest_of_contents(member.path)
    :folder(names, _, _) | :store(names) => "folder {names}"
    :repeat(first_path) => "same as {first_path}"
  }
}

// Fails for a pipe or a device, which can't be read without using it up.
fn digest_of_contents(path: Str) -> Digest {
  var hash = sha256.Sha256.new()
  file_details.open_regular_file(path_of(path)).read_with(chunk => hash.add(chunk))
  codec.hex(hash.digest())
}

// Call this before the stages from `first` on start. Only they need it, and a tree may be large.
pub fn Snapshot.watch_folders(edit self, first: Size) {
  for edit own_trees in @trees[first..] {
    for edit tree in own_trees {
      for edit hashed in tree.members { hashed.member.watch(edit @watcher) }
    }
  }
}

// Returns a file of the stage's that has changed since the snapshot, even if it was changed back,
// or that can't be checked. The stage may then have read something other than its recipe says.
pub fn Snapshot.changed_file(edit self, stage: Size) -> Text? {
  @watcher.catch_up()
  for tree in @trees[stage] {
    for hashed in tree.members {
      if hashed.member.has_changed(edit @watcher) or hashed.reads_differently() {
        return hashed.member.path
      }
    }

    for waypoint in tree.waypoints {
      if waypoint.has_changed(@watcher) { return waypoint.path }
    }
  }

  none
}

// Some writes leave no trace but the contents.
fn Hashed.reads_differently(self) -> Bool {
  @member.kind is :file(_) and ((digest_of_contents(@member.path) != @digest) catch _ { true })
}
