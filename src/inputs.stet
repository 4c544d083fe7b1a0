// Reads what the stages are declared to depend on. An input counts by its contents, so a file
// that's only touched is unchanged, and one that's rewritten under its old size and time isn't.
import codec
import file_details
import io
import sha256
import system { FileTime }
import unix { Metadata }
import ./pipeline { Stage }
import ./recipe { Digest, Input, Recipe, Step }
import ./store

// A disk's clock may tick this slowly, so a second change within it can leave a file's times alone.
const coarsest_tick = 2s

// A disk may read its clock once for each of the times that one change sets.
const same_change = 1ms

// Linux refuses a path that leads through more links than this.
const max_links = 40

// What the system alters whenever a file is written or replaced. No program can set `changed`.
data Stamp { device: Int, inode: Int, size: Int, modified: FileTime, changed: FileTime }

// How to tell that a file or folder is still as it was found.
// - `missing`: it's a link that leads nowhere.
// - `recent`: it had just changed, so its contents have to be read again too.
// - `store`: repipe itself changes its stamp, so only the names of the other files in it count.
// - `link`: it's a link on the way to a file, and the stamp is the link's own.
// - `passed_through`: it's a folder on the way to a file, so it only matters whether it was moved.
// - `repeat`: it's a folder that's also in the tree under another path, and is watched there.
type Watch =
  | missing
  | stamp(Stamp)
  | recent(Stamp)
  | store
  | link(Stamp)
  | passed_through(Stamp, parent: Stamp?)
  | repeat

data Seen { path: Text, digest: Digest = "", watch: Watch }

data Tree {
  // What a declared name holds.
  files: List<Seen> = [],
  // What leads there, which is watched but doesn't count in a recipe.
  routes: List<Seen> = [],
  // The path under which each folder was read, by its device and inode.
  folders: Map<(Int, Int), Text> = Map(),
}

// `recipe` has a step for each of the stages, and `seen` has each one's files.
pub type Snapshot { pub readonly recipe: Recipe, seen: List<List<Seen>> }

// The files that repipe keeps in `store_folder` are left out of any folder that holds them.
pub fn snapshot(stages: [Stage], store_folder: Path) -> Snapshot {
  claim if succeeds {
    result.recipe.steps.size == stages.size and recipe.begins(result.recipe, stages)
  }

  own_store = file_details.metadata(store_folder, follow: true)
  var steps = List<Step>(), seen = List<List<Seen>>()
  for stage in stages {
    var files = List<Seen>()
    steps.push(read_step(stage, own_store, edit files))
    seen.push(files)
  }

  Snapshot { recipe: Recipe { folder: io.real_path("."), steps }, seen }
}

fn read_step(stage: Stage, own_store: Metadata?, edit files: List<Seen>) -> Step {
  claim if succeeds { recipe.is_step_for(result, stage) }

  var inputs = List<Input>()
  file_names = in_order(stage.inputs)
  for at, name in file_names {
    invariant recipe.has_just(inputs, file_names[..at], [])

    tree = read_input(name, own_store)
    inputs.push(Input { kind: :file, name, digest: tree.digest() })
    files.append(tree.files + tree.routes)
  }

  variables = in_order(stage.variables)
  for at, name in variables {
    invariant recipe.has_just(inputs, file_names, variables[..at])

    value = if Env.get_any(name) is some(set) { "={set}" } else { "" }
    inputs.push(Input { kind: :variable, name, digest: recipe.digest_of(value) })
  }

  Step { command: stage.command, inputs }
}

// Returns a file of the stage's that has changed since the snapshot, even if it was changed back,
// or that can't be checked. The stage may then have read something other than its recipe says.
pub fn Snapshot.changed_file(self, stage: Size) -> Text? {
  changed = try @seen[stage].first_where(file => not (file.is_unchanged() catch _ { false }))
  changed.path
}

fn Seen.is_unchanged(self) -> Bool {
  found = look_up(@path, follow: @watch is not :link(_)) else return @watch is :missing
  match @watch {
    :missing => false
    :repeat => true
    :stamp(stamp) | :link(stamp) => stamp_of(found) == stamp
    :recent(stamp) => stamp_of(found) == stamp and digest_of(@path, found) == @digest
    :store => digest_of_names(names_in(@path, is_store: true)) == @digest
    :passed_through(stamp, parent) => {
      not was_moved(stamp, stamp_of(found)) or stamp_at("{@path}/..") == parent
    }
  }
}

// Moving a folder sets its `changed` time alone, while making or removing a file in it sets both
// times. So a file that's made there afterwards hides the move. A new mode looks like a move too,
// but leaves the parent alone.
fn was_moved(before: Stamp, now: Stamp) -> Bool {
  gap = now.changed.moment() - now.modified.moment()
  now.changed != before.changed and not (0s <= gap < same_change)
}

fn in_order(names: [Text]) -> List<Text> {
  claim every name: Text { result.has(name) == names.has(name) }

  Set.of(names).keys().sorted()
}

// Follows links, as the stage would. The nearest names go first, so a folder that many links lead
// to is read under its shortest path, and just once.
fn read_input(name: Str, own_store: Metadata?) -> Tree {
  // A misspelled name would otherwise count as unchanged forever.
  if look_up(name) is none { fail io.error(path_of(name), :missing) }
  var tree = Tree {}, unread = Deque<Text>()
  add_route("", name, edit tree.routes)
  unread.push_back(name)
  while unread.pop_front() is some(path) {
    for entry in tree.add(path, own_store) {
      add_route("{path}/", entry, edit tree.routes)
      unread.push_back("{path}/{entry}")
    }
  }

  tree
}

// Returns the names in it, if it's a folder that's new to the tree.
fn Tree.add(edit self, path: Str, own_store: Metadata?) -> List<Text> {
  recent = FileTime.of(Clock.now() - coarsest_tick)
  found = look_up(path) else {
    @files.push(Seen { path, digest: "missing", watch: :missing })
    return []
  }

  is_store = own_store is some(folder) and folder.is_same_file(found)
  watch: Watch = if is_store {
    :store
  } else if found.changed >= recent {
    :recent(stamp_of(found))
  } else {
    :stamp(stamp_of(found))
  }

  if found.kind is not :folder {
    @files.push(Seen { path, digest: digest_of(path, found), watch })
    return []
  }

  if @folders.get((found.device, found.inode)) is some(first_path) {
    @files.push(Seen { path, digest: "same as {first_path}", watch: :repeat })
    return []
  }

  @folders[(found.device, found.inode)] = path
  names = names_in(path, is_store)
  @files.push(Seen { path, digest: digest_of_names(names), watch })
  names
}

// Adds each link and folder that `route` leads through, since one that's swapped and put back
// leaves no trace on the file at its end. It starts in `folder`, which is empty or ends in a slash.
fn add_route(folder: Str, route: Str, edit passed: List<Seen>, depth: Size = 0) {
  var parent: Text = if route.starts_with("/") { "/" } else { folder }
  for name in route.split('/') {
    if name.is_empty() { continue }
    path = "{parent}{name}"
    found = look_up(path, follow: false) else {
      // A file that comes and goes again only leaves a trace on the folder that it was in.
      holder = "{parent}."
      if stamp_at(holder) is some(stamp) {
        passed.push(Seen { path: holder, watch: :stamp(stamp) })
      }

      return
    }

    if found.kind is :link and depth < max_links {
      passed.push(Seen { path, watch: :link(stamp_of(found)) })
      target = system.decode_file_name(file_details.link_target(path_of(path)))
      add_route(parent, target, edit passed, depth + 1)
    } else if found.kind is :folder and name is not "." | ".." {
      passed.push(Seen { path, watch: :passed_through(stamp_of(found), stamp_at("{path}/..")) })
    }

    parent = "{path}/"
  }
}

fn Tree.digest(self) -> Digest {
  recipe.digest_of(@files.map(file => "{file.path}\u{0}{file.digest}\u{0}").join(""))
}

fn names_in(folder: Str, is_store: Bool) -> List<Text> {
  io.list_names(path_of(folder)).filter(name => not (is_store and store.is_own_file(name)))
}

fn digest_of_names(names: [Text]) -> Digest { "folder {recipe.digest_of(names.join("/"))}" }

// Fails for a pipe or a device, which can't be read without using it up.
fn digest_of(path: Str, found: Metadata) -> Digest {
  if found.kind is :folder { return digest_of_names(names_in(path, is_store: false)) }

  var hash = sha256.Sha256.new()
  file_details.open_regular_file(path_of(path)).read_with(chunk => hash.add(chunk))
  codec.hex(hash.digest())
}

fn stamp_of(found: Metadata) -> Stamp {
  Metadata { device, inode, size, modified, changed, .. } = found
  Stamp { device, inode, size, modified, changed }
}

fn stamp_at(path: Str) -> Stamp? { stamp_of(try look_up(path)) }

fn look_up(path: Str, follow: Bool = true) -> Metadata? {
  file_details.metadata(path_of(path), follow)
}

// Whoever wrote the pipeline file may run any command, so it may name any file too.
fn path_of(text: Str) -> Path { system.any_path(text) }
