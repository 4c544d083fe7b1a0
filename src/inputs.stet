// Reads what the stages are declared to depend on. An input counts by its contents, so a file
// that's only touched is unchanged, and one that's rewritten under its old size and time isn't.
import codec
import file_details
import io
import sha256
import system { FileTime }
import unix { Metadata }
import ./pipeline { Stage }
import ./recipe { Digest, Input, Reading, Recipe, Step }
import ./store_names
import ./watcher { Concern, Lookout, Watcher }

// A disk's clock may tick this slowly, so a second change within it can leave a file's times alone.
const coarsest_tick = 2s

// Linux refuses a path that leads through more links than this.
const max_links = 40

// What the system alters when a file is written or replaced. No program can set `changed`, but a
// write through a memory map may leave it alone.
data Stamp { device: Int, inode: Int, size: Int, modified: FileTime, changed: FileTime }

// How to tell that a file or folder is still as it was found.
// - `missing`: it's a link that leads nowhere.
// - `contents`: it has to have kept its stamp, and it's read again too.
// - `folder`: the same goes for it, unless the system reports that only a .repipe came or went.
// - `store`: repipe itself changes its stamp, so only the names of the other files in it count.
// - `link`: it's a link on the way to a file, and the stamp is the link's own.
// - `lookout`: it's a folder in which most changes don't matter, so the system has to report them.
//   If it can't, one of the `witnesses`, which are folders' paths, has to have kept its stamp.
// - `backstop`: it had just changed, so the system reports a change that's undone within that tick.
// - `repeat`: it's a folder that's also in the tree under another path, and is watched there.
type Watch =
  | missing
  | stamp(Stamp)
  | contents(Stamp)
  | folder(Stamp, Lookout?)
  | store
  | link(Stamp)
  | lookout(Lookout?, witnesses: List<(Text, Stamp)>)
  | backstop(Lookout)
  | repeat

data Seen { path: Text, digest: Digest = "", watch: Watch }

data Tree {
  // With no contents, it's only good for telling whether a file has been written.
  has_contents: Bool,
  // What a declared name holds.
  files: List<Seen> = [],
  // What leads there, which is watched but doesn't count in a recipe.
  routes: List<Seen> = [],
  // The path under which each folder was read, by its device and inode.
  folders: Map<(Int, Int), Text> = Map(),
}

// `recipe` has a step for each of the stages, and `seen` has each one's files.
pub type Snapshot {
  pub readonly recipe: Recipe,
  pub readonly readings: List<Reading>,
  seen: List<List<Seen>>,
  pub watcher: Watcher,
}

// The files that repipe keeps in `store_folder` are left out of any folder that holds them, and so
// is anything named .repipe.
pub fn snapshot(stages: [Stage], store_folder: Path?, readings: [Reading] = []) -> Snapshot {
  claim if succeeds {
    result.recipe.steps.size == stages.size and recipe.begins(result.recipe, stages)
  }

  claim if succeeds {
    every index, step in result.recipe.steps {
      every command: Text {
        recipe.has_input(step.inputs, :probe, command) == recipe.was_read(readings, index, command)
      }
    }
  }

  own_store = find_store(store_folder)
  var steps = List<Step>(), seen = List<List<Seen>>(), watcher = Watcher.new()
  for index, stage in stages {
    var files = List<Seen>()
    var step = read_step(stage, own_store, edit files, edit watcher)
    step.inputs.append(probed_inputs(readings, index))
    steps.push(step)
    seen.push(files)
  }

  Snapshot { recipe: Recipe { folder: io.real_path("."), steps }, readings, seen, watcher }
}

// The stages' files as they are at one time, without their contents.
pub type Glance {
  // It's none if some of them couldn't be looked at.
  seen: List<Seen>?,
  watcher: Watcher,
}

// It refuses nothing, since a file may be yet to be fetched.
pub fn glance(stages: [Stage], store_folder: Path) -> Glance {
  var seen = List<Seen>(), watcher = Watcher.new()
  {
    for name in in_order(stages.flat_map(stage => stage.inputs)) {
      tree = read_input(name, find_store(store_folder), edit watcher, has_contents: false)
      seen.append(tree.files + tree.routes)
    }
  } catch _ {
    return Glance { seen: none, watcher }
  }

  recent = recent_since()
  for edit file in seen {
    if file.watch is :folder(stamp, _) and stamp.changed >= recent {
      file.watch_folder(edit watcher)
    }
  }

  Glance { seen, watcher }
}

// Whether one of the files has been written since, or may have been.
pub fn Glance.sees_writes(take self) -> Bool {
  var watcher = take @watcher
  first_changed(@seen else return true, edit watcher) is not none
}

fn find_store(folder: Path?) -> Metadata? { file_details.metadata(try folder, follow: true) }

fn read_step(
  stage: Stage,
  own_store: Metadata?,
  edit files: List<Seen>,
  edit watcher: Watcher,
) -> Step {
  claim if succeeds { recipe.is_step_for(result, stage) }
  claim if succeeds {
    every input in result.inputs { input.kind is not :probe }
  }

  var inputs = List<Input>()
  file_names = in_order(stage.inputs)
  for at, name in file_names {
    invariant recipe.has_just(inputs, file_names[..at], [])

    // A misspelled name would otherwise count as unchanged forever.
    if look_up(name) is none { fail io.error(path_of(name), :missing) }
    tree = read_input(name, own_store, edit watcher, has_contents: true)
    inputs.push(Input { kind: :file, name, digest: tree.digest() })
    files.append(tree.files + tree.routes)
  }

  variables = in_order(stage.variables)
  for at, name in variables {
    invariant recipe.has_just(inputs, file_names, variables[..at])

    value = if Env.get_any(name) is some(set) { "={set}" } else { "" }
    inputs.push(Input { kind: :variable, name, digest: recipe.digest_of(value) })
  }

  Step { command: stage.command, inputs }
}

// As with the other inputs, their order and any repeats don't count.
fn probed_inputs(readings: [Reading], stage: Size) -> List<Input> {
  claim every input in result { input.kind is :probe }
  claim every command: Text {
    recipe.has_input(result, :probe, command) == recipe.was_read(readings, stage, command)
  }

  own = readings.filter(reading => reading.stage == stage)
  pairs = Set.of(own.map(reading => (reading.command, reading.digest))).keys().sorted()
  pairs.map(((name, digest)) => Input { kind: :probe, name, digest })
}

// Call this before the stages from `first` on start. Only they need it, and a tree may be large.
pub fn Snapshot.watch_folders(edit self, first: Size) {
  for edit files in @seen[first..] {
    for edit file in files { file.watch_folder(edit @watcher) }
  }
}

// The stamp starts afresh. What has changed up to here shows in the names, unless it was undone.
fn Seen.watch_folder(edit self, edit watcher: Watcher) {
  if @watch is not :folder(_, none) { return }
  lookout = watcher.add(path_of(@path), :entries) else return
  stamp = (stamp_at(@path) catch _ { none }) else return
  @watch = :folder(stamp, lookout)
}

// Returns a file of the stage's that has changed since the snapshot, even if it was changed back,
// or that can't be checked. The stage may then have read something other than its recipe says.
pub fn Snapshot.changed_file(edit self, stage: Size) -> Text? {
  first_changed(@seen[stage], edit @watcher)
}

fn first_changed(files: [Seen], edit watcher: Watcher) -> Text? {
  watcher.catch_up()
  for file in files {
    if (file.is_unchanged(watcher) catch _ { false }) { continue }
    if file.watch is not :folder(_, _) { return file.path }

    // A later stage may have made a .repipe there while the files before it were being read.
    watcher.catch_up()
    if not (file.is_unchanged(watcher) catch _ { false }) { return file.path }
  }

  none
}

fn Seen.is_unchanged(self, watcher: Watcher) -> Bool {
  follow = @watch is not :link(_) | :backstop(_)
  found = look_up(@path, follow) else return @watch is :missing
  match @watch {
    :missing => false
    :repeat => true
    :stamp(stamp) | :link(stamp) => stamp_of(found) == stamp
    :contents(stamp) => stamp_of(found) == stamp and digest_of(@path, found) == @digest
    :folder(stamp, lookout) => {
      is_untouched = if lookout is some(posted) and watcher.has_seen(posted) is some(seen) {
        not seen and (stamp_of(found) == stamp or watcher.has_seen_store(posted))
      } else {
        stamp_of(found) == stamp
      }

      is_untouched and digest_of(@path, found) == @digest
    }
    :store => digest_of_names(names_in(@path, is_store: true)) == @digest
    :backstop(lookout) => watcher.has_seen(lookout) != true
    :lookout(lookout, witnesses) => {
      if lookout is some(posted) and watcher.has_seen(posted) is some(seen) { return not seen }
      witnesses.any(((path, stamp)) => stamp_at(path) == stamp)
    }
  }
}

fn in_order(names: [Text]) -> List<Text> {
  claim every name: Text { result.has(name) == names.has(name) }

  Set.of(names).keys().sorted()
}

// Follows links, as the stage would. The nearest names go first, so a folder that many links lead
// to is read under its shortest path, and just once.
fn read_input(name: Str, own_store: Metadata?, edit watcher: Watcher, has_contents: Bool) -> Tree {
  var tree = Tree { has_contents }, unread = Deque<(Text, Text)>()
  unread.push_back(("", name))
  while unread.pop_front() is some((folder, route)) {
    path = "{folder}{route}"
    found = tree.add_route(folder, route, edit watcher) else look_up(path)
    for entry in tree.add(path, found, own_store, edit watcher) {
      unread.push_back(("{path}/", entry))
    }
  }

  tree
}

// Returns the names in it, if it's a folder that's new to the tree.
fn Tree.add(
  edit self,
  path: Str,
  target: Metadata?,
  own_store: Metadata?,
  edit watcher: Watcher,
) -> List<Text> {
  found = target else {
    @files.push(Seen { path, digest: "missing", watch: :missing })
    return []
  }

  if found.kind is not :folder {
    @files.push(
      if @has_contents {
        Seen { path, digest: digest_of(path, found), watch: :contents(stamp_of(found)) }
      } else {
        Seen { path, watch: :stamp(stamp_of(found)) }
      }
    )

    return []
  }

  if @folders.get((found.device, found.inode)) is some(first_path) {
    @files.push(Seen { path, digest: "same as {first_path}", watch: :repeat })
    return []
  }

  @folders[(found.device, found.inode)] = path
  is_store = own_store is some(folder) and folder.is_same_file(found)
  if is_store { @add_lookout(path, :other_files, edit watcher) }
  names = names_in(path, is_store)
  watch: Watch = if is_store { :store } else { :folder(stamp_of(found), none) }
  @files.push(Seen { path, digest: digest_of_names(names), watch })
  names
}

// Adds all that `route` leads through, since a name that's swapped and put back leaves no trace on
// the file at its end. It starts in `folder`, which is empty or ends in a slash. Returns what
// it found, if that's a folder's entry and no link, to save looking it up twice.
fn Tree.add_route(
  edit self,
  folder: Str,
  route: Str,
  edit watcher: Watcher,
  depth: Size = 0,
) -> Metadata? {
  // Swapping a declared folder's subfolder shows on that folder, so it needs no lookout.
  is_entry = depth == 0 and not folder.is_empty()
  var parent: Text = if route.starts_with("/") { "/" } else { folder }
  for name in route.split('/') {
    if name.is_empty() { continue }
    path = "{parent}{name}"
    found = look_up(path, follow: false) else {
      // The route ends in a folder that lacks this name, or in a file that's in a folder's place.
      if look_up("{parent}.") is not none {
        @add_lookout("{parent}.", :name(name), edit watcher)
      } else if stamp_at(parent.trim_suffix("/")) is some(stamp) {
        @routes.push(Seen { path: parent.trim_suffix("/"), watch: :stamp(stamp) })
      }

      return none
    }

    if found.kind is not :folder and found.changed >= recent_since() {
      @add_backstop(path, "{parent}.", name, edit watcher)
    }

    if is_entry and found.kind is not :link { return found }
    if found.kind is :link and depth < max_links {
      @routes.push(Seen { path, watch: :link(stamp_of(found)) })
      target = system.decode_file_name(file_details.link_target(path_of(path)))
      _ = @add_route(parent, target, edit watcher, depth + 1)
    } else if found.kind is :folder and name != "." {
      // Where `..` leads depends on where the folder before it is.
      @add_lookout(if name == ".." { "{parent}." } else { path }, :nothing_else, edit watcher)
    }

    parent = "{path}/"
  }

  none
}

// A move changes the times of both a folder and its parent, and a name that comes or goes changes
// its folder's. Times from within the last tick might not change again, so they show nothing.
fn Tree.add_lookout(edit self, path: Str, concern: Concern, edit watcher: Watcher) {
  recent = recent_since()
  folders: List<Text> = if concern is :nothing_else { [path, "{path}/.."] } else { [path] }
  lookout = watcher.add(path_of(path), concern)
  witnesses = folders.filter_map(folder => {
    stamp = try stamp_at(folder)
    if stamp.changed < recent { (folder, stamp) } else { none }
  })

  @routes.push(Seen { path, watch: :lookout(lookout, witnesses) })
}

// With no contents to compare, only the system's reports can rule out a write within that tick.
fn Tree.add_backstop(edit self, path: Str, folder: Str, name: Str, edit watcher: Watcher) {
  lookout = watcher.add(path_of(folder), :name(name))
  if not @has_contents {
    @routes.push(Seen { path: folder, watch: :lookout(lookout, witnesses: []) })
  } else if lookout is some(posted) {
    @routes.push(Seen { path, watch: :backstop(posted) })
  }
}

fn recent_since() -> FileTime { FileTime.of(Clock.now() - coarsest_tick) }

fn Tree.digest(self) -> Digest {
  recipe.digest_of(@files.map(file => "{file.path}\u{0}{file.digest}\u{0}").join(""))
}

fn names_in(folder: Str, is_store: Bool) -> List<Text> {
  path = path_of(folder)
  io.list_names(path).filter(name => {
    name != store_names.default_parent.text()
      and not (is_store and store_names.is_own_file(path, name))
  })
}

fn digest_of_names(names: [Text]) -> Digest { "folder {recipe.digest_of(names.join("/"))}" }

// Fails for a pipe or a device, which can't be read without using it up.
fn digest_of(path: Str, found: Metadata) -> Digest {
  if found.kind is :folder { return digest_of_names(names_in(path, is_store: false)) }

  var hash = sha256.Sha256.new()
  file_details.open_regular_file(path_of(path)).read_with(chunk => hash.add(chunk))
  codec.hex(hash.digest())
}

fn stamp_of(found: Metadata) -> Stamp {
  Metadata { device, inode, size, modified, changed, .. } = found
  Stamp { device, inode, size, modified, changed }
}

fn stamp_at(path: Str) -> Stamp? { stamp_of(try look_up(path)) }

fn look_up(path: Str, follow: Bool = true) -> Metadata? {
  file_details.metadata(path_of(path), follow)
}

// Whoever wrote the pipeline file may run any command, so it may name any file too.
fn path_of(text: Str) -> Path { system.any_path(text) }
