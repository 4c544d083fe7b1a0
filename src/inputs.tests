import system { Disks, FakeEnv }
import tasks
import unix { FakeWatch, Watch }
import ./changes { look_up, stamp_at }
import ./input_samples {
  declarable, differs_from, disk_with_inputs, make_links, snapshot_of, stop_the_clock,
}

with Fs, Disk, Disks, FileInfo, FileControl = disk_with_inputs(), Watch = FakeWatch.new()
with Env = FakeEnv.new()

fn recipe_declaring(names: [Text]) -> Recipe { snapshot_of(names).recipe }

test "a file counts by its contents" {
  before = recipe_declaring(["a", "b"])
  io.save("a", "old")
  expect snapshot_of(["b", "a", "b"]).recipe == before
  io.save("a", "new")
  expect snapshot_of(["a", "b"]).recipe != before
}

test "a folder counts by everything in it" {
  var before = snapshot_of(["tree"])
  _ = tasks.sleep(1s)
  match each(0..5) {
    0 => io.save("tree/deep/two", "new")
    1 => io.save("tree/deep/three", "")
    2 => io.remove("tree/one")
    3 => io.rename("tree/one", "tree/uno")
    else => io.make_folders("tree/empty")
  }

  expect snapshot_of(["tree"]).recipe != before.recipe
  expect before.changed_file(0) is not none
}

// A stream's key is made from this hash, so with another one no saved stream would serve.
test "a folder with every kind of entry has the hash that today's stores use" {
  file_details.make_symlink("nowhere", "tree/broken")
  file_details.make_symlink("deep", "tree/same")
  expect snapshot_of(["tree"]).recipe.steps[0].inputs[0].digest
    == "e35dfc5e7ff93119ffd37266af1c3b2db2784488219f3511c1b8b1f2f6806a2b"
}

test "repipe's own files aren't part of the folder that holds them" {
  folder: Text = each("tree", "tree/store")
  var before = snapshot_of([folder])
  _ = tasks.sleep(1s)
  name =
    "{recipe.digest_of("a")}.repipe.{each("part", "stream", "1.2.measured", "missed", "refused")}"
  io.create_new("tree/store/{name}", replacing: none).add("new")
  expect snapshot_of([folder]).recipe == before.recipe
  expect before.changed_file(0) is none
}

test "other files in the store count, and so does a stream that's outside it" {
  var before = snapshot_of(["tree"])
  _ = tasks.sleep(1s)
  match each(0..3) {
    0 => io.save("tree/store/mine", "new")
    1 => io.save("tree/store/notes.stream", "")
    else => io.save("tree/{recipe.digest_of("a")}.repipe.stream", "")
  }

  expect snapshot_of(["tree"]).recipe != before.recipe
  expect before.changed_file(0) is not none
}

test "a file of the user's in the store counts, even if it's named by a hash" {
  name = path_of("tree/store/{recipe.digest_of("a")}.{each("part", "stream", "missed")}")
  was_there = each(true, false)
  if was_there { io.save(name, "old") }
  var before = snapshot_of(["tree"])
  _ = tasks.sleep(1s)
  io.create_new("aside", replacing: none).add("new")
  io.rename("aside", name)
  expect snapshot_of(["tree"]).recipe != before.recipe
  if not was_there { io.remove(name) }
  expect before.changed_file(0) is not none
}

test "a missing input is refused" {
  expect snapshot_of(["c"]) fails io.Error { reason: :missing, .. }
}

test "a file that's changed and changed back during a run is noticed" {
  var before = snapshot_of(["a", "b"])
  expect before.changed_file(0) is none
  _ = tasks.sleep(each(1s, 0s))
  io.save("b", "new")
  io.save("b", "old")
  expect before.changed_file(0) == "b"
}

test "a file that's removed, or can no longer be checked, counts as changed" {
  io.save("b", "old")
  var before = snapshot_of(["a", "b"])
  if each(true, false) { io.remove("b") } else { Fs.denied = ["b"] }
  expect before.changed_file(0) == "b"
}

test "a link that led nowhere counts as changed once it leads to a file" {
  file_details.make_symlink("../later", "tree/link")
  var before = snapshot_of(["tree"])
  expect before.changed_file(0) is none
  io.save("later", "")
  expect before.changed_file(0) == "tree/link"
}

test "a change within one tick of the disk's clock is noticed" {
  stop_the_clock()
  Fs.max_watches = each(none, some(0))
  for file in ["a", "tree/one"] { io.save(path_of(file), "old") }
  var before = snapshot_of(["a", "tree"])
  changed: Text = each("a", "tree/one", "tree")
  stamp = stamp_at(changed)
  if changed == "tree" {
    Fs.files["tree/three"] = []  // Any call would give the fake folder new times.
  } else {
    io.open_to_write(path_of(changed)).write_at(0, "new")
  }

  expect stamp_at(changed) == stamp  // Otherwise this test wouldn't try what it's meant to.
  expect before.changed_file(0) == changed
}

// Every name that the inputs below lead through, and some that they don't.
const swappable: List<Text> = [
  "a", "b", "later", "short", "tree", "tree/deep", "tree/deep/two", "tree/one", "linked",
  "linked/file", "linked/nowhere", "linked/further", "tree/new", "tree/store", "tree/store/extra",
]

const writable: List<Text> = [".", "tree", "tree/deep", "tree/store", "linked"]

// Puts a file or a folder at the name for a moment. Returns whether the input differed meanwhile.
fn swap_and_put_back(name: Path, for_folder: Bool, before: Snapshot, input: Text) -> Bool {
  was_there = file_details.metadata(name, follow: false) is not none
  if was_there { io.rename(name, "aside") }
  if for_folder { io.make_folders(name) }
  io.save(if for_folder { "{name}/file" } else { name }, "new")
  is_different = differs_from(before, input)
  io.remove_tree(name)
  if was_there { io.rename("aside", name) }
  is_different
}

fn rewrite_and_put_back(name: Path, before: Snapshot, input: Text) -> Bool {
  if io.stat(name)?.kind != :file { return false }
  io.open_to_write(name).write_at(0, "new")
  is_different = differs_from(before, input)
  io.open_to_write(name).write_at(0, "old")
  is_different
}

test "whatever a stage might have read differently is noticed, even once it's put back" {
  stop_the_clock()
  make_links()
  input = declarable[each(0..declarable.size)]
  name = path_of(swappable[each(0..swappable.size)])
  pause = each(1s, 0s)  // With none, the disk's clock doesn't tick at all.
  _ = tasks.sleep(pause)
  var before = snapshot_of([input])
  _ = tasks.sleep(pause)

  is_different = match each(0..3) {
    0 => swap_and_put_back(name, for_folder: false, before, input)
    1 => swap_and_put_back(name, for_folder: true, before, input)
    else => rewrite_and_put_back(name, before, input)
  }

  expect snapshot_of([input]).recipe == before.recipe
  if is_different { expect before.changed_file(0) is not none }
}

test "contents that differ once the stage has ended are noticed, though nothing else shows it" {
  make_links()
  input = declarable[each(0..declarable.size)]
  file: Text = each("a", "b", "tree/one", "tree/deep/two", "tree/store/mine")
  Fs.max_watches = each(none, some(0))
  _ = tasks.sleep(each(0s, 1m))
  var before = snapshot_of([input])
  was_in_doubt = before.changed_file(0) is not none

  // This is like a write through a memory map, or by a disk that keeps no times.
  stamp = stamp_at(file)
  Fs.files[file] = copy "new".bytes
  expect stamp_at(file) == stamp
  expect (before.changed_file(0) is not none) == (was_in_doubt or differs_from(before, input))
}

test "a stage may write beside its input, and in each folder above it" {
  list_disk_as("ext4")
  make_links()
  var before = snapshot_of([each("tree/deep/two", "/here/short/two", "linked/file")])
  _ = tasks.sleep(1s)
  for folder in [".", "tree", "tree/deep", "linked"] { io.save(path_of("{folder}/log"), "") }
  expect before.changed_file(0) is none
}

test "a link that leads nowhere doesn't stop a stage from writing in the folder above" {
  make_links()
  var before = snapshot_of(["linked"])
  for folder in [".", "tree"] { io.save(path_of("{folder}/log"), "") }
  expect before.changed_file(0) is none
}

// Puts the working folder's disk in the system's list of mounts, beside a network disk.
fn list_disk_as(disk_type: Str) {
  here = stamp_at(".") else panic("there's a working folder")
  Fs.files["/proc/self/mountinfo"] = concat([
    "21 1 0:999 / /mnt rw - nfs server:/ rw\n",
    "22 1 {watcher.device_name(here.device)} / / rw,relatime shared:1 - {disk_type} source rw\n",
  ])
}

test "with no reports to trust, a folder on the way or its parent has to have been left alone" {
  if each(true, false) { Fs.max_watches = 0 } else { list_disk_as(each("nfs4", "fuse.sshfs")) }
  _ = tasks.sleep(1m)
  parent_changes = each("never", "just before", "during")
  folder_changes = each("never", "just before", "during")
  if parent_changes == "just before" { io.save("log", "") }
  if folder_changes == "just before" { io.save("tree/log", "") }
  var before = snapshot_of(["tree/one"])
  if parent_changes == "during" { io.save("log", "") }
  if folder_changes == "during" { io.save("tree/log", "") }
  expect (before.changed_file(0) is none)
    == (parent_changes == "never" or folder_changes == "never")
}

type Swappable = Size where it < swappable.size
type Declarable = Size where it < declarable.size
type Writable = Size where it < writable.size
type Act = swap(Swappable, for_folder: Bool) | make_file(Writable)

// What the system tells of the changes in a folder.
type Reports = all | no_watches | some_lost

test "no new file hides a swap, and none passes for one" (
  declared: Declarable,
  acts: [Act; 4],
  reports: Reports,
  is_fresh: Bool,
) {
  make_links()
  input = declarable[declared]
  if reports is :no_watches { Fs.max_watches = 0 }
  if not is_fresh { _ = tasks.sleep(1m) }
  var before = snapshot_of([input])
  if reports is :some_lost { Watch.emit(-1, :events_lost, false, 0, "") }

  var was_different = false
  for act in acts {
    _ = tasks.sleep(1s)
    is_different = match act {
      :swap(at, for_folder) => swap_and_put_back(path_of(swappable[at]), for_folder, before, input)
      :make_file(at) => {
        io.save(path_of("{writable[at]}/log"), "")
        differs_from(before, input)
      }
    }

    was_different = was_different or is_different
  }

  is_noticed = before.changed_file(0) is not none
  if was_different {
    expect is_noticed
  } else if reports is :all and acts.all(act => act is :make_file(_)) {
    expect not is_noticed
  }
}

// The last is a file of the user's, which counts even if it comes and goes.
type Deed = make_store | make_file | make_broken_link | remove | move_up | visit
data Event { folder: Writable, deed: Deed }

fn carry_out(event: Event) {
  folder = writable[event.folder]
  name = path_of("{folder}/.repipe")
  is_free = file_details.metadata(name, follow: false) is none
  match event.deed {
    :make_store => if is_free or look_up("{name}", follow: false)?.kind == :folder {
      io.make_folders("{name}/p")
      io.save("{name}/p/stream", "{Clock.now()}")
    }
    :make_file => if is_free { io.create_new(name, replacing: none).add("new") }
    :make_broken_link => if is_free { file_details.make_symlink(".repipe", name) }
    :remove => io.remove_tree(name)
    :move_up => if not is_free and look_up(".repipe", follow: false) is none {
      io.rename(name, ".repipe")
    }
    :visit => {
      io.save(path_of("{folder}/visitor"), "")
      io.remove(path_of("{folder}/visitor"))
    }
  }
}

test "no .repipe in a declared folder counts, before or during a run, or hides what does" (
  earlier: [Event; 3],
  during: [Event; 3],
  is_fresh: Bool,
  has_reports: Bool,
) {
  io.make_folders("linked")
  if not has_reports { Fs.max_watches = 0 }
  without = recipe_declaring(["tree"])
  for event in earlier { carry_out(event) }
  if not is_fresh { _ = tasks.sleep(1m) }
  var before = snapshot_of(["tree"])
  expect before.recipe == without

  for event in during {
    _ = tasks.sleep(1s)
    carry_out(event)
  }

  is_noticed = before.changed_file(0) is not none
  if during.any(event => event.deed is :visit and writable[event.folder].starts_with("tree")) {
    expect is_noticed
  } else if has_reports {
    expect not is_noticed
  }
}

test "a .repipe may come before the stage starts, and doesn't hide a change to the folder itself" {
  stop_the_clock()
  var before = snapshot([Stage { command: "cat", inputs: ["tree"] }], "tree/store")
  _ = tasks.sleep(1s)
  io.make_folders("tree/.repipe")
  before.watch_folders(0)
  expect before.changed_file(0) is none

  _ = tasks.sleep(1s)
  file_details.chmod("tree", 0o700)
  expect before.changed_file(0) == "tree"
}

test "a path that's declared by name counts, even if it's in a .repipe" {
  io.make_folders("tree/.repipe")
  io.save("tree/.repipe/file", "old")
  declared: List<Text> = ["tree", each("tree/.repipe", "tree/.repipe/file")]
  var before = snapshot_of(declared)
  _ = tasks.sleep(1s)
  io.save("tree/.repipe/file", "new")
  expect snapshot_of(declared).recipe != before.recipe
  expect before.changed_file(0) is not none
}

type Folder = Size where it < 4
data Link { from: Folder, to: Folder }

// Folder 0 is the input. Returns the folders that a stage can get to from there.
fn make_linked_folders(links: [Link]) -> Set<Int> {
  for folder in 0..4 {
    io.make_folders(path_of("{folder}"))
    io.save(path_of("{folder}/file"), "{folder}")
  }

  for at, link in links { point(at, link) }
  var reached = Set<Int>()
  _ = reached.add(0)
  for _ in 0..4 {
    for link in links {
      if reached.has(link.from) { _ = reached.add(link.to) }
    }
  }

  reached
}

fn point(at: Int, link: Link) {
  name = path_of("{link.from}/link{at}")
  io.remove(name)
  file_details.make_symlink(path_of("../{link.to}"), name)
}

test "however folders are linked, each is read once, and all that's in reach counts" (
  links: [Link; 6],
  edited: Folder,
) {
  reached = make_linked_folders(links)
  before = recipe_declaring(["0"])
  expect Fs.list.calls.size == reached.size

  io.save(path_of("{edited}/file"), "new")
  after = recipe_declaring(["0"])
  expect (after != before) == reached.has(edited)

  point(0, Link { from: links[0].from, to: edited })
  expect (snapshot_of(["0"]).recipe != after)
    == (reached.has(links[0].from) and links[0].to != edited)
}

// Each is the name of both a file and a variable.
type Name = a | b
data Declared { files: List<Name>, variables: List<Name> }

test "an edit changes the steps of just those stages that declare it" (
  declared: [Declared; 3],
  edited: Name,
  is_file: Bool,
) {
  stages = declared.map(names => Stage {
    command: "cat",
    inputs: names.files.map(name => Text(name.name)),
    variables: names.variables.map(name => Text(name.name)),
  })

  var before = snapshot(stages, "tree/store")
  _ = tasks.sleep(1s)
  if is_file { io.save("./{edited.name}", "new") } else { Env.vars[edited.name] = "" }
  after = snapshot(stages, "tree/store")
  for at, names in declared {
    depends = if is_file { names.files.has(edited) } else { names.variables.has(edited) }
    expect (after.recipe.steps[at] != before.recipe.steps[at]) == depends
    expect (before.changed_file(at) is not none) == (depends and is_file)
  }
}
