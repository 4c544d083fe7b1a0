// The files that the tests of the inputs and of fetching declare.
import file_details
import io
import sim
import system { FakeDisk }
import ./inputs { Snapshot }
import ./pipeline { Stage }

pub fn disk_with_inputs() -> FakeDisk {
  var disk = FakeDisk.new()
  for name in ["a", "b", "tree/one", "tree/deep/two", "tree/store/mine"] {
    disk.files[name] = copy "old".bytes
  }

  disk
}

pub fn make_links() {
  io.make_folders("linked")
  file_details.make_symlink("tree/deep", "short")
  file_details.make_symlink("../short/two", "linked/file")
  file_details.make_symlink("../later", "linked/nowhere")
  file_details.make_symlink("../tree/new/file", "linked/further")
  file_details.make_symlink("../b/file", "linked/blocked")
}

// Names that a stage might declare, once those links are made.
pub const declarable: List<Text> = [
  "a", "tree/deep/two", "/here/tree/one", "short/two", "linked/file", "linked", "tree",
  "tree/store", "tree/store/mine",
]

// From here on, only a sleep takes any time.
pub fn stop_the_clock() { sim.set_max_delay(0ms) }

pub fn snapshot_of(names: [Text]) -> Snapshot {
  // Linux hands over the reports that it has at once, where a fake would otherwise keep us waiting.
  stop_the_clock()
  var taken = inputs.snapshot([Stage { command: "cat", inputs: names }], "tree/store")
  taken.watch_folders(0)
  taken
}

pub fn differs_from(before: Snapshot, input: Text) -> Bool {
  (snapshot_of([input]).recipe != before.recipe) catch _ { true }
}
