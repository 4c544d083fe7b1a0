import io
import system { Disks, FakeEnv }
import tasks
import unix { FakeWatch, Watch }
import ./changes { path_of }
import ./input_samples {
  declarable, differs_from, disk_with_inputs, make_links, snapshot_of, stop_the_clock,
}

with Fs, Disk, Disks, FileInfo, FileControl = disk_with_inputs(), Watch = FakeWatch.new()
with Env = FakeEnv.new()

test "a glance sees each write to a declared file, even within one tick, and no write beside it" {
  stop_the_clock()
  make_links()
  input = declarable[each(0..declarable.size)]
  file: Text = each("a", "b", "later", "tree/one", "tree/deep/two", "tree/store/mine")
  has_reports = each(true, false)
  if not has_reports { Fs.max_watches = 0 }
  if file != "later" { io.save(path_of(file), "old") }
  _ = tasks.sleep(each(0s, 1m))
  before = snapshot_of([input])
  glanced = glance([Stage { command: "cat", inputs: [input] }], "tree/store")

  io.open_to_write(path_of(file)).write_at(0, "new")
  sees_writes = glanced.sees_writes()
  is_on_the_way = input == "linked" and file == "b"  // A link there leads to b/file.
  if differs_from(before, input) or is_on_the_way {
    expect sees_writes
  } else if has_reports {
    expect not sees_writes
  }
}
