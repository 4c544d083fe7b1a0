// Has the system report what's done to some folders during a run. Their times can't say, since a
// folder that's moved away and back looks just like one in which a file was made.
import file_details
import io
import system
import tasks
import unix { Change, Watch }
import ./store_names

// Others can change these disks without this machine's knowing, so their reports may be incomplete.
const shared_disk_types: List<Text> = [
  "9p", "afs", "beegfs", "ceph", "cifs", "coda", "fuse", "gfs2", "glusterfs", "gpfs", "lustre",
  "nfs", "nfs4", "ocfs2", "orangefs", "pvfs2", "smb3", "vboxsf", "virtiofs",
]

// What would matter in a folder, apart from its being moved or removed.
// - `name`: this name comes or goes, or its file is written.
// - `entries`: any name but .repipe comes or goes, or the folder's own mode or times are set.
// - `other_files`: such a name comes, and isn't one of repipe's own. One that goes for good shows
//   in a listing, which can tell an older stream from a file of the user's.
pub type Concern = nothing_else | name(Text) | entries | other_files

pub type Lookout { watch: Int, concern: Concern }

pub type Watcher {
  // It's opened for the first folder, since many pipelines need none.
  handle: unix.Watcher? = none,
  // How many reports the system may hold before it drops some.
  queue_size: Int = 0,
  // The device numbers of the disks that others can change, as MAJOR:MINOR.
  shared_disks: List<Text> = [],
  // Whether what each lookout is for has happened.
  sightings: Map<Lookout, Bool> = Map(),
  // The watches whose folders were moved or removed.
  ended: Set<Int> = Set(),
  // The watches in whose folders a .repipe came or went.
  with_stores: Set<Int> = Set(),
  has_lost_reports: Bool = false,
}

pub fn Watcher.new() -> Watcher { Watcher {} }

// Returns none if the folder can't be watched, or might change with no report.
pub fn Watcher.add(edit self, folder: Path, concern: Concern) -> Lookout? {
  if @handle is none {
    :ok(opened) = Watch.open() else return none
    @handle = opened
    @queue_size = system_queue_size()
    @shared_disks = find_shared_disks()
  }

  found = try (file_details.metadata(folder, follow: true) catch _ { none })
  if @shared_disks.has(device_name(found.device)) { return none }
  :ok(watch) = Watch.add(try @handle, folder) else return none
  lookout = Lookout { watch, concern }
  _ = @sightings.get_or_insert(lookout, false)
  lookout
}

// Whether it had happened by the last `catch_up`, or none if that isn't known.
pub fn Watcher.has_seen(self, lookout: Lookout) -> Bool? {
  if @sightings[lookout] or @ended.has(lookout.watch) { return true }
  if @has_lost_reports { none } else { false }
}

pub fn Watcher.has_seen_store(self, lookout: Lookout) -> Bool { @with_stores.has(lookout.watch) }

pub fn Watcher.is_active(self) -> Bool { @handle is not none and not @has_lost_reports }

// Takes in reports until it's canceled, so that the system needn't drop any. While they're few, a
// pause lets them gather, or each write in a watched folder would wake this program.
pub fn Watcher.listen(edit self) {
  while @handle is some(handle) and @take_in(Watch.read(handle)) is some(count) {
    if tasks.sleep(if count < 100 { 1ms } else { 0s }) is not :woke { return }
  }
}

// Takes in every report of what has been done so far, without waiting. A busy stage may add more as
// fast as they're read, so this also stops once it has read all that the queue could have held.
pub fn Watcher.catch_up(edit self) {
  var count = 0
  while count <= @queue_size and not @has_lost_reports {
    handle = @handle else return

    // The second side goes first, and is only canceled if it has to wait.
    (_, answer) = tasks.race(() => {}, () => Watch.read(handle))
    count += @take_in(answer) else return
  }
}

// Returns how many reports there were, or none if there weren't any.
fn Watcher.take_in(edit self, answer: Watch.read) -> Size? {
  :ok(changes) = answer else {
    if answer is not :canceled { @has_lost_reports = true }
    return none
  }

  for change in changes { @note(change) }
  changes.size
}

fn Watcher.note(edit self, change: Change) {
  name = system.decode_file_name(change.name)
  match change.kind {
    :created | :removed | :moved_away | :moved_here => {
      @sight(change.id, :name(name))
      if name == store_names.default_parent.text() {
        _ = @with_stores.add(change.id)
        return
      }

      @sight(change.id, :entries)
      if change.kind is :created | :moved_here and not store_names.is_own_name(name) {
        @sight(change.id, :other_files)
      }
    }
    :written => @sight(change.id, :name(name))
    :watch_ended => _ = @ended.add(change.id)
    :events_lost | :unreadable => @has_lost_reports = true
    :metadata_changed => if name.is_empty() { @sight(change.id, :entries) }
    :closed_after_write => {}
  }
}

fn Watcher.sight(edit self, watch: Int, concern: Concern) {
  lookout = Lookout { watch, concern }
  if @sightings.has(lookout) { @sightings[lookout] = true }
}

// Linux's default stands in if /proc can't be read.
fn system_queue_size() -> Int {
  setting = io.read_text("/proc/sys/fs/inotify/max_queued_events") catch _ { "" }
  setting.trim().to_int() else 16_384
}

// A line reads "ID PARENT MAJOR:MINOR ... - TYPE ...", and a type may be followed by ".SUBTYPE".
fn find_shared_disks() -> List<Text> {
  mounts = io.read("/proc/self/mountinfo") catch _ { [] }
  mounts.utf8_lossy().lines().filter_map(line => {
    (mount, some(source)) = line.cut_text(" - ") else return none
    (disk_type, _) = (try source.words().first()).cut('.')
    if shared_disk_types.has(disk_type) { Text(try mount.words().get(2)) } else { none }
  })
}

// Linux puts the major number's 12 bits after the lowest 8 of the minor's 20.
pub fn device_name(device: Int) -> Text {
  "{(device >> 8) & 0xfff}:{(device & 0xff) | ((device >> 12) & 0xfff00)}"
}

expect device_name(0xfe00) == "254:0" and device_name(0x10_002c) == "0:300"
