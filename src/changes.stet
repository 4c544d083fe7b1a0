// What a walk through a declared name found, and how to tell that it's still as it was. A change
// counts even if it has been undone. Nothing here reads a file's contents.
import file_details
import io
import system { FileTime }
import unix { Metadata }
import ./recipe { Digest }
import ./store_names
import ./watcher { Lookout, Watcher }

// A disk's clock may tick this slowly, so a second change within it can leave a file's times alone.
const coarsest_tick = 2s

// What the system alters when a file is written or replaced. No program can set `changed`, but a
// write through a memory map may leave it alone.
pub data Stamp { device: Int, inode: Int, size: Int, modified: FileTime, changed: FileTime }

// A declared file or folder, or something in such a folder.
pub data Member { path: Text, kind: MemberKind }

// - `missing`: it's a link that leads nowhere.
// - `file`: it's anything but a folder.
// - `folder`: `names` is a hash of those in it. It has no lookout until `Member.watch` is called.
// - `store`: repipe itself changes its stamp, so only the names of the other files in it count.
// - `repeat`: it's a folder that was found first under another path, and is checked there.
pub type MemberKind =
  | missing
  | file(Stamp)
  | folder(names: Digest, Stamp, Lookout?)
  | store(names: Digest)
  | repeat(first_path: Text)

// Something on the way to a member, which has to stay as it is but doesn't count in a recipe.
pub data Waypoint { path: Text, kind: WaypointKind }

// - `link`: the stamp is the link's own.
// - `dead_end`: it's a file where the way needs a folder.
// - `folder`: most changes in it don't matter, so the system has to report those that do. If it
//   can't, one of the `witnesses`, which are folders' paths, has to have kept its stamp.
// - `just_changed`: it's a file or a link whose stamp is too new to show another change, so only
//   the system's reports can.
pub type WaypointKind =
  | link(Stamp)
  | dead_end(Stamp)
  | folder(Lookout?, witnesses: List<(Text, Stamp)>)
  | just_changed(Lookout?)

// Has the system report on a folder, so that a .repipe can come or go there. The stamp starts
// afresh. What has changed up to here shows in the names, unless it was undone.
pub fn Member.watch(edit self, edit watcher: Watcher) {
  :folder(names, _, none) = @kind else return
  lookout = watcher.add(path_of(@path), :entries) else return
  stamp = (stamp_at(@path) catch _ { none }) else return
  @kind = :folder(names, stamp, lookout)
}

// It also counts as changed if it can't be checked. The watcher should have caught up first.
pub fn Member.has_changed(self, edit watcher: Watcher) -> Bool {
  if (@is_as_found(watcher) catch _ { false }) { return false }
  if @kind is not :folder(_, _, _) { return true }

  // A later stage may have made a .repipe there while the files before it were being checked.
  watcher.catch_up()
  not (@is_as_found(watcher) catch _ { false })
}

fn Member.is_as_found(self, watcher: Watcher) -> Bool {
  match @kind {
    :missing => not exists(@path)
    :file(stamp) => stamp_at(@path) == stamp
    :folder(names, stamp, lookout) => {
      now = stamp_at(@path) else return false
      is_untouched(now == stamp, lookout, watcher) and has_names(@path, names, is_store: false)
    }
    :store(names) => has_names(@path, names, is_store: true)
    :repeat(_) => exists(@path)
  }
}

// A folder has to have kept its stamp, unless the system reports that only a .repipe came or went.
fn is_untouched(has_same_stamp: Bool, lookout: Lookout?, watcher: Watcher) -> Bool {
  posted = lookout else return has_same_stamp
  was_touched = watcher.has_seen(posted) else return has_same_stamp
  not was_touched and (has_same_stamp or watcher.has_seen_store(posted))
}

// It also counts as changed if it can't be checked. The watcher should have caught up first.
pub fn Waypoint.has_changed(self, watcher: Watcher) -> Bool {
  not (@is_as_found(watcher) catch _ { false })
}

fn Waypoint.is_as_found(self, watcher: Watcher) -> Bool {
  match @kind {
    :link(stamp) => stamp_at(@path, follow: false) == stamp
    :dead_end(stamp) => stamp_at(@path) == stamp
    :folder(lookout, witnesses) => {
      if not exists(@path) { return false }
      if was_seen(lookout, watcher) is some(seen) { return not seen }
      witnesses.any(((path, stamp)) => stamp_at(path) == stamp)
    }
    :just_changed(none) => true
    :just_changed(some(lookout)) =>
      exists(@path, follow: false) and watcher.has_seen(lookout) != true
  }
}

// Whether it may have been written without a trace, which only its contents could then show.
pub fn Waypoint.is_in_doubt(self, watcher: Watcher) -> Bool {
  @kind is :just_changed(lookout) and was_seen(lookout, watcher) is none
}

// Returns none if there are no reports to go by.
fn was_seen(lookout: Lookout?, watcher: Watcher) -> Bool? { watcher.has_seen(try lookout) }

// A time from this one on is so recent that another change might leave it as it is.
pub fn recent_since() -> FileTime { FileTime.of(Clock.now() - coarsest_tick) }

// Leaves out anything named .repipe, and repipe's own files if this is the pipeline's store.
pub fn names_in(folder: Str, is_store: Bool) -> List<Text> {
  path = path_of(folder)
  io.list_names(path).filter(name => {
    name != store_names.default_parent.text()
      and not (is_store and store_names.is_own_file(path, name))
  })
}

pub fn digest_of_names(names: [Text]) -> Digest { recipe.digest_of(names.join("/")) }

fn has_names(folder: Str, names: Str, is_store: Bool) -> Bool {
  digest_of_names(names_in(folder, is_store)) == names
}

pub fn stamp_of(found: Metadata) -> Stamp {
  Metadata { device, inode, size, modified, changed, .. } = found
  Stamp { device, inode, size, modified, changed }
}

pub fn stamp_at(path: Str, follow: Bool = true) -> Stamp? { stamp_of(try look_up(path, follow)) }

pub fn exists(path: Str, follow: Bool = true) -> Bool { look_up(path, follow) is not none }

pub fn look_up(path: Str, follow: Bool = true) -> Metadata? {
  file_details.metadata(path_of(path), follow)
}

// Whoever wrote the pipeline file may run any command, so it may name any file too.
pub fn path_of(text: Str) -> Path { system.any_path(text) }
