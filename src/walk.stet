// Finds all that a declared name holds, and all that leads there.
import file_details
import system
import unix { Metadata }
import ./changes { Member, MemberKind, Waypoint, exists, look_up, path_of, stamp_at, stamp_of }
import ./watcher { Concern, Watcher }

// Linux refuses a path that leads through more links than this.
const max_links = 40

type Walk {
  own_store: Metadata?,
  // Each folder, which is empty or ends in a slash, with a name or a path that's yet to be found
  // there.
  unread: Deque<(Text, Text)> = Deque(),
  // The path under which each folder was read, by its device and inode.
  folders: Map<(Int, Int), Text> = Map(),
  waypoints: List<Waypoint> = [],
}

pub fn find_store(folder: Path?) -> Metadata? { file_details.metadata(try folder, follow: true) }

// Passes on each member as soon as it's found, and returns the waypoints. It follows links, as the
// stage would. The nearest names go first, so a folder that many links lead to is read under its
// shortest path, and just once.
pub fn each_member<E>(
  name: Str,
  own_store: Metadata?,
  edit watcher: Watcher,
  on_member: fn(take Member) fails E,
) -> List<Waypoint> {
  var walk = Walk { own_store }
  walk.unread.push_back(("", name))
  while walk.unread.pop_front() is some((folder, route)) {
    path = "{folder}{route}"
    target = walk.add_route(folder, route, edit watcher) else look_up(path)
    kind = walk.visit(path, target, edit watcher)
    on_member(Member { path, kind })
  }

  walk.waypoints
}

// If it's a folder that's new to this walk, its names are added to those that are unread.
fn Walk.visit(edit self, path: Str, target: Metadata?, edit watcher: Watcher) -> MemberKind {
  found = target else return :missing
  if found.kind is not :folder { return :file(stamp_of(found)) }
  if @folders.get((found.device, found.inode)) is some(first_path) { return :repeat(first_path) }

  @folders[(found.device, found.inode)] = path
  is_store = @own_store is some(folder) and folder.is_same_file(found)
  if is_store { @add_folder(path, :other_files, edit watcher) }
  names = changes.names_in(path, is_store)
  digest = changes.digest_of_names(names)
  for name in take names { @unread.push_back(("{path}/", name)) }
  if is_store { :store(digest) } else { :folder(digest, stamp_of(found), none) }
}

// Adds all that `route` leads through, since a name that's swapped and put back leaves no trace on
// the file at its end. It starts in `folder`, which is empty or ends in a slash. Returns what
// it found, if that's a folder's entry and no link, to save looking it up twice.
fn Walk.add_route(
  edit self,
  folder: Str,
  route: Str,
  edit watcher: Watcher,
  depth: Size = 0,
) -> Metadata? {
  // Swapping a declared folder's subfolder shows on that folder, so it needs no lookout.
  is_entry = depth == 0 and not folder.is_empty()
  var parent: Text = if route.starts_with("/") { "/" } else { folder }
  for name in route.split('/') {
    if name.is_empty() { continue }
    path = "{parent}{name}"
    found = look_up(path, follow: false) else {
      // The route ends in a folder that lacks this name, or in a file that's in a folder's place.
      if exists("{parent}.") {
        @add_folder("{parent}.", :name(name), edit watcher)
      } else if stamp_at(parent.trim_suffix("/")) is some(stamp) {
        @waypoints.push(Waypoint { path: parent.trim_suffix("/"), kind: :dead_end(stamp) })
      }

      return none
    }

    if found.kind is not :folder and found.changed >= changes.recent_since() {
      lookout = watcher.add(path_of("{parent}."), :name(name))
      @waypoints.push(Waypoint { path, kind: :just_changed(lookout) })
    }

    if is_entry and found.kind is not :link { return found }
    if found.kind is :link and depth < max_links {
      @waypoints.push(Waypoint { path, kind: :link(stamp_of(found)) })
      target = system.decode_file_name(file_details.link_target(path_of(path)))
      _ = @add_route(parent, target, edit watcher, depth + 1)
    } else if found.kind is :folder and name != "." {
      // Where `..` leads depends on where the folder before it is.
      @add_folder(if name == ".." { "{parent}." } else { path }, :nothing_else, edit watcher)
    }

    parent = "{path}/"
  }

  none
}

// A move changes the times of both a folder and its parent, and a name that comes or goes changes
// its folder's. Times from within the last tick might not change again, so they show nothing.
fn Walk.add_folder(edit self, path: Str, concern: Concern, edit watcher: Watcher) {
  recent = changes.recent_since()
  folders: List<Text> = if concern is :nothing_else { [path, "{path}/.."] } else { [path] }
  lookout = watcher.add(path_of(path), concern)
  witnesses = folders.filter_map(folder => {
    stamp = try stamp_at(folder)
    if stamp.changed < recent { (folder, stamp) } else { none }
  })

  @waypoints.push(Waypoint { path, kind: :folder(lookout, witnesses) })
}
