// Tells whether the probes fetch, which is to say that a declared file is written while they run.
import ./changes { Member, Waypoint }
import ./pipeline { Stage }
import ./walk
import ./watcher { Watcher }

// The stages' files as they are at one time, without their contents.
pub type Glance {
  members: List<Member> = [],
  waypoints: List<Waypoint> = [],
  // It's false if some of them couldn't be looked at.
  is_complete: Bool = true,
  watcher: Watcher,
}

// It refuses nothing, since a file may be yet to be fetched.
pub fn glance(stages: [Stage], store_folder: Path) -> Glance {
  var members = List<Member>(), waypoints = List<Waypoint>(), watcher = Watcher.new()
  {
    for name in Set.of(stages.flat_map(stage => stage.inputs)).keys().sorted() {
      own_store = walk.find_store(store_folder)
      waypoints.append(
        walk.each_member(name, own_store, edit watcher, found => members.push(found))
      )
    }
  } catch _ {
    return Glance { is_complete: false, watcher }
  }

  // An older stamp will show a change by itself.
  recent = changes.recent_since()
  for edit member in members {
    if member.kind is :folder(_, stamp, _) and stamp.changed >= recent {
      member.watch(edit watcher)
    }
  }

  Glance { members, waypoints, watcher }
}

// Whether one of the files has been written since, or may have been.
pub fn Glance.sees_writes(take self) -> Bool {
  if not @is_complete { return true }
  var watcher = take @watcher
  watcher.catch_up()
  @members.any(member => member.has_changed(edit watcher))
    or @waypoints.any(waypoint => waypoint.has_changed(watcher) or waypoint.is_in_doubt(watcher))
}
