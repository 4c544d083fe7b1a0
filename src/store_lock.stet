// Two runs on one store would each fill the allowance, so they take turns. But a run that this one
// was started from may be waiting for it, and then its turn would never come.
import error
import file_details
import io
import unix { Machine, Metadata, Process }

// Makes the folder if it's missing.
pub fn lock(folder: Path) -> io.Lock {
  io.make_private_folders(folder, durable: false)
  io.lock("{folder}/", wait: 0s) catch io.Error { reason: :busy, .. } {
    if file_details.metadata(folder, follow: true) is some(store) {
      if ancestors().any(id => has_locked(id, store)) {
        fail error.other("{folder} is held by a run that this one was started from")
      }
    }

    Log.line("repipe: waiting for another run that uses {folder}")
    io.lock("{folder}/")
  }
}

// A run adopts its stages' orphans, so it stays their ancestor. If a process ends while the line is
// being followed, the line breaks off there, and is different the next time.
fn ancestors() -> List<Int> {
  var ids = follow_parents()
  loop {
    again = follow_parents()
    if again == ids { return ids }
    ids = again
  }
}

fn follow_parents() -> List<Int> {
  var ids = List<Int>(), id = Process.identity().parent
  while id > 0 and not ids.has(id) {
    ids.push(id)
    :ok(process) = Machine.process(id) else break
    id = process.parent
  }

  ids
}

// A process whose files this user can't see, or a file that's closed meanwhile, doesn't count.
fn has_locked(id: Int, store: Metadata) -> Bool {
  descriptors = io.list_names("/proc/{id}/fd") catch _ { [] }
  descriptors.any(descriptor => is_lock_on(id, descriptor, store) catch _ { false })
}

fn is_lock_on(id: Int, descriptor: Str, store: Metadata) -> Bool {
  if not io.read_text("/proc/{id}/fdinfo/{descriptor}").contains(" FLOCK ") { return false }
  link: Path = "/proc/{id}/fd/{descriptor}"
  file_details.metadata(link.any_links(), follow: true) is some(file) and file.is_same_file(store)
}
