// The files in a store's folder. The store speaks of streams by their keys, and this knows which
// files those are.
import error
import io
import ./recipe { Digest }
import ./store_names { Hint, Kind }
import ./stream_file { Saved }

pub type Folder {
  // It's none for a run that does without, and then nothing is read, saved or removed.
  path: Path?,
  // The file of each stream that was found and is still wanted. It may have an older name.
  found: Map<Digest, Text> = Map(),
  // The files that the budget no longer counts. Nothing more is written until they're gone.
  pub readonly unwanted: List<Text> = [],
}
  claim every method { (@path is none) == (old @path is none) }

// What one of repipe's files has to tell a run.
pub type Finding = stream(Saved) | damaged(Digest) | hint(Digest, Hint)

pub fn Folder.new(take path: Path?) -> Folder { Folder { path } }

pub fn Folder.is_available(self) -> Bool { @path is not none }

// Returns the names in order. A store that hasn't been made yet is empty.
pub fn list(path: Path) -> List<Text> {
  io.list_names(path) catch io.Error { reason: :missing, .. } { [] }
}

// Of repipe's files, only the streams stay, since each run leaves its own hints. Any file that
// isn't known to be repipe's is left alone.
pub fn Folder.look_at(edit self, name: Str) -> Finding? {
  (key, kind) = store_names.parse(name)
    else return @add_stream(name, try store_names.read_older_stream(@root(), name))

  if kind is :stream
      and (stream_file.read_saved(@file(name), key) catch _ { none }) is some(saved) {
    return @add_stream(name, saved)
  }

  @unwanted.push(name)
  match kind {
    :part => none
    :stream => :damaged(key)
    :hint(hint) => :hint(key, hint)
  }
}

// If a stream is there under both names, the newer one is listed first, and stays.
fn Folder.add_stream(edit self, name: Str, take saved: Saved) -> Finding? {
  if @found.has(saved.key) {
    @unwanted.push(name)
    return none
  }

  @found[saved.key] = name
  :stream(saved)
}

pub fn Folder.part_path(self, key: Str) -> Path { @file(store_names.name_of(key, :part)) }

pub fn Folder.stream_path(self, key: Str) -> Path {
  @file(@found.get(key) else store_names.name_of(key, :stream))
}

pub fn Folder.turn_part_into_stream(self, key: Str) {
  io.rename(@part_path(key), @file(store_names.name_of(key, :stream)), durable: false)
}

pub fn Folder.leave_hint(self, key: Str, hint: Hint) {
  io.create_new(@file(store_names.name_of(key, :hint(hint))), replacing: none).close()
}

// These two leave the file, if there is one, for `remove_unwanted`.
pub fn Folder.drop_part(edit self, key: Str) { @unwanted.push(store_names.name_of(key, :part)) }

pub fn Folder.drop_stream(edit self, key: Str) {
  @unwanted.push(@found.swap_remove(key) else store_names.name_of(key, :stream))
}

// Removes all that it can, and then fails if any is left.
pub fn Folder.remove_unwanted(edit self) {
  claim if succeeds { @unwanted.is_empty() }
  claim identical(self, Folder { ..old self, unwanted: @unwanted })

  var failure: io.Error? = none
  for name in replace(edit @unwanted, []) {
    io.remove(@file(name), durable: false) catch e {
      @unwanted.push(name)
      failure = e
    }
  }

  if failure is some(e) { fail e }
}

// Removes the unwanted files so that not even a power cut brings them back. Of those that are left,
// only a stream is a failure, even one whose note couldn't be read.
pub fn Folder.remove_streams_for_good(edit self) {
  if not @is_available() { fail error.other("the store is unavailable") }
  var failure: io.Error? = none
  @remove_unwanted() catch e {
    if @unwanted.any(name => store_names.is_stream(name)) { failure = e }
  }

  io.sync(@root())
  if failure is some(e) { fail e }
}

fn Folder.root(self) -> read Path { @path else panic("a store that's unavailable has no files") }
fn Folder.file(self, name: Str) -> Path { "{@root()}/{name}" }
