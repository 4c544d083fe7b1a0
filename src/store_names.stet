// The names of repipe's files in a store, which may hold the user's files too. Each is
// KEY.repipe.EXTENSION, where KEY is that of the stream that the file holds or is about.
import file_details
import ./budget { Measure }
import ./recipe
import ./stream_file { Saved }

// It holds each pipeline's default store.
pub const default_parent: Path = ".repipe"

// A copy is a `part` while it's being written, and is renamed to a `stream` once it's a result.
pub type Kind = part | stream | hint(Hint)

// An empty file, whose name tells the next run something about a stream.
// - `measured`: it was a result that wasn't kept, and this was its size and the time that it saved.
// - `missed`: it was a result that lost its room, perhaps to a copy that wasn't kept either.
// - `refused`: the disk refused its copy, which no measure could foretell.
pub type Hint = measured(Measure) | missed | refused

pub fn name_of(key: Str, kind: Kind) -> Text { "{key}.repipe.{kind.extension()}" }

fn Kind.extension(self) -> Text {
  match self {
    :part => "part"
    :stream => "stream"
    :hint(:measured(measure)) => "{measure.file_size}.{measure.saves.micros()}.measured"
    :hint(:missed) => "missed"
    :hint(:refused) => "refused"
  }
}

// Returns the key and the kind, if repipe could have given a file this name.
pub fn parse(name: Str) -> (Str, Kind)? {
  (key, some(extension)) = name.cut_text(".repipe.") else return none
  if recipe.is_digest(key) { (key, try parse_kind(extension)) } else { none }
}

fn parse_kind(extension: Str) -> Kind? {
  match extension {
    "part" => :part
    "stream" => :stream
    "missed" => :hint(:missed)
    "refused" => :hint(:refused)
    else => :hint(:measured(try parse_measure(extension)))
  }
}

fn parse_measure(extension: Str) -> Measure? {
  [size, micros, "measured"] = extension.split('.').list() else return none
  Measure {
    file_size: try Size.of(try size.to_u64()),
    saves: try Duration.checked_from_micros(try Size.of(try micros.to_u64())),
  }
}

// Older versions named a stream KEY.stream. A file of the user's may have such a name too, so it's
// known by the note inside it. Returns none for any other file, and for one that can't be read.
pub fn read_older_stream(folder: Path, name: Str) -> Saved? {
  key = try name.strip_suffix(".stream")
  if not recipe.is_digest(key) { return none }
  path: Path = "{folder}/{name}"
  {
    if file_details.metadata(path, follow: false)?.kind != :file { return none }
    stream_file.read_saved(path, key)
  } catch _ {
    none
  }
}

// Every file that repipe makes has such a name.
pub fn is_own_name(name: Str) -> Bool { parse(name) is not none }

pub fn is_own_file(folder: Path, name: Str) -> Bool {
  is_own_name(name) or read_older_stream(folder, name) is not none
}

// Whether one of repipe's own files is a stream, by either kind of name.
pub fn is_stream(name: Str) -> Bool { name.ends_with(".stream") }
