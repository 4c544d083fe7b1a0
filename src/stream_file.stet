// The file that holds a copy of a stream. It has the stream's bytes, its recipe, and then numbers,
// which have 64 bits unless they're exit codes:
// - Its history: when each of its stages started, a byte for each one's exit code, and a checksum
//   of all those. Older files lack the codes, which could only be 0 then, and the oldest lack it
//   all.
// - The footer: the stream's size, the recipe's, the stream's checksum, and the microseconds saved.
//
// Nothing is synced. After a power cut a file may be torn, and it then fails the checks here.
import bytes
import io
import system { FileTime }
import xxh
import ./recipe { Digest, Recipe }

const footer_size = 32
const block_size = 64 << 10

// No Moment has this many microseconds. Linux's clock can't be set to before 1970.
const unknown_start = u64.max_value()

// What a file says about the stream in it. `starts` has when each of the recipe's stages started
// to make what this stream was made from, if that's known, and `codes` has how each exited.
pub data Note {
  recipe: Recipe,
  starts: List<Moment?>,
  codes: List<u8>,
  size: Size,
  checksum: u64,
  saves: Duration,
}

// A whole stream's file, as far as it's known without reading the stream.
pub data Saved { key: Digest, note: Note, file_size: Size, saved_at: FileTime }

pub type Writer {
  file: io.File,
  recipe: Recipe,
  starts: List<Moment?>,
  // What `finish` will add to the file.
  pub readonly overhead: Size,
  pub readonly size: Size = 0,
  hash: xxh.Xxh64 = xxh.Xxh64.new(),
}

// How much larger a file is than the stream in it.
pub fn overhead(recipe: Recipe) -> Size {
  bytes.encode(recipe).size + history_size(recipe.steps.size) + footer_size
}

fn history_size(stage_count: Size) -> Size { 9 * stage_count + 8 }

pub fn Writer.create(path: Path, take recipe: Recipe, take starts: List<Moment?>) -> Writer {
  require starts.size == recipe.steps.size

  Writer { file: io.create_new(path, replacing: none), overhead: overhead(recipe), recipe, starts }
}

pub fn Writer.add(edit self, chunk: [u8]) {
  @file.write_at(@size, chunk)
  @hash.add(chunk)
  @size += chunk.size
}

pub fn Writer.finish(take self, codes: [u8], saves: Duration) -> Note {
  require codes.size == @recipe.steps.size, saves >= 0s

  note = Note {
    recipe: @recipe,
    starts: @starts,
    codes,
    size: @size,
    checksum: @hash.digest(),
    saves,
  }

  encoded = bytes.encode(@recipe)
  var ending = encoded + encode_history(@starts, codes)
  for number in [u64(@size), u64(encoded.size), note.checksum, u64(saves.micros())] {
    ending.put_le64(number)
  }

  @file.write_at(@size, ending)
  (take @file).close()
  note
}

// Returns none if the file doesn't end with a note that accounts for all of it.
pub fn read_note(file: io.File) -> Note? {
  footer_at = try Size.of(file.size() - footer_size)
  footer = try file.read_exact(footer_at, footer_size)
  size = try Size.of(try footer.le64(0))
  recipe_size = try Size.of(try footer.le64(8))
  history_at = size + recipe_size
  if history_at > footer_at { return none }

  recipe = try bytes.try_decode<Recipe>(try file.read_exact(size, recipe_size))
  if footer_at - history_at > history_size(recipe.steps.size) { return none }
  history = try file.read_exact(history_at, footer_at - history_at)
  (starts, codes) = try decode_history(history, recipe.steps.size)
  Note {
    recipe,
    starts,
    codes,
    size,
    checksum: try footer.le64(16),
    saves: try Duration.checked_from_micros(try Size.of(try footer.le64(24))),
  }
}

// Returns none unless the file has a note, and it's that of the stream with this key.
pub fn read_saved(path: Path, key: Str) -> Saved? {
  file = io.open(path)
  note = try read_note(file)
  if note.recipe.key() != key { return none }
  Saved { key, note, file_size: file.size(), saved_at: file.stat().modified }
}

// Each takes the same room, so that a file's size is known before its stages start.
fn encode_history(starts: [Moment?], codes: [u8]) -> List<u8> {
  var encoded = List<u8>()
  for start in starts { encoded.put_le64(micros_of(start) else unknown_start) }
  encoded.extend(codes)
  encoded.put_le64(xxh.xxh64(encoded))
  encoded
}

fn micros_of(start: Moment?) -> u64? { u64.of((try start).micros()) }

// Damage here could make an old stream pass for a fresh one, or a failure for a success.
fn decode_history(encoded: [u8], stage_count: Size) -> (List<Moment?>, List<u8>)? {
  zeros = List.filled(stage_count, u8(0))
  if encoded.is_empty() { return (List<Moment?>.filled(stage_count, none), zeros) }

  checksum_at = encoded.size - 8
  times = try encoded.slice(0, 8 * stage_count)
  codes = try encoded.slice(times.size, checksum_at)
  if encoded.le64(checksum_at) != xxh.xxh64(encoded[..checksum_at]) { return none }
  starts = times.chunks(8).map(time => Moment.checked_from_micros(try Int.of(try time.le64(0))))
  if codes.is_empty() { return (starts, zeros) }
  if codes.size == stage_count { (starts, copy codes) } else { none }
}

// Gives out a stream's bytes, and only those, even if the file changes while it's being read.
pub type Reader {
  file: io.File,
  size: Size,
  // The checksum up to the end of each block, from when the whole stream was found intact.
  checksums: List<u64> = [],
  position: Size = 0,
  hash: xxh.Xxh64 = xxh.Xxh64.new(),
}

// Reads the whole stream first, and returns none if it isn't the one that was written.
pub fn Reader.open(take file: io.File, note: Note) -> Reader? {
  var reader = Reader { file, size: note.size }
  while reader.read_block() is not none { reader.checksums.push(reader.hash.digest()) }
  if reader.hash.digest() != note.checksum { return none }
  Reader { file: take reader.file, size: note.size, checksums: take reader.checksums }
}

// Returns none at the stream's end.
pub fn Reader.next(edit self) -> List<u8>? {
  index = @position / block_size
  block = try @read_block()
  if @hash.digest() != @checksums[index] { fail @file.error(:changed) }
  block
}

fn Reader.read_block(edit self) -> List<u8>? {
  count = min(block_size, @size - @position)
  if count == 0 { return none }
  block = @file.read_exact(@position, count) else fail @file.error(:changed)
  @hash.add(block)
  @position += count
  block
}
