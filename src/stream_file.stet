// The file that holds a copy of a stream. It has the stream's bytes, its recipe, and then numbers
// of 64 bits:
// - When each of its stages started, and a checksum of those times. Older files lack these.
// - The footer: the stream's size, the recipe's, the stream's checksum, and the microseconds saved.
//
// Nothing is synced. After a power cut a file may be torn, and it then fails the checks here.
import bytes
import io
import xxh
import ./recipe { Recipe }

const footer_size = 32
const block_size = 64 << 10

// No Moment has this many microseconds. Linux's clock can't be set to before 1970.
const unknown_start = u64.max_value()

// What a file says about the stream in it. `starts` has when each of the recipe's stages started
// to make what this stream was made from, if that's known.
pub data Note { recipe: Recipe, starts: List<Moment?>, size: Size, checksum: u64, saves: Duration }

pub type Writer {
  file: io.File,
  recipe: Recipe,
  starts: List<Moment?>,
  // What `finish` will add to the file.
  pub readonly overhead: Size,
  pub readonly size: Size = 0,
  hash: xxh.Xxh64 = xxh.Xxh64.new(),
}

// How much larger a file is than the stream in it.
pub fn overhead(recipe: Recipe) -> Size {
  bytes.encode(recipe).size + starts_size(recipe) + footer_size
}

fn starts_size(recipe: Recipe) -> Size { 8 * (recipe.steps.size + 1) }

pub fn Writer.create(path: Path, take recipe: Recipe, take starts: List<Moment?>) -> Writer {
  require starts.size == recipe.steps.size

  Writer { file: io.create_new(path, replacing: none), overhead: overhead(recipe), recipe, starts }
}

pub fn Writer.add(edit self, chunk: [u8]) {
  @file.write_at(@size, chunk)
  @hash.add(chunk)
  @size += chunk.size
}

pub fn Writer.finish(take self, saves: Duration) -> Note {
  require saves >= 0s

  note = Note { recipe: @recipe, starts: @starts, size: @size, checksum: @hash.digest(), saves }
  encoded = bytes.encode(@recipe)
  var ending = encoded + encode_starts(@starts)
  for number in [u64(@size), u64(encoded.size), note.checksum, u64(saves.micros())] {
    ending.put_le64(number)
  }

  @file.write_at(@size, ending)
  (take @file).close()
  note
}

// Returns none if the file doesn't end with a note that accounts for all of it.
pub fn read_note(file: io.File) -> Note? {
  footer_at = try Size.of(file.size() - footer_size)
  footer = try file.read_exact(footer_at, footer_size)
  size = try Size.of(try footer.le64(0))
  recipe_size = try Size.of(try footer.le64(8))
  starts_at = size + recipe_size
  if starts_at > footer_at { return none }

  recipe = try bytes.try_decode<Recipe>(try file.read_exact(size, recipe_size))
  starts = if starts_at == footer_at {
    List<Moment?>.filled(recipe.steps.size, none)
  } else {
    if starts_at + starts_size(recipe) != footer_at { return none }
    try decode_starts(try file.read_exact(starts_at, starts_size(recipe)))
  }

  Note {
    recipe,
    starts,
    size,
    checksum: try footer.le64(16),
    saves: try Duration.checked_from_micros(try Size.of(try footer.le64(24))),
  }
}

// Each takes the same room, so that a file's size is known before its stages start.
fn encode_starts(starts: [Moment?]) -> List<u8> {
  var encoded = List<u8>()
  for start in starts { encoded.put_le64(micros_of(start) else unknown_start) }
  encoded.put_le64(xxh.xxh64(encoded))
  encoded
}

fn micros_of(start: Moment?) -> u64? { u64.of((try start).micros()) }

// A time that was damaged could make an old stream pass for a fresh one.
fn decode_starts(encoded: [u8]) -> List<Moment?>? {
  times = encoded[..encoded.size - 8]
  if encoded.le64(times.size) != xxh.xxh64(times) { return none }
  times.chunks(8).map(time => Moment.checked_from_micros(try Int.of(try time.le64(0))))
}

// Gives out a stream's bytes, and only those, even if the file changes while it's being read.
pub type Reader {
  file: io.File,
  size: Size,
  // The checksum up to the end of each block, from when the whole stream was found intact.
  checksums: List<u64> = [],
  position: Size = 0,
  hash: xxh.Xxh64 = xxh.Xxh64.new(),
}

// Reads the whole stream first, and returns none if it isn't the one that was written.
pub fn Reader.open(take file: io.File, note: Note) -> Reader? {
  var reader = Reader { file, size: note.size }
  while reader.read_block() is not none { reader.checksums.push(reader.hash.digest()) }
  if reader.hash.digest() != note.checksum { return none }
  Reader { file: take reader.file, size: note.size, checksums: take reader.checksums }
}

// Returns none at the stream's end.
pub fn Reader.next(edit self) -> List<u8>? {
  index = @position / block_size
  block = try @read_block()
  if @hash.digest() != @checksums[index] { fail @file.error(:changed) }
  block
}

fn Reader.read_block(edit self) -> List<u8>? {
  count = min(block_size, @size - @position)
  if count == 0 { return none }
  block = @file.read_exact(@position, count) else fail @file.error(:changed)
  @hash.add(block)
  @position += count
  block
}
