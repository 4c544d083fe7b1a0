// The file that holds a copy of a stream. It has the stream's bytes, then its recipe, and then four
// numbers of 64 bits: the sizes of those two, the stream's checksum, and the microseconds it saves.
//
// Nothing is synced. After a power cut a file may be torn, and it then fails the checks here.
import bytes
import io
import xxh
import ./recipe { Recipe }

const footer_size = 32
const block_size = 64 << 10

// What a file says about the stream in it.
pub data Note { recipe: Recipe, size: Size, checksum: u64, saves: Duration }

pub type Writer {
  file: io.File,
  recipe: Recipe,
  // What `finish` will add to the file.
  pub readonly overhead: Size,
  pub readonly size: Size = 0,
  hash: xxh.Xxh64 = xxh.Xxh64.new(),
}

// How much larger a file is than the stream in it.
pub fn overhead(recipe: Recipe) -> Size { bytes.encode(recipe).size + footer_size }

pub fn Writer.create(path: Path, take recipe: Recipe) -> Writer {
  Writer { file: io.create_new(path, replacing: none), overhead: overhead(recipe), recipe }
}

pub fn Writer.add(edit self, chunk: [u8]) {
  @file.write_at(@size, chunk)
  @hash.add(chunk)
  @size += chunk.size
}

pub fn Writer.finish(take self, saves: Duration) -> Note {
  require saves >= 0s

  note = Note { recipe: @recipe, size: @size, checksum: @hash.digest(), saves }
  var ending = bytes.encode(@recipe)
  for number in [u64(@size), u64(ending.size), note.checksum, u64(saves.micros())] {
    ending.put_le64(number)
  }

  @file.write_at(@size, ending)
  (take @file).close()
  note
}

// Returns none if the file doesn't end with a note that accounts for all of it.
pub fn read_note(file: io.File) -> Note? {
  footer_at = try Size.of(file.size() - footer_size)
  footer = try file.read_exact(footer_at, footer_size)
  size = try Size.of(try footer.le64(0))
  recipe_size = try Size.of(try footer.le64(8))
  if size + recipe_size != footer_at { return none }

  Note {
    recipe: try bytes.try_decode<Recipe>(try file.read_exact(size, recipe_size)),
    size,
    checksum: try footer.le64(16),
    saves: try Duration.checked_from_micros(try Size.of(try footer.le64(24))),
  }
}

// Gives out a stream's bytes, and only those, even if the file changes while it's being read.
pub type Reader {
  file: io.File,
  size: Size,
  // The checksum up to the end of each block, from when the whole stream was found intact.
  checksums: List<u64> = [],
  position: Size = 0,
  hash: xxh.Xxh64 = xxh.Xxh64.new(),
}

// Reads the whole stream first, and returns none if it isn't the one that was written.
pub fn Reader.open(take file: io.File, note: Note) -> Reader? {
  var reader = Reader { file, size: note.size }
  while reader.read_block() is not none { reader.checksums.push(reader.hash.digest()) }
  if reader.hash.digest() != note.checksum { return none }
  Reader { file: take reader.file, size: note.size, checksums: take reader.checksums }
}

// Returns none at the stream's end.
pub fn Reader.next(edit self) -> List<u8>? {
  index = @position / block_size
  block = try @read_block()
  if @hash.digest() != @checksums[index] { fail @file.error(:changed) }
  block
}

fn Reader.read_block(edit self) -> List<u8>? {
  count = min(block_size, @size - @position)
  if count == 0 { return none }
  block = @file.read_exact(@position, count) else fail @file.error(:changed)
  @hash.add(block)
  @position += count
  block
}
