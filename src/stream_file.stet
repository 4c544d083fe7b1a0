// The file that holds a copy of a stream. It has the stream's bytes, then its recipe, and then four
// numbers of 64 bits: the sizes of those two, the stream's checksum, and the microseconds it saves.
//
// Nothing is synced. After a power cut a file may be torn, and it then fails the checks here.
import bytes
import io
import xxh
import ./recipe { Recipe }

const footer_size = 32

// What a file says about the stream in it.
pub data Note { recipe: Recipe, size: Size, checksum: u64, saves: Duration }

pub type Writer {
  file: io.File,
  recipe: Recipe,
  // What `finish` will add to the file.
  pub readonly overhead: Size,
  pub readonly size: Size = 0,
  hash: xxh.Xxh64 = xxh.Xxh64.new(),
}

// How much larger a file is than the stream in it.
pub fn overhead(recipe: Recipe) -> Size { bytes.encode(recipe).size + footer_size }

pub fn Writer.create(path: Path, take recipe: Recipe) -> Writer {
  Writer { file: io.create_new(path, replacing: none), overhead: overhead(recipe), recipe }
}

pub fn Writer.add(edit self, chunk: [u8]) {
  @file.write_at(@size, chunk)
  @hash.add(chunk)
  @size += chunk.size
}

pub fn Writer.finish(take self, saves: Duration) -> Note {
  require saves >= 0s

  note = Note { recipe: @recipe, size: @size, checksum: @hash.digest(), saves }
  var ending = bytes.encode(@recipe)
  for number in [u64(@size), u64(ending.size), note.checksum, u64(saves.micros())] {
    ending.put_le64(number)
  }

  @file.write_at(@size, ending)
  (take @file).close()
  note
}

// Returns none if the file doesn't end with a note that accounts for all of it.
pub fn read_note(file: io.File) -> Note? {
  footer_at = try Size.of(file.size() - footer_size)
  footer = try file.read_exact(footer_at, footer_size)
  size = try Size.of(try footer.le64(0))
  recipe_size = try Size.of(try footer.le64(8))
  if size + recipe_size != footer_at { return none }

  Note {
    recipe: try bytes.try_decode<Recipe>(try file.read_exact(size, recipe_size)),
    size,
    checksum: try footer.le64(16),
    saves: try Duration.checked_from_micros(try Size.of(try footer.le64(24))),
  }
}

// Reads the whole stream, to see that it's the one that was written.
pub fn is_intact(file: io.File, note: Note) -> Bool {
  var hash = xxh.Xxh64.new()
  file.read_with(max_bytes: note.size, chunk => hash.add(chunk))
  hash.digest() == note.checksum
}
