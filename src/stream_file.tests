import system { FakeDisk }
import ./recipe { Step }

with Fs, Disk, FileInfo, FileControl = FakeDisk.new()

fn sample_recipe() -> Recipe {
  Recipe { folder: "/work", steps: [Step { command: "sort" }] }
}

// Also checks that the file has the size that the writer foretold.
fn write(chunks: [List<u8>]) -> Note {
  var writer = Writer.create("copy", sample_recipe())
  for chunk in chunks { writer.add(chunk) }
  foretold = writer.size + writer.overhead
  note = writer.finish(1.5s)
  expect io.read("copy").size == foretold
  note
}

fn is_accepted() -> Bool {
  file = io.open("copy")
  read_note(file) is some(note)
    and note.recipe == sample_recipe()
    and Reader.open(file, note) is not none
}

test "a stream reads back with its note" (chunks: List<List<u8>>) {
  note = write(chunks)
  expect read_note(io.open("copy")) == note and note.saves == 1.5s
  expect io.read("copy")[..note.size] == chunks.flat_map(chunk => copy chunk)
  expect is_accepted()
}

test "a file that's cut anywhere is refused" {
  _ = write([copy "some lines\n".bytes])
  whole = io.read("copy")
  for size in 0..whole.size {
    io.save("copy", whole[..size])
    expect not is_accepted()
  }
}

test "a change to any byte is noticed, apart from the time saved" {
  _ = write([copy "some lines\n".bytes])
  whole = io.read("copy")
  for at in 0..whole.size - 8 {
    var damaged = copy whole
    damaged[at] ^= 1
    io.save("copy", damaged)
    expect not is_accepted()
  }
}
