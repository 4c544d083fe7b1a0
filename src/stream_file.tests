import codec
import system { FakeDisk }
import ./recipe { Step }

with Fs, Disk, FileInfo, FileControl = FakeDisk.new()

fn sample_recipe() -> Recipe {
  Recipe { folder: "/work", steps: [Step { command: "sort" }] }
}

// Also checks that the file has the size that the writer foretold.
fn write(
  chunks: [List<u8>],
  start: Moment? = Moment.from_seconds(1_800_000_000),
  code: u8 = 1,
) -> Note {
  var writer = Writer.create("copy", sample_recipe(), [start])
  for chunk in chunks { writer.add(chunk) }
  foretold = writer.size + writer.overhead
  note = writer.finish([code], 1.5s)
  expect io.read("copy").size == foretold
  note
}

fn is_accepted() -> Bool {
  file = io.open("copy")
  read_note(file) is some(note)
    and note.recipe == sample_recipe()
    and Reader.open(file, note) is not none
}

test "a stream reads back with its note" (chunks: List<List<u8>>, code: u8) {
  start: Moment? = each(none, Moment.epoch(), Clock.now())
  note = write(chunks, start, code)
  expect read_note(io.open("copy")) == note and note.saves == 1.5s and note.starts == [start]
  expect note.codes == [code]
  expect io.read("copy")[..note.size] == chunks.flat_map(chunk => copy chunk)
  expect is_accepted()
}

test "a file that's cut anywhere is refused" {
  _ = write([copy "some lines\n".bytes])
  whole = io.read("copy")
  for size in 0..whole.size {
    io.save("copy", whole[..size])
    expect not is_accepted()
  }
}

test "a change to any byte is noticed, apart from the time saved" {
  _ = write([copy "some lines\n".bytes])
  whole = io.read("copy")
  for at in 0..whole.size - 8 {
    var damaged = copy whole
    damaged[at] ^= 1
    io.save("copy", damaged)
    expect not is_accepted()
  }
}

// The build from before start times wrote this, for `stage echo old` with `env U`.
test "an older file is read, with its start unknown, and its recipe keeps its key" {
  hex =
    "6f6c640a82b36c019d412fa1022e9eebd9a103df30503bf9ac4155c03d4a58406533623063343432393866633163"
      + "3134396166626634633839393666623932343237616534316534363439623933346361343935393931623738353262"
      + "383535486563686f206f6c640400000000000000650000000000000019bb35037ddf9c627f03000000000000"
  io.save("copy", codec.from_hex(hex) else panic("it's hex"))
  note = read_note(io.open("copy")) else panic("it was refused")
  expect note.codes == [0]
  expect note.starts == [none] and Reader.open(io.open("copy"), note) is not none
  expect note.recipe.key() == "51be876b17efd31d88c7f390bf454940e476d2e0a72540a69f57e854426609c5"
}

// The build from before exit codes wrote this, for `stage echo old` and then `stage cat`.
test "an older file is read with its starts, and with every code as 0" {
  hex = "6f6c640a82b36c019d412fa2022e9eebd960486563686f206f6c646043636174a2e9d65577640600d0ebd65577"
    + "6406008ea8820d265976ee04000000000000001c0000000000000019bb35037ddf9c625408000000000000"
  io.save("copy", codec.from_hex(hex) else panic("it's hex"))
  note = read_note(io.open("copy")) else panic("it was refused")
  expect note.codes == [0, 0] and Reader.open(io.open("copy"), note) is not none
  expect note.starts.map(start => start?.micros())
    == [some(1_799_313_564_297_634), some(1_799_313_564_298_192)]
  expect note.recipe.key() == "3fedf299bad5fd3a4bdbe3e4bf6b25f93c065ef7a316fbb126f7819c0689745c"
}
