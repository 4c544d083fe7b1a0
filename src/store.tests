import sim
import system { FakeDisk }
import tasks
import ./helpers { contents_of, recipe_of }
import ./pipeline { OkCode }
import ./store_names { Kind }

with Fs, Disk, FileInfo, FileControl = FakeDisk.new()

fn open_store(commands: Str, allowance: Size, terms: Terms = Terms {}) -> Store {
  io.make_folders("store")
  Store.open("store", recipe_of(commands), allowance, terms)
}

fn bytes_on_disk() -> Int {
  Fs.files.map((name, contents) => if name.starts_with("store/") { contents.size } else { 0 }).sum()
}

fn output_of(stage: Size, size: Size) -> List<u8> { List.filled(size, u8(stage + 1)) }

// As in the runner, output that has been abandoned isn't kept.
fn Store.keep_as_result(edit self, stage: Size, size: Size, saves: Duration) {
  if not @is_pending(stage) { return }
  @keep(List.filled(stage + 1, Progress { status: :exited(0), output: :whole }), stage, size, saves)
}

// What a stage writes, and the time that this saves.
data Output { size: Size, saves: Duration }

fn Store.write(edit self, stage: Size, output: Output, chunk_size: Size) {
  for chunk in output_of(stage, output.size).chunks(chunk_size) { @add(stage, chunk, output.saves) }
}

fn Store.save(edit self, stage: Size, size: Size, saves: Duration) {
  @begin(stage)
  @write(stage, Output { size, saves }, 250)
  @keep_as_result(stage, size, saves)
}

fn Store.picked_up(edit self) -> List<u8>? {
  resume = try @pick_up()
  contents_of(take resume.stream)
}

fn picked_up(commands: Str, allowance: Size = 10_000) -> List<u8>? {
  var store = open_store(commands, allowance)
  store.picked_up()
}

test "a later run picks up the latest stream that's valid" {
  var store = open_store("a b", 10_000)
  store.save(0, 0, 1s)
  store.save(1, 600, 2s)
  expect picked_up("a b c") == output_of(1, 600)
  expect picked_up("a X c") == output_of(0, 0)
  expect picked_up("X b c") is none
}

test "a copy that was never kept is removed, and other files are left alone" {
  var store = open_store("a", 10_000)
  store.begin(0)
  store.add(0, "half", 1s)
  io.save("store/notes.part", "mine")

  var next = open_store("a", 10_000)
  expect next.pick_up() is none
  next.remove_unwanted()
  expect io.list_names("store") == ["notes.part"]
}

// Another program might name a file by any hash, even by the one that a stream has.
const usual_endings: List<Text> = ["part", "stream", "missed", "refused", "1.2.measured", "tmp"]

type Ending = Size where it < usual_endings.size
data UsersFile { has_streams_key: Bool, ending: Ending, contents: List<u8> }
type Use = save | redo | no_allowance | killed

test "whatever runs do, the user's files stay as they are and cost no stream" (
  files: List<UsersFile>,
  runs: List<Use>,
) {
  key = open_store("a", 0).recipe.key()
  theirs = Map.of(files, file => {
    hash = if file.has_streams_key { key } else { recipe.digest_of(file.contents) }
    (Text("store/{hash}.{usual_endings[file.ending]}"), file.contents)
  })

  for name, contents in theirs { Fs.files[name] = contents }
  for run in runs + [Use.save, Use.save] {
    terms = Terms { redo: if run is :redo { 0 } else { none } }
    var store = open_store("a", if run is :no_allowance { 0 } else { 200 }, terms)
    if run is :redo { store.remove_redone() }
    if run is :killed {
      store.begin(0)
    } else {
      if store.pick_up() is none { store.save(0, 100, 1s) }
      store.leave_hints()
    }

    for name, contents in theirs { expect Fs.files.get(name) == contents }
  }

  // What repipe left unfinished has gone, and so have its hints.
  expect Fs.files.size == theirs.size + 1
  expect picked_up("a", 200) == output_of(0, 100)
}

// Returns the name that older versions gave the stream.
fn save_older_stream() -> Text {
  var store = open_store("a", 10_000)
  store.save(0, 100, 1s)
  name = "{store.keys[0]}.stream"
  io.rename(store.folder.stream_path(store.keys[0]), "store/{name}")
  name
}

test "a stream with an older name serves, and is removed like any other" {
  name = save_older_stream()
  expect picked_up("a") == output_of(0, 100) and store_names.is_own_file("store", name)

  why = each("no room", "redo", "damaged")
  if why == "damaged" { io.open_to_write("store/{name}").write_at(50, "x") }
  terms = Terms { redo: if why == "redo" { 0 } else { none } }
  var store = open_store("a", if why == "no room" { 0 } else { 10_000 }, terms)
  expect store.pick_up() is none
  store.remove_unwanted()
  expect io.list_names("store").is_empty()
}

test "a stream that's there under both names is only kept once" {
  name = save_older_stream()
  var store = open_store("a", 10_000)
  io.copy_file("store/{name}", "store/{store_names.name_of(store.keys[0], :stream)}")
  store = open_store("a", 10_000)
  store.remove_unwanted()
  expect bytes_on_disk() == store.budget.used and io.list_names("store").size == 1
  expect store.picked_up() == output_of(0, 100)
}

test "every file that can be removed is, whichever others can't be" (is_stuck: [Bool; 4]) {
  var stuck = List<Text>()
  io.make_folders("store")
  kinds: List<Kind> = [
    :part,
    :stream,
    :part,
    :hint(:measured(Measure { file_size: 1, saves: 2us })),
  ]
  for at, kind in kinds {
    name = store_names.name_of(recipe.digest_of("{at}"), kind)
    if is_stuck[at] {
      io.make_folders("store/{name}/inside")
      stuck.push(name)
    } else {
      io.save("store/{name}", "left over")
    }
  }

  var store = open_store("a", 10_000)
  store.save(0, 100, 1s)
  expect (store.saved_output(0) is none) == not stuck.is_empty()
  if not stuck.is_empty() { expect io.list_names("store") == stuck.sorted() }
}

test "a damaged stream is passed over for the one before it" {
  var store = open_store("a b", 10_000)
  store.save(0, 100, 1s)
  store.save(1, 100, 2s)
  path = store.folder.stream_path(store.keys[1])
  match each(0..3) {
    0 => io.open_to_write(path).write_at(50, "x")
    1 => io.open_to_write(path).resize(100)
    else => io.copy_file(store.folder.stream_path(store.keys[0]), path)
  }

  var next = open_store("a b", 10_000)
  expect next.picked_up() == output_of(0, 100) and next.losses.get(1) == :damaged
}

test "a smaller allowance keeps the stream that saves the most for its size" {
  var store = open_store("a b", 10_000)
  store.save(0, 500, 5s)
  store.save(1, 2000, 6s)

  var next = open_store("a b", 2200)
  expect next.picked_up() == output_of(0, 500) and next.losses.get(1) == :no_room
  next.remove_unwanted()
  expect bytes_on_disk() == next.budget.used
}

test "a stream keeps its room until it has been read" {
  var store = open_store("a b c", 1500)
  store.save(0, 1000, 1s)
  expect store.pick_up() is not none
  store.save(1, 1000, 1h)
  expect store.losses.get(1) == :no_room
  store.put_down(0)
  store.save(2, 1000, 1h)
  expect store.losses.get(0) == :no_room and picked_up("a b c") == output_of(2, 1000)
}

test "a stream that outgrew the allowance doesn't displace a good one again" {
  for is_first_run in [true, false] {
    var store = open_store("a b", 1500)
    expect store.pick_up() is none
    store.save(0, 1000, 10s)
    store.save(1, 3000, 11s)
    store.leave_hints()
    expect (store.saved_output(0) is none) == is_first_run
  }

  expect picked_up("a b") == output_of(0, 1000)
  extensions = io.list_names("store").map(name => Text(name.cut_last('.').1 else ""))
  expect extensions.sorted() == ["measured", "missed", "stream"]
}

test "a measure doesn't keep out a stream that has shrunk since" {
  for size in [3000, 1000, 1000] {
    var store = open_store("a", 1500)
    store.save(0, size, 1s)
    store.leave_hints()
  }

  expect picked_up("a") == output_of(0, 1000)
  expect io.list_names("store").size == 1
}

// Runs the second of two stages from the first one's output, which stays open to the end.
fn run_from_first(size: Size, saves: Duration) {
  var store = open_store("a b", 1500)
  store.save(0, 1000, 10s)
  expect store.pick_up() is not none
  store.save(1, size, saves)
  store.leave_hints()
  expect store.losses.get(1) == :no_room
}

test "a stream is made again if it would keep out a far better one" {
  run_from_first(600, 21s)
  var store = open_store("a b", 1500)
  expect store.pick_up() is none and store.losses.get(0) == :in_the_way
  store.save(0, 1000, 10s)
  store.save(1, 600, 21s)
  expect picked_up("a b", 1500) == output_of(1, 600)
}

test "a stream stays if the later one saves little more, or could never fit" {
  (size, saves) = each((600, 19s), (1600, 1h))
  run_from_first(size, saves)
  expect picked_up("a b", 1500) == output_of(0, 1000)
}

test "a stream stays if the far better one fits beside it" {
  var store = open_store("a b c", 1500)
  store.save(2, 1600, 1h)  // This goes first, or it would displace the others as it grew.
  store.save(0, 400, 1s)
  store.save(1, 500, 1s)
  store.leave_hints()
  expect picked_up("a b c", 2400) == output_of(1, 500)
}

test "a stream is kept if it fits exactly, and not with one byte less" {
  spare = each(0, -1)
  allowance = 1000 + stream_file.overhead(open_store("a", 0).recipe) + spare
  var store = open_store("a", allowance)
  store.save(0, 1000, 1s)
  expect (picked_up("a", allowance) is not none) == (spare == 0)
}

// Some stages that always succeed, and then a challenger, whose copies compete with the good stream
// just before it.
data Contest {
  allowance: Size,
  sound: List<Output>,
  // How much those stages write at a time.
  chunk_size: Size,
  // The challenger's stream can't be kept at this size or more.
  too_large: Size,
  // It saves as long as the good stream does, and some number of these more.
  time_step: Duration,
  // With this output, it deserves the good stream's room.
  better: Output,
}

const against_one = Contest {
  allowance: 1500,
  sound: [Output { size: 1000, saves: 10s }],
  chunk_size: 1000,
  too_large: 1500,
  time_step: 1s,
  better: Output { size: 600, saves: 21s },
}

// The first stream is small and worth the most, so a copy may fit the allowance but not beside it.
const against_two = Contest {
  allowance: 1300,
  sound: [Output { size: 100, saves: 1000s }, Output { size: 700, saves: 1001s }],
  chunk_size: 250,
  too_large: 1100,
  time_step: 10s,
  better: Output { size: 600, saves: 2500s },
}

type Version = Size where it < 3

// Each version of the challenger has another command.
fn Contest.commands(self, version: Version = 0) -> Text {
  sound = ["a", "b"][..@sound.size].join(" ")
  challenger = ["a", "b", "c", "d", "e"][@sound.size + version]
  "{sound} {challenger}"
}

// A run of the challenger. If it `overlaps`, it writes before the stages ahead of it have.
data Challenge { output: Output, version: Version = 0, loss: Loss? = none, overlaps: Bool = false }

// Returns whether the good stream was given up, at the run's start or later.
fn Contest.loses_good_stream(self, challenge: Challenge) -> Bool {
  last = @sound.size
  var store = open_store(@commands(challenge.version), @allowance)
  skipped = store.pick_up()?.skipped_stages() else 0
  gave_way = store.losses.has(last - 1)
  if skipped > 0 { store.put_down(skipped - 1) }
  for stage in skipped..last + 1 { store.begin(stage) }

  if skipped <= last and challenge.overlaps { store.write(last, challenge.output, 100) }
  for stage in min(skipped, last)..last {
    store.write(stage, @sound[stage], @chunk_size)
    store.keep_as_result(stage, @sound[stage].size, @sound[stage].saves)
  }

  if skipped <= last {
    if not challenge.overlaps { store.write(last, challenge.output, 100) }
    if challenge.loss is some(loss) { store.abandon(last, loss) }
    store.keep_as_result(last, challenge.output.size, challenge.output.saves)
  }

  store.leave_hints()
  gave_way or store.saved_output(last - 1) is none
}

type Fate = too_large | failure | cut_short | interrupted | input_changed | probe_changed
type Hundreds = Size where it <= 20

// A challenge whose stream is never kept.
data Doomed { version: Version, fate: Fate, size: Hundreds, time_steps: u8, overlaps: Bool }

fn Doomed.challenge(self, contest: Contest) -> Challenge {
  last = contest.sound.size
  loss: Loss? = match @fate {
    :too_large => none
    :failure => :spoiled(last, :failure)
    :cut_short => :spoiled(last, :cut_short)
    :interrupted => :interrupted
    :input_changed => :input_changed("work")
    :probe_changed => :probe_changed("date")
  }

  size = 100 * @size + if @fate is :too_large { contest.too_large } else { 0 }
  saves = contest.sound[last - 1].saves + contest.time_step * Int(@time_steps)
  Challenge { output: Output { size, saves }, version: @version, loss, overlaps: @overlaps }
}

// However many of the runs there are, they cost the good stream its room once at most. Once their
// stage is mended, its stream gets the room that it deserves.
fn Contest.judge(self, runs: [Doomed]) {
  expect runs.count(run => @loses_good_stream(run.challenge(self))) <= 1

  for _ in 0..2 { _ = @loses_good_stream(Challenge { output: @better }) }
  expect picked_up(@commands(), @allowance) == output_of(@sound.size, @better.size)
}

test "streams that are never kept cost the one before them its room once at most" (
  runs: List<Doomed>,
  once_succeeded: Bool,
) {
  if once_succeeded {
    run_from_first(against_one.better.size, against_one.better.saves)
  }

  against_one.judge(runs)
}

test "a stage that once succeeded, and now keeps coming to nothing, stops competing by its measure" {
  run_from_first(against_one.better.size, against_one.better.saves)
  run = Doomed {
    version: 0,
    fate: each(Fate.all),
    size: 6,
    time_steps: 11,
    overlaps: each(false, true),
  }

  against_one.judge(List.filled(3, run))
}

test "streams that are never kept cost a good one its room beside a denser one once at most" (
  runs: List<Doomed>,
) {
  against_two.judge(runs)
}

test "a stream that the disk refuses gets a second try, and then costs a good one nothing more" {
  refused = Challenge { output: Output { size: 900, saves: each(1800s, 2500s) } }
  Fs.max_file_size = 850
  expect against_two.loses_good_stream(refused)

  is_cured = each(true, false)
  if is_cured { Fs.max_file_size = 10_000 }
  expect against_two.loses_good_stream(refused)
  for _ in 0..5 { expect against_two.loses_good_stream(refused) == is_cured }
  expect (picked_up("a b c", 1300) == output_of(2, 900)) == is_cured
}

type Stage = Size where it < 3
type Action = add(Stage, size: u8, seconds: u8) | keep(Stage) | abandon(Stage) | rerun(edited: Bool)

// The copies grow side by side, and a rerun leaves them as a kill would.
test "the files never exceed the allowance, and what's picked up is whole" (
  actions: List<Action>,
  room: u8,
) {
  allowance = 4 * Int(room)
  var store = open_store("a b c", allowance), commands = "a b c"
  var written = Map<Text, List<u8>>()
  for action in [Action.rerun(false)] + actions {
    match action {
      :add(stage, size, seconds) if store.is_copying(stage) => {
        store.add(stage, output_of(stage, size), 1s * Int(seconds))
        written[store.keys[stage]] += output_of(stage, size)
      }
      :add(_, _, _) => {}
      :keep(stage) => store.keep_as_result(stage, written.get(store.keys[stage])?.size else 0, 1s)
      :abandon(stage) => store.abandon(stage, :interrupted)
      :rerun(edited) => {
        commands = if edited { "a X c" } else { "a b c" }
        store = open_store(commands, allowance)
        var first: Size = 0
        if store.pick_up() is some(resume) {
          first = resume.note.recipe.steps.size
          expect contents_of(take resume.stream) == written[store.keys[first - 1]]
        }

        for stage in first..3 {
          store.begin(stage)
          written[store.keys[stage]] = []
        }
      }
    }

    expect bytes_on_disk() <= allowance
  }
}

test "whatever the disk does, the allowance holds and no wrong stream is picked up" {
  always(
    () => bytes_on_disk() <= 1500,
    () => {
      simulate(() => sim.with_crashes(() => {
        var store = open_store("a b", 1500) catch _ { return }
        for stage in 0..2 {
          if store.saved_output(stage) is none { store.save(stage, 1000, 1s + 1h * stage) }
        }
      }))
    },
  )

  Disk.restart(Sim.below(9))
  var store = open_store("a b", 1500)
  if store.pick_up() is some(resume) {
    expect contents_of(take resume.stream) == output_of(resume.note.recipe.steps.size - 1, 1000)
  }

  // Nothing that's left behind stops a later run from saving its stream.
  var later = open_store("c", 1500)
  later.save(0, 1000, 1s)
  expect picked_up("c", 1500) == output_of(0, 1000) and bytes_on_disk() <= 1500
}

test "what --redo threw away doesn't come back, even after a power cut" {
  for commands in ["a b c", "a X c", "Y b c"] {
    var earlier = open_store(commands, 10_000)
    for stage in 0..3 {
      if earlier.saved_output(stage) is none { earlier.save(stage, 100, 1s) }
    }
  }

  io.sync_tree("store")
  first = each(0..3)
  var store = open_store("a b", 10_000, Terms { redo: first })
  expect (store.pick_up()?.skipped_stages() else 0) == first
  store.remove_redone()
  Disk.restart(each(0..9))
  for commands in ["a b c", "a X c", "Y b c"] {
    expect picked_up(commands) == if first == 0 { none } else { some(output_of(first - 1, 100)) }
  }
}

test "a stream that --redo throws away takes no room from the one before it" {
  var store = open_store("a b", 10_000)
  store.save(0, 1000, 1s)
  store.save(1, 1000, 1h)
  var next = open_store("a b", 1500, Terms { redo: 1 })
  expect next.picked_up() == output_of(0, 1000)
}

test "a stream carries each stage's start, even through a saved copy" {
  sim.set_max_delay(0ms)
  var store = open_store("a", 10_000)
  first = Clock.now()
  store.begin(0)
  _ = tasks.sleep(1h)
  store.keep_as_result(0, 0, 1h)

  var next = open_store("a b", 10_000)
  expect next.pick_up() is not none
  next.save(1, 100, 1s)
  expect open_store("a b", 10_000).saved_output(1)?.note.starts == [some(first), some(first + 1h)]
}

// Saves the output of the last of these stages, each of which lists the code that it exited with.
fn Store.save_after(edit self, codes: [OkCode]) {
  stages = codes.map(code => Progress { status: :exited(code), output: :whole, ok_codes: [code] })
  stage = codes.size - 1
  @begin(stage)
  @add(stage, output_of(stage, 100), 1s)
  @keep(stages, stage, 100, 1s)
}

test "a stream is noted with the exit code of each stage behind it" (codes: [OkCode; 3]) {
  var store = open_store("a b c", 10_000)
  store.save_after(codes)
  note = stream_file.read_note(io.open(store.folder.stream_path(store.keys[2])))
  expect note?.codes == codes.map(code => u8(code))
}

test "a stream is only picked up while each stage behind it lists the code that it exited with" {
  var earlier = open_store("a b", 10_000)
  earlier.save_after([0])
  earlier.save_after([0, 2])

  var store = open_store("a b", 10_000, Terms { ok_codes: [[], [1, 2]] })
  expect store.picked_up() == output_of(1, 100)
  store = open_store("a b", 10_000, Terms { ok_codes: [[2], [1]] })
  expect store.picked_up() == output_of(0, 100) and store.losses.get(1) == :unlisted(1, 2)
}

test "a line only judges the streams that were made from its stage as it is now" {
  for commands in ["a b", "a X", "Y b"] {
    var earlier = open_store(commands, 10_000)
    earlier.save(1, 100, 1s)
  }

  _ = tasks.sleep(1h)
  var store = open_store("a b", 10_000, Terms { lifetimes: [1h, none] })
  expect store.pick_up() is none and store.losses.get(1) == :expired(0)
  store.remove_unwanted()
  expect picked_up("a b") is none and picked_up("a X") is none
  expect picked_up("Y b") == output_of(1, 100)
}

test "a stream doesn't make way for a far better one that expires at once" {
  run_from_first(600, 21s)
  var store = open_store("a b", 1500, Terms { lifetimes: [none, 0s] })
  expect store.picked_up() == output_of(0, 1000)
}
