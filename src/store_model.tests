// Judges the store by the files on its disk, after each of many drawn actions. The model comes from
// README.md and NOTES.md. It doesn't choose among streams itself, so a tie may go either way, but
// it accepts no loss that the rules don't call for.
import clock { FakeClock }
import io
import system { FakeDisk }
import ./helpers { contents_of, recipe_of }
import ./pipeline { OkCode }
import ./progress { Progress }
import ./recipe { Recipe }
import ./staleness { Terms }
import ./store { Store }
import ./stream_file

with Fs, Disk, FileInfo, FileControl = FakeDisk.new()
with Clock = FakeClock { frozen: true }

// Each letter is a stage's command, and a stream is named by the letters behind it.
const versions: List<Text> = ["abc", "abY", "aXc"]

type Stage = Size where it < 3
type Chunk = Size where it <= 4  // in hundreds of bytes
type Seconds = Size where it <= 9

type Action =
  | add(Stage, Chunk, Seconds)
  | finish(Stage, Chunk, Seconds)
  | abandon(Stage)
  | change_input(Stage)
  | put_down
  | damage(Stage)

type Version = Size where it < 3
type Room = Size where it <= 12  // in hundreds of bytes
data Run { version: Version, room: Room, actions: List<Action>, is_killed: Bool }

// The clock may have gone back since the run before.
type Hours = Int where -1 <= it <= 2
type Lifetime = Size where it <= 3  // in hours

// A stage may have `ok 1`, and may then exit with 1.
type OkLine = absent | unused | used

data Demands {
  wait: Hours = 0,
  lifetimes: [Lifetime?; 3] = [none; 3],
  redo: Stage? = none,
  ok_lines: [OkLine; 3] = [:absent; 3],
}

// The room that a stream asks for, and the time that it saves.
data Bid { size: Size = 0, seconds: Size = 0 }

fn Bid.is_worth_more(self, other: Bid) -> Bool { @seconds * other.size > other.seconds * @size }

type State = copying | saved | damaged

// `born` has the hour at which each stage behind it started, and `codes` how each exited.
data Stream {
  born: List<Int>,
  codes: List<u8>,
  contents: List<u8> = [],
  bid: Bid = Bid {},
  state: State = :copying,
}

type Model {
  commands: Text = "",
  allowance: Size = 0,
  hour: Int = 0,
  // How each stage exits in this run, or did in the one behind the stream that was picked up.
  codes: List<u8> = [],
  // What has to be on the disk.
  streams: Map<Text, Stream> = Map(),
  being_read: Text? = none,
  // How much each stage that's running has written, whether or not it's still being copied.
  written: Map<Size, Size> = Map(),
  measured: Map<Text, Bid> = Map(),
  // The streams that this run began, those of them that aren't results, and those that have lost
  // their room.
  begun: Set<Text> = Set(),
  unfinished: Set<Text> = Set(),
  turned_out: Set<Text> = Set(),
  is_wary: Bool = false,
  chunk_count: Size = 0,
}

fn recipe_behind(name: Str) -> Recipe {
  recipe_of(name.char_list().map(letter => "{letter}").join(" "))
}

fn overhead(name: Str) -> Size { stream_file.overhead(recipe_behind(name)) }

fn file_of(name: Str, stream: Stream) -> Text {
  extension = if stream.state is :copying { "part" } else { "stream" }
  "store/{recipe_behind(name).key()}.repipe.{extension}"
}

fn Model.output_of(self, stage: Stage) -> Text { @commands[..stage + 1] }

fn Model.standing(self, name: Str) -> Int {
  if @being_read == name { 2 } else if @commands.starts_with(name) { 1 } else { 0 }
}

// The room that's left once every other stream that deserves it at least as much has had its share.
fn Model.room_for(self, name: Str, bid: Bid, others: Map<Text, Bid>) -> Int {
  shares = others.map((other, rival) => {
    lead = @standing(name) - @standing(other)
    goes_first = other == name or lead > 0 or (lead == 0 and bid.is_worth_more(rival))
    if goes_first { 0 } else { rival.size }
  })

  @allowance - shares.sum()
}

fn Model.bids(self) -> Map<Text, Bid> {
  Map.of_pairs(@streams.map((name, stream) => (name, stream.bid)))
}

// A stream may only be missing if it didn't fit, and nothing else may take any room.
fn Model.check(edit self, edit store: Store) {
  store.remove_unwanted()
  before = @bids()
  @streams.retain((name, stream) => Fs.files.has(file_of(name, stream)))
  kept = @bids()
  for name, bid in before {
    if kept.has(name) { continue }
    expect bid.size > @room_for(name, bid, kept)
    if @commands.starts_with(name) { _ = @turned_out.add(name) }
  }

  for name, stream in @streams {
    note_size = if stream.state is :copying { 0 } else { overhead(name) }
    expect Fs.files[file_of(name, stream)].size == stream.contents.size + note_size
  }

  expect Fs.files.size == @streams.size
  expect kept.values().sum(bid => bid.size) == store.budget.used
  expect store.budget.used <= @allowance
}

fn Model.is_stale(self, name: Str, stream: Stream, demands: Demands) -> Bool {
  if demands.redo is some(first) and name.size >= first + 1 { return true }
  for stage, code in stream.codes {
    if @commands.starts_with(name) and code == 1 and demands.ok_lines[stage] is :absent {
      return true
    }
  }

  for stage, born in stream.born {
    lifetime = demands.lifetimes[stage] else continue
    if name.starts_with(@output_of(stage)) and not born <= @hour < born + lifetime { return true }
  }

  false
}

fn Demands.allows_copy(self, stage: Int) -> Bool { not @lifetimes[..stage + 1].has(0) }

fn Model.open(edit self, run: Run, demands: Demands) -> Store {
  (@commands, @allowance) = (versions[run.version], 100 * run.room)
  @hour += demands.wait
  Clock.ms += demands.wait * 3_600_000
  @being_read = none
  @written.clear()
  @streams.retain((_, stream) => stream.state is not :copying)
  for name, stream in copy @streams {
    if @is_stale(name, stream, demands) {
      _ = @streams.swap_remove(name)
      _ = @measured.swap_remove(name)
    } else {
      @measured[name] = stream.bid
    }
  }

  @measured.retain((name, _) => @commands.starts_with(name) and demands.allows_copy(name.size - 1))
  @turned_out.retain(name => @commands.starts_with(name))
  @is_wary = not @turned_out.is_empty()
  @begun.clear()
  @unfinished.clear()

  io.make_folders("store")
  lifetimes = demands.lifetimes.map(hours => hours.map(count => 1h * count))
  ok_codes =
    demands.ok_lines.map(line => List<OkCode>.filled(if line is :absent { 0 } else { 1 }, 1))
  terms = Terms { lifetimes, ok_codes, redo: demands.redo }
  var store = Store.open("store", recipe_behind(@commands), @allowance, terms)
  @check(edit store)
  store
}

// Every valid stream after the one that's picked needs a reason to be passed over.
fn Model.pick_up(edit self, edit store: Store) -> Size {
  resume = store.pick_up()
  skipped = resume?.skipped_stages() else 0
  for stage in reverse skipped..3 {
    name = @output_of(stage)
    stream = @streams.get(name) else continue
    if stream.state is not :damaged { expect @may_be_in_the_way(name) }
    if store.losses.get(stage) == :in_the_way { _ = @turned_out.add(name) }
    _ = @streams.swap_remove(name)
  }

  if take resume is some(picked) {
    name = @output_of(skipped - 1)
    expect contents_of(take picked.stream) == @streams[name].contents
    expect not @must_make_way(name)
    @being_read = name
  }

  @check(edit store)
  skipped
}

// The later streams that are worth more for their size, and save over twice as long.
fn Model.far_better(self, name: Str) -> Map<Text, Bid> {
  bid = @streams[name].bid
  var better = copy @measured
  better.retain((later, rival) => {
    later.size > name.size and rival.is_worth_more(bid) and rival.seconds > 2 * bid.seconds
  })

  better
}

// What's left for a far better stream once those that are as good have had their share.
fn Model.room_for_better(self, name: Str, later: Str) -> Int {
  var rivals = @bids()
  for other, bid in @far_better(name) { rivals[other] = bid }
  @room_for(later, @measured[later], rivals)
}

fn Model.may_be_in_the_way(self, name: Str) -> Bool {
  @far_better(name).any((later, bid) => {
    bid.size <= @allowance and bid.size + @streams[name].bid.size > @room_for_better(name, later)
  })
}

fn Model.must_make_way(self, name: Str) -> Bool {
  @far_better(name).any((later, bid) => {
    bid.size <= @room_for_better(name, later) and bid.size + @streams[name].bid.size > @allowance
  })
}

// A copy competes by what an earlier run measured, until it outgrows that.
fn Model.add(edit self, edit store: Store, stage: Stage, size: Size, seconds: Size) {
  name = @output_of(stage)
  @chunk_count += 1
  chunk = List.filled(size, u8(@chunk_count % 255))
  store.add(stage, chunk, 1s * seconds)
  @written[stage] += size
  is_doubted = @is_wary and not @measured.has(name)
  so_far = Bid {
    size: @written[stage] + overhead(name),
    seconds: if is_doubted { 0 } else { seconds },
  }

  expected = @measured.get(name) else so_far
  if edit @streams.get(name) is some(stream) {
    stream.contents.extend(chunk)
    stream.bid = if expected.size < so_far.size { so_far } else { expected }
  }

  @check(edit store)
}

fn Model.passed(self) -> List<Progress> {
  @codes.map(code => Progress { status: :exited(code), output: :whole, ok_codes: [1] })
}

fn Model.keep(edit self, edit store: Store, stage: Stage, seconds: Size) {
  name = @output_of(stage)
  size = @written.swap_remove(stage) else panic("the stage is running")
  expect store.is_pending(stage)
  store.keep(@passed(), stage, size, 1s * seconds)
  bid = Bid { size: size + overhead(name), seconds }
  @measured[name] = bid
  _ = @unfinished.swap_remove(name)
  if edit @streams.get(name) is some(stream) { (stream.bid, stream.state) = (bid, :saved) }
}

fn Model.act(edit self, edit store: Store, action: Action) {
  match action {
    :add(stage, chunk, seconds) => if @written.has(stage) {
      @add(edit store, stage, 100 * chunk, seconds)
    }
    :finish(stage, chunk, seconds) => if @written.has(stage) {
      if chunk > 0 { @add(edit store, stage, 100 * chunk, seconds) }
      @keep(edit store, stage, seconds)
    }
    :abandon(stage) => if @written.swap_remove(stage) is not none {
      store.abandon(stage, :interrupted)
      _ = @streams.swap_remove(@output_of(stage))
    }
    // The stage succeeds, but what it made is no result, and says nothing about the next run's.
    :change_input(stage) => if @written.swap_remove(stage) is not none {
      store.abandon(stage, :input_changed("f"))
      expect not store.is_pending(stage)
      _ = @streams.swap_remove(@output_of(stage))
    }
    :put_down => if @being_read.take() is some(name) { store.put_down(name.size - 1) }
    :damage(stage) => {
      name = @output_of(stage)
      edit stream = @streams.get(name) else return
      if stream.state is :copying or stream.contents.is_empty() { return }
      io.open_to_write("store/{recipe_behind(name).key()}.repipe.stream").write_at(0, [255])
      stream.state = :damaged
    }
  }

  @check(edit store)
}

// A run remembers the results that lost their room, if they'd fit and some stream came to nothing.
// If that one was a result too, they have to fit beside the better streams that were kept.
fn Model.end(edit self, edit store: Store) {
  store.leave_hints()
  missed = @turned_out.keys().filter(name => {
    bid = @measured.get(name) else return false
    room = if @unfinished.is_empty() { @room_for(name, bid, @bids()) } else { @allowance }
    is_another_lost =
      @begun.any(other => other != name and (@unfinished.has(other) or not @streams.has(other)))
    not @unfinished.has(name) and bid.size <= room and is_another_lost
  })

  @turned_out = Set.of(missed)
  if not @turned_out.is_empty() { @measured.retain((name, _) => not @unfinished.has(name)) }
}

fn judge(runs: [Run]) { judge_with(runs.map(run => (run, Demands {}))) }

fn judge_with(runs: [(Run, Demands)]) {
  var model = Model {}
  for (run, demands) in runs {
    var store = model.open(run, demands)
    skipped = model.pick_up(edit store)
    var born: List<Int> = if model.being_read is some(name) { model.streams[name].born } else { [] }
    model.codes = if model.being_read is some(name) { model.streams[name].codes } else { [] }
    for stage in skipped..3 {
      store.begin(stage)
      born.push(model.hour)
      model.codes.push(if demands.ok_lines[stage] is :used { 1 } else { 0 })
      if not demands.allows_copy(stage) { continue }
      model.streams[model.output_of(stage)] = Stream { born, codes: model.codes }
      model.written[stage] = 0
      _ = model.begun.add(model.output_of(stage))
      _ = model.unfinished.add(model.output_of(stage))
    }

    for action in run.actions { model.act(edit store, action) }
    if run.is_killed {
      model.measured.clear()
      model.turned_out.clear()
    } else {
      model.end(edit store)
    }
  }
}

test "the best streams are kept, and the latest is picked up" (runs: List<Run>) { judge(runs) }

test "under expires, ok and --redo, stale streams go and the best of the rest are kept" (
  runs: List<(Run, Demands)>,
) {
  judge_with(runs)
}

fn whole_run(version: Version) -> Run {
  actions = List.filled_by(3, at => Action.finish(at, 1, 1))
  Run { version, room: 12, actions, is_killed: false }
}

test "a stream made from a saved copy expires by that copy's age, whatever the lifetime" {
  var lifetimes: [Lifetime?; 3] = [none; 3]
  lifetimes[each(0..3)] = each(0, 1, 2, 3)
  judge_with([
    (whole_run(0), Demands {}),
    (whole_run(each(1, 2)), Demands { wait: 1 }),
    (whole_run(each(0, 1, 2)), Demands { wait: each(-1, 0, 1), lifetimes }),
    (whole_run(0), Demands {}),
  ])
}

test "adding or removing an ok line only costs the streams whose code isn't listed" {
  stage = each(0..3)
  judge_with([0, each(0, 1, 2), 0].map(version => {
    var ok_lines: [OkLine; 3] = [:absent; 3]
    ok_lines[stage] = each(OkLine.all)
    (whole_run(version), Demands { ok_lines })
  }))
}

type Output { chunk: Chunk, seconds: Seconds }

// Runs that are drawn freely seldom finish every stage, which is when streams compete the most.
fn judge_whole_runs(outputs: [Output; 3], rooms: [Room]) {
  actions = List.filled_by(3, at => Action.finish(at, outputs[at].chunk, outputs[at].seconds))
  judge(rooms.map(room => Run { version: 0, room, actions, is_killed: false }))
}

test "whole runs keep the best streams that fit, as the allowance changes" (
  outputs: [Output; 3],
  rooms: [Room; 3],
) {
  judge_whole_runs(outputs, rooms)
}

fn each_output() -> Output { Output { chunk: each(1, 4), seconds: each(1, 2, 9) } }

test "the best streams are kept from every mix of small and large, and quick and slow" {
  (first, second) = each((4, 7), (7, 7), (12, 5))
  judge_whole_runs([each_output(), each_output(), each_output()], [first, second, second])
}
