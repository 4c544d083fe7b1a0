// Decides which streams are saved, picked up and given up. The budget has room for every byte
// before it's written.
import io
import system { FileTime }
import ./budget { Budget, Entry, Measure, Standing }
import ./lessons { Lessons }
import ./progress { Flaw, Progress }
import ./recipe { Digest, Recipe }
import ./reuse
import ./staleness { Terms }
import ./store_folder { Finding, Folder }
import ./stream_file { Note, Reader, Saved, Writer }

// Why a stage's output isn't in the store.
pub type Loss =
  | no_room
  | in_the_way
  | damaged
  | disk_failed(Text)
  | spoiled(by: Size, Flaw)
  | input_changed(Text)
  | probe_changed(Text)
  | interrupted
  | expired(by: Size)
  | expires_at_once(by: Size)
  | unlisted(by: Size, code: u8)

// A saved stream that has been checked, and is open to be read.
pub type Resume { pub note: Note, pub stream: Reader }

pub fn Resume.skipped_stages(self) -> Size { @note.recipe.steps.size }

// Stages are counted from 0. `keys` has the key of each one's output, apart from the last stage's.
pub type Store {
  folder: Folder,
  pub readonly recipe: Recipe,
  keys: List<Digest>,
  pub readonly terms: Terms,
  // The streams' ages are judged once, as of this time.
  pub readonly opened_at: Moment,
  pub readonly budget: Budget,
  pub readonly saved: List<Saved> = [],
  // The streams that the terms ruled out. They're only remembered to explain the plan.
  pub readonly stale: List<Saved> = [],
  // When each stage started, in this run or in the one behind the stream that was picked up.
  starts: List<Moment?>,
  copies: Map<Size, Writer> = Map(),
  pub readonly losses: Map<Size, Loss> = Map(),
  lessons: Lessons,
}
  claim every method {
    @recipe == old @recipe
      and @terms == old @terms
      and @opened_at == old @opened_at
      and @budget.allowance == old @budget.allowance
      and @is_available() == (old self).is_available()
  }

pub spec fn has_none_stale(store: Store) -> Bool {
  every saved in store.saved {
    if reuse.is_unchanged(saved.note.recipe, store.recipe) {
      staleness.may_serve(saved.note, store.terms, store.opened_at)
    }
  }
}

// Finds what's in the folder, and what fits the allowance. This and `pick_up` change nothing on the
// disk, so they need no lock. For the other methods, the caller has to hold the folder's lock.
pub fn Store.open(
  path: Path,
  take recipe: Recipe,
  allowance: Size,
  terms: Terms = Terms {},
) -> Store {
  claim if succeeds {
    result.recipe == old recipe and result.budget.allowance == allowance and result.is_available()
  }

  claim if succeeds { result.terms == old terms and has_none_stale(result) }

  var store = Store.unavailable(recipe, allowance, terms)
  store.folder = Folder.new(path)
  for name in store_folder.list(path) {
    if store.folder.look_at(name) is some(finding) { store.take_in(finding) }
  }

  // No earlier stream should make way for one that won't be copied.
  for stage in 0..store.keys.size {
    by = terms.expires_at_once(stage) else continue
    store.losses[stage] = :expires_at_once(by)
    store.lessons.forget_measure(stage)
  }

  entries = store.saved.map(saved => {
    is_current = reuse.is_valid(saved.note.recipe, store.recipe)
    entry_of(saved, if is_current { :current } else { :outdated })
  })

  store.give_up(store.budget.add_all(entries))
  store
}

// Stands in for a store that can't be had.
pub fn Store.unavailable(take recipe: Recipe, allowance: Size, terms: Terms) -> Store {
  claim result.recipe == old recipe and result.budget.allowance == allowance
  claim not result.is_available()
  claim result.terms == old terms and result.saved.is_empty()

  keys = List.filled_by(recipe.steps.size, stage => recipe.through(stage).key())
  starts = List<Moment?>.filled(keys.size, none)
  Store {
    folder: Folder.new(none),
    recipe,
    keys,
    terms,
    opened_at: Clock.now(),
    starts,
    budget: Budget.new(allowance),
    lessons: Lessons.new(recipe.steps.size),
  }
}

pub fn Store.is_available(self) -> Bool { @folder.is_available() }

fn Store.take_in(edit self, take finding: Finding) {
  claim if has_none_stale(old self) { has_none_stale(self) }

  match take finding {
    :stream(saved) => @admit(saved)
    :damaged(key) => if @keys.find(key) is some(stage) { @losses[stage] = :damaged }
    :hint(key, hint) => if @keys.find(key) is some(stage) { @lessons.recall(stage, hint) }
  }
}

// A stale stream takes no room, and isn't a measure of the one that will replace it.
fn Store.admit(edit self, take saved: Saved) {
  claim if reuse.is_unchanged((old saved).note.recipe, @recipe) {
    if staleness.may_serve((old saved).note, @terms, @opened_at) {
      @saved == old @saved + [old saved]
    } else {
      @saved == old @saved
    }
  }

  claim if has_none_stale(old self) { has_none_stale(self) }

  own_stage = @keys.find(saved.key)
  expired = @expired_stage(saved.note)
  failed = @terms.failed_stage(saved.note, @recipe)
  if own_stage is some(stage) {
    if expired is some(by) { @losses[stage] = :expired(by) }
    if failed is some(by) { @losses[stage] = :unlisted(by, saved.note.codes[by]) }
  }

  if expired is not none or failed is not none or @terms.throws_away(saved.note) {
    @folder.drop_stream(saved.key)
    @stale.push(saved)
    return
  }

  if own_stage is some(stage) { @lessons.recall(stage, :measured(measure_of(saved))) }
  @saved.push(saved)
}

pub fn Store.expired_stage(self, note: Note) -> Size? {
  @terms.expired_stage(note, @recipe, @opened_at)
}

// Ends a run, by telling the next one about the streams that weren't kept.
pub fn Store.leave_hints(edit self) {
  if not @is_available() { return }
  @remove_unwanted()
  is_saved = @keys.map(key => @saved.any(saved => saved.key == key))
  for (stage, hint) in @lessons.hints(@keys, is_saved, @budget) {
    @folder.leave_hint(@keys[stage], hint)
  }
}

// Whether the stream with this key was tried, and found to be in the way, damaged or unreadable.
spec fn was_turned_down(key: Digest) -> Bool {
  any Store.blocks_better_stream(_, saved) returned true { saved.key == key }
    or any Store.open_intact(_, saved) returned none { saved.key == key }
    or any Store.open_intact(_, saved) failed _ { saved.key == key }
}

// Opens the latest stream that's valid and intact. It stays in the store until `put_down`.
pub fn Store.pick_up(edit self) -> Resume? {
  claim if result is some(resume) { reuse.is_unchanged(resume.note.recipe, old @recipe) }
  claim if result is some(resume) {
    any Reader.open(_, note) returned some(_) { note == resume.note }
  }

  claim if result is some(resume) and has_none_stale(old self) {
    staleness.may_serve(resume.note, @terms, @opened_at)
  }

  // No later stream that's valid is passed over without a reason.
  claim every saved in old @saved {
    if reuse.is_unchanged(saved.note.recipe, old @recipe) and not was_turned_down(saved.key) {
      result is some(resume) and resume.note.recipe.steps.size >= saved.note.recipe.steps.size
    }
  }

  loop {
    invariant every saved in old @saved { @saved.has(saved) or was_turned_down(saved.key) }
    invariant every saved in @saved { (old @saved).has(saved) }

    at = try reuse.latest_valid(@saved.map(saved => saved.note.recipe), @recipe)
    saved = @saved[at]
    if @blocks_better_stream(saved) {
      @discard(saved.key, :in_the_way)
      continue
    }

    if (@open_intact(saved) catch _ { none }) is some(stream) {
      @give_up(@budget.put(entry_of(saved, :being_read)))
      for stage, start in saved.note.starts { @starts[stage] = start }
      return Resume { note: saved.note, stream }
    }

    @discard(saved.key, :damaged)
  }
}

// A stream can't be given up while it's being read, so run after run it could keep out a later one
// that deserves its room. Making it again is worthwhile if a single rerun wins that time back.
fn Store.blocks_better_stream(self, saved: Saved) -> Bool {
  claim if result {
    any stage, measure in @lessons.measures {
      stage >= saved.note.recipe.steps.size
        and measure.saves > saved.note.saves * 2
        and budget.worth(measure.saves, measure.file_size)
          > budget.worth(saved.note.saves, saved.file_size)
    }
  }

  later = @lessons.measures.filter_map((stage, measure) => {
    is_wanted = stage >= saved.note.recipe.steps.size and measure.is_far_better(measure_of(saved))
    if is_wanted { measure.entry(@keys[stage], :current) } else { none }
  })

  var unread = copy @budget, being_read = copy @budget
  _ = being_read.put(entry_of(saved, :being_read))
  lost_anyway = unread.add_all(later)
  lost_if_read = being_read.add_all(later)
  later.any(entry => lost_if_read.has(entry) and not lost_anyway.has(entry))
}

fn Store.open_intact(self, saved: Saved) -> Reader? {
  claim if succeeds {
    any Reader.open(_, note) returned opened {
      note == saved.note and (opened is none) == (result is none)
    }
  }

  claim if fails { io.open failed _ or Reader.open failed _ }

  Reader.open(io.open(@folder.stream_path(saved.key)), saved.note)
}

// Call this once the stream from `pick_up` is closed.
pub fn Store.put_down(edit self, stage: Size) {
  saved = @saved_output(stage) else panic("a stream that's being read isn't given up")
  @give_up(@budget.put(entry_of(saved, :current)))
}

pub fn Store.saved_output(self, stage: Size) -> Saved? {
  copy @saved.first_where(saved => saved.key == @keys[stage])
}

// Whether the stage's output has been begun, and has yet to be kept or abandoned. It stays so if
// its copy is given up, since it's still worth measuring.
pub fn Store.is_pending(self, stage: Size) -> Bool { @lessons.is_pending(stage) }

pub fn Store.is_copying(self, stage: Size) -> Bool { @copies.has(stage) }

// Starts a copy of the stage's output, just before the stage starts. From here on, trouble with the
// disk only costs that copy.
pub fn Store.begin(edit self, stage: Size) {
  // The copy is noted with its own stage's step and every earlier one, and with no later one.
  claim before Writer.create(_, noted, _) {
    noted.steps.size == stage + 1 and reuse.is_unchanged(noted, old @recipe)
  }

  if not @is_available() or @terms.expires_at_once(stage) is not none { return }
  _ = @losses.swap_remove(stage)
  @lessons.begin(stage)
  @starts[stage] = Clock.now()
  {
    @remove_unwanted()
    path = @folder.part_path(@keys[stage])
    @copies[stage] = Writer.create(path, @recipe.through(stage), @starts[..stage + 1])
  } catch e {
    @record_loss(stage, :disk_failed("{e}"))
  }
}

// Whether the budget counts this many bytes for the stage's copy, and the files that it has turned
// out are gone.
spec fn has_room(store: Store, stage: Size, size: Int) -> Bool {
  store.folder.unwanted.is_empty() and any entry in store.budget.entries {
    store.keys.get(stage) == entry.key and entry.size >= size
  }
}

spec fn was_room_made(stage: Size, size: Int) -> Bool {
  Store.make_room.calls.size == 1
    and any Store.make_room(store, _, _, _) returned _ { has_room(store, stage, size) }
}

// Adds to the copy, unless it has been given up. `saves` is the time that it would save so far.
pub fn Store.add(edit self, stage: Size, chunk: [u8], saves: Duration) {
  claim before Writer.add(writer, bytes) {
    was_room_made(stage, writer.size + bytes.size + writer.overhead)
  }

  {
    @make_room(stage, chunk.size, saves)
    if edit @copies.get(stage) is some(writer) { writer.add(chunk) }
  } catch e {
    if @is_copying(stage) { @discard(@keys[stage], :disk_failed("{e}")) }
  }
}

// Measures a result, and makes its copy a saved stream unless that has been given up. `size` is
// that of the whole stream.
pub fn Store.keep(edit self, stages: [Progress], stage: Size, size: Size, saves: Duration) {
  proved require progress.is_result(stages, stage)
  proved require @is_pending(stage)
  claim before Writer.finish(writer, _, _) { was_room_made(stage, writer.size + writer.overhead) }

  // The copy is noted with the code that each stage behind it exited with.
  claim before Writer.finish(_, noted, _) {
    noted.size == stage + 1 and every i, code in noted { stages[i].status == :exited(code) }
  }

  claim every other: Size {
    if @is_copying(other) { (old self).is_copying(other) }
  }

  key = @keys[stage]
  file_size = size + stream_file.overhead(@recipe.through(stage))
  @lessons.finish(stage, Measure { file_size, saves })
  {
    @make_room(stage, 0, saves)
    writer = @copies.swap_remove(stage) else return
    if writer.size != size { panic("a copy that's still there has all of its stream") }
    codes = stages[..stage + 1].map(ended => ended.status.code() else panic("it has succeeded"))
    note = writer.finish(codes, saves)
    @folder.turn_part_into_stream(key)
    @saved.push(Saved { key, note, file_size, saved_at: FileTime.of(Clock.now()) })
  } catch e {
    @discard(key, :disk_failed("{e}"))
  }
}

// Says that the stage's output is no result, so it's neither kept nor measured.
pub fn Store.abandon(edit self, stage: Size, loss: Loss) {
  claim not @is_copying(stage)
  claim every other: Size {
    if @is_copying(other) { (old self).is_copying(other) }
  }

  @lessons.abandon(stage)
  if @is_copying(stage) { @discard(@keys[stage], loss) }
}

// Either makes room for the copy to grow by `more` bytes and be finished, or gives it up.
fn Store.make_room(edit self, stage: Size, more: Size, saves: Duration) {
  claim if succeeds and @copies.get(stage) is some(writer) {
    has_room(self, stage, writer.size + more + writer.overhead)
  }

  claim every other, _ in @copies { (old @copies).has(other) }

  writer = @copies.get(stage) else return
  bid = @lessons.bid(stage, Measure { file_size: writer.size + more + writer.overhead, saves })
  @give_up(@budget.put(bid.entry(@keys[stage], :current)))
  @remove_unwanted()
}

fn Store.give_up(edit self, entries: [Entry]) {
  claim identical(@budget, old @budget) and @keys == old @keys
  claim every saved in @saved { (old @saved).has(saved) }
  claim every stage, _ in @copies { (old @copies).has(stage) }
  claim every stage, key in @keys {
    if @copies.has(stage) {
      identical(@copies.get(stage), (old @copies).get(stage))
        and every lost in entries { lost.key != key }
    }
  }

  if not entries.is_empty() { @forget(Set.of(entries.map(entry => entry.key)), :no_room) }
}

fn Store.discard(edit self, key: Text, loss: Loss) {
  claim every saved in old @saved { saved.key == key or @saved.has(saved) }
  claim every saved in @saved { (old @saved).has(saved) }
  claim every stage, _ in @copies { (old @copies).has(stage) }

  @budget.remove(key)
  @forget(Set.of([key]), loss)
}

// Drops streams that the budget no longer has, and leaves their files for `remove_unwanted`.
fn Store.forget(edit self, keys: Set<Text>, loss: Loss) {
  claim every saved in @saved { (old @saved).has(saved) }
  claim every stage, _ in @copies { (old @copies).has(stage) }
  claim every stage, key in @keys {
    if @copies.has(stage) {
      identical(@copies.get(stage), (old @copies).get(stage)) and not keys.has(key)
    }
  }

  @saved.retain(saved => not keys.has(saved.key))
  for key in keys {
    @folder.drop_part(key)
    @folder.drop_stream(key)
  }

  for stage in 0..@keys.size {
    invariant every other in 0..@keys.size {
      if @copies.has(other) {
        identical(@copies.get(other), (old @copies).get(other))
          and not (other < stage and keys.has(@keys[other]))
      }
    }

    if keys.has(@keys[stage]) {
      _ = @copies.swap_remove(stage)
      @record_loss(stage, loss)
    }
  }
}

fn Store.record_loss(edit self, stage: Size, loss: Loss) {
  @losses[stage] = loss
  if loss is :no_room | :in_the_way { @lessons.turn_out(stage) }
  if loss is :disk_failed(_) { @lessons.refuse(stage) }
}

// Removes the files of all that has been given up, and fails if any is left.
pub fn Store.remove_unwanted(edit self) {
  claim if succeeds { @folder.unwanted.is_empty() }
  claim identical(self, Store { ..old self, folder: @folder })

  @folder.remove_unwanted()
}

// Removes the streams that --redo throws away, so that not even a power cut brings them back.
pub fn Store.remove_redone(edit self) { @folder.remove_streams_for_good() }

fn measure_of(saved: Saved) -> Measure {
  Measure { file_size: saved.file_size, saves: saved.note.saves }
}

fn entry_of(saved: Saved, standing: Standing) -> Entry {
  measure_of(saved).entry(saved.key, standing)
}
