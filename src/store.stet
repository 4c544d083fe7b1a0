// Decides which streams are saved, picked up and given up. The budget has room for every byte
// before it's written.
//
// A stream's worth isn't known until it ends, so a copy competes by what it's worth so far. That
// can mislead, as when it displaces a good stream and then outgrows the allowance. So a result that
// isn't kept leaves an empty file, KEY.BYTES.MICROSECONDS.measured, and the next run knows better.
//
// A copy may also take a result's room and then not be kept, and have another key the next time or
// no measure. That leaves KEY.missed, with the result's key. While that's there, a stream that
// isn't measured only gets spare room. KEY.refused says that the disk refused a copy, which no
// measure could foretell, so that stream isn't measured again.
import io
import system { FileTime }
import ./budget { Budget, Entry, Measure, Standing }
import ./progress { Flaw, Progress }
import ./recipe { Digest, Recipe }
import ./reuse
import ./staleness { Terms }
import ./store_folder { Finding, Folder }
import ./store_names { Hint }
import ./stream_file { Note, Reader, Saved, Writer }

// Why a stage's output isn't in the store.
pub type Loss =
  | no_room
  | in_the_way
  | damaged
  | disk_failed(Text)
  | spoiled(by: Size, Flaw)
  | input_changed(Text)
  | probe_changed(Text)
  | interrupted
  | expired(by: Size)
  | expires_at_once(by: Size)
  | unlisted(by: Size, code: u8)

// A saved stream that has been checked, and is open to be read.
pub type Resume { pub note: Note, pub stream: Reader }

pub fn Resume.skipped_stages(self) -> Size { @note.recipe.steps.size }

// Stages are counted from 0. `keys` has the key of each one's output, apart from the last stage's.
pub type Store {
  folder: Folder,
  pub readonly recipe: Recipe,
  keys: List<Digest>,
  pub readonly terms: Terms,
  // The streams' ages are judged once, as of this time.
  pub readonly opened_at: Moment,
  pub readonly budget: Budget,
  pub readonly saved: List<Saved> = [],
  // The streams that the terms ruled out. They're only remembered to explain the plan.
  pub readonly stale: List<Saved> = [],
  // When each stage started, in this run or in the one behind the stream that was picked up.
  starts: List<Moment?>,
  copies: Map<Size, Writer> = Map(),
  pub readonly losses: Map<Size, Loss> = Map(),
  measures: Map<Size, Measure> = Map(),
  // The stages that this run has begun, and those of them whose output isn't a result yet.
  begun: Set<Size> = Set(),
  unfinished: Set<Size> = Set(),
  // The stages whose output won't be one, even if they succeed.
  abandoned: Set<Size> = Set(),
  // The stages that have a KEY.refused.
  refused: Set<Size> = Set(),
  // The stages whose output has lost its room, in this run or as a KEY.missed says.
  turned_out: Set<Size> = Set(),
  // Whether there was a KEY.missed for any of them.
  is_wary: Bool = false,
}
  claim every method {
    @recipe == old @recipe
      and @terms == old @terms
      and @opened_at == old @opened_at
      and @budget.allowance == old @budget.allowance
      and @is_available() == (old self).is_available()
  }

pub spec fn has_none_stale(store: Store) -> Bool {
  every saved in store.saved {
    if reuse.is_unchanged(saved.note.recipe, store.recipe) {
      staleness.may_serve(saved.note, store.terms, store.opened_at)
    }
  }
}

// Finds what's in the folder, and what fits the allowance. This and `pick_up` change nothing on the
// disk, so they need no lock. For the other methods, the caller has to hold the folder's lock.
pub fn Store.open(
  path: Path,
  take recipe: Recipe,
  allowance: Size,
  terms: Terms = Terms {},
) -> Store {
  claim if succeeds {
    result.recipe == old recipe and result.budget.allowance == allowance and result.is_available()
  }

  claim if succeeds { result.terms == old terms and has_none_stale(result) }

  var store = Store.unavailable(recipe, allowance, terms)
  store.folder = Folder.new(path)
  for name in store_folder.list(path) {
    if store.folder.look_at(name) is some(finding) { store.take_in(finding) }
  }

  // No earlier stream should make way for one that won't be copied.
  for stage in 0..store.keys.size {
    by = terms.expires_at_once(stage) else continue
    store.losses[stage] = :expires_at_once(by)
    _ = store.measures.swap_remove(stage)
  }

  entries = store.saved.map(saved => {
    is_current = reuse.is_valid(saved.note.recipe, store.recipe)
    entry_of(saved, if is_current { :current } else { :outdated })
  })

  store.give_up(store.budget.add_all(entries))
  store
}

// Stands in for a store that can't be had.
pub fn Store.unavailable(take recipe: Recipe, allowance: Size, terms: Terms) -> Store {
  claim result.recipe == old recipe and result.budget.allowance == allowance
  claim not result.is_available()
  claim result.terms == old terms and result.saved.is_empty()

  keys = List.filled_by(recipe.steps.size, stage => recipe.through(stage).key())
  starts = List<Moment?>.filled(keys.size, none)
  Store {
    folder: Folder.new(none),
    recipe,
    keys,
    terms,
    opened_at: Clock.now(),
    starts,
    budget: Budget.new(allowance),
  }
}

pub fn Store.is_available(self) -> Bool { @folder.is_available() }

fn Store.take_in(edit self, take finding: Finding) {
  claim if has_none_stale(old self) { has_none_stale(self) }

  match take finding {
    :stream(saved) => @admit(saved)
    :damaged(key) => if @keys.find(key) is some(stage) { @losses[stage] = :damaged }
    :hint(key, hint) => if @keys.find(key) is some(stage) { @recall(stage, hint) }
  }
}

fn Store.recall(edit self, stage: Size, hint: Hint) {
  match hint {
    :measured(measure) => @measures[stage] = measure
    :missed => {
      _ = @turned_out.add(stage)
      @is_wary = true
    }
    :refused => _ = @refused.add(stage)
  }
}

// A stale stream takes no room, and isn't a measure of the one that will replace it.
fn Store.admit(edit self, take saved: Saved) {
  claim if reuse.is_unchanged((old saved).note.recipe, @recipe) {
    if staleness.may_serve((old saved).note, @terms, @opened_at) {
      @saved == old @saved + [old saved]
    } else {
      @saved == old @saved
    }
  }

  claim if has_none_stale(old self) { has_none_stale(self) }

  own_stage = @keys.find(saved.key)
  expired = @expired_stage(saved.note)
  failed = @terms.failed_stage(saved.note, @recipe)
  if own_stage is some(stage) {
    if expired is some(by) { @losses[stage] = :expired(by) }
    if failed is some(by) { @losses[stage] = :unlisted(by, saved.note.codes[by]) }
  }

  if expired is not none or failed is not none or @terms.throws_away(saved.note) {
    @folder.drop_stream(saved.key)
    @stale.push(saved)
    return
  }

  if own_stage is some(stage) { @measures[stage] = measure_of(saved) }
  @saved.push(saved)
}

pub fn Store.expired_stage(self, note: Note) -> Size? {
  @terms.expired_stage(note, @recipe, @opened_at)
}

// Ends a run, by noting what's known of the results that aren't in the store.
pub fn Store.leave_measures(edit self) {
  if not @is_available() { return }
  @remove_unwanted()
  unkept = @begun.keys().filter(stage => @saved_output(stage) is none)
  @unfinished.extend(unkept.filter(stage => @refused.has(stage)))
  missed = @turned_out.keys().filter(stage => @is_missed(stage, unkept))
  for stage in missed { @folder.leave_hint(@keys[stage], :missed) }
  for stage in unkept {
    is_refused = @refused.has(stage) or @losses.get(stage) is some(:disk_failed(_))
    if is_refused and not missed.is_empty() { @folder.leave_hint(@keys[stage], :refused) }
  }

  for stage, measure in @measures {
    is_misleading = @unfinished.has(stage) and not missed.is_empty()
    if is_misleading or @saved_output(stage) is not none { continue }
    @folder.leave_hint(@keys[stage], :measured(measure))
  }
}

// Whether a result that would fit may have lost its room to a stream that came to nothing.
fn Store.is_missed(self, stage: Size, unkept: [Size]) -> Bool {
  measure = @measures.get(stage) else return false
  if @unfinished.has(stage) or measure.file_size > @budget.allowance { return false }
  if not @unfinished.is_empty() { return true }

  // Every stream was finished, so it may just have lost to a better one that's been kept.
  unkept.any(other => other != stage)
    and @budget.has_room_for(measure.entry(@keys[stage], :current))
}

// Whether the stream with this key was tried, and found to be in the way, damaged or unreadable.
spec fn was_turned_down(key: Digest) -> Bool {
  any Store.blocks_better_stream(_, saved) returned true { saved.key == key }
    or any Store.open_intact(_, saved) returned none { saved.key == key }
    or any Store.open_intact(_, saved) failed _ { saved.key == key }
}

// Opens the latest stream that's valid and intact. It stays in the store until `put_down`.
pub fn Store.pick_up(edit self) -> Resume? {
  claim if result is some(resume) { reuse.is_unchanged(resume.note.recipe, old @recipe) }
  claim if result is some(resume) {
    any Reader.open(_, note) returned some(_) { note == resume.note }
  }

  claim if result is some(resume) and has_none_stale(old self) {
    staleness.may_serve(resume.note, @terms, @opened_at)
  }

  // No later stream that's valid is passed over without a reason.
  claim every saved in old @saved {
    if reuse.is_unchanged(saved.note.recipe, old @recipe) and not was_turned_down(saved.key) {
      result is some(resume) and resume.note.recipe.steps.size >= saved.note.recipe.steps.size
    }
  }

  loop {
    invariant every saved in old @saved { @saved.has(saved) or was_turned_down(saved.key) }
    invariant every saved in @saved { (old @saved).has(saved) }

    at = try reuse.latest_valid(@saved.map(saved => saved.note.recipe), @recipe)
    saved = @saved[at]
    if @blocks_better_stream(saved) {
      @discard(saved.key, :in_the_way)
      continue
    }

    if (@open_intact(saved) catch _ { none }) is some(stream) {
      @give_up(@budget.put(entry_of(saved, :being_read)))
      for stage, start in saved.note.starts { @starts[stage] = start }
      return Resume { note: saved.note, stream }
    }

    @discard(saved.key, :damaged)
  }
}

// A stream can't be given up while it's being read, so run after run it could keep out a later one
// that deserves its room. Making it again is worthwhile if a single rerun wins that time back.
fn Store.blocks_better_stream(self, saved: Saved) -> Bool {
  claim if result {
    any stage, measure in @measures {
      stage >= saved.note.recipe.steps.size
        and measure.saves > saved.note.saves * 2
        and budget.worth(measure.saves, measure.file_size)
          > budget.worth(saved.note.saves, saved.file_size)
    }
  }

  later = @measures.filter_map((stage, measure) => {
    is_wanted = stage >= saved.note.recipe.steps.size and measure.is_far_better(measure_of(saved))
    if is_wanted { measure.entry(@keys[stage], :current) } else { none }
  })

  var unread = copy @budget, being_read = copy @budget
  _ = being_read.put(entry_of(saved, :being_read))
  lost_anyway = unread.add_all(later)
  lost_if_read = being_read.add_all(later)
  later.any(entry => lost_if_read.has(entry) and not lost_anyway.has(entry))
}

fn Store.open_intact(self, saved: Saved) -> Reader? {
  claim if succeeds {
    any Reader.open(_, note) returned opened {
      note == saved.note and (opened is none) == (result is none)
    }
  }

  claim if fails { io.open failed _ or Reader.open failed _ }

  Reader.open(io.open(@folder.stream_path(saved.key)), saved.note)
}

// Call this once the stream from `pick_up` is closed.
pub fn Store.put_down(edit self, stage: Size) {
  saved = @saved_output(stage) else panic("a stream that's being read isn't given up")
  @give_up(@budget.put(entry_of(saved, :current)))
}

pub fn Store.saved_output(self, stage: Size) -> Saved? {
  copy @saved.first_where(saved => saved.key == @keys[stage])
}

pub fn Store.is_copying(self, stage: Size) -> Bool { @copies.has(stage) }

// Starts a copy of the stage's output, just before the stage starts. From here on, trouble with the
// disk only costs that copy.
pub fn Store.begin(edit self, stage: Size) {
  // The copy is noted with its own stage's step and every earlier one, and with no later one.
  claim before Writer.create(_, noted, _) {
    noted.steps.size == stage + 1 and reuse.is_unchanged(noted, old @recipe)
  }

  if not @is_available() or @terms.expires_at_once(stage) is not none { return }
  _ = @losses.swap_remove(stage)
  _ = @begun.add(stage)
  _ = @unfinished.add(stage)
  @starts[stage] = Clock.now()
  {
    @remove_unwanted()
    path = @folder.part_path(@keys[stage])
    @copies[stage] = Writer.create(path, @recipe.through(stage), @starts[..stage + 1])
  } catch e {
    @losses[stage] = :disk_failed("{e}")
  }
}

// Whether the budget counts this many bytes for the stage's copy, and the files that it has turned
// out are gone.
spec fn has_room(store: Store, stage: Size, size: Int) -> Bool {
  store.folder.unwanted.is_empty() and any entry in store.budget.entries {
    store.keys.get(stage) == entry.key and entry.size >= size
  }
}

spec fn was_room_made(stage: Size, size: Int) -> Bool {
  Store.make_room.calls.size == 1
    and any Store.make_room(store, _, _, _) returned _ { has_room(store, stage, size) }
}

// Adds to the copy, unless it has been given up. `saves` is the time that it would save so far.
pub fn Store.add(edit self, stage: Size, chunk: [u8], saves: Duration) {
  claim before Writer.add(writer, bytes) {
    was_room_made(stage, writer.size + bytes.size + writer.overhead)
  }

  {
    @make_room(stage, chunk.size, saves)
    if edit @copies.get(stage) is some(writer) { writer.add(chunk) }
  } catch e {
    if @is_copying(stage) { @discard(@keys[stage], :disk_failed("{e}")) }
  }
}

// Makes the copy a saved stream, unless it has been given up. `size` is that of the whole stream.
pub fn Store.keep(edit self, stages: [Progress], stage: Size, size: Size, saves: Duration) {
  proved require progress.is_result(stages, stage)
  claim before Writer.finish(writer, _, _) { was_room_made(stage, writer.size + writer.overhead) }

  // The copy is noted with the code that each stage behind it exited with.
  claim before Writer.finish(_, noted, _) {
    noted.size == stage + 1 and every i, code in noted { stages[i].status == :exited(code) }
  }

  claim every other: Size {
    if @is_copying(other) { (old self).is_copying(other) }
  }

  if @terms.expires_at_once(stage) is not none or @abandoned.has(stage) { return }
  key = @keys[stage]
  file_size = size + stream_file.overhead(@recipe.through(stage))
  @measures[stage] = Measure { file_size, saves }
  _ = @unfinished.swap_remove(stage)
  {
    @make_room(stage, 0, saves)
    writer = @copies.swap_remove(stage) else return
    if writer.size != size { panic("a copy that's still there has all of its stream") }
    codes = stages[..stage + 1].map(ended => ended.status.code() else panic("it has succeeded"))
    note = writer.finish(codes, saves)
    @folder.turn_part_into_stream(key)
    @saved.push(Saved { key, note, file_size, saved_at: FileTime.of(Clock.now()) })
  } catch e {
    @discard(key, :disk_failed("{e}"))
  }
}

// Says that the stage's output is no result, so it's neither kept nor measured.
pub fn Store.abandon(edit self, stage: Size, loss: Loss) {
  claim not @is_copying(stage)
  claim every other: Size {
    if @is_copying(other) { (old self).is_copying(other) }
  }

  _ = @abandoned.add(stage)
  if @is_copying(stage) { @discard(@keys[stage], loss) }
}

// Either makes room for the copy to grow by `more` bytes and be finished, or gives it up.
fn Store.make_room(edit self, stage: Size, more: Size, saves: Duration) {
  claim if succeeds and @copies.get(stage) is some(writer) {
    has_room(self, stage, writer.size + more + writer.overhead)
  }

  claim every other, _ in @copies { (old @copies).has(other) }

  writer = @copies.get(stage) else return
  so_far = Measure {
    file_size: writer.size + more + writer.overhead,
    saves: if @is_wary and not @measures.has(stage) { 0s } else { saves },
  }

  expected = @measures.get(stage) else so_far
  measure = if expected.file_size >= so_far.file_size { expected } else { so_far }
  @give_up(@budget.put(measure.entry(@keys[stage], :current)))
  @remove_unwanted()
}

fn Store.give_up(edit self, entries: [Entry]) {
  claim identical(@budget, old @budget) and @keys == old @keys
  claim every saved in @saved { (old @saved).has(saved) }
  claim every stage, _ in @copies { (old @copies).has(stage) }
  claim every stage, key in @keys {
    if @copies.has(stage) {
      identical(@copies.get(stage), (old @copies).get(stage))
        and every lost in entries { lost.key != key }
    }
  }

  if not entries.is_empty() { @forget(Set.of(entries.map(entry => entry.key)), :no_room) }
}

fn Store.discard(edit self, key: Text, loss: Loss) {
  claim every saved in old @saved { saved.key == key or @saved.has(saved) }
  claim every saved in @saved { (old @saved).has(saved) }
  claim every stage, _ in @copies { (old @copies).has(stage) }

  @budget.remove(key)
  @forget(Set.of([key]), loss)
}

// Drops streams that the budget no longer has, and leaves their files for `remove_unwanted`.
fn Store.forget(edit self, keys: Set<Text>, loss: Loss) {
  claim every saved in @saved { (old @saved).has(saved) }
  claim every stage, _ in @copies { (old @copies).has(stage) }
  claim every stage, key in @keys {
    if @copies.has(stage) {
      identical(@copies.get(stage), (old @copies).get(stage)) and not keys.has(key)
    }
  }

  @saved.retain(saved => not keys.has(saved.key))
  for key in keys {
    @folder.drop_part(key)
    @folder.drop_stream(key)
  }

  for stage, key in @keys {
    invariant every other in 0..@keys.size {
      if @copies.has(other) {
        identical(@copies.get(other), (old @copies).get(other))
          and not (other < stage and keys.has(@keys[other]))
      }
    }

    if keys.has(key) {
      _ = @copies.swap_remove(stage)
      @losses[stage] = loss
      if loss is :no_room | :in_the_way { _ = @turned_out.add(stage) }
    }
  }
}

// Removes the files of all that has been given up, and fails if any is left.
pub fn Store.remove_unwanted(edit self) {
  claim if succeeds { @folder.unwanted.is_empty() }
  claim identical(self, Store { ..old self, folder: @folder })

  @folder.remove_unwanted()
}

// Removes the streams that --redo throws away, so that not even a power cut brings them back.
pub fn Store.remove_redone(edit self) { @folder.remove_streams_for_good() }

fn measure_of(saved: Saved) -> Measure {
  Measure { file_size: saved.file_size, saves: saved.note.saves }
}

fn entry_of(saved: Saved, standing: Standing) -> Entry {
  measure_of(saved).entry(saved.key, standing)
}
