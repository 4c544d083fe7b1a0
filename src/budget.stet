// Shares the allowance out among the streams, both saved ones and those still being copied.

// How a stream stands with the pipeline as it is now.
// - `outdated`: it saves no time unless an edit is undone, so it only gets room that's spare.
// - `being_read`: removing it would free no space, since its file is open.
pub type Standing = outdated | current | being_read

// Picoseconds of running time saved for each byte.
pub type Worth = Int where it >= 0

pub data Entry { key: Text, size: Size, standing: Standing, worth: Worth }

// A stream that saves over 100 days for each byte is worth no more than that.
pub fn worth(saves: Duration, size: Size) -> Worth {
  exact = i128(max(saves.micros(), 0)) * 1_000_000 / max(size, 1)
  Int(min(exact, Int.max_value()))
}

// The size of a whole stream's file, and the time that it saves.
pub data Measure { file_size: Size, saves: Duration }

fn Measure.worth(self) -> Worth { worth(@saves, @file_size) }

pub fn Measure.is_far_better(self, other: Measure) -> Bool {
  @worth() > other.worth() and @saves > other.saves * 2
}

pub fn Measure.entry(self, key: Str, standing: Standing) -> Entry {
  Entry { key, size: @file_size, standing, worth: @worth() }
}

// Entries are served in the order of these, from the lowest.
fn Entry.rank(self) -> (Int, Int) { (-Int(@standing), -@worth) }

pub spec fn outranks(a: Entry, b: Entry) -> Bool {
  if a.standing == b.standing { a.worth > b.worth } else { Int(a.standing) > Int(b.standing) }
}

pub spec fn total(entries: [Entry]) -> Int { entries.sum(entry => entry.size) }

// Whether the allowance has no room for `entry` beside those of `kept` that deserve it as much.
pub spec fn is_crowded_out(entry: Entry, kept: [Entry], allowance: Int) -> Bool {
  entry.size + kept.sum(other => if outranks(entry, other) { 0 } else { other.size }) > allowance
}

pub type Budget {
  pub readonly allowance: Size,
  pub readonly entries: List<Entry> = [],
  pub readonly used: Size = 0,
}
  claim @used == total(@entries) and @used <= @allowance

pub fn Budget.new(allowance: Size) -> Budget { Budget { allowance } }

// Adds `entry`, in place of any that has its key. Returns the entries that have to be given up,
// which may be just this one.
pub fn Budget.put(edit self, take entry: Entry) -> List<Entry> {
  claim @allowance == old @allowance
  claim every lost in result { is_crowded_out(lost, @entries, @allowance) }
  claim if total(old @entries) + (old entry).size <= @allowance { result.is_empty() }
  claim @entries.has(old entry) or result.has(old entry)

  // A stream that dropped out unreported would leave its file on the disk, uncounted.
  claim every other in old @entries {
    other.key == (old entry).key or @entries.has(other) or result.has(other)
  }

  @remove(entry.key)
  @add_all([entry])
}

// Adds entries whose keys are new, and returns the entries that have to be given up.
pub fn Budget.add_all(edit self, added: [Entry]) -> List<Entry> {
  claim @allowance == old @allowance
  claim every lost in result { is_crowded_out(lost, @entries, @allowance) }
  claim if total(old @entries) + total(added) <= @allowance { result.is_empty() }
  claim every entry in old @entries + added { @entries.has(entry) or result.has(entry) }

  needed = @used + added.sum(entry => entry.size)
  if needed <= @allowance {
    @entries.extend(added)
    @used = needed
    return []
  }

  // The sort is stable, so at a tie the entry that was here first stays.
  ranked = (@entries + added).sorted_by(entry => entry.rank())
  var kept = List<Entry>(), lost = List<Entry>(), used: Size = 0
  for at, entry in ranked {
    invariant used == total(kept)
    invariant every earlier in kept {
      every later in ranked[at..] { not outranks(later, earlier) }
    }

    invariant every loser in lost { is_crowded_out(loser, kept, @allowance) }

    if entry.size <= @allowance - used {
      used += entry.size
      kept.push(entry)
    } else {
      lost.push(entry)
    }
  }

  (@entries, @used) = (kept, used)
  lost
}

// Whether it fits beside the other entries that deserve their room as much.
pub fn Budget.has_room_for(self, entry: Entry) -> Bool {
  rivals = @entries.sum(other => if other.key != entry.key and other.rank() <= entry.rank() {
    other.size
  } else {
    0
  })

  entry.size <= @allowance - rivals
}

pub fn Budget.remove(edit self, key: Str) {
  claim @allowance == old @allowance and @used <= old @used
  claim every other in old @entries { other.key == key or @entries.has(other) }
  claim @entries.count(entry => entry.key == key)
    == max((old @entries).count(entry => entry.key == key) - 1, 0)

  // The streams that are growing are at the end.
  at = @entries.find_last_where(entry => entry.key == key) else return
  @used -= @entries.remove(at).size
}

// The order goes by time saved for each byte. Rounding may make a tie, but never reverses two.
pub proof fn worth_goes_by_time_per_byte(a: Duration, a_size: Size, b: Duration, b_size: Size) {
  require a_size > 0, b_size > 0, a >= 0s, b >= 0s
  claim if worth(a, a_size) > worth(b, b_size) { a.micros() * b_size > b.micros() * a_size }

  if worth(a, a_size) > worth(b, b_size) {
    quotients_keep_order(a.micros() * 1_000_000, a_size, b.micros() * 1_000_000, b_size)
  }
}

proof fn quotients_keep_order(a: Int, a_size: Int, b: Int, b_size: Int) {
  require a >= 0, b >= 0, a_size > 0, b_size > 0, a / a_size > b / b_size
  claim a * b_size > b * a_size

  // The larger quotient lies between the two exact ratios.
  spec between = a / a_size
  prove a >= between * a_size  // It was rounded down.
  prove b < between * b_size
}
