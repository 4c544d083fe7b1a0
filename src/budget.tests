fn stream(key: Str, size: Size, saves: Duration, standing: Standing = :current) -> Entry {
  Entry { key, size, standing, worth: worth(saves, size) }
}

fn keys(entries: [Entry]) -> Text { entries.map(entry => entry.key).sorted().join(" ") }

test "time saved counts for its size, and not by itself" {
  var budget = Budget.new(100)
  expect budget.put(stream("long", 90, 60s)).is_empty()
  expect keys(budget.put(stream("dense", 20, 30s))) == "long"
  expect keys(budget.put(stream("long", 90, 60s))) == "long"
  expect keys(budget.entries) == "dense" and budget.used == 20
}

test "a stream that can't be kept displaces nothing" {
  var budget = Budget.new(100)
  _ = budget.add_all([stream("poor", 10, 1ms), stream("best", 60, 1h)])
  expect keys(budget.put(stream("huge", 101, 24h))) == "huge"
  expect keys(budget.put(stream("second", 50, 1m))) == "second"
  expect keys(budget.entries) == "best poor"
}

test "a small stream stays if a larger one has made enough room" {
  var budget = Budget.new(100)
  _ = budget.add_all([stream("small", 5, 1ms), stream("large", 90, 1s)])
  expect keys(budget.put(stream("new", 50, 1h))) == "large"
}

test "an outdated stream goes first, and one that's being read goes last" {
  var budget = Budget.new(100)
  _ = budget.add_all([stream("old", 40, 1h, :outdated), stream("open", 40, 1ms, :being_read)])
  expect keys(budget.put(stream("new", 60, 1s))) == "old"
  expect keys(budget.put(stream("new", 61, 1s))) == "new"
}

test "at a tie the stream that was there stays" {
  var budget = Budget.new(10)
  _ = budget.put(stream("first", 10, 1s))
  expect keys(budget.put(stream("second", 10, 1s))) == "second"
}

test "a growing stream is counted once, and may fill the allowance exactly" {
  var budget = Budget.new(100)
  for size in 0..=100 { expect budget.put(stream("a", size, 1s)).is_empty() }
  expect budget.used == 100
  budget.remove("a")
  expect budget.used == 0
}

test "worth tells apart huge streams, and survives odd times" {
  expect worth(2s, 1 << 40) > worth(1s, 1 << 40)
  expect worth(0s, 0) == 0 and worth(-1s, 1) == 0 and worth(forever, 0) > worth(24h, 1)
}
