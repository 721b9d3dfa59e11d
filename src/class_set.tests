fn seeds(difficulty: Difficulty, count: Count, first_seed: u64) -> List<u64> {
  make(difficulty, count, first_seed).map(entry => entry.seed)
}

fn places_of(letters: Str) -> List<Int> { letters.bytes.map(letter => Int(letter) - Int('A')) }

expect ["ACBDE", "BCDEA", "EABCD", "ABCDE", "ABCDEFHG"].all(answer => {
  is_sorted_but_for_one(places_of(answer))
})

expect not ["BADCE", "CBADE", "ADCBE", "EDCBA", "CBDAEFGH"].any(answer => {
  is_sorted_but_for_one(places_of(answer))
})

test "a set passes over seeds, even its first, and 0 follows the largest" {
  expect seeds(:easy, 8, 1) == [1, 2, 3, 5, 6, 7, 8, 10]
  expect seeds(:easy, 1, 40) == [42]
  expect seeds(:hard, 4, u64.max_value() - 1) == [u64.max_value() - 1, u64.max_value(), 0, 1]
}

// Deals the puzzles out to the levels in turn, and then gathers each level's together.
fn dealt_levels(count: Count) -> List<Level> {
  List.filled_by(count, i => Level.all[i % 3]).sorted_by(level => Int(level))
}

test "a mixed set is in thirds, with one left over going to easy and a second to medium" {
  count = Count(each(1..=100))
  expect List.filled_by(count, index => mixed_level(index, count)) == dealt_levels(count)
}

// Every order that a pupil can get by picking up one photo and putting it down anywhere.
fn one_move_away(photo_count: Size) -> List<List<Int>> {
  var orders = List<List<Int>>()
  for picked in 0..photo_count {
    for gap in 0..photo_count {
      var order = List.filled_by(photo_count, i => Int(i))
      order.insert(gap, order.remove(picked))
      orders.push(order)
    }
  }

  orders
}

// A plain model, which tries the moves themselves.
fn expected_entries(levels: [Level], first_seed: u64) -> List<Entry> {
  var entries = List<Entry>(), seed = first_seed
  var taken = Level.all.flat_map(level => one_move_away(level.photo_count))
  while entries.size < levels.size {
    made = maker.make(levels[entries.size], seed)
    if not taken.has(made.places) {
      taken.push(made.places)
      entries.push(Entry { number: entries.size + 1, seed, puzzle: made })
    }

    seed = if seed == u64.max_value() { 0 } else { seed + 1 }
  }

  entries
}

type SmallCount = Int where 1 <= it <= 7

test "a set matches a plain model" (difficulty: Difficulty, count: SmallCount, seed: u64) {
  set_time_limit(120s)
  levels = if Level.from_name(difficulty.name) is some(level) {
    List.filled(count, level)
  } else {
    dealt_levels(count)
  }

  entries = make(difficulty, count, seed)
  expect entries == expected_entries(levels, seed)
  expect make(difficulty, count, entries[0].seed) == entries
}

test "the largest mixed set matches the model, and comes again from its first puzzle's seed" {
  set_time_limit(120s)
  entries = make(:mixed, 100, 40)
  expect entries == expected_entries(dealt_levels(100), 40)
  expect entries[0].seed == 42 and make(:mixed, 100, 42) == entries
}

test "the largest easy set finds its hundred answers, of the 102 that there are" {
  set_time_limit(120s)
  seed: u64 = each(0, u64.max_value() - 200)
  entries = make(:easy, 100, seed)
  expect entries == expected_entries(List.filled(100, Level.easy), seed)
  expect Set.of(entries.map(entry => entry.puzzle.places)).size == 100
}
