// Chooses the puzzles for a class, so that no two have the same answer and none is solved in one
// move.
import ./maker
import ./puzzle { Level, Puzzle }

pub type Count = Int where 1 <= it <= 100

// The level of all of a set's puzzles, or none if they differ.
pub table Difficulty | level: Level? {
  easy               | :easy
  medium             | :medium
  hard               | :hard
  mixed              | none
}

// One of a set's puzzles. Its sheet, its key and its row in the list are all drawn from this.
pub data Entry { number: Int, seed: u64, puzzle: Puzzle }

pub fn make(difficulty: Difficulty, count: Count, first_seed: u64) -> List<Entry> uses nothing {
  claim result.size == count
  claim every index, entry in result { entry.number == index + 1 }
  claim every index, entry in result { is_level_for(entry.puzzle.level, difficulty, index, count) }

  // Each puzzle is the one that its level and seed give alone.
  claim every entry in result { entry.puzzle == maker.make(entry.puzzle.level, entry.seed) }

  // No two have the same answer, and none is solved by moving one photo.
  claim every b in 0..count, a in 0..b { result[a].puzzle.places != result[b].puzzle.places }
  claim every entry in result { not is_solved_in_one_move(entry.puzzle.places) }

  var entries = List<Entry>(), seed = first_seed
  for index in 0..count {
    entry = next_entry(entries, difficulty.level else mixed_level(index, count), seed)
    seed = entry.seed +% 1
    entries.push(entry)
  }

  entries
}

spec fn is_level_for(level: Level, difficulty: Difficulty, index: Int, count: Int) -> Bool {
  easy_end = count / 3 + if count % 3 >= 1 { 1 } else { 0 }
  hard_start = count - count / 3
  match level {
    :easy => difficulty == :easy or (difficulty == :mixed and index < easy_end)
    :medium => difficulty == :medium or (difficulty == :mixed and easy_end <= index < hard_start)
    :hard => difficulty == :hard or (difficulty == :mixed and hard_start <= index)
  }
}

// Whether a pupil can pick up one of the sheet's photos, put it down elsewhere, and have the
// answer.
spec fn is_solved_in_one_move(places: [Int]) -> Bool {
  any from in 0..places.size, to in 0..places.size {
    every at in 0..places.size { places[at] == photo_after_move(at, from, to) }
  }
}

// The photos in between shift along by one.
spec fn photo_after_move(at: Int, from: Int, to: Int) -> Int {
  if at == to {
    from
  } else if from <= at < to {
    at + 1
  } else if to < at <= from {
    at - 1
  } else {
    at
  }
}

fn mixed_level(index: Int, count: Count) -> Level {
  easy_count = (count + 2) / 3
  medium_count = (count + 1) / 3
  if index < easy_count {
    :easy
  } else if index < easy_count + medium_count {
    :medium
  } else {
    :hard
  }
}

// Five photos have 120 orders. A set can't use the 17 that are within one move of the sheet's, or
// its reverse, which leaves 102. So this would never end if an easy set could be larger than that.
fn next_entry(earlier: [Entry], level: Level, first_seed: u64) -> Entry {
  claim result.number == earlier.size + 1
  claim result.puzzle.level == level and result.puzzle == maker.make(level, result.seed)
  claim every entry in earlier { entry.puzzle.places != result.puzzle.places }
  claim not is_solved_in_one_move(result.puzzle.places)

  var seed = first_seed
  loop {
    made = maker.make(level, seed)
    if not is_passed_over(made, earlier) {
      return Entry { number: earlier.size + 1, seed, puzzle: made }
    }

    seed = seed +% 1
  }
}

fn is_passed_over(made: Puzzle, earlier: [Entry]) -> Bool {
  earlier.any(entry => entry.puzzle.places == made.places) or is_sorted_but_for_one(made.places)
}

fn is_sorted_but_for_one(places: [Int]) -> Bool {
  claim if is_solved_in_one_move(places) { result }

  for left_out in 0..places.size {
    if (places[..left_out] + places[left_out + 1..]).is_sorted() { return true }
  }

  false
}
