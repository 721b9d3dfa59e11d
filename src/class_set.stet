// Chooses the puzzles for a class, so that no two have the same answer and none is solved in one
// move.
import ./maker
import ./puzzle { Level, Puzzle }

pub type Count = Int where 1 <= it <= 100

// The level of all of a set's puzzles, or none if they differ.
pub table Difficulty | level: Level? {
  easy               | :easy
  medium             | :medium
  hard               | :hard
  mixed              | none
}

// One of a set's puzzles. Its sheet, its key and its row in the list are all drawn from this.
pub data Entry { number: Int, seed: u64, puzzle: Puzzle }

pub fn make(difficulty: Difficulty, count: Count, first_seed: u64) -> List<Entry> uses nothing {
  var entries = List<Entry>(), seed = first_seed
  for index in 0..count {
    entry = next_entry(entries, difficulty.level else mixed_level(index, count), seed)
    seed = entry.seed +% 1
    entries.push(entry)
  }

  entries
}

fn mixed_level(index: Int, count: Count) -> Level {
  easy_count = (count + 2) / 3
  medium_count = (count + 1) / 3
  if index < easy_count {
    :easy
  } else if index < easy_count + medium_count {
    :medium
  } else {
    :hard
  }
}

// Five photos have 120 orders. A set can't use the 17 that are within one move of the sheet's, or
// its reverse, which leaves 102. So this would never end if an easy set could be larger than that.
fn next_entry(earlier: [Entry], level: Level, first_seed: u64) -> Entry {
  var seed = first_seed
  loop {
    made = maker.make(level, seed)
    if not is_passed_over(made, earlier) {
      return Entry { number: earlier.size + 1, seed, puzzle: made }
    }

    seed = seed +% 1
  }
}

fn is_passed_over(made: Puzzle, earlier: [Entry]) -> Bool {
  earlier.any(entry => entry.puzzle.places == made.places) or is_sorted_but_for_one(made.places)
}

fn is_sorted_but_for_one(places: [Int]) -> Bool {
  for left_out in 0..places.size {
    if (places[..left_out] + places[left_out + 1..]).is_sorted() { return true }
  }

  false
}
