// What a Puzzle's checks mean for the reader, who may put the photos in any order at all.
//
// An order is a list of ranks, one for each photo. A Puzzle keeps its photos in the key's order, so
// the key's ranks are 0, 1, 2 and so on.
import ./camera { Station }
import ./evidence { Photo, fits, is_ranking, proves_before }
import ./puzzle { Level, Puzzle }

// The numbers are written out, so that a slip in the table of levels can't change them too.
pub proof fn each_level_has_its_size(puzzle: Puzzle) {
  claim match puzzle.level {
    :easy => puzzle.photos.size == 5 and puzzle.props.size == 4
    :medium => puzzle.photos.size == 6 and puzzle.props.size == 5
    :hard => puzzle.photos.size == 8 and puzzle.props.size == 6
  }
}

// Nothing that the reader can see contradicts the key.
pub proof fn the_key_fits(puzzle: Puzzle, station: Station) {
  claim fits(range_list(0, puzzle.photos.size), puzzle.photos, station)
}

// A reader who sees nothing go backward has found the key's order.
pub proof fn no_other_order_fits(puzzle: Puzzle, ranks: [Int]) {
  require is_ranking(ranks, puzzle.photos.size)
  require every station: Station { fits(ranks, puzzle.photos, station) }

  claim every i in 0..ranks.size { ranks[i] == i }

  // Each link's clue ranks a photo after the one before it, and only 0, 1, 2 and so on rise like
  // that.
  prove every i in 1..ranks.size { ranks[i - 1] < ranks[i] } by {
    prove fits(ranks, puzzle.photos, puzzle.clues[i - 1])
  }
}

// A reader who follows an object that tells the whole story needs no other.
pub proof fn a_whole_story_is_enough(photos: [Photo], station: Station, ranks: [Int]) {
  require evidence.tells_whole_story(station, photos)
  require is_ranking(ranks, photos.size), fits(ranks, photos, station)

  claim every i in 0..ranks.size { ranks[i] == i }
}

// The key's order, but with photo `at` and the one before it swapped.
pub spec fn swapped(photo_count: Int, at: Int) -> [Int] {
  range_list(0, photo_count).map(i => if i == at { at - 1 } else if i == at - 1 { at } else { i })
}

// The most objects that a reader can follow and still not know the order.
pub spec fn too_few(level: Level) -> Int {
  match level {
    :easy => 0
    :medium => 2
    :hard => 3
  }
}

// Whichever two objects the reader follows on the medium level, or three on the hard one, a wrong
// order fits them all too.
pub proof fn too_few_objects_fit_a_wrong_order(puzzle: Puzzle, followed: List<Station>) {
  require followed.size <= too_few(puzzle.level)

  spec photos = puzzle.photos
  claim any at in 1..photos.size {
    is_ranking(swapped(photos.size, at), photos.size)
      and every station in followed { fits(swapped(photos.size, at), photos, station) }
  }

  // They fail to link some photo to the one before it, so those two can change places.
  prove not evidence.are_linked_by(followed, photos)
  prove every at in 1..photos.size, station in followed {
    if not proves_before(station, photos[at - 1], photos[at]) {
      fits(swapped(photos.size, at), photos, station)
    }
  }

  prove every at in 1..photos.size { is_ranking(swapped(photos.size, at), photos.size) }
}

// Above the easy level, whichever object the reader follows, it fits a wrong order too. This
// follows from the proof above, and no other uses it. It stays because it's SPEC.md's own rule, and
// so would fail if the numbers in `too_few` and the table of levels were ever lowered too far.
pub proof fn one_object_is_never_enough(puzzle: Puzzle, station: Station) {
  require puzzle.level != :easy

  spec photos = puzzle.photos
  claim any at in 1..photos.size {
    is_ranking(swapped(photos.size, at), photos.size)
      and fits(swapped(photos.size, at), photos, station)
  }

  too_few_objects_fit_a_wrong_order(puzzle, [station])
}
