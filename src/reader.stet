// The guarantees in the reader's own terms. A reader knows nothing of stations or stages. They tell
// objects apart by their kind, count what's in view, and learn from the legend which way it goes.
import ./camera { Station }
import ./evidence { Stage, fits, is_ranking }
import ./guarantees { swapped, too_few }
import ./prop_art { count_at }
import ./puzzle { Prop, Puzzle }
import ./sheet

spec fn grows_in_legend(prop: Prop) -> Bool {
  count_at(prop, sheet.stage_before_arrow) < count_at(prop, sheet.stage_after_arrow)
}

// Whether the legend says that a count of `first` comes before a count of `second`.
spec fn comes_before(prop: Prop, first: Int, second: Int) -> Bool {
  if grows_in_legend(prop) { first < second } else { first > second }
}

// Whether the reader would never count this kind of object going backward, with the photos in that
// order. If a kind stood at two stations, they would compare one with the other.
spec fn looks_right(ranks: [Int], puzzle: Puzzle, prop: Prop) -> Bool {
  photos = puzzle.photos
  props = puzzle.props
  ranks.size == photos.size
    and every a in 0..photos.size, b in 0..photos.size, s in 0..props.size, t in 0..props.size {
      if ranks[a] < ranks[b] and props[s] == prop and props[t] == prop {
        if photos[a].reading(s) is some(was) and photos[b].reading(t) is some(now) {
          not comes_before(prop, count_at(prop, now), count_at(prop, was))
        }
      }
    }
}

// A candle never grows, a slice never comes back and the scarf never unravels.
pub proof fn each_kind_changes_its_own_way(prop: Prop, earlier: Stage, later: Stage) {
  require earlier < later

  claim match prop {
    :scarf | :painting => count_at(prop, earlier) < count_at(prop, later)
    :candles | :cake | :balloons | :lemonade | :presents =>
      count_at(prop, earlier) > count_at(prop, later)
  }
}

// Any two stages can be told apart by counting, and the legend says which of them is the earlier.
pub proof fn counts_follow_the_legend(prop: Prop, a: Stage, b: Stage) {
  claim comes_before(prop, count_at(prop, a), count_at(prop, b)) == (a < b)
  claim count_at(prop, sheet.stage_before_arrow) != count_at(prop, sheet.stage_after_arrow)
}

// Counting a kind of object tells the reader just what the stages at its station would.
proof fn counting_reads_stages(puzzle: Puzzle, ranks: [Int], station: Station) {
  require station < puzzle.props.size

  claim looks_right(ranks, puzzle, puzzle.props[station]) == fits(ranks, puzzle.photos, station)
}

pub proof fn the_key_looks_right(puzzle: Puzzle, prop: Prop) {
  claim looks_right(range_list(0, puzzle.photos.size), puzzle, prop)
}

pub proof fn no_other_order_looks_right(puzzle: Puzzle, ranks: [Int]) {
  require is_ranking(ranks, puzzle.photos.size)
  require every prop in puzzle.props { looks_right(ranks, puzzle, prop) }

  claim every i in 0..ranks.size { ranks[i] == i }

  prove every station: Station { fits(ranks, puzzle.photos, station) } by {
    if station < puzzle.props.size { counting_reads_stages(puzzle, ranks, station) }
  }

  guarantees.no_other_order_fits(puzzle, ranks)
}

pub proof fn one_kind_solves_an_easy_puzzle(puzzle: Puzzle) {
  require puzzle.level == :easy

  claim any prop in puzzle.props {
    every ranks: List<Int> {
      if is_ranking(ranks, puzzle.photos.size) and looks_right(ranks, puzzle, prop) {
        every i in 0..ranks.size { ranks[i] == i }
      }
    }
  }

  prove every station in 0..puzzle.props.size, ranks: List<Int> {
    if evidence.tells_whole_story(station, puzzle.photos)
        and is_ranking(ranks, puzzle.photos.size)
        and looks_right(ranks, puzzle, puzzle.props[station]) {
      every i in 0..ranks.size { ranks[i] == i }
    }
  } by {
    counting_reads_stages(puzzle, ranks, station)
    guarantees.a_whole_story_is_enough(puzzle.photos, station, ranks)
  }
}

// Whichever two kinds the reader follows on the medium level, or three on the hard one, a wrong
// order looks right too.
pub proof fn too_few_kinds_leave_a_wrong_order(puzzle: Puzzle, followed: List<Prop>) {
  require followed.size <= too_few(puzzle.level)

  spec count = puzzle.photos.size
  claim any at in 1..count {
    is_ranking(swapped(count, at), count)
      and every prop in followed { looks_right(swapped(count, at), puzzle, prop) }
  }

  spec stations = followed.map(prop => station_of(puzzle, prop))
  guarantees.too_few_objects_fit_a_wrong_order(puzzle, stations)
  prove every at in 1..count, i in 0..followed.size {
    if fits(swapped(count, at), puzzle.photos, stations[i]) {
      looks_right(swapped(count, at), puzzle, followed[i])
    }
  }
}

// For a kind that isn't at the party, any station will do.
spec fn station_of(puzzle: Puzzle, prop: Prop) -> Station { puzzle.props.find(prop) else 0 }
