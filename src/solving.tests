// Helps the other tests to solve a puzzle as a reader would.
import ./camera { Station }
import ./evidence { Photo }
import ./puzzle { Puzzle }

// Counts the orders in which a reader who follows only some objects sees none of them go backward.
// It tries them one by one, and knows nothing of links or clues.
fn count_orders(placed: [Photo], left: [Photo], followed: [Station]) -> Int {
  if left.is_empty() { return 1 }
  var count = 0
  for i, next in left {
    goes_backward = followed.any(s => {
      next.view.shows(s)
        and placed.any(seen => seen.view.shows(s) and seen.stages[s] > next.stages[s])
    })

    if not goes_backward {
      count += count_orders(placed + [next], left[..i] + left[i + 1..], followed)
    }
  }

  count
}

pub fn is_enough(made: Puzzle, followed: [Station]) -> Bool {
  count_orders([], made.photos, followed) == 1
}
