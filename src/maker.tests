// Counts the orders in which a reader who follows only some objects sees none of them go backward.
// It tries them one by one, and knows nothing of links or clues.
fn count_orders(placed: [Photo], left: [Photo], followed: [Station]) -> Int {
  if left.is_empty() { return 1 }
  var count = 0
  for i, next in left {
    goes_backward = followed.any(s => {
      next.view.shows(s)
        and placed.any(seen => seen.view.shows(s) and seen.stages[s] > next.stages[s])
    })

    if not goes_backward {
      count += count_orders(placed + [next], left[..i] + left[i + 1..], followed)
    }
  }

  count
}

fn is_enough(made: Puzzle, followed: [Station]) -> Bool {
  count_orders([], made.photos, followed) == 1
}

test "any seed makes a puzzle of the level's size with exactly one order" (
  level: Level,
  seed: u64,
) {
  made = make(level, seed)
  expect made.photos.size == level.photo_count and made.props.size == level.prop_count
  expect Set.of(made.props).size == made.props.size
  expect made.props.has(:candles) and made.props.has(:cake) and made.props.has(:scarf)
  expect is_enough(made, stations(made.props.size))
}

test "an easy puzzle can be solved by one object" (seed: u64) {
  made = make(:easy, seed)
  expect stations(4).any(station => is_enough(made, [station]))
}

test "no two objects solve a medium puzzle" {
  made = make(:medium, u64(each(0..20)))
  for a in 0..5 {
    for b in 0..a { expect not is_enough(made, [a, b]) }
  }
}

test "no three objects solve a hard puzzle" {
  made = make(:hard, u64(each(0..5)))
  for a in 0..6 {
    for b in 0..a {
      for c in 0..b { expect not is_enough(made, [a, b, c]) }
    }
  }
}

test "every frame is 3 by 2 and inside the room, and has nobody in it twice" (
  level: Level,
  seed: u64,
) {
  made = make(level, seed)
  for photo in made.photos {
    View { frame, guests } = photo.view
    expect frame.width() * 2 == frame.height() * 3
    expect frame.left >= 0 and frame.right <= camera.room_width(made.props.size)
    expect frame.top >= 0 and frame.bottom <= camera.room_height
    expect Set.of(guests.map(guest => guest.person)).size == guests.size
  }
}

test "good drafts are common enough that the attempts never run out" {
  level = each(Level.all)
  var rng = random.new(1), good = 0
  for _ in 0..2000 {
    if attempt(level, edit rng) is not none { good += 1 }
  }

  expect good > 2000 / 200
}

test "different seeds make different puzzles" {
  level = each(Level.all)
  expect Set.of(List.filled_by(50, seed => make(level, u64(seed)).photos)).size == 50
}
