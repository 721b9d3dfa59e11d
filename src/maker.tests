import crc
import ./prop_art
import ./solving { is_enough }

test "any seed makes a puzzle of the level's size with exactly one order" (
  level: Level,
  seed: u64,
) {
  made = make(level, seed)
  expect made.photos.size == level.photo_count and made.props.size == level.prop_count
  expect Set.of(made.props).size == made.props.size
  expect made.props.has(:candles) and made.props.has(:cake) and made.props.has(:scarf)
  expect is_enough(made, stations(made.props.size))
}

test "an easy puzzle can be solved by one object" (seed: u64) {
  made = make(:easy, seed)
  expect stations(4).any(station => is_enough(made, [station]))
}

test "no two objects solve a medium puzzle" {
  made = make(:medium, u64(each(0..20)))
  for a in 0..5 {
    for b in 0..a { expect not is_enough(made, [a, b]) }
  }
}

test "no three objects solve a hard puzzle" {
  made = make(:hard, u64(each(0..5)))
  for a in 0..6 {
    for b in 0..a {
      for c in 0..b { expect not is_enough(made, [a, b, c]) }
    }
  }
}

test "every frame is 3 by 2 and inside the room, and has nobody in it twice" (
  level: Level,
  seed: u64,
) {
  made = make(level, seed)
  for photo in made.photos {
    View { frame, guests } = photo.view
    expect frame.width() * 2 == frame.height() * 3
    expect frame.left >= 0 and frame.right <= camera.room_width(made.props.size)
    expect frame.top >= 0 and frame.bottom <= camera.room_height
    expect Set.of(guests.map(guest => guest.person)).size == guests.size
  }
}

test "good drafts are common enough that the attempts never run out" {
  level = each(Level.all)
  var rng = random.new(1), good = 0
  for _ in 0..2000 {
    if attempt(level, edit rng) is not none { good += 1 }
  }

  expect good > 2000 / 200
}

test "different seeds make different puzzles" {
  level = each(Level.all)
  expect Set.of(List.filled_by(50, seed => make(level, u64(seed)).photos)).size == 50
}

// All that can be seen of a photo apart from its objects.
fn looks(view: View, place: Int) -> List<Text> {
  width = if view.frame.width() > 470 { "wide" } else { "narrow" }
  ["place {place}", "{view.guests.size} guests", width]
    + view.guests.flat_map(guest => ["{guest.person.name}", "{guest.pose.name}"])
}

test "no guest, pose, frame or place on the sheet leans toward the start or the end" {
  var early = Map<Text, Int>(), total = Map<Text, Int>()
  for seed in 0..300 {
    made = make(:medium, u64(seed))
    for index, photo in made.photos {
      for look in looks(photo.view, made.places[index]) {
        total.increment(look)
        if index < 3 { early.increment(look) }
      }
    }
  }

  // That's six places, three numbers of guests, two widths, six people and four poses.
  expect total.size == 21
  for look, count in total { expect 40 * count < 100 * early[look] < 60 * count }
}

// What a photo shows, from left to right: a count for each object in view, and who hides the
// others.
fn contents(made: Puzzle, photo: Photo) -> Text {
  var seen = List<Text>()
  for station in stations(made.props.size) {
    prop = made.props[station]
    if photo.reading(station) is some(stage) {
      seen.push("{prop.name} {prop_art.count_at(prop, stage)}")
    }

    for guest in photo.view.guests {
      if (guest.x - camera.center_of(station)).abs() < 65 { seen.push(guest.person.name) }
    }
  }

  seen.join(", ")
}

// A line for each photo in the key's order, with its letter and the clue that leads to the next.
fn story(made: Puzzle) -> List<Text> {
  List.filled_by(made.photos.size, i => {
    clue = if made.clues.get(i) is some(station) { "; by {made.props[station].name}" } else { "" }
    "{Char("ABCDEFGH"[made.places[i]])}: {contents(made, made.photos[i])}{clue}"
  })
}

// If this test or the next fails, sheets that were printed earlier have lost their keys.
test "a level and a seed keep what each photo shows" {
  expect story(make(:easy, 3)) == [
    "E: lemonade 5, scarf 1, grandpa, candles 6; by scarf",
    "A: lemonade 5, scarf 2, cake 3, mother; by scarf",
    "C: grandpa, scarf 3, mother, candles 4; by scarf",
    "B: lemonade 2, scarf 5, cake 2; by scarf",
    "D: lemonade 1, scarf 6, cake 2",
  ]
  expect story(make(:medium, 12)) == [
    "C: aunt, painting 1, cake 3; by painting",
    "F: painting 2, aunt, balloons 5; by painting",
    "D: scarf 1, candles 4, painting 3; by scarf",
    "A: scarf 2, aunt, cousin, cake 2; by cake",
    "B: painting 5, cake 1, balloons 2; by painting",
    "E: aunt, candles 1, painting 6, uncle",
  ]
  expect story(make(:hard, 3)) == [
    "D: painting 2, cake 5, candles 6; by painting",
    "B: balloons 6, scarf 3, painting 3, grandpa; by painting",
    "H: scarf 4, painting 4, cake 5; by scarf",
    "C: scarf 5, grandpa, cousin, candles 6; by candles",
    "A: neighbor, candles 5, presents 3; by presents",
    "E: neighbor, candles 5, presents 2; by candles",
    "G: scarf 6, grandpa, cake 3, candles 3; by cake",
    "F: balloons 2, scarf 6, uncle, cake 2",
  ]
}

// A checksum of all that the pages are drawn from, down to each frame's edges and each guest's
// pose.
fn checksum(level: Level, seeds: [u64]) -> u32 {
  var lines = List<Text>()
  for seed in seeds {
    made = make(level, seed)
    lines.push(made.props.map(prop => "{prop.name}").join(" "))
    lines.append(story(made))
    for photo in made.photos {
      Rect { left, top, right, bottom } = photo.view.frame
      lines.push("{left} {top} {right} {bottom}")
      for guest in photo.view.guests {
        lines.push("{guest.pose.name} {guest.x} {guest.shoulder_y}")
      }
    }
  }

  crc.crc32(0, lines.join("\n"))
}

test "small and large seeds keep their whole puzzles" {
  large: List<u64> = [999_999, 1_000_000, 1 << 32, 1 << 63, 18_446_744_073_709_551_615]
  seeds = List.filled_by(100, i => u64(i)) + large
  expect Level.all.map(level => checksum(level, seeds)) == [2784153831, 1206463313, 1087274230]
}
