import ./maker
import ./page { a4_in_color }
import ./papers { Paper }
import ./puzzle { Level }
import ./svg_reading {
  cards, letters_on_paper, not_black_or_white, pages, placing, text_colors, texts,
}

test "the key has the photos in order, with a circle for each of their links" (
  level: Level,
  seed: u64,
  style: Style,
) {
  made = maker.make(level, seed)
  svg = draw(made, seed, Format { paper: :a4, style })
  drawn = cards(svg)
  expect drawn.size == level.photo_count
  for index, shown in drawn {
    expect shown.contains(
      picture.draw(made.props, made.photos[index], made.places[index], style).text()
    )
    links = shown.split_text("class='link ").list()[1..]
    expect links.size == if index == 0 or index == drawn.size - 1 { 1 } else { 2 }
    for i, link in links {
      station = made.clues[max(index - 1, 0) + i]
      expect made.photos[index].view.shows(station)
      expect link.contains("<ellipse cx='{camera.center_of(station)}'")
    }
  }
}

// If this fails, sheets that were printed earlier have lost their keys.
test "a level and a seed keep their answer" {
  expect draw(maker.make(:easy, 3), 3, a4_in_color).contains(">E → A → C → B → D<")
  expect draw(maker.make(:medium, 12), 12, a4_in_color).contains(">C → F → D → A → B → E<")

  svg = draw(maker.make(:hard, 3), 3, a4_in_color)
  expect svg.contains(">D → B → H → C → A → E → G → F<")
  expect svg.contains(">Flowers in the painting: 2 in D, then 3 in B.<")
  expect svg.contains(">Wrapped presents: 3 in A, then 2 in E.<")
}

test "the key gives the order, numbers its links from 1, and ends with its level and seed" (
  level: Level,
  seed: u64,
) {
  made = maker.make(level, seed)
  svg = draw(made, seed, a4_in_color)
  letters = made.places.map(place => "{"ABCDEFGH"[place..place + 1]}")
  expect texts(svg)[1] == letters.join(" → ")
  expect letters_on_paper(svg) == letters.join("")

  // After each photo's letter come the numbers on its circles, and then the line below it.
  for index, shown in cards(svg) {
    var expected: List<Text> = [letters[index]]
    if index > 0 { expected.push("{index}") }
    if index + 1 < letters.size {
      expected.append(["{index + 1}", "{index + 1}", expected_reason(made, index, letters)])
    } else {
      expected.push("Level: {level.name}. Seed: {seed}.")
    }

    expect texts(shown) == expected
  }
}

table Counted | words: Str {
  candles     | "Stripes on each candle"
  cake        | "Slices of cake"
  scarf       | "Stripes on the scarf"
  balloons    | "Whole balloons"
  lemonade    | "Measures of lemonade"
  painting    | "Flowers in the painting"
  presents    | "Wrapped presents"
}

// Why a photo comes before the next, going by the things that are drawn in each.
fn expected_reason(made: Puzzle, index: Size, letters: [Text]) -> Text {
  station = made.clues[index]
  prop = made.props[station]
  counted = Counted.from_name(prop.name) else panic("every kind has its words")
  counts = made.photos.map(photo => {
    prop_art.draw(prop, photo.stages[station], :color).text().count("class='count'")
  })

  "{counted.words}: {counts[index]} in {letters[index]}, then {counts[index + 1]} in {letters[index + 1]}."
}

test "a set's keys follow its list, and each is the single one with just its number added" (
  seed: u64,
  format: Format,
) {
  entries = class_set.make(:mixed, 3, seed)
  drawn = pages(draw_set(entries, format))
  expect drawn.size == 4 and drawn[0] == page.svg_file(marking_list.draw(entries, format)[0])
  for index, entry in entries {
    number = page.puzzle_number(index + 1).into_text()
    (before, some(after)) = drawn[index + 1].cut_text(number) else panic("it has no number")
    expect before + after == draw(maker.make(Level.all[index], entry.seed), entry.seed, format)
  }
}

test "in outline, a key is black and white, with the same words and things in the same places" (
  level: Level,
  seed: u64,
  paper: Paper,
) {
  made = maker.make(level, seed)
  svg = draw(made, seed, Format { paper, style: :outline })
  expect not_black_or_white(svg) == [] and text_colors(svg) == ["#000"]
  expect placing(svg) == placing(draw(made, seed, Format { paper, style: :color }))
}
