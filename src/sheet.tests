import ./camera { Station }
import ./maker
import ./page { a4_in_color }
import ./papers { Paper }
import ./solving { is_enough }
import ./svg_reading {
  attribute_names, between, cards, letters_on_paper, not_black_or_white, open_tags, pages, placing,
  text_colors, texts, x_at,
}

test "the sheet has the photos in their shuffled places, lettered from A" (
  level: Level,
  seed: u64,
  style: Style,
) {
  made = maker.make(level, seed)
  svg = draw(made, seed, Format { paper: :a4, style })
  drawn = cards(svg)
  expect drawn.size == level.photo_count
  for index, place in made.places {
    expect drawn[place].contains(picture.draw(made.props, made.photos[index], place, style).text())
    expect drawn[place].contains(">{"ABCDEFGH"[place..place + 1]}</text>")
  }
}

test "on paper, the sheet reads from A, which is never the answer or its reverse" (
  level: Level,
  seed: u64,
) {
  made = maker.make(level, seed)
  on_paper = letters_on_paper(draw(made, seed, a4_in_color))
  expect on_paper == "ABCDEFGH"[..level.photo_count]

  answer = made.places.map(place => "{card.label(place)}")
  expect on_paper != answer.join("") and on_paper != answer.reversed().join("")
}

test "the legend explains just the objects that are at this party" {
  made = maker.make(each(Level.all), 1)
  svg = draw(made, 1, a4_in_color)
  for prop in Prop.all {
    expect svg.contains(how_it_changes(prop)) == made.props.has(prop)
  }
}

table LegendEntry | words: Str            | count_before: Int | count_after: Int {
  candles         | "Candles burn down"   | 5                 | 2
  cake            | "Cake gets eaten"     | 5                 | 2
  scarf           | "The scarf grows"     | 2                 | 5
  balloons        | "Balloons pop"        | 5                 | 2
  lemonade        | "Lemonade is drunk"   | 5                 | 2
  painting        | "Flowers get painted" | 2                 | 5
  presents        | "Presents get opened" | 5                 | 2
}

test "the legend's words and pictures both run forward in time" {
  prop = each(Prop.all)
  expected = LegendEntry.from_name(prop.name) else panic("every kind has an entry")
  style = each(Style.all)
  svg = legend([prop], style).into_text()
  expect texts(svg) == [expected.words]

  left = between(svg, "translate(-68 0)'>", "<path d='M-12 225h24m-9-9l9 9-9 9'")
  right = between(svg, "translate(68 0)'>", "<text")
  expect left.count("class='count'") == expected.count_before
  expect right.count("class='count'") == expected.count_after
  expect left.starts_with(prop_art.draw(prop, 1, style).text())
  expect right.starts_with(prop_art.draw(prop, 4, style).text())
}

test "there's an answer box for each photo, from First on the left to Last on the right" {
  level = each(Level.all)
  svg = draw(maker.make(level, 1), 1, a4_in_color)
  box = "width='44' height='44'"
  expect svg.count(box) == level.photo_count
  expect x_at(svg, ">First<") < x_at(svg, box)
  expect x_at(svg, ">Last<") > x_at(svg, box) + 44 * level.photo_count
}

test "the sheet gives its level's advice, and ends with its level and seed" (
  level: Level,
  seed: u64,
) {
  words = texts(draw(maker.make(level, seed), seed, a4_in_color))
  hint = if level == :easy {
    "One thing is enough to tell you."
  } else {
    "No one thing will tell you."
  }

  expect words[1].ends_with("In what order were they taken? {hint}")
  expect words[2].contains("They may pause, but they never go back.")
  expect words.last() == "Level: {level.name}. Seed: {seed}."
}

fn sentences(words: Str) -> List<Text> {
  words.replace(". ", ".\n").replace("! ", "!\n").replace("? ", "?\n").lines().map(line => "{line}")
}

// Whether a sentence, taken as a reader would take it, is true of this puzzle.
fn is_true_of(made: Puzzle, seed: u64, sentence: Str) -> Bool {
  stations = List.filled_by(made.props.size, i => Station(i))
  match sentence {
    "One thing is enough to tell you." => stations.any(station => is_enough(made, [station]))
    "No one thing will tell you." => not stations.any(station => is_enough(made, [station]))
    "They may pause, but they never go back." =>
      stations.all(station => made.photos.map(photo => photo.stages[station]).is_sorted())
    "Count the things below." => is_enough(made, stations)
    // No one puzzle can show this. See picture.tests, and the test of leaning in maker.tests.
    "The guests and the cat prove nothing." => true
    "Oops!" | "Somebody dropped the party photos." | "In what order were they taken?" => true
    else => sentence == "Level: {made.level.name}." or sentence == "Seed: {seed}."
  }
}

// A new sentence fails this until `is_true_of` says what it means.
test "every sentence on a sheet is true of its puzzle" (seed: u64) {
  set_time_limit(120s)  // It searches the orders of each puzzle several times.
  made = maker.make(each(Level.all), seed)

  // Other tests read these, which aren't sentences.
  labels: List<Text> = ["Put the Snapshots in Order", "First", "Last"]
    + made.props.map(prop => "{how_it_changes(prop)}")
    + made.places.map(place => "{card.label(place)}")
  said = texts(draw(made, seed, a4_in_color)).filter(words => not labels.has(words))
  expect said.flat_map(words => sentences(words)).filter(one => not is_true_of(made, seed, one))
    == []
}

test "an easy sheet with two things in every photo only says that one is enough" {
  made = maker.make(:easy, 19)
  in_them_all = [0, 1, 2, 3].filter(station => made.photos.all(photo => photo.view.shows(station)))
  expect in_them_all.map(station => made.props[station]) == [:candles, :scarf]
  expect texts(draw(made, 19, a4_in_color))[1].cut('?').1 == " One thing is enough to tell you."
}

// None of these can make what's inside an element see-through, as opacity, a style or a mask can.
const harmless_attributes: List<Text> = [
  "xmlns", "class", "x", "y", "width", "height", "viewBox", "transform", "fill", "stroke",
  "stroke-width", "stroke-linejoin", "stroke-linecap", "font-family", "font-size", "text-anchor",
]

test "nothing on the sheet lets an object show through a guest" {
  made = maker.make(each(Level.all), 1)
  paper = each(Paper.all)
  whole = draw(made, 1, Format { paper, style: each(Style.all) })

  // This one style is about the paper, and can't reach any element.
  page_style = "<style>@page \{ size: letter; margin: 0 }</style>"
  svg = if paper == :letter { whole.replace(page_style, "") } else { whole }
  guests = made.photos.flat_map(photo => photo.view.guests)
  expect not guests.is_empty() and not svg.contains("<style")
  for guest in guests {
    torso = "<rect x='{guest.torso().left}' y='{guest.torso().top}' width='100'"
    (before, some(after)) = svg.cut_text(torso) else panic("the torso isn't drawn")
    for tag in open_tags(before) + [after.cut('>').0] {
      expect attribute_names(tag).filter(name => not harmless_attributes.has(name)) == []
    }
  }
}

test "each sheet in a set is the single one, with just its number and a name line added" (
  seed: u64,
  format: Format,
) {
  entries = class_set.make(:mixed, 3, seed)
  sheets = pages(draw_set(entries, format))
  expect sheets.size == 3
  for index, entry in entries {
    additions = page.puzzle_number(index + 1).text() + name_line(format.style).text()
    expect texts(additions) == ["Puzzle {index + 1}", "Name:"]
    (before, some(after)) = sheets[index].cut_text(additions) else panic("nothing was added")
    expect before + after == draw(maker.make(Level.all[index], entry.seed), entry.seed, format)
  }
}

// Any more than this could hold an answer, need another file, or make a guest see-through.
test "the sheets' file has nothing else but a title and the pages' layout" {
  (paper, size) = each((Paper.a4, "A4"), (Paper.letter, "letter"))
  (style, on_screen) = each(
    (Style.color, "body \{ background: #ddd } body > svg \{ margin: 4mm auto }"),
    (Style.outline, "body > svg \{ margin: 4mm auto; outline: 1px solid #000 }"),
  )
  var rest = draw_set(class_set.make(:easy, 2, 1), Format { paper, style })
  for svg in pages(rest) { rest = rest.replace(svg.trim(), "") }

  expect rest.lines() == [
    "<!doctype html>",
    "<html lang='en'>",
    "<meta charset='utf-8'>",
    "<title>Put the Snapshots in Order</title>",
    "<style>@page \{ size: {size}; margin: 0 }</style>",
    "<style>",
    "body \{ margin: 0 }",
    "body > svg \{ display: block }",
    "body > svg + svg \{ break-before: page }",
    "@media screen \{ {on_screen} }",
    "</style>",
    "<body>",
    "",
    "</body>",
    "</html>",
  ]
}

test "in outline, a sheet is black and white, with the same words and things in the same places" (
  level: Level,
  seed: u64,
  paper: Paper,
) {
  made = maker.make(level, seed)
  svg = draw(made, seed, Format { paper, style: :outline })
  expect not_black_or_white(svg) == [] and text_colors(svg) == ["#000"]
  expect placing(svg) == placing(draw(made, seed, Format { paper, style: :color }))
}
