import ./maker

test "the sheet has the photos in their shuffled places, lettered from A" (
  level: Level,
  seed: u64,
) {
  made = maker.make(level, seed)
  svg = draw(made, seed)
  prints = svg.split_text("class='print'").list()[1..]
  expect prints.size == level.photo_count
  for index, place in made.places {
    expect prints[place].contains(picture.draw(made.props, made.photos[index], place).text())
    expect prints[place].contains(">{"ABCDEFGH"[place..place + 1]}</text>")
  }
}

test "the legend explains just the objects that are at this party" {
  made = maker.make(each(Level.all), 1)
  svg = draw(made, 1)
  for prop in Prop.all {
    expect svg.contains(how_it_changes(prop)) == made.props.has(prop)
  }
}
