import ./maker
import ./puzzle { Level }

test "a picture has each object at its stage, behind all of the guests" (level: Level, seed: u64) {
  made = maker.make(level, seed)
  for index, photo in made.photos {
    svg = draw(made, index).into_text()
    (behind, _) = svg.cut_text("class='guest'")
    expect svg.count("class='guest'") == photo.view.guests.size
    for station, prop in made.props {
      expect behind.contains(prop_art.draw(prop, photo.stages[station]).text())
    }
  }
}
