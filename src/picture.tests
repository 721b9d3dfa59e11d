import ./maker
import ./puzzle { Level }

test "a picture has each object at its stage, behind all of the guests" (level: Level, seed: u64) {
  made = maker.make(level, seed)
  for index, photo in made.photos {
    svg = draw(made.props, photo, made.places[index]).into_text()
    (behind, _) = svg.cut_text("class='guest'")
    expect svg.count("class='guest'") == photo.view.guests.size
    for station, prop in made.props {
      expect behind.contains(prop_art.draw(prop, photo.stages[station], :color).text())
    }
  }
}

// A picture without the parts of its objects that change.
fn scenery(props: [Prop], photo: Photo, place: Int) -> Text {
  var svg = draw(props, photo, place).into_text()
  for station, prop in props {
    svg = svg.replace(prop_art.draw(prop, photo.stages[station], :color).text(), "")
  }

  svg
}

test "the room, the guests and the cat look the same at any time in the party" (
  level: Level,
  seed: u64,
) {
  made = maker.make(level, seed)
  for index, photo in made.photos {
    place = made.places[index]
    for stage in [0, 5] {
      retaken = Photo { ..photo, stages: List.filled(made.props.size, evidence.Stage(stage)) }
      expect scenery(made.props, retaken, place) == scenery(made.props, photo, place)
    }
  }
}
