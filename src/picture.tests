import ./maker
import ./puzzle { Level }
import ./svg_reading { not_black_or_white }

test "a picture has each object at its stage, behind all of the guests" (
  level: Level,
  seed: u64,
  style: Style,
) {
  made = maker.make(level, seed)
  for index, photo in made.photos {
    svg = draw(made.props, photo, made.places[index], style).into_text()
    (behind, _) = svg.cut_text("class='guest'")
    expect svg.count("class='guest'") == photo.view.guests.size
    for station, prop in made.props {
      expect behind.contains(prop_art.draw(prop, photo.stages[station], style).text())
    }
  }
}

// A picture without the parts of its objects that change.
fn scenery(props: [Prop], photo: Photo, place: Int, style: Style) -> Text {
  var svg = draw(props, photo, place, style).into_text()
  for station, prop in props {
    svg = svg.replace(prop_art.draw(prop, photo.stages[station], style).text(), "")
  }

  svg
}

test "the room, the guests and the cat look the same at any time in the party" (
  level: Level,
  seed: u64,
  style: Style,
) {
  made = maker.make(level, seed)
  for index, photo in made.photos {
    place = made.places[index]
    for stage in [0, 5] {
      retaken = Photo { ..photo, stages: List.filled(made.props.size, evidence.Stage(stage)) }
      expect scenery(made.props, retaken, place, style) == scenery(made.props, photo, place, style)
    }
  }
}

test "in outline, a picture is black and white" (level: Level, seed: u64) {
  made = maker.make(level, seed)
  for place, photo in made.shuffled() {
    expect not_black_or_white(draw(made.props, photo, place, :outline).text()) == []
  }
}
