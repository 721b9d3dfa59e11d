import ./maker
import ./puzzle { Level }

test "the key has the photos in order, with a circle for each of their links" (
  level: Level,
  seed: u64,
) {
  made = maker.make(level, seed)
  svg = draw(made, seed)
  prints = svg.split_text("class='print'").list()[1..]
  expect prints.size == level.photo_count
  for index, print in prints {
    expect print.contains(picture.draw(made.props, made.photos[index], made.places[index]).text())
    links = print.split_text("class='link ").list()[1..]
    expect links.size == if index == 0 or index == prints.size - 1 { 1 } else { 2 }
    for i, link in links {
      station = made.clues[max(index - 1, 0) + i]
      expect made.photos[index].view.shows(station)
      expect link.contains("<ellipse cx='{camera.center_of(station)}'")
    }
  }
}

// If this fails, sheets that were printed earlier have lost their keys.
test "a level and a seed keep their answer" {
  expect draw(maker.make(:easy, 3), 3).contains(">E → A → C → B → D<")
  expect draw(maker.make(:medium, 12), 12).contains(">C → F → D → A → B → E<")

  svg = draw(maker.make(:hard, 3), 3)
  expect svg.contains(">D → B → H → C → A → E → G → F<")
  expect svg.contains(">Flowers in the painting: 2 in D, then 3 in B.<")
  expect svg.contains(">Wrapped presents: 3 in A, then 2 in E.<")
}
