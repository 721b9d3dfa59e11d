const whole_room = Rect { left: 0, top: 0, right: 840, bottom: 380 }

type Sight = shown | hidden | partial

// How well the second station can be seen. Its area runs from (180, 160) to (270, 290).
fn sight(frame: Rect, guests: List<Guest> = []) -> Sight {
  view = View { frame, guests }
  expect not (view.shows(1) and view.hides(1))
  if view.shows(1) { :shown } else if view.hides(1) { :hidden } else { :partial }
}

fn guest_at(x: Coordinate, shoulder_y: Coordinate = 140) -> Guest {
  Guest { person: :aunt, pose: :waving, x, shoulder_y }
}

test "an object is shown until the frame cuts into it" {
  expect sight(Rect { left: 180, top: 160, right: 270, bottom: 290 }) == :shown
  expect sight(Rect { ..whole_room, left: 181 }) == :partial
  expect sight(Rect { ..whole_room, right: 269 }) == :partial
  expect sight(Rect { ..whole_room, top: 161 }) == :partial
  expect sight(Rect { ..whole_room, bottom: 289 }) == :partial
}

test "an object is cropped away only once none of it is left" {
  expect sight(Rect { ..whole_room, left: 269 }) == :partial
  expect sight(Rect { ..whole_room, left: 270 }) == :hidden
  expect sight(Rect { ..whole_room, right: 181 }) == :partial
  expect sight(Rect { ..whole_room, right: 180 }) == :hidden
}

test "a guest hides an object only by standing squarely in front of it" {
  expect sight(whole_room, [guest_at(each(220, 225, 230))]) == :hidden
  expect sight(whole_room, [guest_at(each(103, 219, 231, 347))]) == :partial
  expect sight(whole_room, [guest_at(225, shoulder_y: 145)]) == :partial
  expect sight(whole_room, [guest_at(102), guest_at(348)]) == :shown
}
