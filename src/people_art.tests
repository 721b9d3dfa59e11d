import ./svg_reading { not_black_or_white }

test "a guest is painted solid over the very rectangle that's taken to hide things" {
  who = Guest { person: each(Person.all), pose: each(Pose.all), x: 225, shoulder_y: 140 }
  expect who.torso() == camera.Rect { left: 175, top: 156, right: 275, bottom: 294 }
  expect guest(who, :color)
    .text()
    .contains("<rect x='175' y='156' width='100' height='138' fill='#")
  expect guest(who, :outline)
    .text()
    .contains("<rect x='175' y='156' width='100' height='138' fill='#fff' ")
}

test "no two guests dress alike" {
  expect Set.of(Person.all.map(person => look_of(person).top)).size == Person.all.size
}

test "no guest's top has a see-through color" {
  top = look_of(each(Person.all)).top
  expect top.size == 7 and top.starts_with("#") and top[1..].parse_digits(16) is not none
}

test "in outline, everyone is black and white" {
  who = Guest { person: each(Person.all), pose: each(Pose.all), x: 225, shoulder_y: 140 }
  for art in [guest(who, :outline), grandma(:outline), birthday_girl(:outline), cat(:outline)] {
    expect not_black_or_white(art.text()) == []
  }
}
