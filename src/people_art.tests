test "a guest is painted solid over the very rectangle that's taken to hide things" {
  who = Guest { person: each(Person.all), pose: each(Pose.all), x: 225, shoulder_y: 140 }
  expect who.torso() == camera.Rect { left: 175, top: 156, right: 275, bottom: 294 }
  expect guest(who).text().contains("<rect x='175' y='156' width='100' height='138' fill='#")
}

test "no two guests dress alike" {
  expect Set.of(Person.all.map(person => look_of(person).top)).size == Person.all.size
}

test "no guest's top has a see-through color" {
  top = look_of(each(Person.all)).top
  expect top.size == 7 and top.starts_with("#") and top[1..].parse_digits(16) is not none
}
