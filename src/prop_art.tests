fn drawn_count(prop: Prop, stage: Stage) -> Int { draw(prop, stage).text().count("class='count'") }

test "each stage has one thing more or less to count, and always the same way" {
  prop = each(Prop.all)
  counts = List.filled_by(6, stage => drawn_count(prop, Stage(stage)))
  grows = prop is :scarf | :painting
  expect counts == if grows { [1, 2, 3, 4, 5, 6] } else { [6, 5, 4, 3, 2, 1] }
}
