import ./svg_reading { not_black_or_white }

fn drawn_count(prop: Prop, stage: Stage, style: Style) -> Int {
  draw(prop, stage, style).text().count("class='count'")
}

test "each stage has one thing more or less to count, and always the same way" {
  prop = each(Prop.all)
  style = each(Style.all)
  counts = List.filled_by(6, stage => drawn_count(prop, Stage(stage), style))
  grows = prop is :scarf | :painting
  expect counts == if grows { [1, 2, 3, 4, 5, 6] } else { [6, 5, 4, 3, 2, 1] }
}

test "in outline, each object is black and white at every stage" {
  expect not_black_or_white(draw(each(Prop.all), Stage(each(0..6)), :outline).text()) == []
}

test "in outline, each measure of lemonade has bubbles, and the rest of the jug has none" {
  stage = Stage(each(0..6))
  parts = draw(:lemonade, stage, :outline).text().split_text("class='count'").list()
  expect parts.map(part => part.count("<circle")) == [0] + List.filled(6 - stage, 3)
}
