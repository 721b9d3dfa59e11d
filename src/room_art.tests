fn table_count(props: [Prop]) -> Int { draw(props, :color).text().count("class='table'") }

test "objects that stand side by side share a table" {
  expect table_count([:candles, :cake, :lemonade, :scarf]) == 1
  expect table_count([:scarf, :candles, :cake, :balloons, :lemonade]) == 2
  expect table_count([:candles, :scarf, :cake, :painting, :lemonade, :presents]) == 3
}
