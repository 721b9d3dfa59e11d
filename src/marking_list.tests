import ./svg_reading { texts }

test "a row gives a puzzle's number, level, seed and answer" {
  [svg] = draw(class_set.make(:mixed, 3, 20), each(Paper.all)) else panic("it takes one page")
  expect texts(svg.text()) == [
    "Answers",
    "Puzzle", "Level", "Seed", "Answer",
    "1", "easy", "20", "DCEBA",
    "2", "medium", "21", "DFBACE",
    "3", "hard", "22", "FBGCHADE",
  ]
}

test "the list has forty rows to a page, in order, and no empty page" {
  (count, rows_on_pages) = each<(Int, List<Int>)>(
    (1, [1]),
    (40, [40]),
    (41, [40, 1]),
    (80, [40, 40]),
    (81, [40, 40, 1]),
    (100, [40, 40, 20]),
  )
  entries = class_set.make(:easy, class_set.Count(count), 1)
  pages = draw(entries, :a4).map(svg => texts(svg.text()))
  expect pages.all(words => words[..5] == ["Answers", "Puzzle", "Level", "Seed", "Answer"])
  expect pages.map(words => words[5..].size / 4) == rows_on_pages
  expect pages.flat_map(words => copy words[5..]) == entries.flat_map(entry => cells(entry))
}
