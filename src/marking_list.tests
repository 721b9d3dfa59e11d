import ./papers { Paper }
import ./svg_reading { not_black_or_white, placing, text_colors, texts }

test "a row gives a puzzle's number, level, seed and answer" {
  format = Format { paper: each(Paper.all), style: each(Style.all) }
  [svg] = draw(class_set.make(:mixed, 3, 20), format) else panic("it takes one page")
  expect texts(svg.text()) == [
    "Answers",
    "Puzzle", "Level", "Seed", "Answer",
    "1", "easy", "20", "DCEBA",
    "2", "medium", "21", "DFBACE",
    "3", "hard", "22", "FBGCHADE",
  ]
}

test "the list has forty rows to a page, in order, and no empty page" {
  (count, rows_on_pages) = each<(Int, List<Int>)>(
    (1, [1]),
    (40, [40]),
    (41, [40, 1]),
    (80, [40, 40]),
    (81, [40, 40, 1]),
    (100, [40, 40, 20]),
  )
  entries = class_set.make(:easy, class_set.Count(count), 1)
  format = Format { paper: :a4, style: each(Style.all) }
  pages = draw(entries, format).map(svg => texts(svg.text()))
  expect pages.all(words => words[..5] == ["Answers", "Puzzle", "Level", "Seed", "Answer"])
  expect pages.map(words => words[5..].size / 4) == rows_on_pages
  expect pages.flat_map(words => copy words[5..]) == entries.flat_map(entry => cells(entry))
}

test "in outline, the list is black and white, with its words in the same places" {
  entries = class_set.make(:easy, 41, 1)
  paper = each(Paper.all)
  in_color = draw(entries, Format { paper, style: :color })
  for i, svg in draw(entries, Format { paper, style: :outline }) {
    expect not_black_or_white(svg.text()) == [] and text_colors(svg.text()) == ["#000"]
    expect placing(svg.text()) == placing(in_color[i].text())

    // These are the paper, and the line below the headings.
    expect svg.text().count("<rect") == 2
  }
}
