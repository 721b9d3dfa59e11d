// A set's answers, with a row for each puzzle.
import markup
import ./card
import ./class_set { Entry }
import ./coloring { Style }
import ./page { Format }

const rows_per_page = 40

// The middle of each column.
const columns = [170, 270, 445, 640]

fn cells(entry: Entry) -> List<Text> {
  answer = entry.puzzle.places.map(place => "{card.label(place)}").join("")
  ["{entry.number}", "{entry.puzzle.level.name}", "{entry.seed}", answer]
}

pub fn as_text(entries: [Entry]) -> Text {
  entries.map(entry => cells(entry).join(" ") + "\n").join("")
}

pub fn draw(entries: [Entry], format: Format) -> List<Html> {
  entries.chunks(rows_per_page).map(on_page => draw_page(on_page, format))
}

fn draw_page(entries: [Entry], format: Format) -> Html {
  var rows = List<Html>()
  for i, entry in entries {
    y = 144 + 26 * i
    if i % 2 == 1 { rows.push(shading(y, format.style)) }
    rows.push(draw_row(cells(entry), y))
  }

  page.headed("Answers", format, """
    <g font-size='18'>
    <g font-weight='bold'>{draw_row(["Puzzle", "Level", "Seed", "Answer"], 110)}</g>
    <rect x='120' y='120' width='600' height='1.5'/>
    {rows}</g>
    """)
}

// This goes behind every other row, to lead the eye across.
fn shading(y: Int, style: Style) -> Html {
  match style {
    :color => "<rect x='120' y='{y - 19}' width='600' height='26' fill='#f7f1e6'/>"
    :outline => ""
  }
}

fn draw_row(words: [Text], y: Int) -> Html {
  var texts = List<Html>()
  for i, word in words { texts.push("<text x='{columns[i]}' y='{y}'>{word}</text>") }
  "{texts}\n"
}
