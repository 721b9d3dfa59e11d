// What the sheet, the key and the marking list share: a page with a heading.
import markup
import ./coloring { Style }
import ./puzzle { Level }

pub type Paper = a4 | letter

// On A4, a unit is a quarter of a millimeter.
pub const width = 840
pub const height = 1188
pub const center = width / 2
pub const margin = 32

// What's drawn lies between 30 and 1170 units down, so this many put it in the middle of a Letter
// page, and leave 7 mm above and below it.
const letter_height = 1200

pub fn svg_file(svg: Html) -> Text { svg.xml() + "\n" }

// Holds many pages, which a browser shows one below another, and prints on a side each.
pub fn html_file(title: Str, paper: Paper, style: Style, pages: [Html]) -> Text {
  html: Html = """
    <!doctype html>
    <html lang='en'>
    <meta charset='utf-8'>
    <title>{title}</title>
    {print_style(paper)}
    {layout_style(style)}
    <body>
    {pages}
    </body>
    </html>
    """
  html.into_text() + "\n"
}

// On screen, gray sets the pages apart, or in outline a black edge does.
fn layout_style(style: Style) -> Html {
  match style {
    :color => """
      <style>
      body \{ margin: 0 }
      body > svg \{ display: block }
      body > svg + svg \{ break-before: page }
      @media screen \{ body \{ background: #ddd } body > svg \{ margin: 4mm auto } }
      </style>
      """
    :outline => """
      <style>
      body \{ margin: 0 }
      body > svg \{ display: block }
      body > svg + svg \{ break-before: page }
      @media screen \{ body > svg \{ margin: 4mm auto; outline: 1px solid #000 } }
      </style>
      """
  }
}

// Without this, a browser adds margins of its own, and a page spills onto a second side.
fn print_style(paper: Paper) -> Html {
  match paper {
    :a4 => "<style>@page \{ size: A4; margin: 0 }</style>"
    :letter => "<style>@page \{ size: letter; margin: 0 }</style>"
  }
}

// A sheet or a key, which has its level and seed at the foot.
pub fn of_puzzle(
  title: Str,
  level: Level,
  seed: u64,
  paper: Paper,
  style: Style,
  body: Html,
) -> Html {
  headed(title, paper, style, """
    {body}
    <text x='{center}' y='{height - 24}' font-size='12' font-style='italic'>Level: {level.name}. Seed: {seed}.</text>
    """)
}

// Says which of a set's puzzles a page is of, in its top right corner. It ends in line with
// the narrowest key's photos, so that the drawing stays centered.
pub fn puzzle_number(number: Int) -> Html {
  "<text class='number' x='{width - 48}' y='50' font-size='18' font-weight='bold' text-anchor='end'>Puzzle {number}</text>"
}

pub fn headed(title: Str, paper: Paper, style: Style, body: Html) -> Html {
  (across, down, units_down) = match paper {
    :a4 => ("210mm", "297mm", height)
    :letter => ("8.5in", "11in", letter_height)
  }

  // Letter is wider than the view box, which SVG centers without stretching it.
  blank: Html = match paper {
    :a4 => "<rect width='{width}' height='{height}' fill='#fff'/>"
    :letter => """
      {print_style(paper)}
      <rect x='-44' width='{width + 88}' height='{letter_height}' fill='#fff'/>
      """
  }

  """
    <svg xmlns='http://www.w3.org/2000/svg' width='{across}' height='{down}' viewBox='0 0 {width} {units_down}'
     font-family='Georgia, Liberation Serif, serif' font-size='15' text-anchor='middle' fill='{style.ink}'>
    <title>{title}</title>
    {blank}
    <text x='{center}' y='60' font-size='32' font-weight='bold'>{title}</text>
    {body}
    </svg>
    """
}
