// What the sheet and the key share: a page, with photos laid out on it in two columns.
import markup
import ./coloring { Style }
import ./evidence { Photo }
import ./picture
import ./puzzle { Level, Prop }

pub type Paper = a4 | letter

// On A4, a unit is a quarter of a millimeter.
pub const width = 840
pub const height = 1188
pub const center = width / 2
pub const margin = 32

// What's drawn lies between 30 and 1170 units down, so this many put it in the middle of a Letter
// page, and leave 7 mm above and below it.
const letter_height = 1200

pub fn svg_file(svg: Html) -> Text { svg.xml() + "\n" }

// Holds many pages, which a browser shows one below another, and prints on a side each.
pub fn html_file(title: Str, paper: Paper, style: Style, pages: [Html]) -> Text {
  html: Html = """
    <!doctype html>
    <html lang='en'>
    <meta charset='utf-8'>
    <title>{title}</title>
    {print_style(paper)}
    {layout_style(style)}
    <body>
    {pages}
    </body>
    </html>
    """
  html.into_text() + "\n"
}

// On screen, gray sets the pages apart, or in outline a black edge does.
fn layout_style(style: Style) -> Html {
  match style {
    :color => """
      <style>
      body \{ margin: 0 }
      body > svg \{ display: block }
      body > svg + svg \{ break-before: page }
      @media screen \{ body \{ background: #ddd } body > svg \{ margin: 4mm auto } }
      </style>
      """
    :outline => """
      <style>
      body \{ margin: 0 }
      body > svg \{ display: block }
      body > svg + svg \{ break-before: page }
      @media screen \{ body > svg \{ margin: 4mm auto; outline: 1px solid #000 } }
      </style>
      """
  }
}

// Without this, a browser adds margins of its own, and a page spills onto a second side.
fn print_style(paper: Paper) -> Html {
  match paper {
    :a4 => "<style>@page \{ size: A4; margin: 0 }</style>"
    :letter => "<style>@page \{ size: letter; margin: 0 }</style>"
  }
}

// A sheet or a key, which has its level and seed at the foot.
pub fn of_puzzle(
  title: Str,
  level: Level,
  seed: u64,
  paper: Paper,
  style: Style,
  body: Html,
) -> Html {
  headed(title, paper, style, """
    {body}
    <text x='{center}' y='{height - 24}' font-size='12' font-style='italic'>Level: {level.name}. Seed: {seed}.</text>
    """)
}

// Says which of a set's puzzles a page is of, in its top right corner. It ends in line with
// the narrowest key's photos, so that the drawing stays centered.
pub fn puzzle_number(number: Int) -> Html {
  "<text class='number' x='{width - 48}' y='50' font-size='18' font-weight='bold' text-anchor='end'>Puzzle {number}</text>"
}

pub fn headed(title: Str, paper: Paper, style: Style, body: Html) -> Html {
  (across, down, units_down) = match paper {
    :a4 => ("210mm", "297mm", height)
    :letter => ("8.5in", "11in", letter_height)
  }

  // Letter is wider than the view box, which SVG centers without stretching it.
  blank: Html = match paper {
    :a4 => "<rect width='{width}' height='{height}' fill='#fff'/>"
    :letter => """
      {print_style(paper)}
      <rect x='-44' width='{width + 88}' height='{letter_height}' fill='#fff'/>
      """
  }

  """
    <svg xmlns='http://www.w3.org/2000/svg' width='{across}' height='{down}' viewBox='0 0 {width} {units_down}'
     font-family='Georgia, Liberation Serif, serif' font-size='15' text-anchor='middle' fill='{style.ink}'>
    <title>{title}</title>
    {blank}
    <text x='{center}' y='60' font-size='32' font-weight='bold'>{title}</text>
    {body}
    </svg>
    """
}

// The letter of the photo that has this place on the sheet.
pub fn letter(place: Int) -> Char { Char(u8(Int('A') + place)) }

// A print has a white border, which is wider on the left to hold its letter.
const card_width = picture.width + 44
const card_height = picture.height + 16

// Where a print goes: its middle, and how much it's scaled.
pub data Slot { x: Int, y: Int, scale: F64 }

pub fn Slot.bottom(self) -> F64 { F64(@y) + @scale * F64(card_height) / 2.0 }

// A page is read from left to right, and then down.
spec fn is_read_before(first: Slot, second: Slot) -> Bool {
  first.y < second.y or (first.y == second.y and first.x < second.x)
}

// Lays out prints between `top` and `bottom`, with at least `gap` between rows. An odd one out is
// centered.
pub fn slots(count: Size, top: Int, bottom: Int, gap: Int) -> List<Slot> {
  require bottom - top >= count  // Each row has some height.
  claim result.size == count
  claim every later in 0..count, earlier in 0..later {
    is_read_before(result[earlier], result[later])
  }

  column_width = center - margin
  row_height = (bottom - top) / count.ceil_div(2)
  scale = min(F64(column_width - 14) / F64(card_width), F64(row_height - gap) / F64(card_height))
  List.filled_by(count, i => {
    is_alone = i == count - 1 and i % 2 == 0
    x = if is_alone { center } else { margin + column_width * (i % 2) + column_width / 2 }
    Slot { x, y: top + row_height * (i / 2) + row_height / 2, scale }
  })
}

// Draws the print of the photo that has this place on the sheet. `marks` go on top of its picture,
// in the picture's coordinates.
pub fn print(
  props: [Prop],
  photo: Photo,
  place: Int,
  slot: Slot,
  degrees: F64,
  style: Style,
  marks: Html,
) -> Html {
  """
    <g class='print' transform='translate({slot.x} {slot.y}) rotate({degrees}) scale({slot.scale.to_fixed(3)}) translate({-card_width / 2} {-card_height / 2})'>
    {style.choose("<rect x='3' y='3' width='{card_width}' height='{card_height}' rx='3' fill='#ddd5cb'/>")}
    <rect width='{card_width}' height='{card_height}' rx='3' fill='{style.fill("#fffdf8")}' stroke='{style.stroke("#a89c8f")}'/>
    <text class='letter' x='18' y='36' font-size='28' font-weight='bold'>{letter(place)}</text>
    <g transform='translate(36 8)'>{picture.draw(props, photo, place, style)}
    <rect width='{picture.width}' height='{picture.height}' fill='none' stroke='{style.stroke("#a89c8f")}'/>{marks}</g></g>
    """
}
