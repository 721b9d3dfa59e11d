// The page that the reader gets.
import markup
import ./card
import ./class_set { Entry }
import ./coloring { Style }
import ./evidence { Photo }
import ./html_file
import ./page { Format }
import ./picture
import ./prop_art
import ./puzzle { Level, Prop, Puzzle }

const title = "Put the Snapshots in Order"

// How far each card is turned, by its place on the sheet.
const tilts = [-1.4, 1.0, 0.9, -1.2, -0.7, 1.4, 1.2, -0.8]

pub fn draw(made: Puzzle, seed: u64, format: Format) -> Text uses nothing {
  page.svg_file(draw_page(made, seed, format, ""))
}

pub fn draw_set(entries: [Entry], format: Format) -> Text uses nothing {
  html_file.of(title, format, entries.map(entry => draw_numbered(entry, format)))
}

fn draw_numbered(entry: Entry, format: Format) -> Html {
  additions: Html = "{page.puzzle_number(entry.number)}{name_line(format.style)}"
  draw_page(entry.puzzle, entry.seed, format, additions)
}

fn draw_page(made: Puzzle, seed: u64, format: Format, additions: Html) -> Html {
  body = draw_shuffled(made.level, made.props, made.shuffled(), format.style)
  page.of_puzzle(title, made.level, seed, format, "{body}{additions}")
}

// The line is just over 50 mm long on Letter. It can't be much longer, or start further in, without
// meeting a 20-digit seed at the foot. The title leaves no room for it at the top.
fn name_line(style: Style) -> Html {
  """
    <text class='name' x='24' y='1164' font-size='13' text-anchor='start'>Name:</text>
    {picture.inked("<path class='name' d='M62 1167h216'/>", style)}
    """
}

// This isn't told the answer, so it can't give that away by a tilt, the cat or the file's order.
fn draw_shuffled(level: Level, props: [Prop], photos: [Photo], style: Style) -> Html {
  var cards = List<Html>()
  for place, slot in card.slots(photos.size, 214, 1088, 14) {
    cards.push(card.draw(props, photos[place], place, slot, tilts[place], style, ""))
  }

  """
    <text x='{page.center}' y='86'>Oops! Somebody dropped the party photos. In what order were they taken? {advice(level)}</text>
    <text x='{page.center}' y='106'>Count the things below. They may pause, but they never go back. The guests and the cat prove nothing.</text>
    {legend(props, style)}{cards}{answer_boxes(photos.size, style)}
    """
}

table advice(level: Level) -> Str {
  :easy            => "One thing is enough to tell you."
  :medium or :hard => "No one thing will tell you."
}

table how_it_changes(prop: Prop) -> Str {
  :candles  => "Candles burn down"
  :cake     => "Cake gets eaten"
  :scarf    => "The scarf grows"
  :balloons => "Balloons pop"
  :lemonade => "Lemonade is drunk"
  :painting => "Flowers get painted"
  :presents => "Presents get opened"
}

// The stages on either side of each arrow in the legend. They're the same in every puzzle.
pub const stage_before_arrow = 1
pub const stage_after_arrow = 4

// Shows each object early and late.
fn legend(props: [Prop], style: Style) -> Html {
  var entries = List<Html>()
  for i, prop in props {
    x = page.margin + (page.width - 2 * page.margin) * (2 * i + 1) / (2 * props.size)
    pair = picture.inked(
      """
        <g transform='translate(-68 0)'>{prop_art.draw(prop, stage_before_arrow, style)}</g>
        <path d='M-12 225h24m-9-9l9 9-9 9' class='arrow' fill='none' stroke-width='4'/>
        <g transform='translate(68 0)'>{prop_art.draw(prop, stage_after_arrow, style)}</g>
        """,
      style,
    )
    entries.push("""
      <g class='legend {prop.name}' transform='translate({x} 127) scale(0.44) translate(0 -160)'>{pair}</g>
      <text class='label' x='{x}' y='200' font-size='12'>{how_it_changes(prop)}</text>
      """)
  }

  (tint, frame): (Str, Str?) = match style {
    :color => ("#f7f1e6", none)
    :outline => ("none", "#000")
  }

  """
    <rect x='{page.margin}' y='119' width='{page.width - 2 * page.margin}' height='90' rx='10' fill='{tint}' stroke='{frame}'/>
    {entries}
    """
}

fn answer_boxes(count: Size, style: Style) -> Html {
  left = page.center - (66 * count - 22) / 2
  var boxes = List<Html>()
  for i in 0..count {
    x = left + 66 * i
    boxes.push("<rect class='box' x='{x}' y='1096' width='44' height='44' rx='6'/>")
    if i > 0 {
      boxes.push("<path class='arrow' d='M{x - 17} 1118h12m-5-5l5 5-5 5'/>")
    }
  }

  """
    <text x='{left - 14}' y='1124' font-size='18' text-anchor='end'>First</text>
    {picture.inked("<g fill='none'>{boxes}</g>", style)}
    <text x='{page.width - left + 14}' y='1124' font-size='18' text-anchor='start'>Last</text>
    """
}
