// The answer page: the photos in order, with the evidence for each link circled in both of them.
// Link n, counted from 1, joins the photos at indexes n - 1 and n.
import markup
import ./camera
import ./card
import ./class_set { Entry }
import ./coloring { Style }
import ./html_file
import ./marking_list
import ./page { Format }
import ./picture
import ./prop_art
import ./puzzle { Prop, Puzzle }

const link_colors: List<Text> = [
  "#d0142c", "#1160c4", "#0d7d3b", "#8a2bb8", "#c25400", "#00747f", "#c2187a",
]

pub fn draw(made: Puzzle, seed: u64, format: Format) -> Text uses nothing {
  page.svg_file(draw_page(made, seed, format, ""))
}

// The marking list, and then each puzzle's key.
pub fn draw_set(entries: [Entry], format: Format) -> Text uses nothing {
  keys = entries.map(
    entry => draw_page(entry.puzzle, entry.seed, format, page.puzzle_number(entry.number))
  )
  html_file.of("Answers", format, marking_list.draw(entries, format) + keys)
}

fn draw_page(made: Puzzle, seed: u64, format: Format, additions: Html) -> Html {
  style = format.style
  count = made.photos.size
  var parts = List<Html>()
  for index, slot in card.slots(count, 114, 1140, 34) {
    photo = made.photos[index]
    marks = circles(made, index, style)
    parts.push(card.draw(made.props, photo, made.places[index], slot, 0.0, style, marks))
    if index + 1 < count { parts.push(caption(made, index + 1, slot, style)) }
  }

  order = made.places.map(place => "{card.label(place)}").join(" → ")
  page.of_puzzle("The Snapshots in Order", made.level, seed, format, """
    <text class='order' x='{page.center}' y='92' font-size='24' font-weight='bold'>{order}</text>
    <text x='{page.center}' y='114'>Each pair of circles with the same number shows why one photo comes before the next.</text>
    {parts}{additions}
    """)
}

// Circles the evidence that links a photo to the one before it, and to the one after it.
fn circles(made: Puzzle, index: Size, style: Style) -> Html {
  var rings = List<Html>(), numbers = List<Html>()
  for link in max(index, 1)..=min(index + 1, made.clues.size) {
    station = made.clues[link - 1]
    leads_on = link > index
    is_second_ring = leads_on and index > 0 and made.clues[index - 1] == station
    padding = if is_second_ring { 8 } else { 0 }
    Oval { y, across, down } = oval_around(made.props[station])
    x = camera.center_of(station)
    rings.push("""
      <g class='link link-{link}' fill='none'>
      <ellipse cx='{x}' cy='{y}' rx='{across + padding}' ry='{down + padding}' stroke='#fff' stroke-width='8'/>
      <ellipse cx='{x}' cy='{y}' rx='{across + padding}' ry='{down + padding}' stroke='{style.stroke(link_colors[link - 1])}' stroke-width='4.5'/></g>
      """)
    number_x = if leads_on { x + across - 14 } else { x - across + 14 }
    numbers.push(
      "<g transform='translate({number_x} {y - down + 4}) scale(1.5)'>{badge(link, style)}</g>"
    )
  }

  picture.over_room(made.photos[index].view.frame, "{rings}{numbers}")
}

// The height of an oval's middle in the room, and its two radii.
data Oval { y: Int, across: Int, down: Int }

table oval_around(prop: Prop) -> Oval {
  :candles  => Oval { y: 228, across: 55, down: 70 }
  :cake     => Oval { y: 239, across: 56, down: 53 }
  :scarf    => Oval { y: 228, across: 50, down: 63 }
  :balloons => Oval { y: 224, across: 58, down: 70 }
  :lemonade => Oval { y: 226, across: 58, down: 68 }
  :painting => Oval { y: 214, across: 59, down: 66 }
  :presents => Oval { y: 240, across: 60, down: 66 }
}

fn badge(link: Int, style: Style) -> Html {
  (disc, rim, number) = match style {
    :color => (link_colors[link - 1][..], "#fff", "#fff")
    :outline => ("#fff", "#000", "#000")
  }

  """
    <circle class='badge' r='10' fill='{disc}' stroke='{rim}' stroke-width='1.5'/>
    <text y='5' font-family='Helvetica, Liberation Sans, sans-serif' font-size='14' font-weight='bold' fill='{number}'>{link}</text>
    """
}

fn caption(made: Puzzle, link: Int, under: card.Slot, style: Style) -> Html {
  """
    <g transform='translate({under.x - 160} {(under.bottom() + 17.0).to_fixed(1)})'>{badge(link, style)}
    <text class='reason' x='16' y='5' font-size='14' text-anchor='start'>{reason(made, link)}</text></g>
    """
}

fn reason(made: Puzzle, link: Int) -> Text {
  station = made.clues[link - 1]
  prop = made.props[station]
  was = prop_art.count_at(prop, made.photos[link - 1].stages[station])
  now = prop_art.count_at(prop, made.photos[link].stages[station])
  first = card.label(made.places[link - 1])
  second = card.label(made.places[link])
  "{what_to_count(prop)}: {was} in {first}, then {now} in {second}."
}

table what_to_count(prop: Prop) -> Str {
  :candles  => "Stripes on each candle"
  :cake     => "Slices of cake"
  :scarf    => "Stripes on the scarf"
  :balloons => "Whole balloons"
  :lemonade => "Measures of lemonade"
  :painting => "Flowers in the painting"
  :presents => "Wrapped presents"
}
