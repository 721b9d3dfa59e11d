// What the sheet, the key and the marking list share: a page with a heading.
import markup
import ./coloring { Style }
import ./papers { Paper }
import ./puzzle { Level }

// How a run's pages look. It has no part in what's on them.
pub data Format { paper: Paper, style: Style }

// Every page is drawn to fill A4, and is scaled to fit the other paper.
pub const width = Paper.a4.units_across
const height = Paper.a4.units_down
pub const center = width / 2
pub const margin = 32

pub fn svg_file(svg: Html) -> Text { svg.xml() + "\n" }

// A sheet or a key, which has its level and seed at the foot.
pub fn of_puzzle(title: Str, level: Level, seed: u64, format: Format, body: Html) -> Html {
  headed(title, format, """
    {body}
    <text x='{center}' y='{height - 24}' font-size='12' font-style='italic'>Level: {level.name}. Seed: {seed}.</text>
    """)
}

// Says which of a set's puzzles a page is of, in its top right corner. It ends in line with
// the narrowest key's photos, so that the drawing stays centered.
pub fn puzzle_number(number: Int) -> Html {
  "<text class='number' x='{width - 48}' y='50' font-size='18' font-weight='bold' text-anchor='end'>Puzzle {number}</text>"
}

pub fn headed(title: Str, format: Format, body: Html) -> Html {
  Format { paper, style } = format
  """
    <svg xmlns='http://www.w3.org/2000/svg' width='{paper.width}' height='{paper.height}' viewBox='0 0 {width} {paper.units_down}'
     font-family='Georgia, Liberation Serif, serif' font-size='15' text-anchor='middle' fill='{style.ink}'>
    <title>{title}</title>
    {blank(paper)}
    <text x='{center}' y='60' font-size='32' font-weight='bold'>{title}</text>
    {body}
    </svg>
    """
}

// White all over the paper.
fn blank(paper: Paper) -> Html {
  match paper {
    // A single A4 page has no `page_rule`, so it prints on the paper that the printer is set to.
    :a4 => "<rect width='{width}' height='{height}' fill='#fff'/>"

    // This is wider than the drawing, which SVG centers, so it reaches as far past either side.
    :letter => """
      {paper.page_rule}
      <rect x='{(width - paper.units_across) / 2}' width='{paper.units_across}' height='{paper.units_down}' fill='#fff'/>
      """
  }
}
