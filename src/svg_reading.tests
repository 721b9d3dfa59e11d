// Helps the other tests to read the pages. It only knows SVG as this program writes it.

// The words of each <text>, in the order of the file.
pub fn texts(svg: Str) -> List<Text> {
  svg.split_text("<text ").list()[1..].map(rest => "{between(rest, ">", "<")}")
}

// Passes on each tag in turn, with those that are open after it, from the outermost. Returns those
// that are open at the end.
fn walk_tags(svg: Str, visit: fn(Str, [Text])) -> List<Text> {
  var open = List<Text>()
  for rest in svg.split('<').list()[1..] {
    tag = rest.cut('>').0
    if tag.starts_with("/") { _ = open.pop() } else if not tag.ends_with("/") { open.push(tag) }
    visit(tag, open)
  }

  open
}

// The tags that are still open at the end of `start`, from the outermost.
pub fn open_tags(start: Str) -> List<Text> {
  walk_tags(start, (_, _) => {})
}

pub fn attribute_names(tag: Str) -> List<Text> {
  tag.words().filter(word => word.contains("='")).map(word => "{word.cut('=').0}")
}

// None of these gives anything a color, or makes it paler as opacity, a style or a filter can.
const colorless_attributes: List<Text> = [
  "xmlns", "class", "x", "y", "cx", "cy", "r", "rx", "ry", "d", "width", "height", "viewBox",
  "transform", "stroke-width", "stroke-linejoin", "stroke-linecap", "font-family", "font-size",
  "font-style", "font-weight", "text-anchor",
]

// Each attribute that could put a color or a gray on the page.
pub fn not_black_or_white(svg: Str) -> List<Text> {
  var found = List<Text>()
  for pair in svg.split('\'').list().chunks(2) {
    [before, value] = pair else continue
    name = (before.words().last() else panic("a value has no name")).trim_suffix("=")
    is_plain_paint = name is "fill" | "stroke" and value is "#000" | "#fff" | "none"
    if not is_plain_paint and not colorless_attributes.has(name) { found.push("{name}={value}") }
  }

  found
}

expect not_black_or_white("<g fill='#fff'><path d='M0 0' stroke='red' opacity='0.4'/></g>")
  == ["stroke=red", "opacity=0.4"]

// The colors that the lettering is in, each of them once.
pub fn text_colors(svg: Str) -> List<Text> {
  var colors = List<Text>()
  _ = walk_tags(svg, (tag, open) => {
    if tag.starts_with("text ") {
      painter = open.last_where(outer => outer.contains(" fill='")) else panic("it has no color")
      colors.push_unique(between(painter, " fill='", "'"))
    }
  })

  colors
}

// The words, and each tag that places a word, a picture or a group of shapes, without its paint.
pub fn placing(svg: Str) -> List<Text> {
  svg.split('<')
    .filter(
      rest => rest.starts_with("text ") or rest.starts_with("svg ") or rest.contains(" transform=")
    )
    .map(rest => without_fill(rest.trim()))
}

fn without_fill(tag: Str) -> Text {
  (before, some(rest)) = tag.cut_text(" fill='") else return tag
  before + (rest.cut('\'').1 else panic("the quote isn't closed"))
}

// The `x` of the element in which `marker` first appears.
pub fn x_at(svg: Str, marker: Str) -> Int {
  (before, some(_)) = svg.cut_text(marker) else panic("the marker is missing")
  between(before.cut_last('<').1 else panic("no tag is open"), " x='", "'").to_int()
    else panic("x isn't a whole number")
}

// Each card in the order of the file, with all that follows it up to the next one.
pub fn cards(svg: Str) -> List<Text> {
  svg.split_text("class='print'").list()[1..].map(card => "{card}")
}

// The labels of the cards, by where their middles lie: from left to right, and then down.
pub fn letters_on_paper(svg: Str) -> Text {
  cards(svg).sorted_by(card => down_and_across(card)).map(card => texts(card)[0]).join("")
}

fn down_and_across(card: Str) -> (Int, Int) {
  [x, y] = between(card, "translate(", ")").words().filter_map(word => word.to_int())
    else panic("a card isn't moved by two whole numbers")
  (y, x)
}

pub fn between(text: Str, start: Str, end: Str) -> Text {
  (_, some(rest)) = text.cut_text(start) else panic("the start is missing")
  rest.cut_text(end).0
}

// The pages of an HTML file, each as it would be in a file of its own.
pub fn pages(html: Str) -> List<Text> {
  between(html, "<body>\n", "\n</body>")
    .split_text("<svg xmlns=")
    .list()[1..]
    .map(rest => { "<svg xmlns={rest}\n" })
}
