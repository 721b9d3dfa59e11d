// A card is a photo as it lies on a sheet or a key: its picture, in a white border with a label.
// A page has its cards in two columns.
import markup
import ./coloring { Style }
import ./evidence { Photo }
import ./page { center, margin }
import ./picture
import ./puzzle { Prop }

// What the reader calls the photo that has this place on the sheet: A, B, C and so on.
pub fn label(place: Int) -> Char { Char(u8(Int('A') + place)) }

// The border is wider on the left, to hold the label.
const width = picture.width + 44
const height = picture.height + 16

// Where a card goes: its middle, and how much it's scaled.
pub data Slot { x: Int, y: Int, scale: F64 }

pub fn Slot.bottom(self) -> F64 { F64(@y) + @scale * F64(height) / 2.0 }

// A page is read from left to right, and then down.
spec fn is_read_before(first: Slot, second: Slot) -> Bool {
  first.y < second.y or (first.y == second.y and first.x < second.x)
}

// Lays out cards between `top` and `bottom`, with at least `gap` between rows. An odd one out is
// centered.
pub fn slots(count: Size, top: Int, bottom: Int, gap: Int) -> List<Slot> {
  require bottom - top >= count  // Each row has some height.
  claim result.size == count
  claim every later in 0..count, earlier in 0..later {
    is_read_before(result[earlier], result[later])
  }

  column_width = center - margin
  row_height = (bottom - top) / count.ceil_div(2)
  scale = min(F64(column_width - 14) / F64(width), F64(row_height - gap) / F64(height))
  List.filled_by(count, i => {
    is_alone = i == count - 1 and i % 2 == 0
    x = if is_alone { center } else { margin + column_width * (i % 2) + column_width / 2 }
    Slot { x, y: top + row_height * (i / 2) + row_height / 2, scale }
  })
}

// Draws the card of the photo that has this place on the sheet. `marks` go on top of its picture,
// in the picture's coordinates. Tests find a card by the class "print", and its label by "letter".
pub fn draw(
  props: [Prop],
  photo: Photo,
  place: Int,
  slot: Slot,
  degrees: F64,
  style: Style,
  marks: Html,
) -> Html {
  shadow: Html = match style {
    :color => "<rect x='3' y='3' width='{width}' height='{height}' rx='3' fill='#ddd5cb'/>"
    :outline => ""
  }

  """
    <g class='print' transform='translate({slot.x} {slot.y}) rotate({degrees}) scale({slot.scale.to_fixed(3)}) translate({-width / 2} {-height / 2})'>
    {shadow}
    <rect width='{width}' height='{height}' rx='3' fill='{style.fill("#fffdf8")}' stroke='{style.stroke("#a89c8f")}'/>
    <text class='letter' x='18' y='36' font-size='28' font-weight='bold'>{label(place)}</text>
    <g transform='translate(36 8)'>{picture.draw(props, photo, place, style)}
    <rect width='{picture.width}' height='{picture.height}' fill='none' stroke='{style.stroke("#a89c8f")}'/>{marks}</g></g>
    """
}
