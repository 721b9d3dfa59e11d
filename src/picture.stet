// Draws one photo: the room, then the objects, and then the guests in front of them.
import markup
import ./camera { Rect, Station }
import ./coloring { Style }
import ./evidence { Photo }
import ./people_art
import ./prop_art
import ./puzzle { Prop }
import ./room_art

pub const width = 360
pub const height = 240

// A picture has the shape of every frame, so it shows no more of the room than the frame does.
pub proof fn a_frame_fills_its_picture(frame: Rect) {
  require camera.has_picture_shape(frame)

  claim (frame.right - frame.left) * height == (frame.bottom - frame.top) * width
}

// Draws the photo that has this place on the sheet, with its top left corner at the origin.
//
// Each object is clipped to its clue area and each guest to their outline, so that no slip in a
// drawing can cover or reveal anything that `camera` says it doesn't.
pub fn draw(props: [Prop], photo: Photo, place: Int, style: Style) -> Html {
  frame = photo.view.frame
  var objects = List<Html>()
  for i, prop in props {
    station = Station(i)
    art = prop_art.draw(prop, photo.stages[station], style)
    objects.push(clipped(camera.clue_area(station), """
      <g class='prop {prop.name}' transform='translate({camera.center_of(station)} 0)'>{art}</g>
      """))
  }

  guests = photo.view.guests.map(guest => clipped(guest.outline(), people_art.guest(guest, style)))
  """
    <svg class='picture' width='{width}' height='{height}' viewBox='{view_box(frame)}'>
    {inked("{room_art.draw(props, style)}{cat(frame, place, style)}{objects}{guests}", style)}
    </svg>
    """
}

// Lays marks that are in the room's coordinates over a picture with this frame, without cropping
// them.
pub fn over_room(frame: Rect, marks: Html) -> Html {
  scale = F64(width) / F64(frame.width())
  "<g transform='scale({scale.to_fixed(4)}) translate({-frame.left} {-frame.top})'>{marks}</g>"
}

// The cat goes by the photo's place on the sheet, so that it says nothing about the time.
fn cat(frame: Rect, place: Int, style: Style) -> Html {
  if frame.bottom < 352 { return "" }
  x = frame.left + 50 + place * 173 % (frame.width() - 100)
  "<g transform='translate({x} 351) scale({if place % 2 == 0 { 1 } else { -1 }} 1)'>{people_art.cat(style)}</g>"
}

// Gives a drawing the outlines that all of the art expects.
pub fn inked(art: Html, style: Style) -> Html {
  "<g stroke='{style.ink}' stroke-width='1.5' stroke-linejoin='round' stroke-linecap='round'>{art}</g>"
}

fn clipped(area: Rect, art: Html) -> Html {
  """
    <svg x='{area.left}' y='{area.top}' width='{area.width()}' height='{area.height()}' viewBox='{view_box(area)}'>{art}</svg>
    """
}

fn view_box(area: Rect) -> Text { "{area.left} {area.top} {area.width()} {area.height()}" }
