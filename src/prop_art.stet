// Draws the part of each object that changes. Here x is measured from the middle of its station,
// and everything has to stay within the station's `camera.clue_area`.
//
// Pictures are cropped to different scales, so every change is a matter of counting and never of
// measuring. Each thing that the reader counts has the class "count".
import markup
import ./coloring { Style }
import ./evidence { Stage, last_stage }
import ./puzzle { Prop }

const rainbow: List<Text> = ["#e8524a", "#ffd23f", "#3f8fd8", "#f7933b", "#54b46a", "#8f55c9"]

// How many stripes, slices or other things there are at this stage.
pub fn count_at(prop: Prop, stage: Stage) -> Int {
  claim 1 <= result <= 6

  match prop {
    :scarf | :painting => 1 + stage
    :candles | :cake | :balloons | :lemonade | :presents => 1 + last_stage - stage
  }
}

pub fn draw(prop: Prop, stage: Stage, style: Style) -> Html {
  count = count_at(prop, stage)
  match prop {
    :candles => candles(count, style)
    :cake => cake(count, style)
    :scarf => scarf(count, style)
    :balloons => balloons(count, style)
    :lemonade => lemonade(count, style)
    :painting => painting(count, style)
    :presents => presents(count, style)
  }
}

fn candles(stripe_count: Int, style: Style) -> Html {
  stripes = List<Html>.filled_by(stripe_count, i => """
    <g class='count' fill='{style.fill(rainbow[i])}'>
    <rect x='-31' y='{256 - 14 * i}' width='20' height='14'/>
    <rect x='11' y='{256 - 14 * i}' width='20' height='14'/></g>
    """)
  top = 270 - 14 * stripe_count
  """
    <path d='M-38 270h76l-6 7h-24l10 10h-36l10-10h-24z' fill='{style.fill("#d9a93f")}'/>
    {stripes}{flame(-21, top, style)}{flame(21, top, style)}
    """
}

fn flame(x: Int, y: Int, style: Style) -> Html {
  """
    <path d='M{x} {y - 3}c-10-2-6-12 0-21c6 9 10 19 0 21z' fill='{style.fill("#ffc531")}' stroke='{style.stroke("#e2701d")}'/>
    <path d='M{x} {y}v-7'/>
    """
}

// A slice's two outer corners, from the middle of the cake. The first is the one farther back.
data Slice { back: (Int, Int), front: (Int, Int) }

// From the back of the cake to the front, where the first slice is taken.
const slices = [
  Slice { back: (-20, -20), front: (20, -20) },
  Slice { back: (20, -20), front: (40, 0) },
  Slice { back: (-20, -20), front: (-40, 0) },
  Slice { back: (40, 0), front: (20, 20) },
  Slice { back: (-40, 0), front: (-20, 20) },
  Slice { back: (20, 20), front: (-20, 20) },
]

fn cake(slice_count: Int, style: Style) -> Html {
  drawn = slices[..slice_count].map(slice => cake_slice(slice, style))
  """
    <path d='M-7 268h14l13 19h-40z' fill='{style.fill("#dfe9f0")}'/>
    <ellipse cy='250' rx='44' ry='26' fill='{style.fill("#f4f8fb")}'/>
    <g transform='translate(0 221)'>{drawn}</g>
    """
}

fn cake_slice(slice: Slice, style: Style) -> Html {
  (x1, y1) = slice.back
  (x2, y2) = slice.front
  sweep = if x1 * y2 > x2 * y1 { 1 } else { 0 }
  rim = "M{x1} {y1}A40 23 0 0 {sweep} {x2} {y2}"
  icing: Html = if y2 > 0 {
    "<path d='{rim}v28A40 23 0 0 {1 - sweep} {x1} {y1 + 28}z' fill='{style.fill("#f48fb1")}'/>"
  } else {
    ""
  }

  """
    {cut_face(x1, y1, style)}{cut_face(x2, y2, style)}{icing}
    <path d='{rim}L0 0z' fill='{style.fill("#fff3e6")}'/>
    <circle class='count' cx='{(x1 + x2) * 3 / 8}' cy='{(y1 + y2) / 3 - 1}' r='5.5' fill='{style.fill("#d81e3f")}'/>
    """
}

fn cut_face(x: Int, y: Int, style: Style) -> Html {
  (cream_edge, cream_edge_width): (Str?, Str?) = match style {
    :color => ("none", none)
    :outline => (none, "0.8")
  }

  """
    <path d='M0 0L{x} {y}v28L0 28z' fill='{style.fill("#a9693b")}'/>
    <path d='M0 12L{x} {y + 12}v5L0 17z' fill='{style.fill("#fff3e6")}' stroke='{cream_edge}' stroke-width='{cream_edge_width}'/>
    """
}

// The oldest stripe is at the bottom.
fn scarf(stripe_count: Int, style: Style) -> Html {
  end = 186 + 15 * stripe_count
  stripes = List<Html>.filled_by(stripe_count, i => """
    <g class='count'><rect x='-20' y='{end - 15 * (i + 1)}' width='40' height='15' rx='3' fill='{style.fill(rainbow[i])}'/>
    {stitches(end - 15 * i - 10, style)}</g>
    """)
  """
    <path d='M-16 {end}v9m8-9v9m8-9v9m8-9v9m8-9v9' stroke='{style.stroke(rainbow[0])}' stroke-width='{style.width(3.0)}'/>
    {stripes}
    <path d='M-40 191L30 178M40 191L-30 178' stroke-width='{style.width(3.0)}'/>
    <g fill='{style.fill("#f1c6a3")}'><circle cx='-29' cy='189' r='7.5'/><circle cx='29' cy='189' r='7.5'/></g>
    """
}

fn stitches(y: Int, style: Style) -> Html {
  opacity: Str? = match style {
    :color => "0.4"
    :outline => none
  }

  "<path d='M-15 {y}l3 5 3-5m6 0l3 5 3-5m6 0l3 5 3-5' fill='none' stroke-width='0.8' opacity='{opacity}'/>"
}

const balloon_spots = [(0, 179), (-29, 191), (29, 191), (0, 219), (-29, 231), (29, 231)]

fn balloons(whole_count: Int, style: Style) -> Html {
  var strings = List<Html>(), skins = List<Html>()
  for i, (x, y) in balloon_spots {
    if i < whole_count {
      strings.push("<path d='M{x} {y + 20}Q{x / 2} 262 0 288'/>")
      skins.push("""
        <g class='count' fill='{style.fill(rainbow[i])}'><path d='M{x} {y + 16}l-3 5h6z'/>
        <ellipse cx='{x}' cy='{y}' rx='14' ry='17'/>
        <path d='M{x - 8} {y - 4}q0-6 5-8' fill='none' stroke='{style.stroke("#fff")}' stroke-width='{style.width(2.4)}'/></g>
        """)
    } else {
      skins.push(
        "<path d='M{15 * i - 52} 288q-1-5 4-4q1-5 5-3q-2 3 4 3l-1 4z' fill='{style.fill(rainbow[i])}' stroke-width='1'/>"
      )
    }
  }

  "<g fill='none' stroke-width='0.9'>{strings}</g>{skins}"
}

fn lemonade(band_count: Int, style: Style) -> Html {
  bands = List<Html>.filled_by(band_count, i => lemonade_band(i, style))
  """
    <path d='M24 192c25-4 25 56 0 56v-8c15 0 15-42 0-40z' fill='{style.fill("#e4f4fa")}'/>
    <path d='M-30 272v-84l-9-14h63v98z' fill='{style.fill("#eef9fd")}'/>
    <path d='M-30 194h10m-10 13h10m-10 13h10m-10 13h10m-10 13h10' stroke-width='1.2'/>
    {bands}
    <path d='M-30 272v-84l-9-14h63v98z' fill='none'/>
    <rect x='-33' y='272' width='60' height='10' rx='4' fill='{style.fill("#cfe6ef")}'/>
    """
}

fn lemonade_band(index: Int, style: Style) -> Html {
  y = 259 - 13 * index
  match style {
    :color => "<rect class='count' x='-30' y='{y}' width='54' height='13' fill='{if index % 2 == 0 { "#ffd21f" } else { "#ffe975" }}' stroke='#9a7410' stroke-width='1.2'/>"

    // Without the bubbles, the jug's foot and its empty part would pass for lemonade too.
    :outline => """
      <g class='count' fill='#fff'><rect x='-30' y='{y}' width='54' height='13'/>
      <g stroke-width='1'><circle cx='-17' cy='{y + 7}' r='2.6'/><circle cx='-3' cy='{y + 6}' r='2.6'/><circle cx='11' cy='{y + 7}' r='2.6'/></g></g>
      """
  }
}

const flower_spots = [(0, 227), (-27, 189), (27, 231), (0, 184), (-27, 231), (27, 189)]

fn painting(flower_count: Int, style: Style) -> Html {
  flowers = List<Html>.filled_by(flower_count, i => flower(flower_spots[i], rainbow[i], style))
  """
    <rect x='-44' y='166' width='88' height='98' fill='{style.fill("#fffdf6")}'/>
    <path d='M-40 260v-5q10-5 20 0t20 0t20 0t20 0v5z' fill='{style.fill("#9fd48a")}' stroke='{style.patch_edge}'/>
    {flowers}
    """
}

fn flower(spot: (Int, Int), color: Str, style: Style) -> Html {
  """
    <g class='count' transform='translate({spot.0} {spot.1})' stroke-width='1'>
    <path d='M0 6v19m0-3l6-6m-6 4l-6-5' stroke='{style.stroke("#3c8d4c")}' stroke-width='{style.width(2.4)}'/>
    <path d='M0-6a5 5 0 1 1 6 4a5 5 0 1 1-2 7a4.6 4.6 0 1 1-8 0a5 5 0 1 1-2-7a5 5 0 1 1 6-4z' transform='rotate(36) scale(0.95)' fill='{style.fill(color)}'/>
    <circle r='3' fill='#fff'/></g>
    """
}

const present_spots = [(-29, 257), (0, 257), (29, 257), (-15, 221), (15, 221), (0, 185)]

fn presents(wrapped_count: Int, style: Style) -> Html {
  // In outline, the ribbon is thin and only runs down, so that one present can't pass for four.
  ribbon: Html = match style {
    :color => "<path d='M0 1v34M-13 13h26' stroke='#fff' stroke-width='4' stroke-linecap='butt'/>"
    :outline => "<path d='M-2 0v36M2 0v36' stroke-width='0.8'/>"
  }

  var boxes = List<Html>()
  for i, (x, y) in present_spots[..wrapped_count] {
    boxes.push("""
      <g class='count' transform='translate({x} {y - 5})'>
      <path d='M0 0c-14-14-14 2 0 0c14-14 14 2 0 0' fill='#fff' stroke-width='1.2'/>
      <rect x='-14' width='28' height='36' rx='1.5' fill='{style.fill(rainbow[i])}'/>
      {ribbon}</g>
      """)
  }

  "{boxes}"
}
