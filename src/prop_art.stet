// Draws the part of each object that changes. Here x is measured from the middle of its station,
// and everything has to stay within the station's `camera.clue_area`.
//
// Pictures are cropped to different scales, so every change is a matter of counting and never of
// measuring. Each thing that the reader counts has the class "count".
import markup
import ./evidence { Stage, last_stage }
import ./puzzle { Prop }

const rainbow: List<Text> = ["#e8524a", "#ffd23f", "#3f8fd8", "#f7933b", "#54b46a", "#8f55c9"]

// How many stripes, slices or other things there are at this stage.
pub fn count_at(prop: Prop, stage: Stage) -> Int {
  claim 1 <= result <= 6

  match prop {
    :scarf | :painting => 1 + stage
    :candles | :cake | :balloons | :lemonade | :presents => 1 + last_stage - stage
  }
}

pub fn draw(prop: Prop, stage: Stage) -> Html {
  count = count_at(prop, stage)
  match prop {
    :candles => candles(count)
    :cake => cake(count)
    :scarf => scarf(count)
    :balloons => balloons(count)
    :lemonade => lemonade(count)
    :painting => painting(count)
    :presents => presents(count)
  }
}

fn candles(stripe_count: Int) -> Html {
  stripes = List<Html>.filled_by(stripe_count, i => """
    <g class='count' fill='{rainbow[i]}'>
    <rect x='-31' y='{256 - 14 * i}' width='20' height='14'/>
    <rect x='11' y='{256 - 14 * i}' width='20' height='14'/></g>
    """)
  top = 270 - 14 * stripe_count
  """
    <path d='M-38 270h76l-6 7h-24l10 10h-36l10-10h-24z' fill='#d9a93f'/>
    {stripes}{flame(-21, top)}{flame(21, top)}
    """
}

fn flame(x: Int, y: Int) -> Html {
  """
    <path d='M{x} {y - 3}c-10-2-6-12 0-21c6 9 10 19 0 21z' fill='#ffc531' stroke='#e2701d'/>
    <path d='M{x} {y}v-7'/>
    """
}

// A slice's two outer corners, from the middle of the cake. The first is the one farther back.
data Slice { back: (Int, Int), front: (Int, Int) }

// From the back of the cake to the front, where the first slice is taken.
const slices = [
  Slice { back: (-20, -20), front: (20, -20) },
  Slice { back: (20, -20), front: (40, 0) },
  Slice { back: (-20, -20), front: (-40, 0) },
  Slice { back: (40, 0), front: (20, 20) },
  Slice { back: (-40, 0), front: (-20, 20) },
  Slice { back: (20, 20), front: (-20, 20) },
]

fn cake(slice_count: Int) -> Html {
  drawn = slices[..slice_count].map(slice => cake_slice(slice))
  """
    <path d='M-7 268h14l13 19h-40z' fill='#dfe9f0'/>
    <ellipse cy='250' rx='44' ry='26' fill='#f4f8fb'/>
    <g transform='translate(0 221)'>{drawn}</g>
    """
}

fn cake_slice(slice: Slice) -> Html {
  (x1, y1) = slice.back
  (x2, y2) = slice.front
  sweep = if x1 * y2 > x2 * y1 { 1 } else { 0 }
  rim = "M{x1} {y1}A40 23 0 0 {sweep} {x2} {y2}"
  icing: Html = if y2 > 0 {
    "<path d='{rim}v28A40 23 0 0 {1 - sweep} {x1} {y1 + 28}z' fill='#f48fb1'/>"
  } else {
    ""
  }

  """
    {cut_face(x1, y1)}{cut_face(x2, y2)}{icing}
    <path d='{rim}L0 0z' fill='#fff3e6'/>
    <circle class='count' cx='{(x1 + x2) * 3 / 8}' cy='{(y1 + y2) / 3 - 1}' r='5.5' fill='#d81e3f'/>
    """
}

fn cut_face(x: Int, y: Int) -> Html {
  """
    <path d='M0 0L{x} {y}v28L0 28z' fill='#a9693b'/>
    <path d='M0 12L{x} {y + 12}v5L0 17z' fill='#fff3e6' stroke='none'/>
    """
}

// The oldest stripe is at the bottom.
fn scarf(stripe_count: Int) -> Html {
  end = 186 + 15 * stripe_count
  stripes = List<Html>.filled_by(stripe_count, i => """
    <g class='count'><rect x='-20' y='{end - 15 * (i + 1)}' width='40' height='15' rx='3' fill='{rainbow[i]}'/>
    <path d='M-15 {end - 15 * i - 10}l3 5 3-5m6 0l3 5 3-5m6 0l3 5 3-5' fill='none' stroke-width='0.8' opacity='0.4'/></g>
    """)
  """
    <path d='M-16 {end}v9m8-9v9m8-9v9m8-9v9m8-9v9' stroke='{rainbow[0]}' stroke-width='3'/>
    {stripes}
    <path d='M-40 191L30 178M40 191L-30 178' stroke-width='3'/>
    <g fill='#f1c6a3'><circle cx='-29' cy='189' r='7.5'/><circle cx='29' cy='189' r='7.5'/></g>
    """
}

const balloon_spots = [(0, 179), (-29, 191), (29, 191), (0, 219), (-29, 231), (29, 231)]

fn balloons(whole_count: Int) -> Html {
  var strings = List<Html>(), skins = List<Html>()
  for i, (x, y) in balloon_spots {
    if i < whole_count {
      strings.push("<path d='M{x} {y + 20}Q{x / 2} 262 0 288'/>")
      skins.push("""
        <g class='count' fill='{rainbow[i]}'><path d='M{x} {y + 16}l-3 5h6z'/>
        <ellipse cx='{x}' cy='{y}' rx='14' ry='17'/>
        <path d='M{x - 8} {y - 4}q0-6 5-8' fill='none' stroke='#fff' stroke-width='2.4'/></g>
        """)
    } else {
      skins.push(
        "<path d='M{15 * i - 52} 288q-1-5 4-4q1-5 5-3q-2 3 4 3l-1 4z' fill='{rainbow[i]}' stroke-width='1'/>"
      )
    }
  }

  "<g fill='none' stroke-width='0.9'>{strings}</g>{skins}"
}

fn lemonade(band_count: Int) -> Html {
  bands = List<Html>.filled_by(band_count, i => """
    <rect class='count' x='-30' y='{259 - 13 * i}' width='54' height='13' fill='{if i % 2 == 0 { "#ffd21f" } else { "#ffe975" }}' stroke='#9a7410' stroke-width='1.2'/>
    """)
  """
    <path d='M24 192c25-4 25 56 0 56v-8c15 0 15-42 0-40z' fill='#e4f4fa'/>
    <path d='M-30 272v-84l-9-14h63v98z' fill='#eef9fd'/>
    <path d='M-30 194h10m-10 13h10m-10 13h10m-10 13h10m-10 13h10' stroke-width='1.2'/>
    {bands}
    <path d='M-30 272v-84l-9-14h63v98z' fill='none'/>
    <rect x='-33' y='272' width='60' height='10' rx='4' fill='#cfe6ef'/>
    """
}

const flower_spots = [(0, 227), (-27, 189), (27, 231), (0, 184), (-27, 231), (27, 189)]

fn painting(flower_count: Int) -> Html {
  flowers = List<Html>.filled_by(flower_count, i => flower(flower_spots[i], rainbow[i]))
  """
    <rect x='-44' y='166' width='88' height='98' fill='#fffdf6'/>
    <path d='M-40 260v-5q10-5 20 0t20 0t20 0t20 0v5z' fill='#9fd48a' stroke='none'/>
    {flowers}
    """
}

fn flower(spot: (Int, Int), color: Str) -> Html {
  """
    <g class='count' transform='translate({spot.0} {spot.1})' stroke-width='1'>
    <path d='M0 6v19m0-3l6-6m-6 4l-6-5' stroke='#3c8d4c' stroke-width='2.4'/>
    <path d='M0-6a5 5 0 1 1 6 4a5 5 0 1 1-2 7a4.6 4.6 0 1 1-8 0a5 5 0 1 1-2-7a5 5 0 1 1 6-4z' transform='rotate(36) scale(0.95)' fill='{color}'/>
    <circle r='3' fill='#fff'/></g>
    """
}

const present_spots = [(-29, 257), (0, 257), (29, 257), (-15, 221), (15, 221), (0, 185)]

fn presents(wrapped_count: Int) -> Html {
  var boxes = List<Html>()
  for i, (x, y) in present_spots[..wrapped_count] {
    boxes.push("""
      <g class='count' transform='translate({x} {y - 5})'>
      <path d='M0 0c-14-14-14 2 0 0c14-14 14 2 0 0' fill='#fff' stroke-width='1.2'/>
      <rect x='-14' width='28' height='36' rx='1.5' fill='{rainbow[i]}'/>
      <path d='M0 1v34M-13 13h26' stroke='#fff' stroke-width='4' stroke-linecap='butt'/></g>
      """)
  }

  "{boxes}"
}
