// Draws all of the room that stays the same for the whole party.
import markup
import ./camera { Station }
import ./coloring { Style }
import ./people_art
import ./puzzle { Prop }

data Decor { wall: Str, wall_stripe: Str, cloth: Str }

const decors = [
  Decor { wall: "#fdf0d9", wall_stripe: "#f9e6c6", cloth: "#9fd0c7" },
  Decor { wall: "#e3f1e4", wall_stripe: "#d5e9d8", cloth: "#f5b8a4" },
  Decor { wall: "#e3eef8", wall_stripe: "#d4e4f3", cloth: "#f7d88a" },
  Decor { wall: "#fbe7e4", wall_stripe: "#f7dad6", cloth: "#a9c8ec" },
]

const flag_colors: List<Text> = ["#f08a80", "#ffdd6e", "#7fb5e6", "#8dcf9b", "#cba6e6"]

pub fn draw(props: [Prop], style: Style) -> Html {
  decor = decors[Int(props[0]) % decors.size]  // This just makes parties differ.
  width = camera.room_width(props.size)
  var furnishings = List<Html>()
  for i, prop in props {
    furnishings.push("""
      <g transform='translate({camera.center_of(Station(i))} 0)'>{wall_hanging(prop, style)}{furniture(prop, style)}</g>
      """)
  }

  wallpaper: Html = match style {
    :color => "<path d='M0 150h{width}' stroke='{decor.wall_stripe}' stroke-width='300' stroke-dasharray='18' stroke-linecap='butt'/>"
    :outline => ""
  }

  """
    <rect width='{width}' height='{camera.room_height}' fill='{style.fill(decor.wall)}' stroke='none'/>
    {wallpaper}
    <g stroke='{style.stroke("#b08d62")}'><rect x='-2' y='300' width='{width + 4}' height='90' fill='{style.fill("#e2bf8f")}'/>
    <path d='M0 322h{width}M0 348h{width}'/><rect x='-2' y='290' width='{width + 4}' height='10' fill='{style.fill("#fffaf0")}'/></g>
    {bunting(props.size, style)}{furnishings}{tables(props, decor.cloth, style)}
    """
}

fn bunting(station_count: Int, style: Style) -> Html {
  var parts = List<Html>()
  for swag in -1..=station_count {
    x = 30 + camera.station_spacing * swag
    parts.push("<path d='M{x} 44q65 30 130 0' fill='none'/>")
    for i, y in [47, 55, 59, 58, 53] {
      parts.push(
        "<path d='M{x + 6 + 25 * i} {y}l18 {6 - 3 * i}l-9 19z' fill='{style.fill(flag_colors[i])}'/>"
      )
    }
  }

  "<g stroke-width='1'>{parts}</g>"
}

// What's on the wall above an object. None of it may hint at the time, so there's no clock.
fn wall_hanging(prop: Prop, style: Style) -> Html {
  match prop {
    :candles => """
      <rect x='-34' y='92' width='68' height='50' fill='{style.fill("#b9854e")}'/><rect x='-28' y='98' width='56' height='38' fill='{style.fill("#d6edf7")}'/>
      <g stroke-width='1'><path d='M-28 126h56v10h-56z' fill='{style.fill("#7fb5e6")}'/>
      <path d='M-13 123h26l-6 7h-15z' fill='{style.fill("#d9694f")}'/><path d='M1 102v18h-13zm3 4l9 14h-9z' fill='#fff'/></g>
      """
    :lemonade => """
      <rect x='-40' y='88' width='80' height='68' fill='{style.fill("#cfeaf8")}'/>
      <path d='M-40 156v-14q20-14 40-2t40-6v22z' fill='{style.fill("#a8d69a")}' stroke='{style.patch_edge}'/>
      <path d='M0 88v68M-40 122h80' stroke='{style.stroke("#fff")}' stroke-width='{style.width(4.0)}'/>
      <path d='M-44 86h22q0 40-22 72zM44 86h-22q0 40 22 72z' fill='{style.fill("#f0a79b")}'/><path d='M-49 86h98' stroke-width='{style.width(4.0)}'/>
      """
    :presents => """
      <ellipse cy='122' rx='24' ry='30' fill='{style.fill("#d9a93f")}'/><ellipse cy='122' rx='18' ry='24' fill='{style.fill("#fff6e2")}'/>
      <path d='M-12 140q2-10 8-12a9 10 0 1 1 8 0q6 2 8 12q-12 10-24 0z' fill='{style.fill("#7a6a66")}' stroke='{style.patch_edge}'/>
      """
    :balloons => """
      <path d='M-20 110q0-18 20-18t20 18z' fill='{style.fill("#f7d88a")}'/><path d='M0 110v18' stroke-width='{style.width(3.0)}'/>
      <circle cy='132' r='6' fill='{style.fill("#d9a93f")}'/>
      """
    :cake | :scarf | :painting => ""
  }
}

// What's under or behind an object, apart from the table.
fn furniture(prop: Prop, style: Style) -> Html {
  match prop {
    :cake => people_art.birthday_girl(style)
    :scarf => people_art.grandma(style)
    :painting => """
      <g fill='{style.fill("#c9975b")}'><path d='M-4 142h8v180h-8z'/><path d='M-12 148h8l-28 188h-8zM12 148h-8l28 188h8z'/>
      <rect x='-50' y='264' width='100' height='9' rx='2'/></g>
      <path d='M6 330l-5-18m11 18l6-20' stroke-width='{style.width(2.5)}'/><path d='M-1 326h20l-2 18h-16z' fill='{style.fill("#7fb5e6")}'/>
      """
    :balloons => """
      <g fill='{style.fill("#c9975b")}'><path d='M-30 296h8l-6 40h-8zM30 296h-8l6 40h8z'/>
      <rect x='-44' y='288' width='88' height='10' rx='4'/></g>
      """
    :presents => """
      <rect x='-50' y='288' width='100' height='46' rx='3' fill='{style.fill("#b9854e")}'/>
      <rect x='-42' y='298' width='84' height='28' fill='{style.fill("#c9975b")}'/><circle cy='312' r='3.5' fill='{style.fill("#f7d88a")}'/>
      """
    :candles | :lemonade => ""
  }
}

fn stands_on_table(prop: Prop) -> Bool { prop is :candles | :cake | :lemonade }

// Neighbors share one long table.
fn tables(props: [Prop], cloth: Str, style: Style) -> Html {
  var drawn = List<Html>(), first = 0
  for i, prop in props {
    if not stands_on_table(prop) {
      first = i + 1
    } else if i + 1 == props.size or not stands_on_table(props[i + 1]) {
      drawn.push(table_under(Station(first), Station(i), cloth, style))
    }
  }

  "{drawn}"
}

fn table_under(first: Station, last: Station, cloth: Str, style: Style) -> Html {
  left = camera.center_of(first) - 60
  width = camera.center_of(last) + 60 - left
  scallops = "q-5 8-10 0".repeat(width / 10)
  top = "M{left} 294l8-30h{width - 16}l8 30z"
  sheen: Html = match style {
    :color => "<path d='{top}' fill='#fff' fill-opacity='0.45'/>"
    :outline => ""
  }

  """
    <g class='table'><path d='M{left + 10} 300h9v44h-9zm{width - 29} 0h9v44h-9z' fill='{style.fill("#b9854e")}'/>
    <path d='M{left} 294h{width}v22{scallops}z' fill='{style.fill(cloth)}'/>
    <path d='{top}' fill='{style.fill(cloth)}'/>
    {sheen}</g>
    """
}
