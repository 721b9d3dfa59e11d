// Draws the family. Here x is measured from the middle of each person.
import markup
import ./camera { Guest, Person, Pose, Rect }
import ./coloring { Style }

type Hair = bun | short | bald | curls | long

data Look { skin: Str, hair: Hair, hair_color: Str, top: Str, legs: Str, has_glasses: Bool = false }

fn look_of(person: Person) -> Look {
  match person {
    :aunt => Look {
      skin: "#f1c6a3",
      hair: :curls,
      hair_color: "#c2572b",
      top: "#2f9c95",
      legs: "#28546b",
    }
    :uncle => Look {
      skin: "#c98d62",
      hair: :short,
      hair_color: "#2e2524",
      top: "#d9694f",
      legs: "#4a5568",
    }
    :grandpa => Look {
      skin: "#f1c6a3",
      hair: :bald,
      hair_color: "#e8e6e3",
      top: "#7d9455",
      legs: "#77614b",
      has_glasses: true,
    }
    :cousin => Look {
      skin: "#e2ac80",
      hair: :short,
      hair_color: "#e0b04a",
      top: "#4d78bd",
      legs: "#33415c",
    }
    :mother => Look {
      skin: "#e2ac80",
      hair: :long,
      hair_color: "#5a3825",
      top: "#c9588a",
      legs: "#54406b",
    }
    :neighbor => Look {
      skin: "#96603e",
      hair: :curls,
      hair_color: "#2e2524",
      top: "#e8ae3c",
      legs: "#6b4438",
      has_glasses: true,
    }
  }
}

// Unlike the rest, this is drawn in the room's own coordinates.
pub fn guest(who: Guest, style: Style) -> Html {
  look = look_of(who.person)
  torso = who.torso()
  y = who.shoulder_y
  is_facing_us = who.pose != :back_turned
  front = if is_facing_us { collar_and_buttons(y, style) } else { back_stripes(y, style) }
  """
    <g class='guest'>
    <rect x='{torso.left}' y='{torso.top}' width='{torso.width()}' height='{torso.height()}' fill='{style.fill(look.top)}' stroke='none'/>
    <g transform='translate({who.x} 0)' stroke-width='2'>
    <path d='M-49 296l3 110h42l4-62 4 62h42l3-110z' fill='{style.fill(look.legs)}'/>
    {arms(who.pose, y, look, style)}
    <path d='M-52 298V{y + 22}q0-22 26-22h52q26 0 26 22V298q-52 10-104 0z' fill='{style.fill(look.top)}'/>
    {front}
    <g transform='translate(0 {y - 29})'>{head(look, is_facing_us, style)}{party_hat(look.legs, style)}</g>
    </g></g>
    """
}

fn collar_and_buttons(y: Int, style: Style) -> Html {
  """
    <path d='M-17 {y}l-6 17 15 3 8-9 8 9 15-3-6-17-17 11z' fill='{style.fill("#fffaf0")}'/>
    <path d='M0 {y + 42}v1m0 28v1m0 28v1m0 28v1' stroke='{style.stroke("#fffaf0")}' stroke-width='6'/>
    """
}

fn back_stripes(y: Int, style: Style) -> Html {
  match style {
    :color => "<path d='M-50 {y + 62}h100m-100 18h100' stroke='#fffaf0' stroke-width='8' stroke-linecap='butt' opacity='0.6'/>"
    :outline =>
      "<path d='M-52 {y + 58}h104v8h-104zm0 18h104v8h-104z' fill='none' stroke-width='1'/>"
  }
}

fn arms(pose: Pose, y: Int, look: Look, style: Style) -> Html {
  raised = arm("M40 {y + 24}Q68 {y + 14} 64 {y - 34}", (64, y - 46), look, style)
  lowered = arm("M42 {y + 18}Q64 {y + 36} 63 {y + 116}", (63, y + 128), look, style)
  bent = arm("M42 {y + 18}Q84 {y + 72} 53 {y + 108}", (54, y + 116), look, style)
  (left, right) = match pose {
    :waving => (lowered, raised)
    :cheering => (raised, raised)
    :hands_on_hips => (bent, bent)
    :back_turned => (lowered, lowered)
  }

  "<g transform='scale(-1 1)'>{left}</g>{right}"
}

// A sleeve is a line of ink, with a slightly narrower one on top to fill it.
fn arm(path: Str, hand: (Int, Int), look: Look, style: Style) -> Html {
  """
    <path d='{path}' fill='none' stroke-width='23'/>
    <path d='{path}' fill='none' stroke-width='19' stroke='{style.fill(look.top)}'/>
    <circle cx='{hand.0}' cy='{hand.1}' r='11.5' fill='{style.fill(look.skin)}'/>
    """
}

// A head of radius 32, around the origin.
fn head(look: Look, is_facing_us: Bool, style: Style) -> Html {
  behind: Html = match look.hair {
    :bun => "<circle cy='-39' r='15'/>"
    :curls => "<path d='M-30 20a14 14 0 0 1-8-24a15 15 0 0 1 12-25a17 17 0 0 1 26-9a17 17 0 0 1 26 9a15 15 0 0 1 12 25a14 14 0 0 1-8 24z'/>"
    :long => "<path d='M-40 38Q-46-38 0-38T40 38z'/>"
    :short | :bald => ""
  }

  on_top: Html = match (look.hair, is_facing_us) {
    (:bald, true) => "<path d='M-32 2q-6-16 7-23q3 12-7 23zM32 2q6-16-7-23q-3 12 7 23z'/>"
    (:bald, false) => "<path d='M-32-8q32 20 64 0q3 32-32 32t-32-32z'/>"
    (:long, false) => "<path d='M-40 48Q-46-38 0-38T40 48q-40 10-80 0z'/>"
    (_, false) => "<path d='M-28 19A34 34 0 1 1 28 19Q0 31-28 19z'/>"
    (_, true) => "<path d='M-32-1C-40-46 40-46 32-1Q24-8 18-20Q-4-8-24-14z'/>"
  }

  features: Html = if is_facing_us { face(look.has_glasses, style) } else { "" }
  """
    <g fill='{style.fill(look.hair_color)}'>{behind}</g>
    <g fill='{style.fill(look.skin)}'><circle cx='-32' cy='4' r='6'/><circle cx='32' cy='4' r='6'/><circle r='32'/></g>
    {features}<g fill='{style.fill(look.hair_color)}'>{on_top}</g>
    """
}

fn face(has_glasses: Bool, style: Style) -> Html {
  lens_opacity: Str? = match style {
    :color => "0.4"
    :outline => none
  }

  glasses: Html = if has_glasses {
    "<g fill='#fff' fill-opacity='{lens_opacity}'><circle cx='-12' r='9'/><circle cx='12' r='9'/><path d='M-3-1h6'/></g>"
  } else {
    ""
  }

  cheeks: Html = match style {
    :color => "<path d='M-21 12h1m40 0h1' stroke='#e8705f' stroke-width='10' opacity='0.35'/>"
    :outline => ""
  }

  """
    {cheeks}
    {glasses}<path d='M-12-1v2m24-2v2' stroke-width='5'/>
    <path d='M-3 8q3 3 6 0' fill='none'/><path d='M-11 15q11 3 22 0q-3 10-11 10t-11-10z' fill='#fff'/>
    """
}

fn party_hat(color: Str, style: Style) -> Html {
  """
    <g transform='rotate(10)'><path d='M-15-29L0-64L15-29q-15 6-30 0z' fill='{style.fill("#fff1b8")}'/>
    <path d='M-9-38l14-8' stroke='{style.stroke(color)}' stroke-width='{style.width(4.0)}'/><circle cy='-65' r='4.5' fill='{style.fill("#e8524a")}'/></g>
    """
}

// She sits in her armchair. Her hands are drawn with the scarf.
pub fn grandma(style: Style) -> Html {
  look = Look {
    skin: "#f1c6a3",
    hair: :bun,
    hair_color: "#e8e6e3",
    top: "#d9d2ea",
    legs: "#bdb3d8",
    has_glasses: true,
  }

  chair_legs: Html = match style {
    :color => "<path d='M-46 318v14m92-14v14' stroke-width='7'/>"
    :outline => "<path d='M-49 318v17h7v-17zM42 318v17h7v-17z' fill='#fff'/>"
  }

  """
    {chair_legs}
    <g fill='{style.fill("#a5574f")}'><rect x='-50' y='122' width='100' height='170' rx='34'/>
    <rect x='-52' y='268' width='104' height='52' rx='8'/>
    <rect x='-59' y='222' width='22' height='98' rx='11'/><rect x='37' y='222' width='22' height='98' rx='11'/></g>
    <g fill='{style.fill("#6b5a8e")}'><ellipse cx='-15' cy='331' rx='13' ry='7'/><ellipse cx='15' cy='331' rx='13' ry='7'/></g>
    <path d='M-32 240q-10 30-4 84q36 8 72 0q6-54-4-84z' fill='{style.fill(look.legs)}'/>
    <path d='M-32 244v-34q-14-2-12-20q3-38 28-38h32q25 0 28 38q2 18-12 20v34q-32 8-64 0z' fill='{style.fill(look.top)}'/>
    <g transform='translate(0 133) scale(0.72)' stroke-width='2.1'>{head(look, true, style)}</g>
    <path d='M28 192q24 60 14 140' fill='none' stroke='{style.stroke("#e8524a")}' stroke-width='1.2'/>
    <circle cx='44' cy='338' r='10' fill='{style.fill("#e8524a")}'/><path d='M37 333q9 0 14 9m-16-3q7 0 11 7' fill='none' stroke-width='0.9'/>
    """
}

// She stands behind the cake.
pub fn birthday_girl(style: Style) -> Html {
  look = Look {
    skin: "#d99f73",
    hair: :long,
    hair_color: "#3a2a24",
    top: "#8ecae6",
    legs: "#3f8fd8",
  }

  """
    <path d='M-30 270v-74q0-22 20-22h20q20 0 20 22v74z' fill='{style.fill(look.top)}'/>
    <g transform='translate(0 155) scale(0.68)' stroke-width='2.2'>{head(look, true, style)}{party_hat(look.legs, style)}</g>
    """
}

// It sits on the floor, with its paws at the origin.
pub fn cat(style: Style) -> Html {
  """
    <path d='M14-4q22 2 18-22' fill='none' stroke-width='8'/><path d='M14-4q22 2 18-22' fill='none' stroke='{style.fill("#ee9b45")}' stroke-width='5'/>
    <g fill='{style.fill("#ee9b45")}'><path d='M-15 0q-6-22 6-32h16q14 10 10 32z'/>
    <path d='M-15-40v-17l10 8h8l10-8v17q0 14-14 14t-14-14z'/></g>
    <path d='M-7-41v1m12-1v1' stroke-width='3'/>
    <path d='M-4-34q3 3 3-1q0 4 3 1M-11-35h-9m29 0h9M-5 0v-12m9 12v-12' fill='none' stroke-width='1'/>
    """
}
