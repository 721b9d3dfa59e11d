// Stages parties at random until one makes a fair puzzle of the right difficulty.
import random { Rng }
import ./camera { Coordinate, Guest, Person, Pose, Rect, Station, View }
import ./evidence { Photo, Stage, last_stage }
import ./puzzle { Draft, Level, Prop, Puzzle, staple_props }

// About one hard draft in 100 is good. Even at one in 200, fewer than one seed in 10^21 would use
// these up.
const max_attempts = 10_000

// With no ports, this can't read the clock or any random numbers but the seed's.
pub fn make(level: Level, seed: u64) -> Puzzle uses nothing {
  claim result.level == level

  var rng = random.stream(seed, Int(level))
  for _ in 0..max_attempts {
    if attempt(level, edit rng) is some(made) { return made }
  }

  panic("no draft made a fair puzzle")
}

fn attempt(level: Level, edit rng: Rng) -> Puzzle? {
  claim if result is some(made) { made.level == level }

  draft = try propose(level, edit rng)
  draft.checked() catch _ { return none }  // Most flaws are just bad luck.
}

// Returns none if the pictures that it drew have too little in common.
fn propose(level: Level, edit rng: Rng) -> Draft? {
  claim if result is some(draft) { draft.level == level }

  props = choose_props(level.prop_count, edit rng)

  // On the easy level, one object is in every picture and is the clue for every link.
  star: Station? = if level == :easy { rng.below(props.size) } else { none }
  var views: List<View> = [choose_view(props.size, star, edit rng)], clues = List<Station>()
  while views.size < level.photo_count {
    view = choose_view(props.size, star, edit rng)
    in_both = stations(props.size).filter(s => view.shows(s) and views[views.size - 1].shows(s))
    clues.push(try (star else rng.choice(in_both)))
    views.push(view)
  }

  var photos = views.map(view => Photo { view, stages: [] })
  for station in stations(props.size) {
    for i, stage in try choose_stages(station, clues, edit rng) { photos[i].stages.push(stage) }
  }

  var places = List.filled_by(photos.size, i => Int(i))
  rng.shuffle(edit places)
  Draft { level, props, photos, clues, places }
}

fn stations(count: Size) -> List<Station> { List.filled_by(count, i => Station(i)) }

fn choose_props(count: Size, edit rng: Rng) -> List<Prop> {
  var props = staple_props
  others = Prop.all.filter(prop => not props.has(prop))
  props.append(rng.sample(others, count - props.size))
  rng.shuffle(edit props)
  props
}

// Frames three or four neighboring stations, and has guests block some of them. Two or three are
// left in view, and `star` is one of those.
fn choose_view(station_count: Size, star: Station?, edit rng: Rng) -> View {
  span = rng.between(3, 4)
  first = if star is some(station) {
    rng.between(max(station - span + 1, 0), min(station, station_count - span))
  } else {
    rng.between(0, station_count - span)
  }

  frame = choose_frame(first, first + span - 1, edit rng)
  in_frame = stations(station_count)[first..first + span].filter(station => station != star)
  shown_count = if rng.chance(0.6) { 3 } else { 2 }
  blocked = rng.sample(in_frame, span - shown_count)
  people = rng.sample(Person.all, blocked.size)

  var guests = List<Guest>()
  for i, station in blocked {
    guests.push(Guest {
      person: people[i],
      pose: Pose.all[rng.below(Pose.all.size)],
      x: camera.center_of(station) + rng.between(-5, 5),
      shoulder_y: rng.between(130, 144),
    })
  }

  View { frame, guests }
}

// The frame's sides fall in the gaps between stations, and its shape is 3 by 2.
fn choose_frame(first: Station, last: Station, edit rng: Rng) -> Rect {
  left = camera.clue_area(first).left - rng.between(24, 40)
  width = (camera.clue_area(last).right + rng.between(26, 40) - left) / 3 * 3
  height = width / 3 * 2
  top = rng.between(max(306 - height, 0), min(camera.room_height - height, 44))
  Rect { left, top, right: left + width, bottom: top + height }
}

// Returns an object's stage in each photo, or none if it's the clue for more links than it has
// steps. It moves on at each of its links, and takes its other steps at any time, which may be
// before the first photo or after the last.
fn choose_stages(station: Station, clues: [Station], edit rng: Rng) -> List<Stage>? {
  var steps_before: List<Int> = [0]
  for clue in clues {
    steps_before.push(if clue == station { 1 } else { 0 })
  }

  spare_steps = try Size.of(last_stage - steps_before.sum())
  for _ in 0..spare_steps {
    if edit steps_before.get(rng.below(steps_before.size + 1)) is some(steps) { steps += 1 }
  }

  List.filled_by(steps_before.size, i => Stage(steps_before[..i + 1].sum()))
}
