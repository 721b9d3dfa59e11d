import ./camera { Rect, View }
import ./evidence { Stage }

// A photo of the stations from `first` to `last`.
fn photo(first: Station, last: Station, stages: List<Stage>) -> Photo {
  left = camera.clue_area(first).left
  width = (camera.clue_area(last).right - left).round_up(3)
  frame = Rect { left, top: 300 - width / 3 * 2, right: left + width, bottom: 300 }
  Photo { view: View { frame, guests: [] }, stages }
}

// The cake links every photo to the next.
fn easy_draft() -> Draft {
  Draft {
    level: :easy,
    props: [:candles, :cake, :scarf, :balloons],
    photos: [
      photo(0, 2, [0, 0, 0, 0]),
      photo(0, 2, [1, 1, 0, 0]),
      photo(0, 2, [1, 2, 1, 0]),
      photo(1, 3, [1, 3, 1, 0]),
      photo(1, 3, [1, 4, 1, 1]),
    ],
    clues: [0, 1, 1, 1],
    places: [2, 0, 1, 4, 3],
  }
}

// The candles, the cake and the scarf are all needed, and together they're enough.
fn medium_draft() -> Draft {
  Draft {
    level: :medium,
    props: [:candles, :cake, :scarf, :balloons, :lemonade],
    photos: [
      photo(0, 3, [0, 0, 0, 0, 0]),
      photo(0, 3, [1, 0, 0, 0, 0]),
      photo(0, 3, [1, 1, 0, 0, 0]),
      photo(0, 3, [1, 2, 0, 1, 0]),
      photo(1, 4, [1, 2, 1, 1, 0]),
      photo(1, 4, [1, 2, 2, 1, 1]),
    ],
    clues: [0, 1, 1, 2, 2],
    places: [2, 0, 1, 5, 3, 4],
  }
}

// The candles, the cake, the scarf and the balloons are all needed.
fn hard_draft() -> Draft {
  Draft {
    level: :hard,
    props: [:candles, :cake, :scarf, :balloons, :lemonade, :painting],
    photos: [
      photo(0, 4, [0, 0, 0, 0, 0, 0]),
      photo(0, 4, [1, 0, 0, 0, 0, 0]),
      photo(0, 4, [1, 1, 0, 0, 0, 0]),
      photo(0, 4, [1, 2, 0, 0, 1, 0]),
      photo(0, 4, [1, 2, 1, 0, 1, 0]),
      photo(0, 4, [1, 2, 2, 0, 1, 0]),
      photo(1, 5, [1, 2, 2, 1, 1, 0]),
      photo(1, 5, [1, 2, 2, 2, 1, 1]),
    ],
    clues: [0, 1, 1, 2, 2, 3, 3],
    places: [2, 0, 1, 7, 5, 3, 4, 6],
  }
}

fn Draft.with_stages(take self, station: Station, stages: [Stage]) -> Draft {
  for i, stage in stages { @photos[i].stages[station] = stage }
  self
}

test "a fair draft is accepted as it is" {
  draft = each(easy_draft(), medium_draft(), hard_draft())
  puzzle = draft.checked()
  expect puzzle.props == draft.props and puzzle.photos == draft.photos
  expect puzzle.clues == draft.clues and puzzle.places == draft.places
}

test "the room has only six stations" {
  expect Draft { ..medium_draft(), props: copy Prop.all }.checked() fails Flaw.too_many_props
}

test "a draft has as many photos and objects as its level says" {
  expect Draft { ..medium_draft(), level: each(:easy, :hard) }.checked() fails Flaw.wrong_size

  var short = medium_draft(), bare = medium_draft()
  short.photos.truncate(5)
  bare.props.truncate(4)
  expect short.checked() fails Flaw.wrong_size
  expect bare.checked() fails Flaw.wrong_size
}

test "no kind of object stands at two stations" {
  var draft = medium_draft()
  draft.props[4] = draft.props[each(0..4)]
  expect draft.checked() fails Flaw.repeated_prop
}

test "every party has candles, a cake and a scarf" {
  var draft = medium_draft()
  draft.props[each(0..3)] = :presents
  expect draft.checked() fails Flaw.missing_staple
}

test "a candle can't grow while it's out of the picture" {
  var draft = medium_draft()
  draft.photos[5].stages[0] = 0
  expect draft.checked() fails Flaw.runs_backward
}

test "a clue can't be missing, unchanged, cropped or absent from the room" {
  clues: List<Station> =
    each([0, 1, 1, 2], [0, 1, 1, 2, 2, 2], [1, 1, 1, 2, 2], [0, 1, 1, 2, 0], [0, 1, 1, 2, 5])
  draft = medium_draft().with_stages(0, [0, 1, 1, 1, 1, 2])  // The candles change out of view.
  expect Draft { ..draft, clues }.checked() fails Flaw.missing_link
}

test "a clue can't be covered" {
  var draft = medium_draft()
  draft.photos[0].view.guests = [
    camera.Guest { person: :uncle, pose: :waving, x: camera.center_of(0), shoulder_y: 140 },
  ]
  expect draft.checked() fails Flaw.missing_link
}

test "only an easy puzzle may be solved by one object, even one that the key doesn't use alone" {
  expect medium_draft().with_stages(1, [0, 1, 2, 3, 4, 5]).checked() fails Flaw.one_object_is_enough
  expect easy_draft().checked().level == :easy
}

test "an easy puzzle has to be solved by one object" {
  draft = easy_draft().with_stages(1, [0, 0, 2, 3, 4])
  expect draft.checked() fails Flaw.no_object_is_enough
}

test "two objects can't solve a medium puzzle, nor three a hard one, though the key uses more" {
  medium = medium_draft().with_stages(1, [0, 1, 2, 3, 3, 3])
  expect medium.checked() fails Flaw.too_few_objects_needed

  hard = hard_draft().with_stages(1, [0, 1, 2, 3, 3, 3, 3, 3])
  expect hard.checked() fails Flaw.too_few_objects_needed
}

test "an object has to change between two photos that show it" {
  stages: List<Stage> = each([0, 0, 0, 0, 0, 0], [0, 1, 2, 3, 4, 4])
  expect medium_draft().with_stages(4, stages).checked() fails Flaw.never_seen_changing
}

test "a photo can't show everything" {
  var draft = medium_draft()
  draft.photos[0] = photo(0, 4, [0, 0, 0, 0, 0])
  expect draft.checked() fails Flaw.nothing_hidden
}

test "a photo can't show part of an object" {
  var draft = medium_draft()
  draft.photos[2].view.frame.right -= 1
  expect draft.checked() fails Flaw.half_hidden
}

test "a frame has the shape of its picture" {
  var draft = medium_draft()
  draft.photos[2].view.frame.bottom += each(-1, 1)
  expect draft.checked() fails Flaw.misshapen_frame
}

test "the sheet has each photo once, and isn't in order or in reverse" {
  places: List<Int> = each(
    [0, 1, 2, 3, 4, 5],
    [5, 4, 3, 2, 1, 0],
    [1, 0, 2, 3, 4, 1],
    [1, 0, 2, 3, 4, 6],
    [1, 0, 2, 3, 4, -1],
    [1, 0, 2, 3, 4],
  )
  expect Draft { ..medium_draft(), places }.checked() fails Flaw.not_shuffled
}

test "a draft with no photos is refused" {
  expect Draft {
    ..medium_draft(),
    photos: [],
    clues: [],
    places: [],
  }.checked() fails Flaw.wrong_size
}
