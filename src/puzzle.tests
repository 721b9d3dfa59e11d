import ./camera { Rect, View }
import ./evidence { Stage }

// A photo of the stations from `first` to `last`.
fn photo(first: Station, last: Station, stages: List<Stage>) -> Photo {
  left = camera.clue_area(first).left
  right = camera.clue_area(last).right
  Photo { view: View { frame: Rect { left, top: 0, right, bottom: 380 }, guests: [] }, stages }
}

// The candles link the first two photos, and the cake links the last two.
fn fair_draft() -> Draft {
  Draft {
    level: :medium,
    props: [:candles, :cake, :scarf],
    photos: [photo(0, 1, [0, 0, 0]), photo(0, 1, [1, 0, 2]), photo(1, 2, [1, 3, 2])],
    clues: [0, 1],
    places: [2, 0, 1],
  }
}

test "a fair draft is accepted as it is" {
  draft = fair_draft()
  puzzle = draft.checked()
  expect puzzle.props == draft.props and puzzle.photos == draft.photos
  expect puzzle.clues == draft.clues and puzzle.places == draft.places
}

test "the room has only six stations" {
  expect Draft { ..fair_draft(), props: copy Prop.all }.checked() fails Flaw.too_many_props
}

test "a candle can't grow while it's out of the picture" {
  var draft = fair_draft()
  draft.photos[2].stages[0] = 0
  expect draft.checked() fails Flaw.runs_backward
}

test "a clue can't be missing, unchanged, cropped or absent from the room" {
  clues: List<Station> = each([0], [0, 1, 1], [1, 1], [2, 1], [0, 5])
  expect Draft { ..fair_draft(), clues }.checked() fails Flaw.missing_link
}

test "a clue can't be covered" {
  var draft = fair_draft()
  draft.photos[0].view.guests = [
    camera.Guest { person: :uncle, pose: :waving, x: camera.center_of(0), shoulder_y: 140 },
  ]
  expect draft.checked() fails Flaw.missing_link
}

test "only an easy puzzle may be solved by one object, even one that the key doesn't use alone" {
  var draft = fair_draft()
  draft.photos[1].stages[1] = 1
  expect Draft { ..draft, level: each(:medium, :hard) }.checked() fails Flaw.one_object_is_enough
  expect Draft { ..draft, level: :easy }.checked().level == :easy
}

test "a photo can't show everything" {
  var draft = fair_draft()
  draft.photos[0] = photo(0, 2, [0, 0, 0])
  expect draft.checked() fails Flaw.nothing_hidden
}

test "a photo can't show part of an object" {
  var draft = fair_draft()
  draft.photos[2].view.frame.right -= 1
  expect draft.checked() fails Flaw.half_hidden
}

test "the sheet has each photo once, and isn't in order or in reverse" {
  places: List<Int> = each([0, 1, 2], [2, 1, 0], [1, 0, 1], [1, 0, 3], [1, 0, -1], [1, 0])
  expect Draft { ..fair_draft(), places }.checked() fails Flaw.not_shuffled
}

test "a draft with no photos is refused" {
  expect Draft {
    ..fair_draft(),
    photos: [],
    clues: [],
    places: [],
  }.checked() fails Flaw.missing_link
}
