import ./camera { Rect }

// A photo of the first `shown` stations.
fn photo(stages: List<Stage>, shown: Int = 2) -> Photo {
  frame = Rect { left: 0, top: 0, right: 30 + 130 * shown, bottom: 380 }
  Photo { view: View { frame, guests: [] }, stages }
}

test "only a change that's in view twice proves anything" {
  expect proves_before(1, photo([0, 1]), photo([0, 2]))
  expect not proves_before(1, photo([0, 2]), photo([0, 1]))
  expect not proves_before(0, photo([0, 1]), photo([0, 2]))
  expect not proves_before(1, photo([0, 1], shown: 1), photo([0, 2]))
  expect not proves_before(1, photo([0, 1]), photo([0, 2], shown: 1))
}

test "an object that stands still or leaves the picture doesn't tell the whole story" {
  photos = [photo([0, 0]), photo([1, 3]), photo([4, 3])]
  expect tells_whole_story(0, photos) and not tells_whole_story(1, photos)
  expect not tells_whole_story(1, [photo([0, 0]), photo([0, 1], shown: 1), photo([0, 2])])
}

test "a change can't run backward, even out of view" {
  expect runs_forward([photo([0, 2]), photo([1, 2])], 2)
  expect not runs_forward([photo([0, 2]), photo([1, 1], shown: 1)], 2)
  expect not runs_forward([photo([0, 2]), photo([1])], 2)
}
