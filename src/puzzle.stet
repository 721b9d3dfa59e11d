// A puzzle that's fair to the reader. `Draft.checked` is the only way to make one.
import ./camera { Station, max_stations }
import ./evidence { Photo, proves_before }

// An object that changes in only one direction.
pub type Prop = candles | cake | scarf | balloons | lemonade | painting | presents

// Every party has these.
pub const staple_props: List<Prop> = [:candles, :cake, :scarf]

// The reader has to follow at least `props_needed` of the objects.
pub table Level | photo_count: Size | prop_count: Size | props_needed: Size {
  easy          | 5                 | 4                | 1
  medium        | 6                 | 5                | 3
  hard          | 8                 | 6                | 4
}

// A proposed puzzle, which may break any rule.
pub data Draft {
  level: Level,
  props: List<Prop>,     // what stands at each station
  photos: List<Photo>,   // in the order in which they were taken
  clues: List<Station>,  // which object links each photo to the next
  places: List<Int>,     // where each photo is on the sheet, from 0 for the one that's lettered A
}

pub type Puzzle {
  pub readonly level: Level,
  pub readonly props: List<Prop>,
  pub readonly photos: List<Photo>,
  pub readonly clues: List<Station>,
  pub readonly places: List<Int>,
}
  claim @props.size <= max_stations
  claim @photos.size == @level.photo_count and @props.size == @level.prop_count
  // A reader goes by the kind of object, so no kind stands at two stations.
  claim @props.all_distinct(prop => prop)
  claim @props.has(:candles) and @props.has(:cake) and @props.has(:scarf)
  claim evidence.is_one_way(@photos, @props.size)
  // The key links each photo to the next by a change that's in full view in both.
  claim @clues.size == @photos.size - 1
  claim every i in 1..@photos.size { proves_before(@clues[i - 1], @photos[i - 1], @photos[i]) }
  // Above the easy level, every object leaves a gap in the story.
  claim if @level != :easy {
    every station in 0..@props.size { not evidence.tells_whole_story(station, @photos) }
  }
  // On the easy level one object tells it all, and no level takes fewer objects than it promises.
  claim if @level == :easy {
    any station in 0..@props.size { evidence.tells_whole_story(station, @photos) }
  }
  claim every followed: List<Station> {
    if followed.size < @level.props_needed { not evidence.are_linked_by(followed, @photos) }
  }
  claim every station in 0..@props.size { evidence.is_seen_changing(station, @photos) }
  // Every photo hides an object, and shows no object in part.
  claim every photo in @photos {
    any station in 0..@props.size { photo.view.hides(station) }
  }
  claim every photo in @photos, station in 0..@props.size {
    photo.view.shows(station) or photo.view.hides(station)
  }
  claim every photo in @photos { camera.has_picture_shape(photo.view.frame) }
  // Each photo has its own place on the sheet, and those aren't in order or in reverse.
  claim evidence.is_ranking(@places, @photos.size)
  claim any i in 0..@places.size { @places[i] != i }
  claim any i in 0..@places.size { @places[i] != @places.size - 1 - i }

// The photos as they lie on the sheet, from the one that's lettered A.
pub fn Puzzle.shuffled(self) -> List<Photo> {
  claim result.size == @photos.size
  claim every index, place in @places { result[place] == @photos[index] }

  var laid_out = @photos
  for index, place in @places { laid_out[place] = @photos[index] }
  laid_out
}

// The rule that a draft breaks.
pub type Flaw =
  | too_many_props
  | wrong_size
  | repeated_prop
  | missing_staple
  | runs_backward
  | missing_link
  | one_object_is_enough
  | no_object_is_enough
  | too_few_objects_needed
  | never_seen_changing
  | nothing_hidden
  | half_hidden
  | misshapen_frame
  | not_shuffled

pub fn Draft.checked(take self) -> Puzzle {
  claim if succeeds { result.level == old @level }

  Draft { level, props, photos, clues, places } = take self
  if props.size > max_stations { fail Flaw.too_many_props }
  if photos.size != level.photo_count or props.size != level.prop_count { fail Flaw.wrong_size }
  if has_repeat(props) { fail Flaw.repeated_prop }
  if not staple_props.all(prop => props.has(prop)) { fail Flaw.missing_staple }
  if not evidence.runs_forward(photos, props.size) { fail Flaw.runs_backward }
  if not links_all(clues, photos) { fail Flaw.missing_link }

  is_one_enough = has_whole_story(photos, props.size)
  if is_one_enough and level != :easy { fail Flaw.one_object_is_enough }
  if not is_one_enough and level == :easy { fail Flaw.no_object_is_enough }
  if not photos.all(photo => hides_something(photo, props.size)) { fail Flaw.nothing_hidden }
  if not photos.all(photo => is_clear_cut(photo, props.size)) { fail Flaw.half_hidden }
  if not photos.all(photo => photo.view.frame.is_three_by_two()) { fail Flaw.misshapen_frame }
  if not is_shuffle(places, photos.size) { fail Flaw.not_shuffled }
  for station in 0..props.size {
    if not evidence.is_seen_changing(station, photos) { fail Flaw.never_seen_changing }
  }

  // This is the slowest check, so it comes last.
  if evidence.can_be_linked(photos, level.props_needed - 1) { fail Flaw.too_few_objects_needed }

  Puzzle { level, props, photos, clues, places }
}

fn has_repeat(props: [Prop]) -> Bool {
  claim result != props.all_distinct(prop => prop)

  for i, prop in props {
    if props[..i].has(prop) { return true }
  }

  false
}

fn links_all(clues: [Station], photos: [Photo]) -> Bool {
  claim if result { clues.size == photos.size - 1 }
  claim if result {
    every i in 1..photos.size { proves_before(clues[i - 1], photos[i - 1], photos[i]) }
  }

  if clues.size != photos.size - 1 { return false }
  for i in 1..photos.size {
    if not proves_before(clues[i - 1], photos[i - 1], photos[i]) { return false }
  }

  true
}

fn has_whole_story(photos: [Photo], station_count: Size) -> Bool {
  require station_count <= max_stations
  claim result == any station in 0..station_count { evidence.tells_whole_story(station, photos) }

  for station in 0..station_count {
    if evidence.tells_whole_story(station, photos) { return true }
  }

  false
}

fn hides_something(photo: Photo, station_count: Size) -> Bool {
  require station_count <= max_stations
  claim result == any station in 0..station_count { photo.view.hides(station) }

  for station in 0..station_count {
    if photo.view.hides(station) { return true }
  }

  false
}

fn is_clear_cut(photo: Photo, station_count: Size) -> Bool {
  require station_count <= max_stations
  claim result
    == every station in 0..station_count { photo.view.shows(station) or photo.view.hides(station) }

  for station in 0..station_count {
    if not photo.view.shows(station) and not photo.view.hides(station) { return false }
  }

  true
}

fn is_shuffle(places: [Int], photo_count: Size) -> Bool {
  claim if result { evidence.is_ranking(places, photo_count) }
  claim if result {
    any i in 0..places.size { places[i] != i }
  }

  claim if result {
    any i in 0..places.size { places[i] != places.size - 1 - i }
  }

  if places.size != photo_count { return false }
  var is_in_order = true, is_reversed = true
  for i, place in places {
    if not (0 <= place < photo_count) or places[..i].has(place) { return false }
    if place != i { is_in_order = false }
    if place != photo_count - 1 - i { is_reversed = false }
  }

  not is_in_order and not is_reversed
}
