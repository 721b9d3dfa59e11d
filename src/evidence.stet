// What a reader can tell from the pictures. The photos here are always in their true order.
import ./camera { Station, View, max_stations }

pub const last_stage = 5

// How far an object's one-way change has gone.
pub type Stage = Int where 0 <= it <= last_stage

// There's a stage for each station, whether or not it's in view.
pub data Photo { view: View, stages: List<Stage> }

// Returns the stage that a reader sees, or none if the object is covered or cropped.
pub fn Photo.reading(self, station: Station) -> Stage? {
  // The reader misses nothing that's in view, and learns nothing about what isn't.
  claim (result is not none) == (station < @stages.size and @view.shows(station))
  claim if result is some(stage) { stage == @stages[station] }

  if station < @stages.size and @view.shows(station) { @stages[station] } else { none }
}

// Whether one object tells the reader that `earlier` was taken before `later`.
pub fn proves_before(station: Station, earlier: Photo, later: Photo) -> Bool {
  // An object that's covered or cropped in either picture is never proof.
  claim if result { earlier.view.shows(station) and later.view.shows(station) }

  earlier.reading(station) is some(was) and later.reading(station) is some(now) and was < now
}

// Whether an object alone links every photo to the next.
pub fn tells_whole_story(station: Station, photos: [Photo]) -> Bool {
  claim result == every i in 1..photos.size { proves_before(station, photos[i - 1], photos[i]) }

  for i in 1..photos.size {
    if not proves_before(station, photos[i - 1], photos[i]) { return false }
  }

  true
}

// Whether some `count` objects or fewer, added to `followed`, link every photo to the next.
pub fn can_be_linked(photos: [Photo], count: Size, followed: [Station] = []) -> Bool {
  claim if not result {
    every more: List<Station> {
      if more.size <= count { not are_linked_by(followed + more, photos) }
    }
  }

  if links_every_photo(followed, photos) { return true }
  if count == 0 { return false }
  for station in 0..max_stations {
    invariant every more: List<Station> {
      if 0 < more.size <= count and more[0] < station { not are_linked_by(followed + more, photos) }
    }

    if can_be_linked(photos, count - 1, followed + [station]) { return true }

    // That call has ruled out every list that starts with this station.
    prove every more: List<Station> {
      if 0 < more.size <= count and more[0] == station {
        not are_linked_by(followed + more, photos)
      }
    } by {
      prove followed + more == followed + [station] + more[1..]
    }
  }

  false
}

fn links_every_photo(followed: [Station], photos: [Photo]) -> Bool {
  claim result == are_linked_by(followed, photos)

  for i in 1..photos.size {
    if not followed.any(station => proves_before(station, photos[i - 1], photos[i])) {
      return false
    }
  }

  true
}

// Whether these objects, between them, link every photo to the next.
pub spec fn are_linked_by(followed: [Station], photos: [Photo]) -> Bool {
  every i in 1..photos.size {
    any station in followed { proves_before(station, photos[i - 1], photos[i]) }
  }
}

// Whether two of the photos show this object at different stages.
pub fn is_seen_changing(station: Station, photos: [Photo]) -> Bool {
  claim result == any earlier in photos, later in photos { proves_before(station, earlier, later) }

  photos.any(earlier => photos.any(later => proves_before(station, earlier, later)))
}

// Whether every object only moves on from one photo to any later one, in view or not.
pub fn runs_forward(photos: [Photo], station_count: Size) -> Bool {
  claim result == is_one_way(photos, station_count)

  if photos.any(photo => photo.stages.size != station_count) { return false }
  for later in 0..photos.size {
    for earlier in 0..later {
      for station in 0..station_count {
        if photos[earlier].stages[station] > photos[later].stages[station] { return false }
      }
    }
  }

  true
}

pub spec fn is_one_way(photos: [Photo], station_count: Int) -> Bool {
  (every photo in photos { photo.stages.size == station_count })
    and every later in 0..photos.size, earlier in 0..later, station in 0..station_count {
      photos[earlier].stages[station] <= photos[later].stages[station]
    }
}

// A reader's answer gives each photo a rank of its own, from 0 for the one that they put first.
pub spec fn is_ranking(ranks: [Int], photo_count: Int) -> Bool {
  ranks.size == photo_count
    and (every rank in ranks { 0 <= rank < photo_count })
    and every b in 0..ranks.size, a in 0..b { ranks[a] != ranks[b] }
}

// Whether the reader would never see this object go backward, with the photos in that order.
pub spec fn fits(ranks: [Int], photos: [Photo], station: Station) -> Bool {
  ranks.size == photos.size and every a in 0..photos.size, b in 0..photos.size {
    if photos[a].reading(station) is some(was) and photos[b].reading(station) is some(now) {
      if ranks[a] < ranks[b] { was <= now }
    }
  }
}
