// What a camera can see of the party room.
//
// The room is seen from the front, with x to the right and y downward. The objects that change
// stand in a row, one at each station.

pub const max_stations = 6
pub const station_spacing = 130
pub const room_height = 380

pub type Station = Int where 0 <= it < max_stations
pub type Coordinate = Int where -1000 <= it <= 1000

// A rectangle includes its left and top edges, and not the other two.
pub data Rect { left: Int, top: Int, right: Int, bottom: Int }

pub fn Rect.width(self) -> Int { @right - @left }
pub fn Rect.height(self) -> Int { @bottom - @top }

// Whether this has the shape of a picture. A frame of another shape would be widened to fill its
// picture, and so would show what it's taken to crop.
pub fn Rect.is_three_by_two(self) -> Bool {
  claim result == has_picture_shape(self)

  @width() > 0 and @width() * 2 == @height() * 3
}

pub spec fn has_picture_shape(rect: Rect) -> Bool {
  rect.left < rect.right and (rect.right - rect.left) * 2 == (rect.bottom - rect.top) * 3
}

fn Rect.contains(self, inner: Rect) -> Bool {
  @left <= inner.left and inner.right <= @right and @top <= inner.top and inner.bottom <= @bottom
}

fn Rect.overlaps(self, other: Rect) -> Bool {
  @left < other.right and other.left < @right and @top < other.bottom and other.top < @bottom
}

spec fn has_point(rect: Rect, x: Int, y: Int) -> Bool {
  rect.left <= x < rect.right and rect.top <= y < rect.bottom
}

pub fn room_width(station_count: Int) -> Int { 60 + station_spacing * station_count }

pub fn center_of(station: Station) -> Coordinate { 95 + station_spacing * station }

// The area in which a station's object changes. Its table or chair reaches outside of this.
pub fn clue_area(station: Station) -> Rect {
  Rect { left: center_of(station) - 45, top: 160, right: center_of(station) + 45, bottom: 290 }
}

pub type Person = aunt | uncle | grandpa | cousin | mother | neighbor
pub type Pose = waving | cheering | hands_on_hips | back_turned

// Somebody who stands between the camera and the objects.
pub data Guest { person: Person, pose: Pose, x: Coordinate, shoulder_y: Coordinate }

// Nothing of the guest is drawn outside of this.
pub fn Guest.outline(self) -> Rect {
  Rect { left: @x - 78, top: @shoulder_y - 130, right: @x + 78, bottom: room_height }
}

// Nothing can be seen through this part of the guest.
pub fn Guest.torso(self) -> Rect {
  // A guest is clipped to their outline, which mustn't cut into the part that hides things.
  claim @outline().contains(result)

  Rect { left: @x - 50, top: @shoulder_y + 16, right: @x + 50, bottom: 294 }
}

// The part of the room that's in a picture, and who is in the way.
pub data View { frame: Rect, guests: List<Guest> }

pub fn View.shows(self, station: Station) -> Bool {
  // No point of an object that's shown is outside the picture or behind a guest.
  claim if result {
    every x: Int, y: Int {
      if has_point(clue_area(station), x, y) {
        has_point(@frame, x, y) and every guest in @guests { not has_point(guest.outline(), x, y) }
      }
    }
  }

  area = clue_area(station)
  @frame.contains(area) and @guests.all(guest => not guest.outline().overlaps(area))
}

// An object that can be seen in part is neither shown nor hidden.
pub fn View.hides(self, station: Station) -> Bool {
  // Every point of a hidden object is outside the picture or behind a guest.
  claim if result {
    every x: Int, y: Int {
      if has_point(clue_area(station), x, y) {
        not has_point(@frame, x, y) or any guest in @guests { has_point(guest.torso(), x, y) }
      }
    }
  }

  area = clue_area(station)
  not @frame.overlaps(area) or @guests.any(guest => guest.torso().contains(area))
}
