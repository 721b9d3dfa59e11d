import ./puzzle { Level }

test "cards stay inside their part of the page, and apart from each other" {
  placed = slots(each(Level.all).photo_count, 200, 1000, 14)
  for i, slot in placed {
    across = slot.scale * F64(width)
    down = slot.scale * F64(height)
    expect F64(slot.x) - across / 2.0 >= 32.0 and F64(slot.x) + across / 2.0 <= 808.0
    expect slot.bottom() - down >= 200.0 and slot.bottom() <= 1000.0
    for other in placed[..i] {
      expect F64((slot.x - other.x).abs()) > across or F64((slot.y - other.y).abs()) > down
    }
  }
}
