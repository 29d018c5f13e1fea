import ./estates { Estate }
import ./plans { laid_out }
import ./samples { Slip }

// Its run is three courses, and it starts and ends near the two corners of the middle one.
fn near_corners(parcel: Outline, first: Size, start: Slip, end: Slip) -> Stretch {
  count = parcel.courses.size
  (before, middle) = (parcel.courses[first % count], parcel.courses[(first + 1) % count])
  Stretch {
    first: first % count,
    last: (first + 2) % count,
    from: before.distance + Feet.units(start),
    to: before.distance + middle.distance + Feet.units(end),
  }
}

test "a boundary road is on no course that it isn't written to be on" (
  estate: Estate,
  first: u8,
  start: Slip,
  end: Slip,
) {
  parcel = laid_out(estate.plan()).parcel
  stretch = near_corners(parcel, first, start, end)
  for segment in along(parcel, stretch) {
    middle = segment.at(0.5)
    expect start < 0 or not geometry.side(parcel.ring, stretch.first).is_touching(middle)
    expect end > 0 or not geometry.side(parcel.ring, stretch.last).is_touching(middle)
  }
}

test "each edge of any road runs unbroken from its start to its end" (estate: Estate) {
  for edge in laid_out(estate.plan()).features.flat_map(each => each.edges()) {
    for index in 1..edge.size {
      expect (edge[index].start - edge[index - 1].end).length() <= slack
    }
  }
}
