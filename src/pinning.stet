// Keeps a crossing road just touching the parcel wherever it does by the written courses. Otherwise
// the compass rule could push a corner into the road, or pull a whole side off it.
import ./geometry { Point, Segment, slack }
import ./outline { Adjustment }

// A place on the parcel's boundary that the road touches, before and after the compass rule.
data Pin { written: Point, adjusted: Point }

// What becomes of each side of a ring, as it bends to pass through the pins that are on it. With no
// pins, the ring stays as it is.
pub fn adjusted_sides(ring: [Point], parcel: [Adjustment]) -> List<List<Segment>> {
  at_corners = corner_pins(ring, parcel)
  pins = at_corners + ring.filter_map(point => side_pin(point, parcel))
  stops = geometry.sides(ring)
    .map(side => at_corners.filter(pin => side.is_touching(pin.written)).map(pin => pin.adjusted))

  // Two sides that have to pass through the same corner of the parcel meet there.
  corners = List.filled_by(ring.size, index => {
    before = stops[(index + ring.size - 1) % ring.size]
    stops[index].first_where(stop => before.has(stop)) else moved_with_nearest(ring[index], pins)
  })

  List.filled_by(ring.size, index => bent(geometry.side(corners, index), stops[index]))
}

// The parcel's corners that are on a side of the ring.
fn corner_pins(ring: [Point], parcel: [Adjustment]) -> List<Pin> {
  sides = geometry.sides(ring)
  starts = parcel.map(each => Pin { written: each.written.start, adjusted: each.adjusted.start })
  ends = parcel.map(each => Pin { written: each.written.end, adjusted: each.adjusted.end })
  (starts + ends).filter(pin => sides.any(side => side.is_touching(pin.written)))
}

// It's none unless the point is on a side of the parcel.
fn side_pin(point: Point, parcel: [Adjustment]) -> Pin? {
  side = try parcel.first_where(each => each.written.is_touching(point))
  Pin { written: point, adjusted: side.adjusted.at(side.written.nearest_fraction(point)) }
}

fn moved_with_nearest(point: Point, pins: [Pin]) -> Point {
  pin = pins.min_by(each => (each.written - point).length()) else return point
  point + (pin.adjusted - pin.written)
}

// The way from one end of a segment to the other, by those of the stops that are between them.
fn bent(whole: Segment, stops: [Point]) -> List<Segment> {
  margin = slack * whole.length()
  var path = List<Segment>(), here = whole.start
  for stop in stops.sorted_by(each => whole.nearest_fraction(each)) {
    if min((stop - here).dot(whole.span()), (whole.end - stop).dot(whole.span())) <= margin {
      continue
    }

    path.push(Segment { start: here, end: stop })
    here = stop
  }

  path + [Segment { start: here, end: whole.end }]
}
