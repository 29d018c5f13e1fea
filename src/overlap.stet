// Measures how much of a lot other shapes cover.
import ./geometry { Ring, due_north, mean_crossings }

// The area of `lot` that's inside at least one of `covers`, which may overlap each other.
//
// The plane is sliced from east to west at every corner and crossing, and at the top and bottom of
// each curve. Within a slice the sides keep their order, so their mean positions give its area.
pub fn covered_area(lot: Ring, covers: [Ring]) -> F64 {
  nearby = covers.filter(cover => may_overlap(lot, cover))
  if nearby.is_empty() { return 0 }
  levels = slice_levels(nearby + [copy lot])
  var area = 0.0
  for index in 1..levels.size {
    (south, north) = (levels[index - 1], levels[index])
    area += covered_width(lot, nearby, south, north) * (north - south)
  }

  area
}

fn may_overlap(first: Ring, second: Ring) -> Bool {
  (low, high) = geometry.bounds(first)
  (other_low, other_high) = geometry.bounds(second)
  low.x <= other_high.x
    and other_low.x <= high.x
    and low.y <= other_high.y
    and other_low.y <= high.y
}

fn slice_levels(rings: [Ring]) -> List<F64> {
  var levels = List<F64>()
  for index, ring in rings {
    others = rings[..index]
      .filter(other => may_overlap(ring, other))
      .flat_map(other => geometry.sides(other))
    for side in geometry.sides(ring) {
      levels.push(side.start.y)
      for apex in side.apexes(due_north) { levels.push(apex.y) }
      for other in others {
        for fraction in side.meetings(other) { levels.push(side.at(fraction).y) }
      }
    }
  }

  levels.sorted_by(y => y)
}

fn covered_width(lot: Ring, covers: [Ring], south: F64, north: F64) -> F64 {
  inside = mean_crossings(lot, south, north)
  if inside.is_empty() { return 0 }
  var runs = List<(F64, F64)>()
  for cover in covers {
    for run in mean_crossings(cover, south, north).chunks(2) { runs.push((run[0], run[1])) }
  }

  // Each run is counted only east of those before it.
  var width = 0.0, reached = inside[0]
  for (west, east) in runs.sorted_by(run => run.0) {
    for own in inside.chunks(2) {
      width += max(min(east, own[1]) - max(max(west, reached), own[0]), 0)
    }

    reached = max(reached, east)
  }

  width
}
