// Measures how much of a lot other shapes cover.
import ./geometry { Ring, crossings_at }

// The area of `lot` that's inside at least one of `covers`, which may overlap each other.
//
// The plane is sliced from east to west at every corner and crossing. Within a slice the covered
// width changes evenly, so the width halfway up gives the slice's area.
pub fn covered_area(lot: Ring, covers: [Ring]) -> F64 {
  nearby = covers.filter(cover => may_overlap(lot, cover))
  if nearby.is_empty() { return 0 }
  levels = slice_levels(nearby + [copy lot])
  var area = 0.0
  for index in 1..levels.size {
    (south, north) = (levels[index - 1], levels[index])
    area += covered_width(lot, nearby, (south + north) / 2) * (north - south)
  }

  area
}

fn may_overlap(first: Ring, second: Ring) -> Bool {
  (low, high) = geometry.bounds(first)
  (other_low, other_high) = geometry.bounds(second)
  low.x <= other_high.x
    and other_low.x <= high.x
    and low.y <= other_high.y
    and other_low.y <= high.y
}

fn slice_levels(rings: [Ring]) -> List<F64> {
  var levels = List<F64>()
  for index, ring in rings {
    others = rings[..index]
      .filter(other => may_overlap(ring, other))
      .flat_map(other => geometry.sides(other))
    for side in geometry.sides(ring) {
      levels.push(side.start.y)
      for other in others {
        for fraction in side.meetings(other) { levels.push(side.at(fraction).y) }
      }
    }
  }

  levels.sorted_by(y => y)
}

fn covered_width(lot: Ring, covers: [Ring], y: F64) -> F64 {
  inside = crossings_at(lot, y)
  if inside.is_empty() { return 0 }
  var runs = List<(F64, F64)>()
  for cover in covers {
    for run in crossings_at(cover, y).chunks(2) { runs.push((run[0], run[1])) }
  }

  // Each run is counted only east of those before it.
  var width = 0.0, reached = inside[0]
  for (west, east) in runs.sorted_by(run => run.0) {
    for own in inside.chunks(2) {
      width += max(min(east, own[1]) - max(max(west, reached), own[0]), 0)
    }

    reached = max(reached, east)
  }

  width
}
