// Finds where a crossing road covers another road's edge, by the figures as they were entered. Each
// road is laid to meet the parcel by itself, so two that were entered to meet may be laid a little
// apart. The land that's left between them mustn't count as fronting on either.
import ./feature { Placed }
import ./geometry { Point, Segment, Winding, slack }
import ./outline { Adjustment, Outline }
import ./pinning { margin }
import ./right_of_way { Border, RightOfWay }

// Fills in each road's `junctions` and `nearly_met`.
pub fn joined(features: [Placed], parcel: Outline) -> List<Placed> {
  var found = copy features
  for index, covering in features {
    cover = covering.footprint else continue
    adjustments = parcel.adjustments(cover.corner)
    on_boundary = boundary_covered(cover, adjustments, geometry.winding(parcel.ring))
    for other, covered in features {
      if other == index or not covered.is_road() { continue }
      footprint = covered.footprint else {
        found[other].junctions.extend(on_boundary)
        continue
      }

      junction = between(footprint, cover, adjustments)
      found[other].junctions.extend(junction.covered)
      if junction.used_margin {
        found[max(index, other)].nearly_met.push_unique(features[min(index, other)].name)
      }
    }
  }

  found
}

data Junction { covered: List<Segment> = [], used_margin: Bool = false }

// What one crossing road covers of another. `adjustments` are the parcel's, from the corner that
// `cover` is tied to, and they may lead to the other's corner either way around.
fn between(footprint: RightOfWay, cover: RightOfWay, adjustments: [Adjustment]) -> Junction {
  corner = adjustments[footprint.corner].adjusted.start
  shifts = outline.written_places(adjustments, footprint.corner).map(place => place - corner)
  var junction = Junction {}
  for border in footprint.borders {
    Segment { start, end, arc: _ } = border.written
    ways = shifts.map(shift => Border {
      ..border,
      written: Segment { start: start + shift, end: end + shift },
    })

    for by_way in contacts(ways, cover, margin) {
      junction.covered.append(by_way.flat_map(each => each.covered))
      if by_way.min_by(each => each.clearance.abs()) is some(nearest)
          and nearest.clearance > slack {
        junction.used_margin = true
      }
    }
  }

  junction
}

// A road that's within the margin of a course has been laid on it. One that was entered to go just
// beyond that may have been drawn back inside.
fn boundary_covered(
  cover: RightOfWay,
  adjustments: [Adjustment],
  winding: Winding,
) -> List<Segment> {
  var found = List<Segment>()
  for course in adjustments {
    if course.adjusted.is_curved() { continue }
    ways = course.written.map(way => if winding is :clockwise {
      Border { written: way.reversed(), laid: [course.adjusted.reversed()] }
    } else {
      Border { written: way, laid: [course.adjusted] }
    })

    found.append(contacts(ways, cover, -margin).flatten().flat_map(each => each.covered))
  }

  found
}

// `covered` is on a border as it was laid. `clearance` is the widest gap there as it was written,
// which is negative if the roads overlap.
data Contact { covered: List<Segment>, clearance: F64 }

// For each border of `cover` that lies along this one, its contact by each way that it does.
fn contacts(ways: [Border], cover: RightOfWay, max_clearance: F64) -> List<List<Contact>> {
  var found = Map<Size, List<Contact>>()
  for way in ways {
    // An overlap that's deeper than this is still there when the roads are laid.
    depth = margin + way.drift() + cover.drift
    for index, facing in cover.borders {
      if way.written.is_far_from(facing.written, depth) { continue }
      near = part_along(way.written, facing.written, depth, max_clearance) else continue
      clearance = max(way.written.feet_left(near.start), way.written.feet_left(near.end))

      // A narrow road may be wholly behind the border.
      middle = way.written.at(way.written.nearest_fraction(near.at(0.5)))
      if clearance < -slack and not geometry.reaches(cover.written(), middle) { continue }
      found.get_or_insert(index, [])
        .push(Contact { covered: laid_beside(way, facing, near), clearance })
    }
  }

  found.values()
}

// The part of `facing` that lies along an edge, unless that's no more than a corner.
fn part_along(edge: Segment, facing: Segment, depth: F64, max_clearance: F64) -> Segment? {
  is_along = edge.is_parallel_to(facing) or is_behind(facing, edge) or is_behind(edge, facing)
  if not is_along or edge.span().dot(facing.span()) >= 0 { return none }
  close = try facing.clipped(-depth, max_clearance + slack, point => edge.feet_left(point))
  part = try close.clipped(0, edge.length(), point => edge.feet_along(point))
  if edge.feet_along(part.start) - edge.feet_along(part.end) > margin + slack { part } else { none }
}

// An end that's askew still closes a junction, if both its corners reach the other road.
fn is_behind(end: Segment, edge: Segment) -> Bool {
  max(edge.feet_left(end.start), edge.feet_left(end.end)) <= margin + slack
}

// The stretch of a laid border that's beside a written part of another, wherever that was laid.
fn laid_beside(border: Border, facing: Border, part: Segment) -> List<Segment> {
  (from, to) = (laid_feet(border, facing, part.end), laid_feet(border, facing, part.start))
  border.laid.filter_map(
    piece => piece.clipped(from, to, point => border.chord().feet_along(point))
  )
}

// How far along a laid border a point of `facing` came to be. If it was written to reach one of the
// border's corners, it still does.
fn laid_feet(border: Border, facing: Border, point: Point) -> F64 {
  feet = border.written.feet_along(point)
  if feet <= margin + slack { return 0 }
  if border.written.length() - feet <= margin + slack { return border.chord().length() }
  border.chord().feet_along(facing.chord().at(facing.written.nearest_fraction(point)))
}
