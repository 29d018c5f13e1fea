// Finds where a crossing road covers another road's edge, by the figures as they were entered. Each
// road is laid to meet the parcel by itself, so two that were entered to meet may be laid a little
// apart. The land that's left between them mustn't count as fronting on either.
import ./feature { Placed }
import ./geometry { Point, Segment, Winding, slack }
import ./outline { Adjustment, Outline }
import ./pinning { margin }
import ./right_of_way { Border, RightOfWay }

// Where the crossing road `cover` lies along the edges of `road`. Each is a position among the
// features.
pub data Junction {
  road: Size,
  cover: Size,
  // These stretches of `road` are no lot's frontage.
  covered: List<Segment>,
  // The two were taken to meet at some place where they don't quite.
  is_near_miss: Bool,
}

pub fn find_all(features: [Placed], parcel: Outline) -> List<Junction> {
  var found = List<Junction>()
  for position, covering in features {
    :crossing_road(cover) = covering.site else continue
    adjustments = parcel.adjustments(cover.corner)
    on_boundary = along_boundary(cover, adjustments, geometry.winding(parcel.ring))
    for road, each in features {
      if road == position { continue }
      abutments = match each.site {
        :wetland(_) => continue
        :boundary_road(_) => copy on_boundary
        :crossing_road(other) => along_road(other, cover, adjustments)
      }

      if abutments.is_empty() { continue }
      found.push(Junction {
        road,
        cover: position,
        covered: abutments.flat_map(abutment => abutment.covered),
        is_near_miss: abutments.any(abutment => abutment.clearance > slack),
      })
    }
  }

  found
}

// All that other roads cover of the one with this position.
pub fn covered(road: Size, junctions: [Junction]) -> List<Segment> {
  junctions.filter(each => each.road == road).flat_map(each => each.covered)
}

// The names of the earlier roads that this one was taken to meet, though it doesn't quite.
pub fn nearly_met(road: Size, junctions: [Junction], features: [Placed]) -> List<Text> {
  var names = List<Text>()
  for each in junctions {
    if each.is_near_miss and max(each.road, each.cover) == road {
      names.push_unique(features[min(each.road, each.cover)].name)
    }
  }

  names
}

// Where one border lies along another. `covered` is on that other as it was laid. `clearance` is
// the widest gap there as it was written, which is negative if they overlap.
data Abutment { covered: List<Segment>, clearance: F64 }

// `adjustments` are from the corner that `cover` is tied to, and they may lead to the other road's
// corner either way around.
fn along_road(road: RightOfWay, cover: RightOfWay, adjustments: [Adjustment]) -> List<Abutment> {
  corner = adjustments[road.corner].adjusted.start
  shifts = outline.written_places(adjustments, road.corner).map(place => place - corner)
  road.borders.flat_map(border => {
    Segment { start, end, arc: _ } = border.written
    ways = shifts.map(shift => Border {
      ..border,
      written: Segment { start: start + shift, end: end + shift },
    })

    along_border(ways, cover, margin)
  })
}

// A road that's within the margin of a course has been laid on it. One that was entered to go just
// beyond that may have been drawn back inside.
fn along_boundary(
  cover: RightOfWay,
  adjustments: [Adjustment],
  winding: Winding,
) -> List<Abutment> {
  var found = List<Abutment>()
  for course in adjustments {
    if course.adjusted.is_curved() { continue }
    ways = course.written.map(way => if winding is :clockwise {
      Border { written: way.reversed(), laid: [course.adjusted.reversed()] }
    } else {
      Border { written: way, laid: [course.adjusted] }
    })

    found.append(along_border(ways, cover, -margin))
  }

  found
}

// One abutment for each border of `cover` that lies along this one. It covers what it does by
// either way around, and has the clearance of the nearer.
fn along_border(ways: [Border], cover: RightOfWay, max_clearance: F64) -> List<Abutment> {
  var found = Map<Size, Abutment>()
  for way in ways {
    // An overlap that's deeper than this is still there when the roads are laid.
    depth = margin + way.drift() + cover.drift
    for index, facing in cover.borders {
      if way.written.is_far_from(facing.written, depth) { continue }
      near = part_along(way.written, facing.written, depth, max_clearance) else continue
      clearance = max(way.written.feet_left(near.start), way.written.feet_left(near.end))

      // A narrow road may be wholly behind the border.
      middle = way.written.at(way.written.nearest_fraction(near.at(0.5)))
      if clearance < -slack and not geometry.reaches(cover.written(), middle) { continue }
      edit abutment = found.get_or_insert(index, Abutment { covered: [], clearance })
      abutment.covered.append(laid_beside(way, facing, near))
      if clearance.abs() < abutment.clearance.abs() { abutment.clearance = clearance }
    }
  }

  found.values()
}

// The part of `facing` that lies along an edge, unless that's no more than a corner.
fn part_along(edge: Segment, facing: Segment, depth: F64, max_clearance: F64) -> Segment? {
  is_along = edge.is_parallel_to(facing) or is_behind(facing, edge) or is_behind(edge, facing)
  if not is_along or edge.span().dot(facing.span()) >= 0 { return none }
  close = try facing.clipped(-depth, max_clearance + slack, point => edge.feet_left(point))
  part = try close.clipped(0, edge.length(), point => edge.feet_along(point))
  if edge.feet_along(part.start) - edge.feet_along(part.end) > margin + slack { part } else { none }
}

// An end that's askew still closes a junction, if both its corners reach the other road.
fn is_behind(end: Segment, edge: Segment) -> Bool {
  max(edge.feet_left(end.start), edge.feet_left(end.end)) <= margin + slack
}

// The stretch of a laid border that's beside a written part of another, wherever that was laid.
fn laid_beside(border: Border, facing: Border, part: Segment) -> List<Segment> {
  (from, to) = (laid_feet(border, facing, part.end), laid_feet(border, facing, part.start))
  border.laid.filter_map(
    piece => piece.clipped(from, to, point => border.chord().feet_along(point))
  )
}

// How far along a laid border a point of `facing` came to be. If it was written to reach one of the
// border's corners, it still does.
fn laid_feet(border: Border, facing: Border, point: Point) -> F64 {
  feet = border.written.feet_along(point)
  if feet <= margin + slack { return 0 }
  if border.written.length() - feet <= margin + slack { return border.chord().length() }
  border.chord().feet_along(facing.chord().at(facing.written.nearest_fraction(point)))
}
