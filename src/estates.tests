// Generated parcels, each with a road along its boundary, a bent road across it and a wetland.
import math { pi, tau }
import ./course { Bearing, Course, Feet }
import ./feature { Feature, Traverse }
import ./geometry { Point, azimuth, heading, origin, polygon }
import ./line { Line }
import ./plan { Plan }
import ./plans { laid_out }
import ./plat { Plat }
import ./road { Stretch }
import ./samples { Slip }

type CornerCount = Int where 4 <= it <= 8
type Bend = Int where -100 <= it <= 100
type Width = Int where 10 <= it <= 80

// The corners go around a center, each at its own distance, so some of them point inward.
pub data Estate {
  corner_count: CornerCount,
  reaches: [u8; 8],
  // From the first corner to the center.
  inward: Bearing,
  is_clockwise: Bool,
  // An error in the second course, for the compass rule to share out.
  slip: Slip,
  first_road_course: u8,
  road_course_count: u8,
  // In degrees to the right.
  bend: Bend,
  width: Width,
  bog_distance: u8,
}

fn Estate.reach(self, corner: Size) -> Int { 200 + 2 * Int(@reaches[corner]) }

fn Estate.course(self, degrees_from_inward: Int, feet: Int) -> Course {
  seconds = (@inward.seconds + degrees_from_inward * 3600).floor_mod(360 * 3600)
  Course { bearing: Bearing { seconds }, distance: Feet(feet) }
}

// How many degrees a course turns through, bulging outward. It's straight for 0.
pub type Bulge = Int where -90 <= it <= 270

// The first courses are curves, one for each of `bulges`.
pub fn Estate.courses(self, bulges: [Bulge] = []) -> List<Course> {
  var found = @chords()
  for index, degrees in bulges.first_items(found.size) {
    if degrees == 0 { continue }
    (chord, angle) = (copy found[index], F64(degrees.abs()).to_radians())
    radius = F64(chord.distance) / (2 * (angle / 2).sin())
    turn = if (degrees > 0) == @is_clockwise { "right" } else { "left" }
    typed =
      "curve {turn} radius {radius.to_fixed(2)} arc {(radius * angle).to_fixed(2)} chord {chord}"
    found[index] = samples.courses(typed)[0]
  }

  found
}

// The same, but straight where a curve would run into another course.
pub fn Estate.fitting(self, bulges: [Bulge]) -> List<Bulge> {
  var kept = List<Bulge>()
  for index, degrees in bulges {
    kept.push(degrees)
    if Plat.new(Plan { courses: @courses(kept) }) is :flawed(:crosses(_, _)) { kept[index] = 0 }
  }

  kept
}

fn Estate.chords(self) -> List<Course> {
  turn = (if @is_clockwise { tau } else { -tau }) / F64(@corner_count)
  corners = List.filled_by(@corner_count, index => {
    heading(@inward.radians() + pi + turn * F64(index)).scale(F64(@reach(index)))
  })

  List.filled_by(@corner_count, index => {
    side = geometry.side(polygon(corners), index)
    feet = Feet.from_float(side.length(), :half_up) else panic("a side is finite")
    Course {
      bearing: Bearing.nearest(azimuth(side.span())),
      distance: if index == 1 { feet + Feet.units(@slip) } else { feet },
    }
  })
}

// The courses that Mill Road runs along, which are never all of them.
pub fn Estate.road_courses(self) -> List<Size> {
  count = 1 + @road_course_count % (@corner_count - 1)
  List.filled_by(count, step => Size((@first_road_course + step) % @corner_count))
}

// Camp Road comes in beside the first corner, and bends near the center. It may end in the parcel.
pub fn Estate.camp_road(self) -> Traverse {
  Traverse {
    corner: 0,
    tie: [@course(175, 60)],
    courses: [@course(0, 60 + @reach(0)), @course(@bend, 400)],
  }
}

pub fn Estate.bog(self) -> Traverse {
  Traverse {
    corner: 0,
    tie: [@course(-15, 1 + 2 * Int(@bog_distance))],
    courses: [@course(20, 120), @course(110, 150), @course(200, 120), @course(290, 150)],
  }
}

// A dividing line, by its ends. Each is a corner of a lot or of Camp Road, or the middle of a side.
pub data Sighting { from: u8, to: u8 }

// Draws the first eight of the lines, apart from any that cross no lot.
pub fn Estate.plan(self, sightings: [Sighting] = [], bulges: [Bulge] = []) -> Plan {
  along = @road_courses()
  var entered = Plan {
    courses: @courses(bulges),
    features: [
      Feature {
        name: "Mill Road",
        shape: :boundary_road(Stretch { first: along[0], last: along[along.size - 1] }),
      },
      Feature { name: "Bog", shape: :wetland(@bog()) },
      Feature { name: "Camp Road", shape: :crossing_road(@camp_road(), Feet(@width)) },
    ],
  }

  layout = laid_out(entered)
  var divided = copy layout.division
  for sighting in sightings.first_items(8) {
    rings = divided.lots.map(lot => lot.ring) + feature.rights_of_way(layout.features)
    marks = rings.flat_map(ring => ring.corners + geometry.sides(ring).map(side => side.at(0.5)))
    line = line_between(marks[sighting.from % marks.size], marks[sighting.to % marks.size])
    lot = divided.lots.find_where(each => geometry.contains(each.ring, line.through)) else continue
    divided.cut(lot, line) catch _ {}
  }

  entered.lines = divided.lines()
  entered
}

pub fn line_between(from: Point, to: Point) -> Line {
  Line { through: (from + to).scale(0.5), radians: azimuth(to - from) }
}
