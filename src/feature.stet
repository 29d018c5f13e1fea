// Roads and wetlands, as the analyst describes them and as they lie on the ground.
import ./course { Course, Distance }
import ./frontage { Edge }
import ./geometry { Point, Ring, Segment }
import ./outline { Closure, Outline }
import ./refusal { Refusal, refusal }
import ./right_of_way { RightOfWay }
import ./road { Stretch }

// Courses that start where `tie` leads to from one of the parcel's corners.
pub data Traverse { corner: Size, tie: List<Course>, courses: List<Course> }
  where courses.size > 0,
    tie.all(each => each.curve is none) and courses.all(each => each.curve is none),
    "only the parcel's courses may be curves"

pub type Shape =
  | wetland(Traverse)
  | boundary_road(Stretch)
  | crossing_road(centerline: Traverse, width: Distance)

pub data Feature { name: Text, shape: Shape }

// `ground` is the land that it takes up, which isn't usable. `edges` are a road's, and `closure` is
// a wetland's. `used_margin` says that a crossing road only nearly met the parcel somewhere.
pub data Placed {
  name: Text,
  ground: Ring? = none,
  edges: List<Edge> = [],
  closure: Closure? = none,
  used_margin: Bool = false,
  // Only a crossing road has one.
  footprint: RightOfWay? = none,
}

pub fn Placed.is_road(self) -> Bool { not @edges.is_empty() }

pub fn rights_of_way(features: [Placed]) -> List<Ring> {
  features.filter(each => each.is_road()).filter_map(each => each.ground)
}

// Only a wetland has an outline to close.
pub spec fn Feature.closes(self, tolerance: Int) -> Bool {
  if @shape is :wetland(boundary) { outline.measure_closure(boundary.courses).closes(tolerance) }
}

pub fn Feature.place(self, parcel: Outline) -> Placed fails Refusal {
  claim if succeeds { @closes(parcel.tolerance) }

  match @shape {
    :wetland(boundary) => {
      start = boundary.start(parcel)
      wetland = Outline.new(start, boundary.courses, parcel.tolerance) catch flaw {
        fail refusal("The outline {flaw}.")
      }

      Placed { name: @name, ground: wetland.ring, closure: wetland.closure }
    }
    :boundary_road(stretch) => Placed { name: @name, edges: [road.along(parcel, stretch)] }
    :crossing_road(centerline, width) => {
      path = outline.follow(centerline.start(parcel), centerline.courses)
      laid = road.across(parcel, centerline.corner, path, F64(width))
      Placed {
        name: @name,
        ground: laid.ground(),
        edges: laid.edges(),
        used_margin: laid.nearly_meets_parcel,
        footprint: laid,
      }
    }
  }
}

fn Traverse.start(self, parcel: Outline) -> Point {
  corner =
    parcel.ring.corners.get(@corner) else fail refusal("The parcel has no corner {@corner + 1}.")
  outline.follow(corner, @tie)[@tie.size]
}

// Follows a change to the parcel's courses, in which `added` new ones took the place of those from
// `start` up to `end`. That's refused if it only removes a course that this is tied to.
pub fn Feature.renumber(edit self, start: Size, end: Size, added: Size) fails Refusal {
  name = copy @name
  match edit @shape {
    :wetland(path) | :crossing_road(path, _) =>
      path.corner = renumbered(name, path.corner, start, end, added)
    :boundary_road(stretch) => {
      // If its last course was replaced by several, it runs along all of them.
      extra = if start <= stretch.last < end { max(added - 1, 0) } else { 0 }
      stretch.first = renumbered(name, stretch.first, start, end, added)
      stretch.last = renumbered(name, stretch.last, start, end, added) + extra
    }
  }
}

fn renumbered(name: Str, position: Size, start: Size, end: Size, added: Size) -> Size {
  if position < start { return position }
  if position >= end { return position - (end - start) + added }
  if added == 0 {
    fail refusal("{name} is tied to course {position + 1}, so change or remove it first.")
  }

  start
}
