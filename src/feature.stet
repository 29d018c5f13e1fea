// Roads and wetlands, as the analyst describes them and as they lie on the ground.
import ./course { Course, Distance }
import ./frontage { Edge }
import ./geometry { Point, Ring }
import ./outline { Outline }
import ./refusal { Refusal, refusal }
import ./right_of_way { RightOfWay }
import ./road { Stretch }

// Courses that start where `tie` leads to from one of the parcel's corners.
pub data Traverse { corner: Size, tie: List<Course>, courses: List<Course> }
  where courses.size > 0,
    tie.all(each => each.curve is none) and courses.all(each => each.curve is none),
    "only the parcel's courses may be curves"

pub type Shape =
  | wetland(Traverse)
  | boundary_road(Stretch)
  | crossing_road(centerline: Traverse, width: Distance)

pub data Feature { name: Text, shape: Shape }

// Where a Shape lies on the ground.
pub type Site = wetland(Outline) | boundary_road(Edge) | crossing_road(RightOfWay)

pub data Placed { name: Text, site: Site }

// The land that it takes up, which isn't usable.
pub fn Placed.ground(self) -> Ring? {
  match @site {
    :wetland(wetland) => wetland.ring
    :boundary_road(_) => none
    :crossing_road(laid) => laid.ground()
  }
}

// What a lot can front on.
pub fn Placed.edges(self) -> List<Edge> {
  match @site {
    :wetland(_) => []
    :boundary_road(edge) => [edge]
    :crossing_road(laid) => laid.edges()
  }
}

pub fn Placed.nearly_meets_parcel(self) -> Bool {
  @site is :crossing_road(laid) and laid.nearly_meets_parcel
}

pub fn rights_of_way(features: [Placed]) -> List<Ring> {
  features.filter_map(each => if each.site is :crossing_road(_) { each.ground() } else { none })
}

// Only a wetland has an outline to close.
pub spec fn Feature.closes(self, tolerance: Int) -> Bool {
  if @shape is :wetland(boundary) { outline.measure_closure(boundary.courses).closes(tolerance) }
}

pub fn Feature.place(self, parcel: Outline) -> Placed fails Refusal {
  claim if succeeds { @closes(parcel.tolerance) }

  site: Site = match @shape {
    :wetland(boundary) => {
      start = boundary.start(parcel)
      wetland = Outline.new(start, boundary.courses, parcel.tolerance) catch flaw {
        fail refusal("The outline {flaw}.")
      }

      :wetland(wetland)
    }
    :boundary_road(stretch) => :boundary_road(road.along(parcel, stretch))
    :crossing_road(centerline, width) => {
      path = outline.follow(centerline.start(parcel), centerline.courses)
      :crossing_road(road.across(parcel, centerline.corner, path, F64(width)))
    }
  }

  Placed { name: @name, site }
}

fn Traverse.start(self, parcel: Outline) -> Point {
  corner =
    parcel.ring.corners.get(@corner) else fail refusal("The parcel has no corner {@corner + 1}.")
  outline.follow(corner, @tie)[@tie.size]
}

// Follows a change to the parcel's courses, in which `added` new ones took the place of those from
// `start` up to `end`. That's refused if it only removes a course that this is tied to.
pub fn Feature.renumber(edit self, start: Size, end: Size, added: Size) fails Refusal {
  name = copy @name
  match edit @shape {
    :wetland(path) | :crossing_road(path, _) =>
      path.corner = renumbered(name, path.corner, start, end, added)
    :boundary_road(stretch) => {
      // If its last course was replaced by several, it runs along all of them.
      extra = if start <= stretch.last < end { max(added - 1, 0) } else { 0 }
      stretch.first = renumbered(name, stretch.first, start, end, added)
      stretch.last = renumbered(name, stretch.last, start, end, added) + extra
    }
  }
}

fn renumbered(name: Str, position: Size, start: Size, end: Size, added: Size) -> Size {
  if position < start { return position }
  if position >= end { return position - (end - start) + added }
  if added == 0 {
    fail refusal("{name} is tied to course {position + 1}, so change or remove it first.")
  }

  start
}
