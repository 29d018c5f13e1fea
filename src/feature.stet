// Roads and wetlands, as the analyst describes them and as they lie on the ground.
import ./course { Course }
import ./geometry { Point }
import ./outline { Closure, Outline }
import ./refusal { Refusal, refusal }

// Courses that start where `tie` leads to from one of the parcel's corners.
pub data Traverse { corner: Size, tie: List<Course>, courses: List<Course> }

pub type Shape = wetland(Traverse)

pub data Feature { name: Text, shape: Shape }

// `ground` is the land that it takes up, which isn't usable. `closure` is a wetland's.
pub data Placed { name: Text, ground: List<Point>?, closure: Closure? = none }

pub fn Feature.place(self, parcel: Outline) -> Placed fails Refusal {
  match @shape {
    :wetland(boundary) => {
      start = boundary.start(parcel)
      wetland = Outline.new(start, boundary.courses, parcel.tolerance) catch flaw {
        fail refusal("The outline {flaw}.")
      }

      Placed { name: @name, ground: wetland.corners, closure: wetland.closure }
    }
  }
}

fn Traverse.start(self, parcel: Outline) -> Point {
  corner = parcel.corners.get(@corner) else fail refusal("The parcel has no corner {@corner + 1}.")
  outline.follow(corner, @tie)[@tie.size]
}

// Follows a change to the parcel's courses, in which `added` new ones took the place of those from
// `start` up to `end`. That's refused if it only removes a course that this is tied to.
pub fn Feature.renumber(edit self, start: Size, end: Size, added: Size) fails Refusal {
  name = copy @name
  match edit @shape {
    :wetland(boundary) => boundary.corner = renumbered(name, boundary.corner, start, end, added)
  }
}

fn renumbered(name: Str, position: Size, start: Size, end: Size, added: Size) -> Size {
  if position < start { return position }
  if position >= end { return position - (end - start) + added }
  if added == 0 {
    fail refusal("{name} is tied to course {position + 1}, so change or remove it first.")
  }

  start
}
