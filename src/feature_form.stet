// The forms for roads and wetlands.
part of form

pub type FeatureKind = wetland | boundary_road | crossing_road

// A form for a feature that will have this position among the plan's.
pub fn new_feature(kind: FeatureKind, position: Size) -> Form {
  name = Field { label: "Name", example: "" }
  corner = Field { label: "From corner", example: "its number on the map" }
  tie = Field { label: "Tie", example: "courses from that corner to the start, if any" }
  purpose: Purpose = :feature(kind, position)
  match kind {
    :wetland => Form {
      purpose,
      title: "Wetland",
      fields: [name, corner, tie, Field { label: "Outline", example: "N 100; E 80; S 100; W 80" }],
      hint: "The outline has to close within the parcel's tolerance.",
    }
    :boundary_road => Form {
      purpose,
      title: "Road along the boundary",
      fields: [
        name,
        Field { label: "First course", example: "its number" },
        Field { label: "Last course", example: "if the road goes on past the first" },
        Field { label: "Starts at", example: "feet, if not at the corner" },
        Field { label: "Ends at", example: "feet, if not at the corner" },
      ],
      hint: "The road follows the courses in their order. Both distances are measured from where the first course starts.",
    }
    :crossing_road => Form {
      purpose,
      title: "Road across the parcel",
      fields: [
        name,
        corner,
        tie,
        Field { label: "Centerline", example: "N 10 E 300; N 45 E 200" },
        Field { label: "Width", example: "feet" },
      ],
      hint: "The ends are cut square, so run the centerline on past any boundary that it crosses.",
    }
  }
}

pub fn change_feature(position: Size, current: Feature) -> Form {
  (kind, values): (FeatureKind, List<Text>) = match current.shape {
    :wetland(boundary) => (:wetland, traverse_values(boundary))
    :boundary_road(stretch) => (:boundary_road, stretch_values(stretch))
    :crossing_road(centerline, width) => (:crossing_road, traverse_values(centerline) + ["{width}"])
  }

  var filled = new_feature(kind, position)
  filled.fields[0].value = current.name
  for index, value in values { filled.fields[index + 1].value = value }
  filled
}

fn traverse_values(traverse: Traverse) -> List<Text> {
  ["{traverse.corner + 1}", courses_text(traverse.tie), courses_text(traverse.courses)]
}

fn stretch_values(stretch: Stretch) -> List<Text> {
  // A blank follows the first course, if she changes that.
  last = if stretch.last == stretch.first { "" } else { "{stretch.last + 1}" }
  to = if stretch.to is some(feet) { "{feet}" } else { "" }
  ["{stretch.first + 1}", last, "{stretch.from}", to]
}

fn courses_text(courses: [Course]) -> Text { courses.map(each => "{each}").join("; ") }

pub fn Form.feature(self, kind: FeatureKind) -> Feature {
  name = @fields[0].name()
  shape: feature.Shape = match kind {
    :wetland => :wetland(read_traverse(@fields[1..]))
    :boundary_road => :boundary_road(read_stretch(@fields[1..]))
    :crossing_road => :crossing_road(read_traverse(@fields[1..]), @fields[4].distance())
  }

  Feature { name, shape }
}

fn Field.name(self) -> Text {
  if @value.is_blank() { fail refusal("{@label}: Write what it's called.") }
  @value.words().list().join(" ")
}

fn read_traverse(fields: [Field]) -> Traverse {
  Traverse {
    corner: fields[0].position(),
    tie: if fields[1].value.is_blank() { [] } else { fields[1].straight_courses() },
    courses: fields[2].straight_courses(),
  }
}

fn read_stretch(fields: [Field]) -> Stretch {
  first = fields[0].position()
  last = if fields[1].value.is_blank() { first } else { fields[1].position() }
  Stretch { first, last, from: fields[2].feet() else 0, to: fields[3].feet() }
}

// The position of the corner or course with this number.
fn Field.position(self) -> Size {
  Size.of(@count() - 1) else fail refusal("{@label}: The parcel has no such number.")
}
