// The forms for roads and wetlands.
part of form

pub type FeatureKind = wetland

// A form for a feature that will have this position among the plan's.
pub fn new_feature(kind: FeatureKind, position: Size) -> Form {
  name = Field { label: "Name", example: "" }
  corner = Field { label: "From corner", example: "its number on the map" }
  tie = Field { label: "Tie", example: "courses from that corner to the start, if any" }
  purpose: Purpose = :feature(kind, position)
  match kind {
    :wetland => Form {
      purpose,
      title: "Wetland",
      fields: [name, corner, tie, Field { label: "Outline", example: "N 100; E 80; S 100; W 80" }],
      hint: "The outline has to close within the parcel's tolerance.",
    }
  }
}

pub fn change_feature(position: Size, current: Feature) -> Form {
  (kind, values): (FeatureKind, List<Text>) = match current.shape {
    :wetland(boundary) => (:wetland, traverse_values(boundary))
  }

  var filled = new_feature(kind, position)
  filled.fields[0].value = current.name
  for index, value in values { filled.fields[index + 1].value = value }
  filled
}

fn traverse_values(traverse: Traverse) -> List<Text> {
  ["{traverse.corner + 1}", courses_text(traverse.tie), courses_text(traverse.courses)]
}

fn courses_text(courses: [Course]) -> Text { courses.map(each => "{each}").join("; ") }

pub fn Form.feature(self, kind: FeatureKind) -> Feature {
  name = @fields[0].name()
  match kind {
    :wetland => Feature { name, shape: :wetland(read_traverse(@fields[1..])) }
  }
}

fn Field.name(self) -> Text {
  if @value.is_blank() { fail refusal("{@label}: Write what it's called.") }
  @value.words().list().join(" ")
}

fn read_traverse(fields: [Field]) -> Traverse {
  Traverse {
    corner: fields[0].position(),
    tie: if fields[1].value.is_blank() { [] } else { fields[1].courses() },
    courses: fields[2].courses(),
  }
}

// The position of the corner or course with this number.
fn Field.position(self) -> Size {
  Size.of(@count() - 1) else fail refusal("{@label}: The parcel has no such number.")
}
