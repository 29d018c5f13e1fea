// What follows from a plan: the lots on the ground, or the reason that there aren't any yet.
import ./division { Division, letter }
import ./feature { Placed }
import ./geometry { origin }
import ./outline { Flaw, Outline }
import ./plan { Plan }
import ./refusal { refusal }
import ./schedule { Schedule }

pub data Layout { parcel: Outline, features: List<Placed>, division: Division, schedule: Schedule }

// The same land, divided in another way.
pub fn Layout.redivided(self, divided: Division) -> Layout {
  Layout { ..self, division: divided, schedule: Schedule.new(@parcel, @features, divided) }
}

// Something that was entered earlier, and no longer suits the parcel.
pub type Snag = feature(name: Text, reason: Text) | line(Size)

pub type Plat = flawed(Flaw) | snagged(Outline, Snag) | laid_out(Layout)

pub fn Plat.new(entered: Plan) -> Plat {
  parcel = Outline.new(origin, entered.courses, entered.tolerance) catch flaw {
    return :flawed(flaw)
  }

  var features = List<Placed>()
  for each in entered.features {
    features.push(each.place(parcel) catch refused {
      return :snagged(parcel, :feature(each.name, refused.message))
    })
  }

  divided = Division.new(parcel, entered.lines) catch misfit {
    return :snagged(parcel, :line(misfit.line))
  }

  :laid_out(Layout {
    schedule: Schedule.new(parcel, features, divided),
    parcel,
    features,
    division: divided,
  })
}

// The parcel, or else a refusal that says why there's none.
pub fn Plat.parcel(self) -> read Outline {
  match self {
    :flawed(flaw) => fail refusal("The parcel's outline {flaw}.")
    :snagged(parcel, _) => parcel
    :laid_out(layout) => layout.parcel
  }
}

// The lots, or else a refusal that says why there are none.
pub fn Plat.layout(self) -> read Layout {
  match self {
    :flawed(flaw) => fail refusal("The parcel's outline {flaw}.")
    :snagged(_, :feature(name, reason)) => fail refusal("{name} has to be mended first. {reason}")
    :snagged(_, :line(line)) => fail refusal(
      "Line {letter(line)} no longer crosses a lot. Press x on the Lots page to remove it."
    )
    :laid_out(layout) => layout
  }
}
