// What follows from a plan: the lots on the ground, or the reason that there aren't any yet.
import ./division { Division, letter }
import ./geometry { origin }
import ./outline { Flaw, Outline }
import ./plan { Plan }
import ./refusal { refusal }
import ./schedule { Schedule }

pub data Layout { parcel: Outline, division: Division, schedule: Schedule }

// Something that was entered earlier, and no longer suits the parcel.
pub type Snag = line(Size)

pub type Plat = flawed(Flaw) | snagged(Outline, Snag) | laid_out(Layout)

pub fn Plat.new(entered: Plan) -> Plat {
  parcel = Outline.new(origin, entered.courses, entered.tolerance) catch flaw {
    return :flawed(flaw)
  }

  divided = Division.new(parcel, entered.lines) catch misfit {
    return :snagged(parcel, :line(misfit.line))
  }

  :laid_out(Layout { schedule: Schedule.new(parcel, divided), parcel, division: divided })
}

pub fn Plat.parcel(self) -> read Outline? {
  match self {
    :flawed(_) => none
    :snagged(parcel, _) => parcel
    :laid_out(layout) => layout.parcel
  }
}

// The lots, or else a refusal that says why there are none.
pub fn Plat.layout(self) -> read Layout {
  match self {
    :flawed(flaw) => fail refusal("The outline {flaw}.")
    :snagged(_, :line(line)) => fail refusal(
      "Line {letter(line)} no longer crosses a lot. Press x on the Lots page to remove it."
    )
    :laid_out(layout) => layout
  }
}
