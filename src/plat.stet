// What follows from a plan: the parcel on the ground, or the reason that there isn't one yet.
import ./geometry { origin }
import ./outline { Flaw, Outline }
import ./plan { Plan }

pub type Plat = flawed(Flaw) | closed(Outline)

pub fn Plat.new(entered: Plan) -> Plat {
  parcel = Outline.new(origin, entered.courses, entered.tolerance) catch flaw {
    return :flawed(flaw)
  }

  :closed(parcel)
}
