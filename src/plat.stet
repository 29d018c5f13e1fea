// What follows from a plan: the lots on the ground, or the reason that there aren't any yet.
import ./division { Division, Misfit, letter }
import ./feature { Feature, Placed }
import ./geometry { origin }
import ./junction { Junction }
import ./line { Line }
import ./outline { Flaw, Outline }
import ./plan { Plan }
import ./refusal { refusal }
import ./schedule { Schedule, has_areas_of, has_no_corner_frontage, parent_area }

pub type Layout {
  pub readonly parcel: Outline,
  pub readonly features: List<Placed>,
  pub readonly junctions: List<Junction>,
  pub readonly division: Division,
  pub readonly schedule: Schedule,
}
  // The schedule is that of this parcel and these lots.
  claim @schedule.parent_area == parent_area(@parcel)
  claim @schedule.rows.size == @division.lots.size
  claim every index, lot in @division.lots {
    has_no_corner_frontage(@schedule.rows[index].frontages, lot, @features)
  }

fn Layout.new(
  take parcel: Outline,
  take features: List<Placed>,
  take junctions: List<Junction>,
  lines: [Line],
) -> Layout fails Misfit {
  divided = Division.new(parcel, lines)
  Layout {
    schedule: Schedule.new(parcel, features, junctions, divided),
    parcel,
    features,
    junctions,
    division: divided,
  }
}

// The same land, divided in another way.
pub fn Layout.redivided(self, lines: [Line]) -> Layout fails Misfit {
  Layout.new(@parcel, @features, @junctions, lines)
}

pub fn Layout.nearly_met(self, road: Size) -> List<Text> {
  junction.nearly_met(road, @junctions, @features)
}

// Something that was entered earlier, and no longer suits the parcel.
pub type Snag = feature(name: Text, reason: Text) | line(Size)

pub type Plat = flawed(Flaw) | snagged(Outline, Snag) | laid_out(Layout)

pub fn Plat.new(entered: Plan) -> Plat {
  spec closure = outline.measure_closure(entered.courses)
  claim match result {
    :flawed(:open(shown)) => shown == closure and not closure.closes(entered.tolerance)
    :flawed(_) => true
    :snagged(parcel, _) => parcel.closure == closure and closure.closes(entered.tolerance)
    :laid_out(layout) => layout.parcel.closure == closure and closure.closes(entered.tolerance)
  }

  // There are no lots while any wetland is open.
  claim if result is :laid_out(_) {
    every each in entered.features { each.closes(entered.tolerance) }
  }

  // The outlines and areas follow from the courses and the lines alone, so no road changes them.
  claim if result is :laid_out(layout) {
    Outline.new(origin, entered.courses, entered.tolerance) returns drawn
      and identical(layout.parcel, drawn)
      and Division.new(layout.parcel, entered.lines) returns divided
      and identical(layout.division, divided)
      and has_areas_of(layout.schedule.rows, layout.parcel, layout.division)
  }

  parcel = Outline.new(origin, entered.courses, entered.tolerance) catch flaw {
    return :flawed(flaw)
  }

  features = place_all(entered.features, parcel) catch snag { return :snagged(parcel, snag) }
  junctions = junction.find_all(features, parcel)
  layout = Layout.new(parcel, features, junctions, entered.lines) catch misfit {
    return :snagged(parcel, :line(misfit.line))
  }

  :laid_out(layout)
}

// Trying some lines on a layout shows just what a plan with those lines would.
pub proof fn redividing_is_replanning(entered: Plan, revised: Plan) {
  require identical(revised, Plan { ..entered, lines: revised.lines })
  claim if Plat.new(entered) is :laid_out(layout)
      and layout.redivided(revised.lines) returns tried {
    Plat.new(revised) is :laid_out(shown) and identical(shown, tried)
  }
}

fn place_all(features: [Feature], parcel: Outline) -> List<Placed> fails Snag {
  claim if succeeds {
    every each in features { each.closes(parcel.tolerance) }
  }

  var placed = List<Placed>()
  for each in features {
    placed.push(each.place(parcel) catch refused { fail Snag.feature(each.name, refused.message) })
  }

  placed
}

// The parcel, or else a refusal that says why there's none.
pub fn Plat.parcel(self) -> read Outline {
  match self {
    :flawed(flaw) => fail refusal("The parcel's outline {flaw}.")
    :snagged(parcel, _) => parcel
    :laid_out(layout) => layout.parcel
  }
}

// The lots, or else a refusal that says why there are none.
pub fn Plat.layout(self) -> read Layout {
  match self {
    :flawed(flaw) => fail refusal("The parcel's outline {flaw}.")
    :snagged(_, :feature(name, reason)) => fail refusal("{name} has to be mended first. {reason}")
    :snagged(_, :line(line)) => fail refusal(
      "Line {letter(line)} no longer crosses a lot. Press x on the Lots page to remove it."
    )
    :laid_out(layout) => layout
  }
}
