// Generated square parcels that miss closing, turned to any bearing.
import ./course { Bearing, Course, Feet }
import ./feature { Feature }
import ./plan { Plan }
import ./plans { laid_out }
import ./samples { Slip }
import ./schedule { Row }

pub type Quarter = Int where 0 <= it <= 3

// A 400-foot square, with an error in each of its courses.
pub data Square { turn: Bearing, slips: [Slip; 4] }

pub fn Square.course(self, degrees: Int, feet: Feet) -> Course {
  seconds = (@turn.seconds + degrees * 3600).floor_mod(360 * 3600)
  Course { bearing: Bearing { seconds }, distance: feet }
}

pub fn Square.side(self, position: Int) -> Course {
  @course(90 * position, 400 + Feet.units(@slips[position.floor_mod(4)]))
}

// Its figures as one lot, with these roads.
pub fn Square.lot(self, features: [Feature]) -> Row {
  courses = List.filled_by(4, position => @side(position))
  laid_out(Plan { courses, tolerance: 1000, features }).schedule.rows[0]
}
