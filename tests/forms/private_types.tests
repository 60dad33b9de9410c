// Forms for the other tests to file. Those can't name these fields' types or call their conditions,
// but the ranges and the conditions still have to count there.
import calibrator { Form }
import ../samples { Scouting }

fn is_off_the_ends(mark: Int) -> Bool { 20 < mark < 80 }
type Inside = Scouting where is_off_the_ends(it)

pub data Private { pace: Inside, passing: Scouting where is_off_the_ends(it) }

type Stars = distinct Int where 1 <= it <= 5
type Points = Decimal(1) where 1 <= it <= 5

pub data YouthForm { pace: Stars }
pub YouthForm is Form

pub fn four_stars() -> YouthForm { YouthForm { pace: 4 } }

pub data PointsForm { pace: Points }
pub PointsForm is Form

pub fn four_points() -> PointsForm { PointsForm { pace: 4 } }
