// Forms for the other tests to file. Those can't name these fields' types or call their conditions,
// but the ranges and the conditions still have to count there.
import ../samples { Scouting }

fn is_off_the_ends(mark: Int) -> Bool { 20 < mark < 80 }
type Inside = Scouting where is_off_the_ends(it)

pub data Private { pace: Inside, passing: Scouting where is_off_the_ends(it) }
