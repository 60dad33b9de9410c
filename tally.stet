// A running mean of grades or corrections.

import ./scale { Fraction, Offset, units_in_one }

pub type Tally { pub readonly total: i128 = 0, pub readonly count: Size = 0 }
  claim -@count * units_in_one <= @total <= @count * units_in_one

pub fn Tally.new() -> Tally { Tally {} }

pub fn Tally.add(edit self, value: Offset) {
  claim @total == old @total + value.units and @count == old @count + 1

  @total += value.units
  @count += 1
}

// Returns the tally of the values that are left, once those in `part` are taken out.
pub fn Tally.without(self, part: Tally) -> Tally {
  require part.count <= @count,
    (@total - part.total).abs() <= i128(@count - part.count) * units_in_one

  Tally { total: @total - part.total, count: @count - part.count }
}

// Returns the mean to the nearest billionth, or none if nothing has been added.
pub fn Tally.mean(self) -> Offset? {
  claim (result is none) == (@count == 0)
  claim if result is some(mean) { -@count <= 2 * (mean.units * @count - @total) <= @count }

  Fraction.units(Int(try @total.div_round(@count, :half_up)))
}
