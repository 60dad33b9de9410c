// Searches for a field's scale, which runs from the lowest mark that its limits allow to the
// highest.

part of form

type Finding = usable(Scale) | refused(Fault)

fn finding_for<T: Mark>(from_record: List<Limit>?, f32_fields: [Str]) -> Finding {
  if not T.is_number() { return :refused(:not_a_number) }

  on_record = from_record else return :refused(:record_rule)
  check_float_ends<T>(on_record, f32_fields) catch fault { return :refused(fault) }
  :usable(scale_of<T>(T.limits() + on_record) catch fault { return :refused(fault) })
}

// An end is read as a float of the field's own type. If it's really of the other type, the field
// may allow marks just beyond what was read. A type can be asked if it does, but a record can't.
fn check_float_ends<T: Mark>(on_record: [Limit], f32_fields: [Str]) fails Fault {
  bits = T.float_bits() else return
  for limit in on_record {
    if limit is :low(end) | :high(end) and widths.is_uncertain(end, bits == 32, f32_fields) {
      fail Fault.record_rule
    }
  }

  for limit in T.limits() {
    (end, side) = match limit {
      :low(low) => (low, Side.low)
      :high(high) => (high, Side.high)
      else => continue
    }

    if widths.is_uncertain(end, bits == 32, f32_fields) {
      just_outside = bound_at<T>(end, side).rank - side.inward
      if T.at_rank(just_outside) is not none { fail Fault.mixed_floats }
    }
  }
}

// Returns the scale on which a field's lowest mark is a 0 and its highest is a 1. There can be
// several ranges, from the field's type, that type's parents and its record.
fn scale_of<T: Mark>(found: [Limit]) -> Scale fails Fault {
  var lows = List<Bound>(), highs = List<Bound>(), steps = List<i128>()
  for limit in found {
    match limit {
      :low(end) => lows.push(bound_at<T>(end, :low))
      :high(end) => highs.push(bound_at<T>(end, :high))
      :multiple_of(step) => steps.push(rank_of<T>(step))
      :unread | :unread_part => {}
    }
  }

  (low, high) = match (lows.max_by(bound => bound.rank), highs.min_by(bound => bound.rank)) {
    (some(tightest_low), some(tightest_high)) => (tightest_low, tightest_high)
    _ if found.has(:unread_part) => fail Fault.joined_range
    (none, none) => fail Fault.no_range
    (none, some(_)) => fail Fault.no_low_end
    (some(_), none) => fail Fault.no_high_end
  }

  if not is_scale(low.written, high.written) { fail Fault.unusable_range }
  lowest = first_allowed<T>(low.rank, high.rank, steps) else fail Fault.no_end_mark
  highest = first_allowed<T>(high.rank, low.rank, steps) else fail Fault.no_end_mark
  if not is_scale(lowest, highest) { fail Fault.unusable_range }

  Scale { low: low.written, high: high.written }.fitted(lowest, highest)
}

// `inward` is what to add to a rank, to go one value from this end of a range toward the other.
table Side | inward: Int {
  low      | 1
  high     | -1
}

// One end of a range. `rank` is that of the nearest value which is inside it.
type Bound { written: F64, rank: i128 }

fn bound_at<T: Mark>(end: End, side: Side) -> Bound fails Fault {
  written = T.read_end(end.number.replace("_", "")) else fail Fault.unusable_range
  rank = rank_of<T>(end.number)
  Bound { written, rank: if end.is_open { rank + side.inward } else { rank } }
}

fn rank_of<T: Mark>(number: Str) -> i128 fails Fault {
  T.rank_of(number.replace("_", "")) else fail Fault.unusable_range
}

// The search for a field's lowest or highest mark runs in the build, so it has to stop somewhere.
const max_tries = 100_000

// Returns the first mark that T allows and that's a multiple of each step, going from one rank
// toward another. It asks the type, and so heeds any kind of condition on that.
fn first_allowed<T: Mark>(from: i128, to: i128, steps: [i128]) -> F64? {
  var rank = from
  for _ in 0..max_tries {
    if steps.all(step => T.is_multiple(rank, step)) and T.at_rank(rank) is some(value) {
      return value.mark()
    }

    if rank == to { break }
    rank += if rank < to { 1 } else { -1 }
  }

  none
}
