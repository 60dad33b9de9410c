// Ends that may be of the other float type. The compiler gives an end as it prints, which doesn't
// say whether a constant is an F32 or an F64.
import calibrator { BadField, Form, Pool, fields_of }
import ./helpers { Narrow, One, Tenths, Wide, expect_floats_spread, grades }

// As an F32, 0.7 is rounded down and 1.1 is rounded up.
const narrow_down: F32 = 0.7
const narrow_up: F32 = 1.1
const wide_down: F64 = 0.7
const wide_up: F64 = 1.1
const untyped_down = 0.7
const untyped_up = 1.1

type WideTo = Wide where it <= narrow_up

test "an end of the other float type is refused, and doesn't panic at the top mark" {
  var pool = Pool.new()
  ann = pool.find_or_add_scout("Ann")
  kai = pool.find_or_add_player("Kai")
  expect pool.add_report(ann, kai, One<WideTo> { pace: narrow_up }) fails BadField {
    form: "One",
    field: "pace",
    fault: :mixed_floats,
  }
}

fn expect_spread_or_refused<F: Form>(form_with: fn(F64) -> F?) {
  _ = fields_of<F>() catch refusal {
    expect refusal.field == "pace"
    return
  }

  expect_floats_spread(form_with)
}

type WideFrom = Wide where narrow_down <= it
type WideAbove = Wide where narrow_down < it
type WideBelow = Wide where it < narrow_up
type WideInside = Wide where it <= narrow_down
type NarrowAbove = Narrow where wide_up < it
type NarrowBelow = Narrow where it < wide_down

data WideOnRecord { pace: Wide } where narrow_down <= pace
data NarrowOnRecord { pace: Narrow } where pace <= wide_up

test "under a constant of the other width, the end marks are a 0 and a 1, or the field is refused" {
  expect_spread_or_refused(mark => One<WideTo> { pace: try WideTo.of(mark) })
  expect_spread_or_refused(mark => One<WideTo?> { pace: try WideTo.of(mark) })
  expect_spread_or_refused(mark => One<WideFrom> { pace: try WideFrom.of(mark) })
  expect_spread_or_refused(mark => One<WideAbove> { pace: try WideAbove.of(mark) })
  expect_spread_or_refused(mark => One<WideBelow> { pace: try WideBelow.of(mark) })
  expect_spread_or_refused(mark => One<WideInside> { pace: try WideInside.of(mark) })
  expect_spread_or_refused(mark => One<NarrowAbove> { pace: try NarrowAbove.of(F32(mark)) })
  expect_spread_or_refused(mark => One<NarrowBelow> { pace: try NarrowBelow.of(F32(mark)) })
  expect_spread_or_refused(mark => {
    if narrow_down <= mark { some(WideOnRecord { pace: mark }) } else { none }
  })

  expect_spread_or_refused(mark => {
    if F32(mark) <= wide_up { some(NarrowOnRecord { pace: F32(mark) }) } else { none }
  })
}

data Uncertain { pace: F64 } where 0.0 <= pace <= untyped_up

test "a record can't be asked which float its end is, so its field is refused" {
  expect fields_of<Uncertain>() fails BadField { field: "pace", fault: :record_rule, .. }
}

type WideOwn = F64 where wide_down <= it < untyped_up
type NarrowOwn = F32 where untyped_down < it <= narrow_up
type NarrowWithin = F32 where wide_down <= it <= wide_up

const exact = 2.0
const top_tenths: Tenths = 1.1

data Exact { pace: F64 } where 0.7 <= pace <= exact
data InTenths { pace: Tenths } where -0.7 <= pace <= top_tenths
data Negative { pace: F32 } where -1.10 <= pace <= -0.7

test "an end whose value is certain is accepted" {
  expect_floats_spread(mark => One<WideOwn> { pace: try WideOwn.of(mark) })
  expect_floats_spread(mark => One<NarrowOwn> { pace: try NarrowOwn.of(F32(mark)) })
  expect_floats_spread(mark => One<NarrowWithin> { pace: try NarrowWithin.of(F32(mark)) })
  expect_floats_spread(mark => if 0.7 <= mark { some(Exact { pace: mark }) } else { none })
  expect fields_of<InTenths>() succeeds
  expect fields_of<Negative>() succeeds
}

data MirroredOnField { pace: F64 where -1.1 <= it <= narrow_up }
data MirroredOnRecord { pace: F64 } where -1.1 <= pace <= narrow_up
data MirroredLiteral { pace: F64 where -1.1 <= it <= 1.1 }

test "a constant isn't taken for a literal because the other end has its digits" {
  expect fields_of<MirroredOnField>() fails BadField { field: "pace", fault: :mixed_floats, .. }
  expect fields_of<MirroredOnRecord>() fails BadField { field: "pace", fault: :record_rule, .. }

  var pool = Pool.new()
  ann = pool.find_or_add_scout("Ann")
  kai = pool.find_or_add_player("Kai")
  expect pool.add_report(ann, kai, MirroredOnField { pace: narrow_up }) fails BadField {
    field: "pace",
    ..,
  }

  expect pool.add_report(ann, kai, MirroredOnRecord { pace: narrow_up }) fails BadField {
    field: "pace",
    ..,
  }

  expect pool.reports_on(kai).is_empty()

  expect grades(MirroredLiteral { pace: 0.0 }) == [0.5]
  expect grades(MirroredLiteral { pace: 1.1 }) == [1]
}

data OwnOnRecord { pace: F64 } where -1.1 <= pace <= wide_up
data OwnOnField { pace: F64 where -1.1 <= it <= wide_up }

test "a constant of the field's own type is refused on the record, and accepted on the field" {
  expect fields_of<OwnOnRecord>() fails BadField { field: "pace", fault: :record_rule, .. }
  expect grades(OwnOnField { pace: 0.0 }) == [0.5]
}
