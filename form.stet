// Finds the range that each field of a form declares, and grades a filled-in form by those ranges.

part marks

import type_parts { Optional }
import ./limits { End, Limit }
import ./scale { Grade, Scale, is_scale }
import ./widths

// A record whose fields are rated. A `data` record is one as it stands.
pub trait Form reads {
  note Str

  declarations() -> List<Declaration> uses nothing

  // Returns the mark in each field, in the order of `declarations`, or none where it's blank.
  marks(self) -> List<F64?> uses nothing
}

// A rated field of a form, under the name that it's pooled by.
pub data Field { name: Text, scale: Scale }

// One field of a report, on the common scale.
pub data Rating { field: Text, grade: Grade }

// A form that can't be used. `field` is the first one at fault, as the record names it.
pub data BadField { form: Text, field: Text, fault: Fault }

pub table Fault  | explanation: Str {
  not_a_number   | "isn't a number, so it has no range; skip it if it isn't a rating"
  no_range       | "has no declared range"
  no_low_end     | "has no declared range, only a high end"
  no_high_end    | "has no declared range, only a low end"
  joined_range   | "has no range that can be read; beside `and`, write its ends as plain numbers"
  record_rule    | "has a condition on its record that can't be read; put it on the field or its type"
  unusable_range | "has a range whose width is zero, or can't be measured"
  no_end_mark    | "allows no mark at or near an end of its range; write ends that it allows"
  mixed_floats   | "has an end that's a constant of another float type; leave the constant's type out"
  no_name        | "has no name to be pooled by"
  repeated_name  | "is pooled by the same name as an earlier field"
}

BadField is Shown {
  fn text(self) -> Text { "{@form}.{@field} {@fault.explanation}" }
}

// Returns a form's rated fields, in the order that they're declared.
pub fn fields_of<F: Form>() -> List<Field> fails BadField {
  var fields = List<Field>()
  for declaration in F.declarations() {
    if declaration.name.is_empty() { fail declaration.refusal(:no_name) }
    if fields.any(field => field.name == declaration.name) {
      fail declaration.refusal(:repeated_name)
    }

    fields.push(Field { name: declaration.name, scale: declaration.scale() })
  }

  fields
}

// A form's fields are found once, when the program is built, and not again for each report.
const layout<F: Form>: Layout = layout_of<F>()

type Layout = usable(List<Field>) | refused(BadField)

fn layout_of<F: Form>() -> Layout {
  :usable(fields_of<F>() catch refusal { return :refused(refusal) })
}

// Returns a rating for each field that's filled in.
pub fn ratings_in<F: Form>(form: F) -> List<Rating> fails BadField {
  claim succeeds == is_usable<F>()
  claim if succeeds { are_ratings_of(result, form) }

  match layout<F> {
    :usable(fields) => rate(fields, form.marks())
    :refused(refusal) => fail refusal
  }
}

pub spec fn is_usable<F: Form>() -> Bool { layout<F> is :usable(_) }

pub spec fn is_blank<F: Form>(form: F) -> Bool { count_given(form.marks()) == 0 }

pub spec fn are_ratings_of<F: Form>(ratings: [Rating], form: F) -> Bool {
  layout<F> is :usable(fields) and are_ratings(ratings, fields, form.marks())
}

// Says that there's one rating for each mark, in order, with its own field's name and on its own
// field's scale.
spec fn are_ratings(ratings: [Rating], fields: [Field], marks: [F64?]) -> Bool {
  ratings.size == count_given(marks) and every at in 0..marks.size {
    if marks[at] is some(mark) {
      fields.get(at) is some(field)
        and ratings.get(count_given(marks[..at])) is some(rating)
        and rating.field == field.name
        and field.scale.low <= mark <= field.scale.high
        and rating.grade == field.scale.grade(mark)
    }
  }
}

spec fn count_given(marks: [F64?]) -> Int { marks.count(mark => mark is not none) }

fn rate(fields: [Field], marks: [F64?]) -> List<Rating> {
  claim are_ratings(result, fields, marks)

  var ratings = List<Rating>()
  for at, mark in marks {
    if mark is some(given) {
      ratings.push(Rating { field: fields[at].name, grade: fields[at].scale.grade(given) })
    }
  }

  ratings
}

// What a form says about one of its fields. `field` is its name in the record, and `name` is the
// one that it's pooled by.
type Declaration { form: Text, field: Text, name: Text, finding: Finding }

type Finding = usable(Scale) | refused(Fault)

fn Declaration.refusal(self, fault: Fault) -> BadField {
  BadField { form: @form, field: @field, fault }
}

fn Declaration.scale(self) -> Scale fails BadField {
  match @finding {
    :usable(scale) => scale
    :refused(fault) => fail @refusal(fault)
  }
}

fn finding_for<T: Mark>(from_record: List<Limit>?, f32_fields: [Str]) -> Finding {
  if not T.is_number() { return :refused(:not_a_number) }

  on_record = from_record else return :refused(:record_rule)
  check_float_ends<T>(on_record, f32_fields) catch fault { return :refused(fault) }
  :usable(scale_of<T>(T.limits() + on_record) catch fault { return :refused(fault) })
}

// An end is read as a float of the field's own type. If it's really of the other type, the field
// may allow marks just beyond what was read. A type can be asked if it does, but a record can't.
fn check_float_ends<T: Mark>(on_record: [Limit], f32_fields: [Str]) fails Fault {
  bits = T.float_bits() else return
  for limit in on_record {
    if limit is :low(end) | :high(end) and widths.is_uncertain(end, bits == 32, f32_fields) {
      fail Fault.record_rule
    }
  }

  for limit in T.limits() {
    (end, inward) = match limit {
      :low(low) => (low, 1)
      :high(high) => (high, -1)
      else => continue
    }

    if widths.is_uncertain(end, bits == 32, f32_fields)
        and T.at_rank(bound_at<T>(end, inward).rank - inward) is not none {
      fail Fault.mixed_floats
    }
  }
}

// Returns the scale on which a field's lowest mark is a 0 and its highest is a 1. There can be
// several ranges, from the field's type, that type's parents and its record.
fn scale_of<T: Mark>(found: [Limit]) -> Scale fails Fault {
  var lows = List<Bound>(), highs = List<Bound>(), steps = List<i128>()
  for limit in found {
    match limit {
      :low(end) => lows.push(bound_at<T>(end, 1))
      :high(end) => highs.push(bound_at<T>(end, -1))
      :multiple_of(step) => steps.push(rank_of<T>(step))
      :unread | :unread_part => {}
    }
  }

  (low, high) = match (lows.max_by(bound => bound.rank), highs.min_by(bound => bound.rank)) {
    (some(tightest_low), some(tightest_high)) => (tightest_low, tightest_high)
    _ if found.has(:unread_part) => fail Fault.joined_range
    (none, none) => fail Fault.no_range
    (none, some(_)) => fail Fault.no_low_end
    (some(_), none) => fail Fault.no_high_end
  }

  if not is_scale(low.written, high.written) { fail Fault.unusable_range }
  lowest = first_allowed<T>(low.rank, high.rank, steps) else fail Fault.no_end_mark
  highest = first_allowed<T>(high.rank, low.rank, steps) else fail Fault.no_end_mark
  if not is_scale(lowest, highest) { fail Fault.unusable_range }

  Scale { low: low.written, high: high.written }.fitted(lowest, highest)
}

// One end of a range. `rank` is that of the nearest value which is inside it.
type Bound { written: F64, rank: i128 }

fn bound_at<T: Mark>(end: End, inward: Int) -> Bound fails Fault {
  written = T.read_end(end.number.replace("_", "")) else fail Fault.unusable_range
  rank = rank_of<T>(end.number)
  Bound { written, rank: if end.is_open { rank + inward } else { rank } }
}

fn rank_of<T: Mark>(words: Str) -> i128 fails Fault {
  T.rank_of(words.replace("_", "")) else fail Fault.unusable_range
}

// The search for a field's lowest or highest mark runs in the build, so it has to stop somewhere.
const max_tries = 100_000

// Returns the first mark that T allows and that's a multiple of each step, going from one rank
// toward another. It asks the type, and so heeds any kind of condition on that.
fn first_allowed<T: Mark>(from: i128, to: i128, steps: [i128]) -> F64? {
  var rank = from
  for _ in 0..max_tries {
    if steps.all(step => T.is_multiple(rank, step)) and T.at_rank(rank) is some(value) {
      return value.mark()
    }

    if rank == to { break }
    rank += if rank < to { 1 } else { -1 }
  }

  none
}

every record of Mark is Form {
  fn declarations() -> List<Declaration> {
    var names = List<Str>(), f32_fields = List<Str>(), declarations = List<Declaration>()
    names.extend(Self.facts.skipped)
    for part<T> in Self {
      names.push(part.name)
      if T.float_bits() == 32 { f32_fields.push(part.name) }
    }

    for part<T> in Self {
      declarations.push(Declaration {
        form: Self.facts.name,
        field: part.name,
        name: part.note else part.name,
        finding: finding_for<T>(limits.of_field(part.name, names, Self.facts.rules), f32_fields),
      })
    }

    declarations
  }

  fn marks(self) -> List<F64?> {
    var marks = List<F64?>()
    for part in Self { marks.push(self[part].mark()) }
    marks
  }
}
