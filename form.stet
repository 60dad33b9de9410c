// Finds the range that each field of a form declares, and grades a filled-in form by those ranges.

import type_parts { Optional, Range, Rule }
import ./scale { Grade, Scale, is_scale }

// A record whose fields are rated. A `data` record is one as it stands.
pub trait Form reads {
  note Str

  declarations() -> List<Declaration> uses nothing

  // Returns the mark in each field, in the order of `declarations`, or none where it's blank.
  marks(self) -> List<F64?> uses nothing
}

// A rated field of a form, under the name that it's pooled by.
pub data Field { name: Text, scale: Scale }

// One field of a report, on the common scale.
pub data Rating { field: Text, grade: Grade }

// A form that can't be used. `field` is the first one at fault, as the record names it.
pub data BadField { form: Text, field: Text, fault: Fault }

pub table Fault  | explanation: Str {
  not_a_number   | "isn't a number, so it has no range; skip it if it isn't a rating"
  no_range       | "has no declared range"
  no_low_end     | "has no declared range, only a high end"
  no_high_end    | "has no declared range, only a low end"
  unusable_range | "has a range whose width is zero, or can't be measured"
  no_name        | "has no name to be pooled by"
  repeated_name  | "is pooled by the same name as an earlier field"
}

BadField is Shown {
  fn text(self) -> Text { "{@form}.{@field} {@fault.explanation}" }
}

// Returns a form's rated fields, in the order that they're declared.
pub fn fields_of<F: Form>() -> List<Field> fails BadField {
  var fields = List<Field>()
  for declaration in F.declarations() {
    if declaration.name.is_empty() { fail declaration.refusal(:no_name) }
    if fields.any(field => field.name == declaration.name) {
      fail declaration.refusal(:repeated_name)
    }

    fields.push(Field { name: declaration.name, scale: declaration.scale() })
  }

  fields
}

// A form's fields are found once, when the program is built, and not again for each report.
const layout<F: Form>: Layout = layout_of<F>()

type Layout = usable(List<Field>) | refused(BadField)

fn layout_of<F: Form>() -> Layout {
  :usable(fields_of<F>() catch refusal { return :refused(refusal) })
}

// Returns a rating for each field that's filled in.
pub fn ratings_in<F: Form>(form: F) -> List<Rating> fails BadField {
  fields = match layout<F> {
    :usable(found) => found
    :refused(refusal) => fail refusal
  }

  var ratings = List<Rating>()
  for at, mark in form.marks() {
    if mark is some(given) {
      ratings.push(Rating { field: fields[at].name, grade: fields[at].scale.grade(given) })
    }
  }

  ratings
}

// What a form says about one of its fields. `field` is its name in the record, and `name` is the
// one that it's pooled by.
type Declaration { form: Text, field: Text, name: Text, is_number: Bool, ends: Ends }

fn Declaration.refusal(self, fault: Fault) -> BadField {
  BadField { form: @form, field: @field, fault }
}

fn Declaration.scale(self) -> Scale fails BadField {
  if not @is_number { fail @refusal(:not_a_number) }
  if @ends.has_unreadable { fail @refusal(:unusable_range) }

  match (@ends.lows.max(), @ends.highs.min()) {
    (none, none) => fail @refusal(:no_range)
    (none, some(_)) => fail @refusal(:no_low_end)
    (some(_), none) => fail @refusal(:no_high_end)
    (some(low), some(high)) if is_scale(low, high) => Scale { low, high }
    (some(_), some(_)) => fail @refusal(:unusable_range)
  }
}

// Every bound on a field. There can be several, from its type, that type's parents and its record.
type Ends { lows: List<F64> = [], highs: List<F64> = [], has_unreadable: Bool = false }

fn ends_of<T: Mark>(ranges: [Range]) -> Ends {
  var ends = Ends {}
  for range in ranges {
    if range.low is some(end) {
      if T.read_end(end.words) is some(low) {
        ends.lows.push(low)
      } else {
        ends.has_unreadable = true
      }
    }

    if range.high is some(end) {
      if T.read_end(end.words) is some(high) {
        ends.highs.push(high)
      } else {
        ends.has_unreadable = true
      }
    }
  }

  ends
}

// Returns the ranges that these rules put on the value of one part, which is "" for a type's `it`.
fn ranges_on(part: Str, rules: [Rule]) -> List<Range> {
  rules.filter_map(rule => rule.range).filter(range => range.part == part and range.unit == :number)
}

every record of Mark is Form {
  fn declarations() -> List<Declaration> {
    var declarations = List<Declaration>()
    for part<T> in Self {
      declarations.push(Declaration {
        form: Self.facts.name,
        field: part.name,
        name: part.note else part.name,
        is_number: T.is_number(),
        ends: ends_of<T>(T.ranges() + ranges_on(part.name, Self.facts.rules)),
      })
    }

    declarations
  }

  fn marks(self) -> List<F64?> {
    var marks = List<F64?>()
    for part in Self { marks.push(self[part].mark()) }
    marks
  }
}

// The type of a form's field. Every type has this, so that one which isn't a number can be refused
// by its field's name.
trait Mark reads {
  is_number() -> Bool uses nothing { true }
  ranges() -> List<Range> uses nothing { [] }

  // Reads an end of a range. This has to round as `mark` does, or a mark at that end would miss it.
  read_end(words: Str) -> F64? uses nothing { words.to_float() }

  mark(self) -> F64? uses nothing
}

Int is Mark {
  fn mark(self) -> F64? { F64(self) }
}

i8 is Mark {
  fn mark(self) -> F64? { F64(self) }
}

i16 is Mark {
  fn mark(self) -> F64? { F64(self) }
}

i32 is Mark {
  fn mark(self) -> F64? { F64(self) }
}

i128 is Mark {
  fn mark(self) -> F64? { F64(self) }
}

u8 is Mark {
  fn mark(self) -> F64? { F64(self) }
}

u16 is Mark {
  fn mark(self) -> F64? { F64(self) }
}

u32 is Mark {
  fn mark(self) -> F64? { F64(self) }
}

u64 is Mark {
  fn mark(self) -> F64? { F64(self) }
}

F64 is Mark {
  fn mark(self) -> F64? { self }
}

// These have ranges of their own, which aren't rating scales. Their lines leave those out.
Size is Mark {
  fn mark(self) -> F64? { F64(self) }
}

SafeInt is Mark {
  fn mark(self) -> F64? { F64(self) }
}

Ascii is Mark {
  fn mark(self) -> F64? { F64(self) }
}

F32 is Mark {
  fn read_end(words: Str) -> F64? { F64(try words.to_f32()) }
  fn mark(self) -> F64? { F64(self) }
}

Optional<T: Mark> is Mark {
  fn is_number() -> Bool { T.is_number() }
  fn ranges() -> List<Range> { T.ranges() }
  fn read_end(words: Str) -> F64? { T.read_end(words) }
  fn mark(self) -> F64? { (try self).mark() }
}

every Decimal is Mark {
  fn read_end(words: Str) -> F64? { F64(try Self.read(words)) }
  fn mark(self) -> F64? { F64(self) }
}

// A wrapper has exactly one part.
every wrapper of Mark is Mark {
  fn is_number() -> Bool {
    for _<T> in Self { return T.is_number() }
    never
  }

  fn ranges() -> List<Range> {
    for _<T> in Self { return T.ranges() + ranges_on("", Self.facts.rules) }
    never
  }

  fn read_end(words: Str) -> F64? {
    for _<T> in Self { return T.read_end(words) }
    never
  }

  fn mark(self) -> F64? {
    for part in Self { return self[part].mark() }
    never
  }
}

every other type is Mark {
  fn is_number() -> Bool { false }
  fn mark(self) -> F64? { none }
}
