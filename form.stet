// Lists a form's rated fields with their scales, or refuses one of them by name.

part grading, marks, scale_search

import type_parts { Optional }
import ./limits { End, Limit }
import ./scale { Grade, Scale, is_scale }
import ./widths

// A record whose fields are rated. A `data` record is one as it stands.
pub trait Form reads {
  note Str

  declarations() -> List<Declaration> uses nothing

  // Returns the mark in each field, in the order of `declarations`, or none where it's blank.
  marks(self) -> List<F64?> uses nothing
}

// A rated field of a form, under the name that it's pooled by.
pub data Field { name: Text, scale: Scale }

// A form that can't be used. `field` is the first one at fault, as the record names it.
pub data BadField { form: Text, field: Text, fault: Fault }

pub table Fault  | explanation: Str {
  not_a_number   | "isn't a number, so it has no range; skip it if it isn't a rating"
  no_range       | "has no declared range"
  no_low_end     | "has no declared range, only a high end"
  no_high_end    | "has no declared range, only a low end"
  joined_range   | "has no range that can be read; beside `and`, write its ends as plain numbers"
  record_rule    | "has a condition on its record that can't be read; put it on the field or its type"
  unusable_range | "has a range whose width is zero, or can't be measured"
  no_end_mark    | "allows no mark at or near an end of its range; write ends that it allows"
  mixed_floats   | "has an end that's a constant of another float type; leave the constant's type out"
  no_name        | "has no name to be pooled by"
  repeated_name  | "is pooled by the same name as an earlier field"
}

BadField is Shown {
  fn text(self) -> Text { "{@form}.{@field} {@fault.explanation}" }
}

// Returns a form's rated fields, in the order that they're declared.
pub fn fields_of<F: Form>() -> List<Field> fails BadField {
  var fields = List<Field>()
  for declaration in F.declarations() {
    if declaration.name.is_empty() { fail declaration.refusal(:no_name) }
    if fields.any(field => field.name == declaration.name) {
      fail declaration.refusal(:repeated_name)
    }

    fields.push(Field { name: declaration.name, scale: declaration.scale() })
  }

  fields
}

// What a form says about one of its fields. `field` is its name in the record, and `name` is the
// one that it's pooled by.
type Declaration { form: Text, field: Text, name: Text, finding: Finding }

fn Declaration.refusal(self, fault: Fault) -> BadField {
  BadField { form: @form, field: @field, fault }
}

fn Declaration.scale(self) -> Scale fails BadField {
  match @finding {
    :usable(scale) => scale
    :refused(fault) => fail @refusal(fault)
  }
}

every record of Mark is Form {
  fn declarations() -> List<Declaration> {
    var names = List<Str>(), f32_fields = List<Str>(), declarations = List<Declaration>()
    names.extend(Self.facts.skipped)
    for part<T> in Self {
      names.push(part.name)
      if T.float_bits() == 32 { f32_fields.push(part.name) }
    }

    for part<T> in Self {
      declarations.push(Declaration {
        form: Self.facts.name,
        field: part.name,
        name: part.note else part.name,
        finding: finding_for<T>(limits.of_field(part.name, names, Self.facts.rules), f32_fields),
      })
    }

    declarations
  }

  fn marks(self) -> List<F64?> {
    var marks = List<F64?>()
    for part in Self { marks.push(self[part].mark()) }
    marks
  }
}
