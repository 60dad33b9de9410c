// Decides whether an end of a float's range is certain. The compiler gives an end as it prints,
// which doesn't say whether it's an F32 or an F64, and 1.1 is a different number as each.

import ./limits { End }
import ./words { is_number, word_for }

// Returns true if an end may be of the other float type than its field, and would then be a
// different number. `f32_fields` are the fields of the record that are known to be F32s.
pub fn is_uncertain(end: End, is_f32: Bool, f32_fields: [Str]) -> Bool {
  may_be_other_type = match end.origin {
    // A literal has the type of what's next to it, and an F32 with an F64 for its fallback is an
    // F64.
    :literal(fallback) => is_f32 and fallback.any(word => may_be_f64(word, f32_fields))
    :distant_literal | :constant => true
  }

  may_be_other_type and end.number.to_f32().map(narrow => F64(narrow)) != end.number.to_float()
}

fn may_be_f64(word: Str, f32_fields: [Str]) -> Bool {
  not is_number(word) and not f32_fields.any(field => word_for(field) == word)
}
