// Rates a filled-in form by its fields' scales. This much is proved, while finding the scales is
// only tested.

part of form

// One field of a report, on the common scale.
pub data Rating { field: Text, grade: Grade }

// A form's fields are found once, when the program is built, and not again for each report.
const layout<F: Form>: Layout = layout_of<F>()

type Layout = usable(List<Field>) | refused(BadField)

fn layout_of<F: Form>() -> Layout {
  :usable(fields_of<F>() catch refusal { return :refused(refusal) })
}

// Returns a rating for each field that's filled in.
pub fn ratings_in<F: Form>(form: F) -> List<Rating> fails BadField {
  claim succeeds == is_usable<F>()
  claim if succeeds { are_ratings_of(result, form) }

  match layout<F> {
    :usable(fields) => rate(fields, form.marks())
    :refused(refusal) => fail refusal
  }
}

pub spec fn is_usable<F: Form>() -> Bool { layout<F> is :usable(_) }

pub spec fn is_blank<F: Form>(form: F) -> Bool { count_given(form.marks()) == 0 }

pub spec fn are_ratings_of<F: Form>(ratings: [Rating], form: F) -> Bool {
  layout<F> is :usable(fields) and are_ratings(ratings, fields, form.marks())
}

// Says that there's one rating for each mark, in order, with its own field's name and on its own
// field's scale.
spec fn are_ratings(ratings: [Rating], fields: [Field], marks: [F64?]) -> Bool {
  ratings.size == count_given(marks) and every at in 0..marks.size {
    if marks[at] is some(mark) {
      fields.get(at) is some(field)
        and ratings.get(count_given(marks[..at])) is some(rating)
        and rating.field == field.name
        and field.scale.low <= mark <= field.scale.high
        and rating.grade == field.scale.grade(mark)
    }
  }
}

spec fn count_given(marks: [F64?]) -> Int { marks.count(mark => mark is not none) }

fn rate(fields: [Field], marks: [F64?]) -> List<Rating> {
  claim are_ratings(result, fields, marks)

  var ratings = List<Rating>()
  for at, mark in marks {
    if mark is some(given) {
      ratings.push(Rating { field: fields[at].name, grade: fields[at].scale.grade(given) })
    }
  }

  ratings
}
