// Pools scouting reports that use different rating scales, and corrects for each scout's leniency.

pub module

import ./form
import ./scale

// A number with nine decimal places. `F64(x)` converts one.
pub type Fraction = scale.Fraction

// A place on the common scale, from 0 to 1.
pub type Grade = scale.Grade

// A record whose fields are rated. A `data` record is one as it stands. It only needs a line to
// leave a field out, or to pool one under another name:
//
//     CollegeForm is Form { speed as "pace"; skip remarks }
pub trait Form = form.Form

pub type Field = form.Field
pub type Scale = scale.Scale
pub type Rating = form.Rating
pub type BadField = form.BadField
pub type Fault = form.Fault

// Returns a form's rated fields and their ranges, or refuses the first field that can't be rated.
// Keep the result in a constant to have a bad form stop the build.
pub fn fields_of<F: Form>() -> List<Field> fails BadField { form.fields_of<F>() }
