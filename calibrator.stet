// Pools scouting reports that use different rating scales, and corrects for each scout's leniency.

pub module

import ./scale

// A number with nine decimal places. `F64(x)` converts one.
pub type Fraction = scale.Fraction

// A place on the common scale, from 0 to 1.
pub type Grade = scale.Grade
