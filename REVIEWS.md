# Reviews

## 2027-01-07, of 0ca3679
Tried, from a program that imports the package:
- About 110 ways to declare a form, with ranges on types, fields and records, chains, steps, floats, Decimals and skipped fields.
- 1,500 random runs of filing, renaming, joining and removing, with many ties and odd names (empty, a space, a NUL, two spellings of "Zoë"). All 9,000 calibrations by each method matched an exact model written for this review.
- Pools of 500,000 reports, from one scout, on one player, and with every name different, and the largest prior. No calibration took over 3 seconds, and no round of renames or removals over 1.
- The README's three programs, which print what it says.

No bug was found in renaming or calibrating. These three are all in reading a form's range.

### Bugs
In each, `type Percent = Int where 0 <= it <= 100`.

**1. A range that's followed by `and if` or `and match` is dropped, and the grades are wrong with no warning.**

```stet
data A { pace: Percent, potential: Percent? }
  where 20 <= pace <= 80 and if potential is some(p) { p >= pace }
```

- Right: a pace of 20 is a 0 and 80 is a 1, by SPEC.md and rule 1. The range always has to hold, and the record allows no pace outside it. The package gives just that with a comma in place of the `and`, with the `if` in parentheses, or with `and (potential else 100) >= pace`.
- Seen: the form is accepted and graded from 0 to 100, so 20 is 0.2 and 80 is 0.8. If Ann gives Kai 80 on this form, and Bo gives him 80 on the one with the comma, then on shared players Ann is called harsh (-0.033) and Bo lenient (0.033).
- `20 <= a <= 80 and 20 <= b <= 80 and if a > 70 { b >= 30 }` loses both ranges, and a chain through several fields is lost the same way.
- With `pace: Int`, the form is refused with "pace has no declared range", though it has one. So is `pace: Int where 20 <= it <= 80 and if it > 50 { it % 5 == 0 }`.

**2. A range or a step on `self.pace` can be dropped, and the grades are wrong with no warning.**

```stet
data C { pace: Percent } where 20 <= self.pace <= 80 and self.pace % 5 == 0
```

- Right: 20 is a 0 and 80 is a 1, as they are when it's written `pace` or `@pace`, or without the step. This is a condition on one field, so it's no filter.
- Seen: it's graded from 0 to 100, so 20 is 0.2 and 80 is 0.8. So are both fields under `20 <= self.floor <= self.ceiling <= 80`. An Int under `1 <= self.pace <= 10, self.pace % 2 == 0` is graded from 1, where README.md says 2.
- The formatter rewrites `self.pace` as `@pace`, so this needs source that hasn't been formatted. `stet check` and `stet build` accept it without a warning, and formatting it then changes the grades.

**3. A good form is refused if a chain between its fields has a sum in it.**

```stet
data D { floor: Percent, ceiling: Percent } where floor <= ceiling <= floor + 30
```

- Right: both fields are graded from 0 to 100. README.md says that any condition on several fields, other than a range through them, is a filter and moves no end. `floor <= ceiling and ceiling <= floor + 30` is accepted and graded that way.
- Seen: `fields_of` and `add_report` fail with "D.floor has a condition on its record that can't be read; put it on the field or its type". That advice can't be followed, since the condition is about two fields. `a - 10 <= b <= a + 10` is refused too.

### For the owner to decide
README.md or NOTES.md names each of these, but each could hurt a user.
- **A rename ends the ids of the reports that it moves.** File a report on Kia, rename Kia to Kai, and remove the report by its id. That returns false, as if it were gone already, and the report still counts. The dead id prints just as the live one does, and works again if Kai is renamed back to Kia. This is the open question in NOTES.md.
- **A filter that reads like a range moves no end, with no warning.** Percentages under `20 <= floor, floor <= ceiling, ceiling <= 80` are graded 20 to 100 and 0 to 80, so a 50 is 0.375 as a floor and 0.625 as a ceiling. Written as one chain, both are 20 to 80. The README's two examples of filters stay at 0 to 100.
- **Holding a leniency shifts an area's grades.** Ann gives twenty stars 90, Bo gives them 70, and Cy gives twenty others 20. On shared players Bo is held at 0, and every star drops from 0.8 to 0.72. The ticket on renaming says that this stays.
- **The default method marks down a scout who's sent to strong players.** In the same pool it gives the stars 0.64 and the others 0.52, from raw means of 0.8 and 0.2.
- **Some ordinary float forms are refused.** F64s under `0.1 <= a <= b <= 9.9` are, though README.md only asks that a chain's ends be plain numbers. So are half stars under `0.0 < it <= 5.0, it % 0.5 == 0.0`. Both refusals name the field.

## 2027-01-07, a second review, of f587924
The code hasn't changed since the review above, so its three bugs are still open. This one looked elsewhere, from programs that add the package with `stet add`:
- Forms in another module, with private, distinct and generic types, and two forms that share a name.
- Ends that are constants of many kinds, comments and strings inside a condition, optional fields in a chain, swapped names, and fields called `size`, `it` or `try`.
- 1,500 random forms of whole numbers and Decimals, with open and closed ends and steps spread over a type, its parent, the field and the record. Each got the lowest and highest marks that trying every value gave, or was refused where it allowed fewer than two.
- Forms of up to 300 fields. The slowest took 5 seconds to build and run.
- Reports read from CSV, `stet release` of a caller, a bad form in a constant, and the README's time and memory for 500,000 reports. All were as the README says.

### Bugs
All four are in how a form is declared or read.

**1. An optional field in a chain doesn't get the chain's range, and its grades are wrong with no warning.**

```stet
type Percent = Int where 0 <= it <= 100

data A { floor: Percent, ceiling: Percent? } where 20 <= floor <= (ceiling else floor) <= 80
```

- Right: both fields are graded from 20 to 80, or else `ceiling` is refused by name. README.md says that each field in a chain gets both ends, and the record allows no ceiling outside them. An optional can't be compared until it's unwrapped, so it needs the `else`.
- Seen: `floor` is graded from 20 to 80 and `ceiling` from 0 to 100. A report with both at 80 has a floor of 1 and a ceiling of 0.8, and one with both at 20 has 0 and 0.2. If the condition were a filter, it would move no end of `floor` either.
- With `(ceiling else 80)`, the form is refused by name.

**2. Filing a top mark panics, if the high end is an F32 constant and the low end has the same digits.**

```stet
const top: F32 = 1.1

data B { pace: F64 where -1.1 <= it <= top }
```

- Right: `B { pace: top }` is graded 1, or the field is refused by name, as NOTES.md allows. It is refused with `-1.0` or `-top` as the low end.
- Seen: `fields_of` accepts the form, and `add_report` of `B { pace: top }` stops the program with "The call doesn't meet the function's `require` clause". So it does with the range on the record, and with 0.1 in place of 1.1. Few real forms will look like this.

**3. A range whose ends are constants can be refused as "no declared range".**

```stet
data League { low: Int, high: Int }
const pro = League { low: 20, high: 80 }

data C { pace: Int where pro.low <= it <= pro.high }
```

- Right: it's graded from 20 to 80, since README.md says "Use plain numbers or constants". At the least, the refusal shouldn't say that a range is missing when it's there.
- Seen: "C.pace has no declared range". The same goes for an F64 under `bottom <= it <= top` with `const top: F64 = 5.0` and `const bottom = -top`, though `-top <= it <= top` is accepted. It also goes for an end that's a constant worked out by a function, the size of a constant List, or a Decimal constant times a number.

**4. The README's line for a form with a private field type doesn't build.**

```stet
// forms.stet
import scouting/calibrator { Form }

type Stars = distinct Int where 1 <= it <= 5
pub data YouthForm { pace: Stars }
YouthForm is Form

pub fn best() -> YouthForm { YouthForm { pace: 5 } }
```

- Right: another module can file `forms.best()`. README.md says to "make that type `pub`, or write `YouthForm is Form` beside the record".
- Seen: the build fails with `unmet-trait`, just as it does without the line, and for a private Decimal too. The error's advice is to write `pub Stars is scouting/calibrator.…`, which names no trait. It builds, and grades rightly, with `pub YouthForm is Form`.

### For the owner to decide
These follow from README.md or NOTES.md, and aren't in the list above, but each could hurt a user.
- **Rounding alone can set `is_held`,** which the README tells analysts to check. On a 20 to 80 form, Ann gives five players 45, 50, 50, 55 and 60, and Bo gives them 40, 50, 50, 40 and 55. With the default prior, Ann's estimate and her gap from the pool's mean are both exactly 1/24, so nothing should be held. She's reported as held, with an estimate of 0.041666667 and a leniency of 0.041666666, and Bo isn't.
- **A development build takes minutes to load a season.** That's the build that `stet run` makes. It filed 50,000 reports in 3 seconds, 100,000 in 8 and 500,000 in 209, and took 203 more to remove those. An optimized build did each in under a second. The README only says "slow beyond about 50,000".
- **A range that's written as a record's `claim` is passed over, with no warning.** A percentage under `claim 20 <= @pace <= 80` is graded from 0 to 100. Only NOTES.md says so.
