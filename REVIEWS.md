# Reviews

## 2027-01-07, of 0ca3679
Tried, from a program that imports the package:
- About 110 ways to declare a form, with ranges on types, fields and records, chains, steps, floats, Decimals and skipped fields.
- 1,500 random runs of filing, renaming, joining and removing, with many ties and odd names (empty, a space, a NUL, two spellings of "Zoë"). All 9,000 calibrations by each method matched an exact model written for this review.
- Pools of 500,000 reports, from one scout, on one player, and with every name different, and the largest prior. No calibration took over 3 seconds, and no round of renames or removals over 1.
- The README's three programs, which print what it says.

No bug was found in renaming or calibrating. These three are all in reading a form's range.

### Bugs
In each, `type Percent = Int where 0 <= it <= 100`.

**1. A range that's followed by `and if` or `and match` is dropped, and the grades are wrong with no warning.**

```stet
data A { pace: Percent, potential: Percent? }
  where 20 <= pace <= 80 and if potential is some(p) { p >= pace }
```

- Right: a pace of 20 is a 0 and 80 is a 1, by SPEC.md and rule 1. The range always has to hold, and the record allows no pace outside it. The package gives just that with a comma in place of the `and`, with the `if` in parentheses, or with `and (potential else 100) >= pace`.
- Seen: the form is accepted and graded from 0 to 100, so 20 is 0.2 and 80 is 0.8. If Ann gives Kai 80 on this form, and Bo gives him 80 on the one with the comma, then on shared players Ann is called harsh (-0.033) and Bo lenient (0.033).
- `20 <= a <= 80 and 20 <= b <= 80 and if a > 70 { b >= 30 }` loses both ranges, and a chain through several fields is lost the same way.
- With `pace: Int`, the form is refused with "pace has no declared range", though it has one. So is `pace: Int where 20 <= it <= 80 and if it > 50 { it % 5 == 0 }`.

**2. A range or a step on `self.pace` can be dropped, and the grades are wrong with no warning.**

```stet
data C { pace: Percent } where 20 <= self.pace <= 80 and self.pace % 5 == 0
```

- Right: 20 is a 0 and 80 is a 1, as they are when it's written `pace` or `@pace`, or without the step. This is a condition on one field, so it's no filter.
- Seen: it's graded from 0 to 100, so 20 is 0.2 and 80 is 0.8. So are both fields under `20 <= self.floor <= self.ceiling <= 80`. An Int under `1 <= self.pace <= 10, self.pace % 2 == 0` is graded from 1, where README.md says 2.
- The formatter rewrites `self.pace` as `@pace`, so this needs source that hasn't been formatted. `stet check` and `stet build` accept it without a warning, and formatting it then changes the grades.

**3. A good form is refused if a chain between its fields has a sum in it.**

```stet
data D { floor: Percent, ceiling: Percent } where floor <= ceiling <= floor + 30
```

- Right: both fields are graded from 0 to 100. README.md says that any condition on several fields, other than a range through them, is a filter and moves no end. `floor <= ceiling and ceiling <= floor + 30` is accepted and graded that way.
- Seen: `fields_of` and `add_report` fail with "D.floor has a condition on its record that can't be read; put it on the field or its type". That advice can't be followed, since the condition is about two fields. `a - 10 <= b <= a + 10` is refused too.

### For the owner to decide
README.md or NOTES.md names each of these, but each could hurt a user.
- **A rename ends the ids of the reports that it moves.** File a report on Kia, rename Kia to Kai, and remove the report by its id. That returns false, as if it were gone already, and the report still counts. The dead id prints just as the live one does, and works again if Kai is renamed back to Kia. This is the open question in NOTES.md.
- **A filter that reads like a range moves no end, with no warning.** Percentages under `20 <= floor, floor <= ceiling, ceiling <= 80` are graded 20 to 100 and 0 to 80, so a 50 is 0.375 as a floor and 0.625 as a ceiling. Written as one chain, both are 20 to 80. The README's two examples of filters stay at 0 to 100.
- **Holding a leniency shifts an area's grades.** Ann gives twenty stars 90, Bo gives them 70, and Cy gives twenty others 20. On shared players Bo is held at 0, and every star drops from 0.8 to 0.72. The ticket on renaming says that this stays.
- **The default method marks down a scout who's sent to strong players.** In the same pool it gives the stars 0.64 and the others 0.52, from raw means of 0.8 and 0.2.
- **Some ordinary float forms are refused.** F64s under `0.1 <= a <= b <= 9.9` are, though README.md only asks that a chain's ends be plain numbers. So are half stars under `0.0 < it <= 5.0, it % 0.5 == 0.0`. Both refusals name the field.
