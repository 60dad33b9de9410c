# Scout Rating Calibrator

This is a Stet package for analysts who pool scouting reports. One league may rate from 20 to 80 and another from 1 to 10, and some scouts mark higher than others. The package maps every mark onto a scale from 0 to 1, estimates how lenient or harsh each scout is, and gives corrected grades for each player and field.

## Getting started
Make a project and add the package to it, where DIR is the folder that holds this file:

```sh
stet new season tool empty
cd season
stet add DIR scouting/calibrator
```

Put this program in src/main.stet, and run it with `stet run src/main.stet`. It declares two forms, files a report on each, and calibrates the pool. Each comment shows what its line prints.

```stet
import scouting/calibrator { Pool }

type Scouting = Int where 20 <= it <= 80
type OutOfTen = Int where 1 <= it <= 10

data ProForm { pace: Scouting, passing: Scouting }
data CollegeForm { pace: OutOfTen, passing: OutOfTen? }

fn main() {
  var pool = Pool.new()
  ann = pool.find_or_add_scout("Ann")
  bo = pool.find_or_add_scout("Bo")
  kai = pool.find_or_add_player("Kai")
  lou = pool.find_or_add_player("Lou")
  _ = pool.add_report(ann, kai, ProForm { pace: 80, passing: 50 })
  _ = pool.add_report(bo, lou, CollegeForm { pace: 1, passing: none })

  calibration = pool.calibrate(prior_reports: 4)
  Console.print("{calibration.scouts["Ann"].weight}")             // 0.200000000
  Console.print("{calibration.scouts["Ann"].leniency}")           // 0.050000000
  Console.print("{calibration.players["Kai"]["pace"].corrected}") // 0.950000000
}
```

demo/main.stet is a longer example, which `stet run demo/main.stet` runs from this folder.

## How grades are worked out
A *mark* is what a scout writes in a field, and its *grade* is its place in that field's range. A scout's *leniency* is a share of the gap between that scout's grades and everyone's, and it's negative for a harsh scout. That share is the *weight*, which grows as the scout files more reports. `prior_reports` is how many it takes to reach a half.

    grade     = (mark - low) / (high - low)
    weight    = the scout's reports / (the scout's reports + prior_reports)
    leniency  = weight * (the mean of the scout's grades - the mean of all grades)
    corrected = the mean of (grade - its scout's leniency), kept within 0 to 1

In the example, Ann's grades are 1 and 0.5, and Bo's is 0, so her mean of 0.75 is 0.25 above the pool's. Her one report gives her a weight of 1 / (1 + 4), so her leniency is 0.05, and Kai's pace is corrected from 1 to 0.95.

Results are Decimals with nine places, which `F64(x)` converts. A pooled grade also has its `raw` mean and its `correction`, so rank by `raw - correction` to separate players who tie at 0 or 1. This default method assumes that scouts see similar players, so one who's only sent to the best will look lenient. If that's so for yours, [calibrate on shared players](#calibrating-on-shared-players).

An optimized build loads and calibrates 500,000 reports of four fields in about 2 seconds and 170 MB. A development build, which `stet run` makes, is slow beyond about 50,000, so use `stet build` for a whole season.

## Declaring a form
A form is a `data` record. Each field is an integer, a float or a Decimal, and a higher mark is better. An optional field may be left blank. Fields that have the same name are pooled, whatever form they're on.

Write both ends of each range, as in `where 0 <= it <= 100`, on the field, its type or the record. The lowest mark that a field allows is a 0 and the highest is a 1, so `where 1 <= it <= 10, it % 2 == 0` is graded from 2 to 10. If a range is anything but two plain numbers around one field, read [Limits on forms](#limits-on-forms).

A field with no range is refused by name, as in "TryoutForm.grit has no declared range", and so is one that isn't a number. To leave a field out, or to pool it under another name, import `Form` and give the record a line:

```stet
data YouthForm { speed: Int where 0 <= it <= 100, remarks: Text }
YouthForm is Form { speed as "pace"; skip remarks }
```

`calibrator.fields_of<YouthForm>()` returns the ranges that will be used. To have a bad form stop the build, keep that in a constant, as in `const youth_fields = calibrator.fields_of<YouthForm>()`.

## Calls
A `Pool` holds the scouts, the players and the reports, and has these methods.

| Method | What it does |
|-|-|
| `find_or_add_scout(name)`, `find_or_add_player(name)` | Returns the id for a name, adding it if it's new. `find_scout` and `find_player` only look. |
| `add_report(scout, player, form)` | Files a report and returns its id. It fails with `BadField` for a bad form, and with `BadReport` if the scout or the player isn't in the pool, or every field is blank. |
| `remove_report(id)`, `remove_scout(id)`, `remove_player(id)` | Removes one. A scout's or a player's reports go too. |
| `rename_scout(id, name)`, `rename_player(id, name)` | [Corrects a name](#correcting-a-name), and returns the id for the right one. It fails with `BadRename` if the scout or the player isn't in the pool. |
| `scout_of`, `player_of`, `ratings_of`, `has_report`, `reports_by`, `reports_on`, `scout_name`, `player_name` | Follows the links. |
| `calibrate(prior_reports: 5)` | Returns `pool_mean`, `scouts` and `players`, for the reports that are in the pool now. This is the default method. |
| `calibrate_on_shared_players(prior_players: 5)` | Returns the same three by [the second method](#calibrating-on-shared-players), with `comparisons` and `circles`. |

An id from another pool is never taken for someone else. It's refused, as a removed one is, unless both pools happen to have given that id to the same name, or to a report that says the same. To be sure of finding someone in a second pool, look them up by the id's `name`.

## Correcting a name
A rename gives a scout or a player the right name, with all their reports. Calibrations are then as if that name had been used from the start, and the old name is free for someone new.

If somebody has the right name already, the two become one, and every report of both counts. **Joining two entries can't be undone,** since the pool doesn't remember whose reports were whose. If you aren't sure, try it on a `copy` of the pool.

```stet
import scouting/calibrator { Pool }

data YouthForm { pace: Int where 0 <= it <= 100 }

fn main() {
  var pool = Pool.new()
  ann = pool.find_or_add_scout("Ann")
  bo = pool.find_or_add_scout("Bo")
  mensah = pool.find_or_add_player("K. Mensah")
  kai = pool.find_or_add_player("Kai")
  _ = pool.add_report(ann, mensah, YouthForm { pace: 80 })
  _ = pool.add_report(bo, kai, YouthForm { pace: 60 })

  renamed = pool.rename_player(mensah, "Kai")
  Console.print("{pool.reports_on(renamed).size}")              // 2
  Console.print("{pool.find_player("K. Mensah") is none}")      // true
  Console.print("{pool.calibrate_on_shared_players().circles}") // [["Ann", "Bo"]]
}
```

**Ids from under the old name stop working, including those of its reports.** Use the id that the rename returns, and get the reports' new ids from `reports_by` or `reports_on`. Every other id still works, such as `kai` and the id of Bo's report above. Renaming someone to the name that they already have changes nothing.

A rename only visits the reports of the entry that's renamed. An optimized build joins 10,000 pairs of players, in a pool of 500,000 reports, in under a tenth of a second.

## Calibrating on shared players
Choose this method when scouts cover areas of uneven strength, and some of their players are also seen by another scout. It judges each scout only on those. Keep the default when scouts see similar players, or seldom the same ones, since a scout who shares nothing isn't corrected here.

```stet
import scouting/calibrator { Pool }

data YouthForm { pace: Int where 0 <= it <= 100 }

fn main() {
  var pool = Pool.new()
  for (scout, player, pace) in [
    ("Ann", "Kai", 80), ("Ann", "Lou", 90), ("Ann", "Max", 70),
    ("Bo", "Max", 70), ("Bo", "Ned", 20), ("Bo", "Oz", 30),
  ] {
    scout_id = pool.find_or_add_scout(scout)
    player_id = pool.find_or_add_player(player)
    _ = pool.add_report(scout_id, player_id, YouthForm { pace })
  }

  // Ann and Bo agree on Max, so neither is corrected. The default method gives Kai 0.725.
  calibration = pool.calibrate_on_shared_players()
  Console.print("{calibration.comparisons["Ann"].shared_players}") // 1
  Console.print("{calibration.scouts["Ann"].leniency}")            // 0.000000000
  Console.print("{calibration.players["Kai"]["pace"].corrected}")  // 0.800000000
  Console.print("{calibration.circles}")                           // [["Ann", "Bo"]]
}
```

A grade is *shared* if another scout rated the same player in the same field, on any form. A scout's own repeat reports don't make it shared.

    peer grade     = the mean of the other scouts' grades for that player and field
    shared_gap     = the mean of (grade - peer grade), over the scout's shared grades
    shared_players = how many different players those grades are on
    weight         = shared_players / (shared_players + prior_players)
    estimate       = weight * shared_gap
    leniency       = the estimate, held between 0 and (the scout's raw mean - the pool's mean)

Those last two means still cover all grades, and players' grades are corrected as by the default method, whether they're shared or not. `comparisons` has each scout's `shared_players`, `shared_gap` and `estimate`, and `is_held`, which is true if the leniency differs from the estimate. A scout with no shared grade has no `shared_gap`, and a weight, an estimate and a leniency of 0.

`circles` shows where a cross-checker is needed. Two scouts are in one circle if they rated the same player in the same field, or a chain of such pairs links them. A scout who has reports but shares nothing is a circle of one, and a scout with no reports is in none. Each circle's names are sorted. The largest circle comes first, and ties go by their first names.

The method has two limits:
- **A scout is only compared with direct peers.** Two equally lenient scouts who only overlap with each other aren't corrected. Even within a circle, a peer's own leniency isn't taken off first.
- **A harsh scout who's sent to strong players may be held at 0,** because that scout's raw mean is still above the pool's. So may a lenient one who's sent to weak players. If the other scouts there are corrected, the area's grades shift one way, so check `is_held`.

An optimized build calibrates 500,000 reports of four fields this way in 1 to 2 seconds, even if thousands of scouts saw one player.

## What's proved
The compiler proves each statement in these lists, apart from the parts that are said to be only tested.

These hold for grades:
- The low end of the range that was found for a field maps to 0, and the high end to 1. A better mark never gets a worse grade, but the exact grades between the ends are only tested.
- A filed report has one rating for each mark that was given, under its own field's name and by its own field's range.

These hold for the pool:
- Every report has exactly one scout and one player, and both are in the pool.
- A report is accepted just when no field of its form is refused, it has a mark, and its scout and its player are in the pool. It's linked to those two, and everything else stays as it was. A refused report changes nothing.
- Adding a scout or a player leaves the others, and every report, as they were.
- Removing a report, a scout or a player removes just that, with a scout's or a player's reports, and leaves all other scouts, players and reports as they were.
- A rename is refused just when its scout or player isn't in the pool. Then it changes nothing, and nor does a rename to the same name.
- Any other rename moves all of that entry's reports to the entry of the right name, with their ratings as they were, and the old name finds nobody. Whoever had the right name keeps their id, and all other scouts, players and reports stay as they were.
- After a rename, calibrations follow the rules below. It's only tested that they're exactly what they'd be if the right name had been used from the start.
- A scout's or a player's id never finds someone of another name, whichever pool made it. A report's id is matched by a 64-bit hash of what the report says. That this tells two reports apart is only tested, and it wouldn't stop someone who set out to forge a match.

These hold for a calibration, by either method:
- It lists every scout and every player by name, and nobody else.
- The pool's mean is that of all the grades in the pool. A scout's count and raw mean are those of the reports that the scout filed.
- A weight and a leniency follow that method's formulas, and both are 0 for a scout with no reports. A leniency lies between zero and the gap between the scout's raw mean and the pool's mean.
- By the default method, with the same two means, fewer reports never bring a larger weight, or a leniency that's further from zero.
- A player has a grade for just the fields that the reports on that player rate. Its count, its raw mean and its correction come from just those ratings and their scouts' leniencies. `corrected` is `raw - correction`, kept within 0 to 1.
- Means are right to the nearest billionth. Weights, estimates and leniencies are rounded toward zero.

These hold on shared players:
- A scout's shared players, shared gap and estimate follow the formulas, from the reports that are in the pool, and `is_held` is true just when the leniency differs from the estimate.
- A scout whose every shared grade equals its peer grade isn't corrected.
- With the same shared gap and the same two means, fewer shared players never bring a larger weight, or a leniency that's further from zero.
- Every scout with a report is in exactly one circle, and nobody else is in any. Two scouts are in the same circle just when a chain of shared grades links them. The order of the circles and of their names, and that no circle is empty, are only tested.

The proofs about filing a report are checked for a sample form, and not for each of yours. Every proof is about calls that return.

## What's only tested
**Reading a form is only tested.** That covers finding each field's range, refusing a field by name, and reading a mark as a float. So it isn't proved that the range which was found is the one that you declared. Each mark is checked against its field's range as it's filed, and one outside it would panic. It's only tested that no call panics.

The tests also compare whole calibrations by each method with a plain model as reports come and go and names change, and check that the order of the reports changes nothing. test/large.stet checks that known biases are recovered from a generated season. test/crowds.sh runs bench/crowds.stet, which checks the second method's answers and its time on the largest pools, and on a season with uneven areas. test/renames.sh runs bench/renames.stet, which checks the answers and the time of renaming in pools of 500,000 reports. test/unformatted.sh checks the forms that the formatter would rewrite. test/readme.sh runs this page's programs.

To check everything, run `stet prove --thorough` and then `stet test --thorough --scripts`.

## Limits on forms
Few forms need this section, which says how an unusual range is read and when it's refused.

### Constants
An end can be a constant that's written as a number, as in `const top = 80`. It can also be an integer or an untyped float that's worked out from such constants by arithmetic. **No other constant is read as an end,** so a field that has no other range is refused as having "no declared range". If such a constant is in a condition on the record, its field is refused even if it has one. That goes for these:
- A field of a constant record isn't read, as in `where pro.low <= it <= pro.high`.
- The result of a function, or the size of a List, isn't read.
- A constant that's worked out from a typed float or a Decimal isn't read. With `const top: F64 = 5.0`, `-top <= it <= top` is accepted, but `bottom <= it <= top` is refused if `const bottom = -top`.

To get round this, write the end as a number, or give it a constant that's written as one. For whole numbers, you can also give the field a type with a wider range, and keep the condition on the field. A percentage under `where pro.low <= it <= pro.high` is graded from `pro.low` to `pro.high`.

The limits of a `u8` or a `Size` don't count as a range, and nor does a record's `claim`.

### A range beside other conditions
On a type, another condition can follow a comma, as in `where 20 <= it <= 80, it % 5 == 0`. A field takes only one condition, so there write `where 20 <= it <= 80 and it % 5 == 0`. Beside such an `and`, the ends have to be plain numbers.

A range can be joined to an `if` or a `match`, as in `where 20 <= pace <= 80 and if potential is some(p) { p >= pace }`, and the `and` then means the same as a comma. A comparison that's inside one of those or an `every`, or beside an `or`, gives no end.

On the record, a condition about a single field has to be a range or a step, as in `where 20 <= pace <= 80, pace % 5 == 0`. It means the same with `@pace` or `self.pace`. Any other refuses that field, so `where floor <= ceiling and if ceiling > 50 { ceiling % 5 == 0 }` refuses ceiling. Put such a condition on the field or its type.

### Chains
A range can run through several fields in a *chain*, as in `where 20 <= floor <= ceiling <= 80`. Its ends have to be plain numbers, and each field gets both. An optional field with a fallback stands for that field, so `where 20 <= (pace else speed) <= 80` gives pace both ends, and speed neither.

If one term of a chain is a number, no other can be a sum on one field, or that field is refused. So `where 20 <= floor <= ceiling - 10 <= 80` refuses ceiling, and `where 20 <= floor <= ceiling <= floor + 30` refuses floor. Write the second as `where 20 <= floor and floor <= ceiling <= floor + 30`.

### Filters
Two kinds of condition are *filters*. **A filter declares no range**, and there's no warning if you meant it to:
- One is any condition on several fields, other than a range through them. Percentages under `where [pace, passing].all(mark => 20 <= mark <= 80)` are still graded from 0 to 100, and `where floor < ceiling` moves no end of either. Nor does any chain on several fields that has a field in every term, such as `where floor <= ceiling <= floor + 30`.
- The other is a type that picks out some of a form's reports. `PercentForm where 20 <= it.pace <= 80` is graded as a PercentForm, from 0 to 100.

### Floats
A number such as 1.1 differs between an F32 and an F64, and the package can't always tell which an end is. None of this affects a number that both types hold exactly, such as 0.5 or 10.
- On a field or its type, an end that's a constant of the other float type may be refused. Leave the constant's type out.
- On the record, the end has to be written out next to its field. It can't be a constant, even of the field's own type, or the far end of a chain. Nor can it be the end of an optional F32, unless the fallback is a plain number or another rated F32. Put the range on the field.

### Private types
If another module files a form whose field has a private Decimal or distinct type, make that type `pub`. Or keep it private, and write `pub YouthForm is Form` beside the record. The line needs its `pub`.
