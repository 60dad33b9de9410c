# Notes

## Rules that must always hold
1. The lowest mark that a field allows, before any filter, is a 0, and the highest is a 1. A better mark never gets a worse grade. A *filter* is a condition on several fields, other than a range through them, or a type that picks out some of a form's reports. It declares no range. A range that is declared is never dropped without a word: it's used, or its field is refused by name.
2. A field with no declared range is refused by name. Its range is never guessed, and it's never silently left out.
3. By either method, a scout's correction lies between zero and the gap between that scout's raw mean and the pool's mean.
4. By the default method, with the same gap, a scout with fewer reports is never corrected more. On shared players, with both gaps the same, a scout with fewer shared players is never corrected more.
5. Each report belongs to exactly one scout and one player, who are both in the pool, whatever is added, removed or renamed.
6. A report that's refused or removed has no effect on any grade.
7. An id never finds a scout or a player of another name, or a report that says something else, even in another pool.
8. On shared players, a scout whose every shared grade equals its peer grade isn't corrected, however strong or weak that scout's other players are.
9. Every scout with a report is in exactly one circle.
10. After a rename, a calibration by either method is exactly what it would be if the reports in the pool had been filed under the right name from the start.
11. A rename that's refused changes nothing.
12. If a form is accepted, filing any report that it allows never stops the program.

## Other rules
- A field with several ranges, from its type, that type's parents or its record, uses the tightest ends.
- An end that the field doesn't allow moves inward to the nearest mark that it does. So on whole numbers `0 < it < 11` is 1 to 10, and `1 <= it <= 10, it % 2 == 0` is 2 to 10. If there's no such mark within 100,000 values of the end, the field is refused, as half stars are under `0.0 < it <= 5.0, it % 0.5 == 0.0` on an F64. The written ends stay if they already grade those marks as 0 and 1, as on an open range of F64s.
- Names are compared exactly, so "Ann" and "ann" are two scouts. Two players who share a name need different keys, such as registration numbers.
- A scout may take a name that a player has, and the other way round. They stay separate.
- Reports that a rename moves keep their order, and come after any that the right name had. If a later rename makes a report say just what it first did, its first id finds it again. A scout's or a player's old id never works again.
- The order of a calibration's maps means nothing, as with `==` on any Map. Joining two entries may change it, as removing one does.
- A scout may report on a player more than once, and each report counts.
- A scout's raw mean and the pool's mean are over single grades, so a longer form counts for more in them. The same goes for a shared gap.
- A weight only shrinks a scout's own correction. Every report on a player counts the same in a pooled grade, and in a peer grade.
- Means, including peer grades and shared gaps, are rounded to the nearest billionth, with a half going away from zero. A weight, an estimate and a leniency are rounded toward zero. The last two use the weight before it's rounded, so a sixth of 0.3 is 0.05.
- A circle's names are sorted by their bytes, so "Zed" comes before "ann", and "scout 10" before "scout 2".
- A comparison only gives an end if it always has to hold. So `1 <= it <= 5 or it == 9` isn't a range, and the field is refused unless it has another. Nor does one inside an `if`, a `match` or an `every` give an end. Conditions that are joined to one of those by `and` are read as they are with a comma, so `floor <= ceiling and if ceiling > 50 { ceiling % 5 == 0 }` refuses ceiling.
- In a chain through several fields, an end is open or closed by the sign that's next to it. So `20 <= floor < ceiling <= 80` is 20 to 80 for both.
- A chain with a number in it is refused if a sum on one field is compared with that number, even at a distance, as in `20 <= floor <= ceiling <= floor + 30`.
- An optional field with a fallback also stands for that field in a lone comparison, such as `(pace else speed) >= 20`, and inside a chain's sum, so `20 <= (pace else speed) - 10 <= 80` refuses pace. Anywhere else a field in the fallback counts, so `(pace else speed) % 5 == 0` is a filter.
- A float field may be refused if an end is a constant of the other float type, unless both types hold that number exactly, as they do 0.5 or 10. On the record, such a number always has to be written out next to its field, so 9.9 can't be a constant there, or the far end of a chain. Nor can it be the end of an optional F32, unless the fallback is a plain number or another rated F32.
- A record's `claim` isn't a range.
