# Notes

## Rules that must always hold
1. The lowest mark that a field allows, before any filter, is a 0, and the highest is a 1. A better mark never gets a worse grade. A *filter* is a condition on several fields, other than a range through them, or a type that picks out some of a form's reports. It declares no range.
2. A field is graded by the range that it declares, or else it's refused by name. A range is never guessed, and neither a range nor a field is ever dropped without a word.
3. If a form is accepted, filing any report that it allows never stops the program.
4. By either method, a scout's correction lies between zero and the gap between that scout's raw mean and the pool's mean.
5. By the default method, with the same gap, a scout with fewer reports is never corrected more. On shared players, with both gaps the same, a scout with fewer shared players is never corrected more.
6. On shared players, a scout whose every shared grade equals its peer grade isn't corrected, however strong or weak that scout's other players are.
7. Every scout with a report is in exactly one circle.
8. Each report belongs to exactly one scout and one player, who are both in the pool, whatever is added, removed or renamed.
9. A report or a rename that's refused changes nothing, and a report that's removed has no effect on any grade.
10. An id never finds a scout or a player of another name, or a report that says something else, even in another pool.
11. After a rename, a calibration by either method is exactly what it would be if the reports in the pool had been filed under the right name from the start.

## Other rules
- A field with several ranges, from its type, that type's parents or its record, uses the tightest ends.
- An end that the field doesn't allow moves inward to the nearest mark that it does, so on whole numbers `0 < it < 11` is 1 to 10. If there's no such mark within 100,000 values of the end, the field is refused, as half stars are under `0.0 < it <= 5.0, it % 0.5 == 0.0` on an F64. The written ends stay if they already grade those marks as 0 and 1, as on an open range of F64s.
- In a chain, an end is open or closed by the sign that's next to it. So `20 <= floor < ceiling <= 80` is 20 to 80 for both.
- An optional field with a fallback also stands for that field in a lone comparison, such as `(pace else speed) >= 20`, and inside a chain's sum, so `20 <= (pace else speed) - 10 <= 80` refuses pace. Anywhere else a field in the fallback counts, so `(pace else speed) % 5 == 0` is a filter.
- Names are compared and sorted by their bytes. So "Ann" and "ann" are two scouts, and in a circle "Zed" comes before "ann", and "scout 10" before "scout 2". Two players who share a name need different keys, such as registration numbers, but a scout and a player may share one.
- Reports that a rename moves keep their order, and come after any that the right name had. If a later rename makes a report say just what it first did, its first id finds it again. A scout's or a player's old id never works again.
- The order of a calibration's maps means nothing, and joining or removing an entry may change it.
- Every grade counts the same in a mean, whatever its scout's weight. So a scout's repeat reports on a player all count, and a longer form counts for more in a raw mean, the pool's mean and a shared gap.
- When a mean is rounded, including a peer grade or a shared gap, a half goes away from zero. An estimate and a leniency use the weight before it's rounded, so a sixth of 0.3 is 0.05.
