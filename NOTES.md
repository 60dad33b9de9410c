# Notes

## Open questions
- **How hard should an estimate be shrunk?** The spec gives no formula. A scout with n reports gets the weight n / (n + k), where k is `prior_reports`, which is 5 unless the caller says otherwise. It isn't estimated from the data.
- **What if a scout only sees strong players?** The spec measures a scout against the pool's mean, so that scout looks lenient, and those players are marked down. If one scout gives twenty stars 80% and another gives twenty weak players 40%, a 50% from the second ranks above the stars. Comparing scouts on the players that they share would avoid this, but could break rule 3.
- **Is "its weight" also a scout's say in the pooled grade?** It's taken to be only the weight of the leniency estimate. Every report on a player counts the same.
- **May a corrected grade leave the scale?** It's taken that it may not, so it stops at 0 and at 1. The raw grade and the correction are given beside it, for ranking players who tie there.
- **Which is the low end, if a field doesn't allow the one that it declares?** The spec maps through the declared range, and rule 1 goes by the marks that are allowed. They differ for `1 <= it <= 10, it % 2 == 0`. Rule 1 is followed, so a 2 there is a 0, while on a plain 1 to 10 form it's 0.111111111.
- **Does a condition between two fields narrow them?** It's taken that it doesn't. Under `where floor < ceiling` on 20 to 80, both are graded from 20 to 80, though no report can have a ceiling of 20. That also goes for one that's really a range for each: percentages under `where [pace, passing].all(mark => 20 <= mark <= 80)` are graded from 0 to 100, with no warning, which falls short of rule 1. Refusing every such condition would be safe, but would also refuse forms that say `pace is not none or passing is not none`.
- **Does a type that picks out some of a form's reports declare a new range?** It's taken that it doesn't, so `ProForm where it.pace >= 50` is graded as a ProForm. But then a league that writes its form as `PercentForm where 20 <= it.pace <= 80` is graded from 0 to 100, with no warning. The two can't be told apart, so the alternative is to refuse both.

## Rules that must always hold
1. The lowest mark that a field allows is a 0, and the highest is a 1. A better mark never gets a worse grade.
2. A field with no declared range is refused by name. Its range is never guessed, and it's never silently left out.
3. A scout's correction lies between zero and the gap between that scout's raw mean and the pool's mean.
4. With the same gap, a scout with fewer reports is never corrected more.
5. Each report belongs to exactly one scout and one player, who are both in the pool, whatever is added or removed.
6. A report that's refused or removed has no effect on any grade.
7. An id never finds a scout or a player of another name, or a report that says something else, even in another pool.

## Other rules
- A field with several ranges, from its type, that type's parents or its record, uses the tightest ends.
- An end that the field doesn't allow moves inward to the nearest mark that it does. So on whole numbers `0 < it < 11` is 1 to 10, and `1 <= it <= 10, it % 2 == 0` is 2 to 10. If there's no such mark within 100,000 values of the end, the field is refused, as half stars are under `0.0 < it <= 5.0, it % 0.5 == 0.0` on an F64. The written ends stay if they already grade those marks as 0 and 1, as on an open range of F64s.
- Names are compared exactly, so "Ann" and "ann" are two scouts. Two players who share a name need different keys, such as registration numbers.
- A scout may report on a player more than once, and each report counts.
- A scout's raw mean and the pool's mean are over single grades, so a longer form counts for more in them. A weight goes by the number of reports.
- Means are rounded to the nearest billionth. A weight and a leniency are rounded toward zero.
- A comparison only gives an end if it always has to hold. So `1 <= it <= 5 or it == 9` isn't a range, and the field is refused unless it has another.
- In a chain through several fields, an end is open or closed by the sign that's next to it. So `20 <= floor < ceiling <= 80` is 20 to 80 for both.
- A float field may be refused if an end is a constant of the other float type, unless both types hold that number exactly, as they do 0.5 or 10. On the record, such a number always has to be written out next to its field, so 9.9 can't be a constant there, or the far end of a chain.
- A record's `claim` isn't a range.
