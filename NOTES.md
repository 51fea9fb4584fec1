# Notes

## Rules that always hold
1. Every cast gives each part a dancer who is there and is listed as able to perform it, and gives nobody two parts in one piece. A part goes only to its usual dancer, its learner in the plan or someone who knows it. A dancer may learn several parts, but only those that they're able to perform, and knowing a part never makes anyone able. A file whose usual cast breaks this rule is refused.
2. Every absence that the old plan covered is still covered, in no more rehearsal hours than it took in that piece, counting every link of the chains. Any other absence is left uncovered only if no amount of rehearsal could cover it. The one exception to both is too few `--hours`, and the report's "Hours for the old cover" are always enough for that cover.
3. Hours in all may rise only for cover that the old plan lacked. A lesson is marked "for new cover" just when the old cover doesn't need it, and then it covers an absence that the old plan missed.
4. If able dancers who already know the parts that they'd take, and are priced at no hours for them, can cover an absence, the new plan and every sheet cover it that way.
5. On the sheet, each part has its new learner, its old learner or nobody, and a lesson is given only if its whole chain is, even a free one. So every recasting works with the sheet's lessons alone.
6. The sheet's lessons never take more than `--hours`, and no other such choice that fits does better: by the most old cover, then the most new cover, then the fewest hours, then the fewest lessons that aren't in the new plan. So enough hours give exactly the new plan. The sheet names the fewest hours that would cover better, unless none would.
7. Who is away never changes who learns what. The cast list keeps the recastings of the report, or of the sheet for the same hours, if they work for all who are away from a piece, even if someone who knows a part would make fewer changes. If one is missing, or they'd give someone two parts or call on someone who is away, the whole piece is cast afresh with the fewest changes, so its other recastings may not be kept. It's called off only if no cast keeps rule 1.
8. Nobody is cast in a part that they haven't learned unless the list says so. A part has been learned by its usual dancer and by those in its `known_by`, whatever its price.
9. A file that spells one skill in two ways that read the same never gets a report, a sheet or a cast list.
10. Every skill that no part needs, and every dancer who knows a part but isn't listed as able to perform it, is pointed out, and nothing else is.

## Other rules
- Two dancers, two pieces or two parts of a piece can't have names that differ only in case, spacing or invisible characters. Nor can two skills anywhere in the file, though one may be repeated exactly. Case follows Unicode's default rules, which don't pair the Turkish ı with I. Spacing is the kind and number of spaces around words, so "floor work" and "floorwork" are two skills.
- A name or a skill can't be blank or have control characters, and a part has to spell its dancers' names exactly.
- Of two spellings of a skill, the message gives the earlier one first, reading dancers before pieces.
- A part's minutes, a dancer's pace and a lesson's hours have at most two decimal places, and are refused above a million, so that no total can overflow.
- A piece is refused if its parts' lists of able dancers have more than 700 million names in all, so that the search's numbers stay in range.
- In the old plan, a tie goes to the dancer who comes first in the file.
- The new plan starts with the rehearsed chains. Where the cheapest plan is passed over, the old cover is planned next, and the rest is added around it.
- Between plans of equal hours, the search prefers the one with fewer lessons for dancers who are already in the piece. Beyond that, a chain may be of any length.
- `--hours` goes by its value, as the file's numbers do, so 14.500 is 14.5 and 1e2 is 100. If it's given twice, the last counts.
- A chain on the sheet may mix the two plans, as when a new learner moves over and an old one fills in.
- On the sheet, a gap that the new plan covers says "NO COVER: too few hours", and "Who learns what" leaves out free lessons.
- The hours that would do better are given even if they're over a million, which `--hours` refuses.
- Whatever follows `--away` is taken as the name, even if it starts with a dash. The names are checked once the whole file has been accepted, so a bad file's message and exit code come first. One message gives all the wrong names, sorted and once each.
- Between fresh casts with as few changes, the cast list doesn't prefer dancers who have rehearsed. With `--hours`, a fresh cast may fill a gap that the sheet shows, though the report and the sheet have only one learner for each part.
- In the cast list, "Usually" is filled in only where a part changes hands. A piece in which someone "has yet to learn" their part still counts as one that can go on.
- "CAN'T GO ON" names the usual cast who are away, in the order of their parts. Then it names, in the file's order, every other absent dancer whom the piece could call on for any of its parts, even one whose return wouldn't save it.
- "Worth checking" has the skills first, in the order in which the dancers first list them, each with its dancers once, in the file's order. Then come those who know a part, by piece, then part, then the order of `known_by`, with no line twice.
- Wherever a report, a sheet or a cast list prints a name or a skill that has a letter of a right-to-left script, it has a left-to-right mark (U+200E) on each side, which takes no width. Digits, accents and punctuation don't count, so "Act ٣" gets no marks, and nor do error messages. A skill's marks go inside its quotes.
