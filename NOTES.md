# Notes

## Open questions
- What if another Python module charges hours for a part that's in the dancer's `known_by`? The stand-in never does. The plans go by the module's prices, so rule 15 wouldn't count that part as known.

## Rules that always hold
1. Nobody is given a part that they aren't listed as able to perform. Knowing a part never makes anyone able to perform it.
2. Nobody performs two parts in one piece, though a dancer may learn several.
3. A recasting, or a piece's table in the cast list, fills every part with someone who is there, and who knows it or is its learner in the plan.
4. Every absence that the old plan covered is still covered, unless `--hours` is too few for that. The report's "Hours for the old cover" are always enough.
5. Covering those absences never takes more rehearsal hours than it did, counting every link of their chains. Hours in all may rise, but only for cover that the old plan lacked.
6. An absence is left uncovered only if no amount of rehearsal could cover it, or `--hours` is too few.
7. A lesson is marked "for new cover" just when the old cover doesn't need it, and then it covers an absence that the old plan missed.
8. A file that spells one skill in two ways that read the same never gets a report, a sheet or a cast list.
9. Every skill that no part needs, and every dancer who knows a part but isn't listed as able to perform it, is pointed out, and nothing else is.
10. On the sheet, each part has its new learner, its old learner or nobody, and a lesson is given only if its whole chain is, even a free one. So every recasting works with the sheet's lessons alone.
11. The sheet's lessons never take more than `--hours`, and no other such choice that fits does better: by the most old cover, then the most new cover, then the fewest hours, then the fewest lessons that aren't in the new plan. So enough hours give exactly the new plan.
12. The sheet names the fewest hours that would cover better, by old cover and then new, unless none would.
13. Where the recastings in the report, or on the sheet for the same hours, work for all who are away from a piece, the cast list keeps them, even if someone who knows a part would make fewer changes. Who is away never changes who learns what.
14. Otherwise the list may also give a part to anyone who is able and knows it, and the fewest parts change hands. A piece is called off only if those who are there can't fill it with their usual parts, the plan's lessons and the parts that they know and are able to perform.
15. If able dancers who already know the parts that they'd take can cover an absence, the new plan and every sheet cover it that way, with no hours anywhere in its chain.
16. Nobody is cast in a part that they haven't learned unless the list says so. A part has been learned by its usual dancer and by those in its `known_by`, whatever its price.

## Other rules
- The stand-in module and the company file are the ones to use.
- An absence is one dancer missing from one piece, and the two plans' hours are compared within each piece. `--hours` is for all the pieces together.
- The second plan needn't be the very cheapest that keeps the rules. No exact search is wanted.
- Between plans of equal hours, the search prefers the one with fewer lessons for dancers who are already in the piece. Beyond that, a chain may be of any length.
- Two dancers, two pieces or two parts of a piece can't have names that differ only in case, spacing or invisible characters. Nor can two skills anywhere in the file, though one may be repeated exactly. A part has to spell its dancers' names exactly.
- In those comparisons, case follows Unicode's default rules, which don't pair the Turkish ı with I. Spacing is the kind and number of spaces around words, so "floor work" and "floorwork" are two skills.
- A skill, like a name, can't be blank or have control characters.
- Of two spellings of a skill, the message gives the earlier one first, reading dancers before pieces.
- "Worth checking" has the skills first, in the order in which the dancers first list them, each with its dancers once, in the file's order. Then come those who know a part, by piece, then part, then the order of `known_by`, with no line twice.
- The usual cast has to keep rules 1 and 2 as well, or the file is refused.
- A part's minutes, a dancer's pace and a lesson's hours have at most two decimal places, and are refused above a million, so that no total can overflow.
- A piece is refused if its parts' lists of able dancers have more than 700 million names in all, so that the search's numbers stay in range.
- In the old plan, a tie goes to the dancer who comes first in the file.
- `--hours` goes by its value, as the file's numbers do, so 14.500 is 14.5 and 1e2 is 100. If it's given twice, the last counts.
- A chain on the sheet may mix the two plans, as when a new learner moves over and an old one fills in.
- The hours that would do better are given even if they're over a million, which `--hours` refuses.
- If one of a piece's recastings is missing, or together they'd give someone two parts or call on someone who is away, the whole piece is cast afresh, so its other recastings may not be kept. Between casts with as few changes, it doesn't prefer dancers who have rehearsed.
- "CAN'T GO ON" names every absent dancer whom the piece could call on for any of its parts, even one whose return wouldn't save it.
- The names after `--away` are checked once the whole file has been accepted, so a bad file's message and exit code come first. One message gives all the wrong names, sorted and once each.
- Whatever follows `--away` is taken as the name, even if it starts with a dash.
- A right-to-left letter is any letter of a right-to-left script. Digits, accents and punctuation don't count, so "Act ٣" gets no marks. A skill's marks go inside its quotes.
