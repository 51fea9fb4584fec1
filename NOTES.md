# Notes

## Open questions
- **Where is the company's own Python module?** It didn't come with the spec, so this project has a stand-in with the three stages that the spec names. Its rules for ability and price, and the company file that feeds it, are our guesses.
- **Is an absence counted by the piece or by the evening?** We count by the piece: a dancer who is in three pieces makes three absences. So a piece keeps its cover even if the same dancer's absence stops another piece, and hours are compared within each piece. Counted by the evening, rule 5 can fail. Say Ann has a solo that nobody can cover, so only Bo's evening counts. His cover can go from one 5-hour lesson to a 21-hour chain through Ann's part in their duet, though the duet's total falls from 25 hours to 21.
- **Does "two parts in one piece" forbid learning two?** We take it to mean performing two, since a dancer who moves over has to know two. So, in both plans, one dancer may learn several parts of a piece.
- **May the new plan take more hours in all?** We say yes, but only to cover absences that the old plan didn't. Those hours are shown apart.
- **Does the plan have to be the very cheapest that keeps the rules?** We say no, since the spec only limits the old cover's hours. When the cheapest plan found breaks rule 5, the second plan may cost more than it needs to. That happened in 26 of 10,000 generated pieces of three to six parts, at worst with 75 hours where 47.75 would do. If two cheapest plans tie, the order of the dancers in the file can decide it, as between 21 hours and 16. The alternative is an exact search, which could be very slow on a large piece.
- **Should the command question a file that may have a slip?** It doesn't now. A dancer whose skill is spelled "Lifts" isn't able to perform a part that needs "lifts". Nor is one who's in a part's `known_by` but lacks its mode or skills. Both are passed over in silence, so the report may say "nobody else is able". The alternative is to warn, or to refuse the file.

## Rules that always hold
1. Nobody is given a part that they aren't listed as able to perform.
2. Nobody performs two parts in one piece.
3. A recasting fills every part with someone who is there and has learned it.
4. Every absence that the old plan covered is still covered.
5. Covering those absences never takes more rehearsal hours than it did, counting every link of their chains.
6. An absence is left uncovered only if no amount of rehearsal could cover it.
7. A lesson is marked "for new cover" just when the old cover doesn't need it, and then it covers an absence that the old plan missed.

## Other rules
- Between plans of equal hours, the search prefers the one with fewer lessons for dancers who are already in the piece. Beyond that, a chain may be of any length.
- Two dancers, two pieces or two parts of a piece can't have names that differ only in case, spacing or invisible characters. Case follows Unicode's default rules, which don't pair the Turkish ı with I. Everywhere else, names and skills have to be spelled exactly.
- The usual cast has to keep rules 1 and 2 as well, or the file is refused.
- A part's minutes, a dancer's pace and a lesson's hours have at most two decimal places, and are refused above a million, so that no total can overflow.
- A piece is refused if its parts' lists of able dancers have more than 700 million names in all, so that the search's numbers stay in range.
- In the old plan, a tie goes to the dancer who comes first in the file.
