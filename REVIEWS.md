# Reviews

## 2027-01-08, at d80e98b
**No bug found.** Some of the documented limits can hurt a user, and are below for the owner to decide.

### What I tried
- 1,000 generated companies against trying every cast and every choice of lessons: each one's report, a sheet with hours at or just under a choice's price, and six cast lists with one to three dancers away. They had many ties, free lessons and odd names, such as `--hours`, `NO COVER`, Hebrew, Chinese and emoji. All agreed.
- Teaching a sheet, entering its lessons in `known_by` and running again, on 20,000 generated pieces. None lost cover, but one that I built does (1, below).
- Odd, empty, repeated and missing values for `--away` and `--hours`, and 21 pairs of names that look alike.
- Files that were cut short, doubled, nested, in UTF-16, piped in or reached through a link. A full disk, closed output, and stray Python modules in the current folder.
- Large companies, as a report, a sheet and a list with everyone away. Forty dancers in twenty pieces of thirty parts took 0.2 seconds, 500 such pieces up to 6, a piece of 998 parts 5, and 5,000 dancers up to 17.

### For the owner to decide, worst first
**1. Entering finished lessons can lose the cover that they bought.** Two accepted limits meet here: the second plan needn't be the cheapest, and the sheet and the list use only the plans' learners. Should a chain that's fully rehearsed always be kept?

    {"dancers": [
      {"name": "Ann", "mode": "standing", "skills": ["A"]},
      {"name": "Bo", "mode": "standing", "skills": ["A", "B"]},
      {"name": "Cy", "mode": "standing", "skills": ["B", "C", "E"]},
      {"name": "Di", "mode": "standing", "skills": ["D", "F"]},
      {"name": "Ed", "mode": "standing", "skills": ["D", "E"]},
      {"name": "Flo", "mode": "standing", "skills": ["F"]},
      {"name": "Sam", "mode": "standing", "skills": ["A", "C", "D", "F"], "hours_per_minute": 10}],
     "pieces": [{"name": "Six", "parts": [
      {"name": "A", "dancer": "Ann", "minutes": 1, "needs": ["A"], "known_by": ["Bo"]},
      {"name": "B", "dancer": "Bo", "minutes": 1, "needs": ["B"], "known_by": ["Cy"]},
      {"name": "C", "dancer": "Cy", "minutes": 0.1, "needs": ["C"], "known_by": ["Sam"]},
      {"name": "D", "dancer": "Di", "minutes": 1.2, "needs": ["D"]},
      {"name": "E", "dancer": "Ed", "minutes": 25, "needs": ["E"]},
      {"name": "F", "dancer": "Flo", "minutes": 1, "needs": ["F"], "known_by": ["Sam"]}]}]}

Without the four `known_by` lists, `--hours 13` teaches just those four lessons, and covers Ann by "Bo moves to A, Cy moves to B, Sam takes C". Once they're entered, as README.md says to, Bo is no longer A's learner:
- `--hours 0 --away Ann` says "CAN'T GO ON with Ann away", though that chain has been rehearsed.
- `--away Ann` gives A to Sam, who never learned it.
- `--hours 10` spends all ten hours on teaching A to Sam, which covers nothing new.

**2. The cast list can name someone who hasn't rehearsed, with no warning.** It takes every lesson in the plan as given. In the example company, teach the sheet for 14 hours, and enter its lessons in `known_by`: Cleo for Eddy, Finn for Reed and Bo for Porter. `--hours 14 --away Amara` said that Estuary can't go on. The same command now spends another 14 hours, and gives Tide to Bo, who never learned it. So does plain `--away Amara`. Only `--hours 0` keeps to finished lessons. Should the list mark a learner who isn't in the part's `known_by`?

**3. A piece is called off though a spare dancer knows the part.** This is the open question in NOTES.md. In the example, make Baker's `known_by` `["Cleo", "Amara"]`. `--away Finn --away Amara` says that Night Shift "CAN'T GO ON with Finn away", though Cleo is there, spare and able, and knows Baker.

**4. A dancer who is entered twice can still be their own understudy.** In the example, rename Dev `D'Arcy`, and add a copy as `D’Arcy`, with a curly apostrophe. `--away "D'Arcy"` gives Radio to D’Arcy, and says that both pieces can go on. So does a copy of Dev that ends in U+2800 or U+FFFC, which can look blank, but which Unicode doesn't class as spaces or as invisible. Should such names be refused, or pointed out?

**5. "CAN'T GO ON" can leave out the dancer who could save the piece.** In the example, `--away Bo --away Finn` says that Estuary "CAN'T GO ON with Bo away", though it can do without Bo if Finn comes in. The ticket asks for that wording. Should the line name a missing learner too?

I also saw two limits that the owner has already accepted. With Bo's "tilts" typed as "lifts", Estuary is called off when Amara is away, and nothing is pointed out. And in a trio that I built, the sheet asks for 21 hours to do better, where a learner from neither plan would do so in 3.
