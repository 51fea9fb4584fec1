# Reviews

## 2027-01-08, at d80e98b
**No bug found.** Some of the documented limits can hurt a user, and are below for the owner to decide.

### What I tried
- 1,000 generated companies against trying every cast and every choice of lessons: each one's report, a sheet with hours at or just under a choice's price, and six cast lists with one to three dancers away. They had many ties, free lessons and odd names, such as `--hours`, `NO COVER`, Hebrew, Chinese and emoji. All agreed.
- Teaching a sheet, entering its lessons in `known_by` and running again, on 20,000 generated pieces. None lost cover, but one that I built does (1, below).
- Odd, empty, repeated and missing values for `--away` and `--hours`, and 21 pairs of names that look alike.
- Files that were cut short, doubled, nested, in UTF-16, piped in or reached through a link. A full disk, closed output, and stray Python modules in the current folder.
- Large companies, as a report, a sheet and a list with everyone away. Forty dancers in twenty pieces of thirty parts took 0.2 seconds, 500 such pieces up to 6, a piece of 998 parts 5, and 5,000 dancers up to 17.

### For the owner to decide, worst first
**1. Entering finished lessons can lose the cover that they bought.** Two accepted limits meet here: the second plan needn't be the cheapest, and the sheet and the list use only the plans' learners. Should a chain that's fully rehearsed always be kept?

    {"dancers": [
      {"name": "Ann", "mode": "standing", "skills": ["A"]},
      {"name": "Bo", "mode": "standing", "skills": ["A", "B"]},
      {"name": "Cy", "mode": "standing", "skills": ["B", "C", "E"]},
      {"name": "Di", "mode": "standing", "skills": ["D", "F"]},
      {"name": "Ed", "mode": "standing", "skills": ["D", "E"]},
      {"name": "Flo", "mode": "standing", "skills": ["F"]},
      {"name": "Sam", "mode": "standing", "skills": ["A", "C", "D", "F"], "hours_per_minute": 10}],
     "pieces": [{"name": "Six", "parts": [
      {"name": "A", "dancer": "Ann", "minutes": 1, "needs": ["A"], "known_by": ["Bo"]},
      {"name": "B", "dancer": "Bo", "minutes": 1, "needs": ["B"], "known_by": ["Cy"]},
      {"name": "C", "dancer": "Cy", "minutes": 0.1, "needs": ["C"], "known_by": ["Sam"]},
      {"name": "D", "dancer": "Di", "minutes": 1.2, "needs": ["D"]},
      {"name": "E", "dancer": "Ed", "minutes": 25, "needs": ["E"]},
      {"name": "F", "dancer": "Flo", "minutes": 1, "needs": ["F"], "known_by": ["Sam"]}]}]}

Without the four `known_by` lists, `--hours 13` teaches just those four lessons, and covers Ann by "Bo moves to A, Cy moves to B, Sam takes C". Once they're entered, as README.md says to, Bo is no longer A's learner:
- `--hours 0 --away Ann` says "CAN'T GO ON with Ann away", though that chain has been rehearsed.
- `--away Ann` gives A to Sam, who never learned it.
- `--hours 10` spends all ten hours on teaching A to Sam, which covers nothing new.

**2. The cast list can name someone who hasn't rehearsed, with no warning.** It takes every lesson in the plan as given. In the example company, teach the sheet for 14 hours, and enter its lessons in `known_by`: Cleo for Eddy, Finn for Reed and Bo for Porter. `--hours 14 --away Amara` said that Estuary can't go on. The same command now spends another 14 hours, and gives Tide to Bo, who never learned it. So does plain `--away Amara`. Only `--hours 0` keeps to finished lessons. Should the list mark a learner who isn't in the part's `known_by`?

**3. A piece is called off though a spare dancer knows the part.** This is the open question in NOTES.md. In the example, make Baker's `known_by` `["Cleo", "Amara"]`. `--away Finn --away Amara` says that Night Shift "CAN'T GO ON with Finn away", though Cleo is there, spare and able, and knows Baker.

**4. A dancer who is entered twice can still be their own understudy.** In the example, rename Dev `D'Arcy`, and add a copy as `D’Arcy`, with a curly apostrophe. `--away "D'Arcy"` gives Radio to D’Arcy, and says that both pieces can go on. So does a copy of Dev that ends in U+2800 or U+FFFC, which can look blank, but which Unicode doesn't class as spaces or as invisible. Should such names be refused, or pointed out?

**5. "CAN'T GO ON" can leave out the dancer who could save the piece.** In the example, `--away Bo --away Finn` says that Estuary "CAN'T GO ON with Bo away", though it can do without Bo if Finn comes in. The ticket asks for that wording. Should the line name a missing learner too?

I also saw two limits that the owner has already accepted. With Bo's "tilts" typed as "lifts", Estuary is called off when Amara is away, and nothing is pointed out. And in a trio that I built, the sheet asks for 21 hours to do better, where a learner from neither plan would do so in 3.

## 2027-01-08, at e152e17
**One bug, which only affects names that are written right to left.** I looked where the review above didn't, and its five questions are still open.

### What I tried
- A copy of the program with about 50 variants of the Python module: ones that print, ask for input, quit, crash, edit their arguments, or give odd prices and answers of the wrong shape. An edit to the module also takes effect on the next build.
- About 90 edits to the example's JSON: numbers in every notation, repeated keys, nulls, a byte-order mark, and odd characters in names.
- How the output looks when it's drawn as text, and not just which characters it has.
- Other locales, an empty environment, a moved or linked program, 40 runs at once, and killing the program or its Python in mid-run.
- 20,000 generated pieces in two orders, and every pair of absences from the usual casts of 1,500 more, under both plans. The 23 given cases all pass.
- Other large shapes: a chain of 998 parts, 100,000 solos and 2,000 skills for each dancer each took under 7 seconds. The audit's hardest sheet grows steeply, from 3 seconds at 20 pieces to 22 at 40 and 100 at 60. But its parts last over 1,000 minutes. With parts of up to 30 minutes, 100 such pieces took 6.

### Bug
**With Hebrew names, the cast list shows the absent dancer under "Tonight".** In examples/company.json, rename Cleo to `נועה` and Dev to `דוד` throughout. Run with `--away דוד`, and view the list in something that supports right-to-left text.
- The right answer: Heron has Cleo's name under "Tonight", and Dev's under "Usually", as in the ticket. The list is for pinning up, and rule 3 in NOTES.md says that everyone who is cast is there.
- What it did: the two names are drawn the other way round, with no warning, and exit code 0. With the old names put back, the table reads:

      Part   Tonight  Usually
      Tide   Amara
      Eddy   Bo
      Reed   Finn     Cleo
      Heron  Dev   Cleo

I saw that in a picture drawn by Pango, and FriBidi gives the same order. In the report, such a learner also changes places with their hours. The characters are printed in the right order, so a test that compares text passes, and a terminal with no right-to-left support wouldn't swap them. The user can't mend it in the file, since a name with a direction mark is refused.

### For the owner to decide, worst first
**1. The new plan copes with two absences less often than the old one did, and the report doesn't show it.** In the example, `--away Bo --away Dev` calls Estuary off. README.md gives that case, but not that the old plan could have gone on, with Esme as Eddy and Finn as Heron. It isn't rare. In my generated pieces, recast as test/audit.py does, the old plan covered 21,468 pairs of absences. The new plan lost 7,755 of those, and gained 2,756 others. The spec only promises single absences. Should the report or README.md say what the saved hours cost?

**2. The order of the dancers in the file can change the hours.** This follows from the accepted rule that the second plan needn't be the cheapest, but nothing tells the user that the order matters.

    {"dancers": [
      {"name": "Ann", "mode": "standing", "skills": ["A", "C"]},
      {"name": "Bo", "mode": "standing", "skills": ["D"]},
      {"name": "Cy", "mode": "standing", "skills": ["C"]},
      {"name": "Di", "mode": "standing", "skills": ["A", "C", "D"]},
      {"name": "Sam", "mode": "standing", "skills": ["C"], "hours_per_minute": 3}],
     "pieces": [{"name": "Four", "parts": [
      {"name": "A", "dancer": "Ann", "minutes": 6, "needs": ["A"]},
      {"name": "B", "dancer": "Bo", "minutes": 2},
      {"name": "C", "dancer": "Cy", "minutes": 3, "needs": ["C"]},
      {"name": "D", "dancer": "Di", "minutes": 3, "needs": ["D"]}]}]}

This takes 20 hours in all. With the dancers listed in reverse, the same cover takes 18, and keeps every rule. Reversing the dancers and the parts changed the hours of 26 of the 20,000 pieces, and never the number of absences covered. Is that acceptable?

**3. Another module can switch off the chains, with no warning.** README.md says that converting the module's answer is only tested. I had `choose_understudies` delete the piece's other dancers from each price list before choosing. The old plan stayed the same, but the example's new plan took 29 hours where 23 would do, and lost Amara's cover. The stand-in doesn't edit its lists, so this only matters if it's replaced. Should such a module be allowed for?
