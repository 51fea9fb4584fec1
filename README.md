# Understudies for Every Part

Decides which dancers should learn which extra parts, so that any one absence can be covered.

The old Python module lists who can perform each part, prices the learning in hours, and gives every part its cheapest spare dancer. This command keeps the lists and prices, and plans again with chains, in which one dancer moves over and another fills in. It tries every absence against both plans, and prints the hours and the recastings.

## Running it
Building needs Python 3.11 or later and a C compiler. Keep the folder main.foreign beside the program.

    stet build
    tmp/main examples/company.json

The [report](examples/report.txt) has a section like this for each piece, and then the totals:

    == Estuary ==
    Part   Dancer  Old learner  Hours  New learner  Hours
    Tide   Amara   -                -  Bo            6.00  for new cover
    Eddy   Bo      Esme          5.00  Cleo          3.00
    Reed   Cleo    Finn          4.50  Finn          4.50
    Heron  Dev     Finn         15.00  Cleo          5.00

    Away   Old plan          New plan
    Amara  NO COVER          Bo moves to Tide, Cleo moves to Eddy, Finn takes Reed
    Bo     Esme takes Eddy   Cleo moves to Eddy, Finn takes Reed
    Cleo   Finn takes Reed   Finn takes Reed
    Dev    Finn takes Heron  Cleo moves to Heron, Finn takes Reed

    == All pieces ==
                             Old plan  New plan
    Absences covered, of 7          5         6
    Hours for the old cover     29.00     17.00
    Hours for new cover             -      6.00
    Hours in all                29.00     23.00

    The old plan can't do without Amara, Dev.
    The new plan can't do without Dev.

An absence is one dancer missing from one piece. The old cover is the absences that the old plan covered. It doesn't need the lessons marked "for new cover".

If an absence can be covered just by able dancers who already know the parts that they'd take, the new plan covers it that way, with no hours anywhere in its chain. So does every sheet, however few its hours. The plans go by the module's prices, so a known part counts as rehearsed only if it's priced at no hours.

Wherever a report, a sheet or a cast list prints a name or a skill that has right-to-left letters, such as Hebrew or Arabic, it has a left-to-right mark (U+200E) on each side, so that it stays in its column. The marks take no width. Other names, and error messages, get none.

The exit code is 0 for a report, a sheet or a cast list, even one with gaps, 1 for a mistake in the file or in the old module's answer, 2 for a wrong command line or an unreadable file, and 3 if output was lost. If Python itself crashes, it's 101.

## When time is short
Give the rehearsal hours that you have for all the pieces together, from 0 to a million, with at most two decimal places:

    tmp/main examples/company.json --hours 14

A [sheet](examples/sheet.txt) then replaces the report. It has a section for each piece, and ends:

    == Night Shift ==
    Part    Dancer  Learner  Hours  When away
    Porter  Esme    Bo        4.50  Bo takes Porter
    Baker   Finn    Cleo      0.00  Cleo takes Baker
    Radio   Dev     -            -  NO COVER: nobody else is able

    == Who learns what ==
    Dancer  Hours  Parts
    Bo       4.50  Porter (Night Shift)
    Cleo     3.00  Eddy (Estuary)
    Finn     4.50  Reed (Estuary)

    == All pieces ==
    Hours used: 12.00 of 14.00
    Old cover kept: 4 of 5
    New cover added: 0 of 1
    With 17.00 hours, it could do better.

Each part gets its new learner, its old learner or nobody, and a lesson is given only if its whole chain is, even a free one. Of the choices that fit, the sheet has the one that keeps the most old cover, then adds the most new cover, then takes the fewest hours, and then has the fewest lessons that aren't in the new plan. So the report's "Hours for the old cover" keep all of it, and enough hours give exactly the new plan.

A gap that the new plan covers says "NO COVER: too few hours". "Who learns what" leaves out free lessons. The last line gives the fewest hours that would cover better, if any would, and "Worth checking" follows as in the report.

When a lesson is finished, add its dancer to the part's `known_by`, so that it takes no hours on the next run.

**The sheet only chooses among the two plans' learners. A learner from neither plan might sometimes cover more in the same hours.**

## When dancers are away
Give `--away` once for each dancer who is away tonight, in any order, and spelled exactly as in the file:

    tmp/main examples/company.json --away Dev

A [cast list](examples/cast_list.txt) then replaces the report:

    == Estuary ==
    Part   Tonight  Usually
    Tide   Amara
    Eddy   Bo
    Reed   Finn     Cleo
    Heron  Cleo     Dev
    Finn has yet to learn Reed.
    Cleo has yet to learn Heron.

    == Night Shift ==
    CAN'T GO ON with Dev away.

    == All pieces ==
    Pieces that can go on: 1 of 2

Each piece starts from its usual cast, and gets the new plan's recasting for each dancer who is away. With `--hours`, it gets the sheet's recastings instead. Who is away never changes who learns what. "Usually" is filled in only where a part changes hands, and "Worth checking" follows as in the report.

A "has yet to learn" line is given for each part whose dancer tonight is neither its usual dancer nor in its `known_by`. The piece still counts as one that can go on.

Where a piece's recastings work, the list keeps them. If one is missing, or they'd give someone two parts or call on someone who is away, the piece is cast afresh. A part may then go to its usual dancer, its learner, or anyone who is able to perform it and is in its `known_by`. The list gives a cast in which the fewest parts change hands, and calls the piece off only if there's none. So with `--hours`, it may fill a gap that the sheet shows, even with one dancer away. The report and the sheet still have one learner for each part.

"CAN'T GO ON" says whom to ring. It names the usual cast who are away, and then every other absent dancer whom the piece could have called on, in the file's order. So `--away Bo --away Finn` gives Estuary "CAN'T GO ON with Bo, Finn away", since Finn learns Reed.

**The lessons are planned for one absence at a time.** So Estuary can do without Bo or Dev, but not both, since Cleo moves over for each, and nobody else knows their parts.

## The company file
It's JSON, with a list of `dancers` and a list of `pieces`, each of which has a `name` and `parts`. See [the example](examples/company.json).

| Of a | Field | Meaning |
|-|-|-|
| dancer | `name` | |
| | `mode` | `wheelchair` or `standing` |
| | `hours_per_minute` | The rehearsal that they need for each minute of a part (1 if left out) |
| | `skills` | Any words that you like (optional) |
| part | `name` | |
| | `dancer` | Who usually performs it |
| | `minutes` | Its length |
| | `only` | Keeps it to one mode (optional) |
| | `needs` | The skills that it takes (optional) |
| | `known_by` | Dancers who already know it, and so need no hours (optional) |

A price is minutes times pace, half as much again if the learner's mode isn't the usual dancer's, rounded up to a quarter hour.

Those rules are in legacy/understudies.py, which is a stand-in for the old module, and is the one to use. To use another, list it in requirements.txt, call it from src/legacy.py, and build again. Its prices may be any kind of Python number. One that prints with more than two decimal places, as `0.1 + 0.2` does, is refused and never rounded.

## Slips in the file
Skills keep the rules for names. The file is refused if one is blank or has control characters, or if two differ only in case, spacing or invisible characters, as "tilts" and "Tilts" do.

What may or may not be a slip is pointed out at the end of the report, and the exit code stays 0:

    == Worth checking ==
    No part needs the skill "lift" (Cleo, Finn).
    Night Shift: Cleo knows Radio, but isn't listed as able to perform it.

The plans still go by the file as it's written. The command makes no guess at what was meant, and knowing a part never makes anyone able to perform it.

**A skill that's left out, or mistaken for another that some part needs, goes unnoticed.**

## How it plans
For each piece, it starts with the chains that are fully rehearsed, and adds the cheapest lessons that cover every other absence that can be covered. If those would make the old cover dearer, it plans the old cover first, and adds the rest around it. That second plan isn't always the cheapest one that keeps the rules.

For the sheet, it works from the ends of each piece's chains toward the spare dancers, and then across the pieces. At each step, it drops only the choices that another matches in no more hours.

To cast a piece afresh, it fills one vacant part at a time by the Hungarian algorithm.

## What's sure
**Proved of each piece,** as the old module lists and prices it
- A recasting fills every part with someone who is there, is listed as able to perform it, and is its usual dancer or its learner in that plan. Nobody has two parts in it, and nobody moves who needn't. One is found whenever the plan allows it.
- The lists, the prices and the old plan are just those that src/legacy.py returned. Both plans teach parts only to dancers who are listed as able, at the listed prices.
- The new plan covers every absence that the old plan covered, and the lessons for those take no more hours than the old plan did.
- It leaves an absence uncovered only if the piece couldn't go on even with everyone knowing every part that they're able to perform.
- If an absence can be covered by able dancers who are in the `known_by` of the parts that they'd take, and are priced at no hours for them, the new plan covers it with just such lessons. That the Python prices a known part at no hours is only tested.
- Each of its lessons is either needed for the old cover, or covers an absence that the old plan missed. So with no new cover, there are no extra hours.
- No plan with one learner for each part covers as much in fewer hours. The exception is when a cheapest plan would make the old cover dearer. Then the new plan may cost more than it needs to.
- Either way, given its lessons for the old cover, the new cover couldn't be cheaper.
- Planning always finishes with such a plan, and never crashes, given enough memory.

**Proved of the sheet's lessons**
- They take no more than the hours given.
- No other choice among the two plans' learners that fits does better, by the order in "When time is short".
- Given the report's "Hours for the old cover", they keep all of that cover.
- However few the hours, they keep all the rehearsed cover, as the new plan does, and it takes none of them.
- No such choice covers better in fewer hours than the last line gives. If there's no such line, none covers better at all.

Those rely on a check that's made on every run: each lesson is the old or the new plan's and has its whole chain, the totals are those of these lessons, and the last line's hours do buy better cover. The check is proved to be right. If it failed, the command would crash and print no sheet.

**Proved of tonight's cast for a piece,** whoever is away
- Every part has someone who is there, is listed as able to perform it, and is its usual dancer, its learner in the plan or in its `known_by`. Nobody has two parts.
- The piece is called off only if there's no such cast.
- If the usual dancers and the plan's learners can make a cast, it has only them, and a part changes hands only if they can't make one without that change. Otherwise, no cast has fewer changes.
- With one dancer away, the cast is that dancer's recasting if they have one, or the usual cast if they aren't in the piece.
- The others whom "CAN'T GO ON" may name are just the piece's spare learners, and the spare dancers who are able to perform one of its parts and know it.

When a piece is cast afresh, those rely on a check that's made on every run: the cast is a valid one with as few changes as any could have, or else there's none. The check is proved to be right. If it failed, the command would crash and print no list.

**Proved of slips**
- A file that's accepted never has two spellings of a skill that read the same, among all its dancers and pieces. Telling which spellings read the same is only tested.
- The skills found to be unneeded are just those that a dancer has and no part of any piece needs, each with just the dancers who have it.
- In a piece, the dancers found to know a part without being able are just those in its `known_by` who aren't in its list of able dancers. That each piece is checked against the old module's own lists for it is only tested.

**Where the proofs stop**
- They're about one run, and each run plans afresh. After you add finished lessons to `known_by`, the next plan may pass over one whose chain isn't finished, or pick another chain that's rehearsed too.
- They take two different names to be two people, even "D'Arcy" and "D’Arcy".
- Those about plans begin once the Python's answer has been accepted, and end before anything is printed. In the report, they also cover the reason for each gap, and what each piece adds to a plan's hours, its absences covered and the dancers that it can't do without.

**Only tested**
- Reading the file, which includes catching a name that's entered twice, and a blank skill. The Python module's rules, converting its answer, and that a valid file and a valid answer are accepted.
- The rest of the report: adding up the pieces, the "for new cover" marks, turning the slips that were found into the lines of "Worth checking", in order and once each, and printing. test/audit.py works out the prices and the old plan afresh from the company, and checks every line of the reports on a thousand generated pieces.
- The rest of the sheet: reading `--hours`, working out each recasting from the sheet's own lessons, "too few hours", "Who learns what", the totals after each "of", and printing. Also that enough hours give exactly the new plan, that the check on every run never fails, and that the search never crashes. The audit checks every line of its sheets, and compares small ones with trying every choice.
- The rest of the cast list: reading and checking the names after `--away`, taking each piece's plan from the new plan or the sheet, picking out and ordering the absent names in "CAN'T GO ON", "Usually", the "has yet to learn" lines, the count of pieces, printing, that the order of `--away` doesn't matter, and that it never crashes or fails its check. The audit checks every line of its lists against the company and the learners in the report or on the sheet, and tries every cast where the recastings fail.
- The left-to-right marks. The audit gives names other scripts in each kind of output, and checks every letter against Python's Unicode tables.
- That a second learner for a part would never save hours, by trying every set of lessons on small pieces, and that spare dancers win ties.

A piece with 998 parts, which the audit also checks, takes a few seconds. One of that size with very long chains takes 10 to 15. Nothing checks those times.

A sheet for forty dancers, in twenty pieces of thirty parts, takes about 0.2 seconds. The hardest such company that we could build takes 2, and the audit allows it 10. Time and memory grow faster than the company does: 500 ordinary pieces of thirty parts take 20 to 30 seconds and 1 GB.

The claims about a plan are at the top of src/planner.stet, and those about a recasting are in src/recasting.stet. Their lemmas are in src/proofs/. The claims about the sheet's lessons are on `choose` in src/budget.stet, and those about tonight's cast are in src/tonight.stet. Those about slips are in src/company.stet and src/slips.stet.
