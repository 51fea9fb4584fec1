# Understudies for Every Part

This command helps a dance company decide which dancers should learn which extra parts, so that any one absence can be covered.

The company's old Python module lists who can perform each part, prices the learning in hours, and gives every part its cheapest spare dancer. The command keeps those lists and prices, and plans again with chains, in which one dancer moves over and another fills in.

## Comparing the plans
You need Stet, Python 3.11 or later and a C compiler. If you move the built program, keep the folder main.foreign beside it. From this folder, run:

    stet build
    tmp/main examples/company.json

It prints this report:

    == Estuary ==
    Part   Dancer  Old learner  Hours  New learner  Hours
    Tide   Amara   -                -  Bo            6.00  for new cover
    Eddy   Bo      Esme          5.00  Cleo          3.00
    Reed   Cleo    Finn          4.50  Finn          4.50
    Heron  Dev     Finn         15.00  Cleo          5.00

    Away   Old plan          New plan
    Amara  NO COVER          Bo moves to Tide, Cleo moves to Eddy, Finn takes Reed
    Bo     Esme takes Eddy   Cleo moves to Eddy, Finn takes Reed
    Cleo   Finn takes Reed   Finn takes Reed
    Dev    Finn takes Heron  Cleo moves to Heron, Finn takes Reed

    == Night Shift ==
    Part    Dancer  Old learner  Hours  New learner  Hours
    Porter  Esme    Bo            4.50  Bo            4.50
    Baker   Finn    Cleo          0.00  Cleo          0.00
    Radio   Dev     -                -  -                -

    Away  Old plan          New plan
    Esme  Bo takes Porter   Bo takes Porter
    Finn  Cleo takes Baker  Cleo takes Baker
    Dev   NO COVER          NO COVER: nobody else is able

    == All pieces ==
                             Old plan  New plan
    Absences covered, of 7          5         6
    Hours for the old cover     29.00     17.00
    Hours for new cover             -      6.00
    Hours in all                29.00     23.00

    The old plan can't do without Amara, Dev.
    The new plan can't do without Dev.

An absence is one dancer missing from one piece. The old cover is the absences that the old plan covered, and it doesn't need the lessons marked "for new cover".

When a lesson is finished, add its dancer to the part's `known_by`, so that it takes no hours on the next run. The plans go by the module's prices, so a known part counts as rehearsed only if it's priced at no hours.

## When time is short, or dancers are away
    tmp/main examples/company.json --hours 14
    tmp/main examples/company.json --away Dev

With `--hours`, the command prints a [sheet](examples/sheet.txt) of the best lessons that fit in those hours, for all the pieces together. You can give from 0 to a million hours, with at most two decimal places.

With `--away`, it prints tonight's [cast list](examples/cast_list.txt). Give the option once for each dancer who is away, spelled exactly as in the file. The list uses the new plan, or the sheet if you also give `--hours`. Where their recastings fail, it casts the piece afresh, and may call on anyone who is able to perform a part and knows it. It says who has yet to learn their part, and whom to ring if a piece can't go on.

Any output may end with "Worth checking", which points out likely slips in the file. The plans still go by the file as it's written.

The exit code is 0 for any of the three outputs, even one with gaps or slips. It's 1 for a mistake in the file or in the module's answer, 2 for a wrong command line or an unreadable file, 3 if output was lost, and 101 if Python itself crashes.

## The company file
The file is JSON, as in [the example](examples/company.json). It has a list of `dancers` and a list of `pieces`, and each piece has a `name` and a list of `parts`.

| Of a | Field | Meaning |
|-|-|-|
| dancer | `name` | |
| | `mode` | `wheelchair` or `standing` |
| | `hours_per_minute` | The rehearsal that they need for each minute of a part (1 if left out) |
| | `skills` | Any words that you like (optional) |
| part | `name` | |
| | `dancer` | Who usually performs it |
| | `minutes` | Its length |
| | `only` | The one mode that can perform it (optional) |
| | `needs` | The skills that it takes (optional) |
| | `known_by` | The dancers who already know it, and so need no hours (optional) |

A price is the part's minutes times the learner's `hours_per_minute`, half as much again if their mode isn't the usual dancer's, rounded up to a quarter hour.

Those rules are in legacy/understudies.py, which stands in for the old module. To use another module, list it in requirements.txt, call it from src/legacy.py, and build again.

## Limits
- The lessons are planned for one absence at a time, and the new plan copes with two absences less often than the old one did. In the example, the old plan could have put on Estuary without both Bo and Dev, but the new one needs Cleo to move over for each.
- The cheapest plan is passed over if it would make the old cover dearer. The new plan may then cost more than it needs to, and the order of the dancers in the file can change the hours.
- The sheet only chooses among the two plans' learners. A learner from neither plan might cover more in the same hours.
- Each run plans afresh. After you add finished lessons to `known_by`, the next plan may pass over one whose chain isn't finished, or pick another chain that's rehearsed too.
- A skill that's left out, or mistaken for another that some part needs, goes unnoticed.
- Names that only look alike, such as "D'Arcy" and "D’Arcy", count as two people. A name with a blank-looking U+2800 or U+FFFC added also counts as another person.
- A replacement module mustn't edit the price lists that it's given. Its prices may be any kind of Python number, but one that prints with more than two decimal places, as `0.1 + 0.2` does, is refused and never rounded.
- A sheet for forty dancers, in twenty pieces of thirty parts, takes about 0.2 seconds, and 2 for the hardest such company that we could build. Time and memory grow faster than the company does, and 500 such pieces can take 30 seconds and 1 GB. A piece of 998 parts takes a few seconds, or up to 15 with very long chains.

## What's proved
The proofs about plans and casts begin once the module's answer has been accepted, and end before anything is printed. `stet prove --thorough` checks them.

**The plans** (src/planner.stet, src/recasting.stet and src/legacy.stet)
- The lists, the prices and the old plan are just those that src/legacy.py returned. Both plans teach parts only to dancers who are listed as able, at the listed prices.
- A recasting gives every part its usual dancer or its learner, who is there and is listed as able. Nobody has two parts, nobody moves who needn't, and a recasting is found whenever the plan allows one.
- The new plan covers every absence that the old plan covered, and the lessons for those take no more hours than the old plan did. Each other lesson covers an absence that the old plan missed.
- It leaves an absence uncovered only if no amount of rehearsal could cover it.
- If able dancers can cover an absence by taking only parts that count as rehearsed, the new plan covers it that way.
- No plan with one learner for each part covers as much in fewer hours, unless the cheapest plan was passed over. Even then, the new cover couldn't be cheaper, given the lessons for the old cover.
- Planning always finishes and never crashes, given enough memory.
- The report's reason for each gap is right, and so is what each piece adds to a plan's hours, its absences covered and the dancers that it can't do without (src/wording.stet and src/totals.stet).

**The sheet** (src/budget.stet)
- Its lessons fit in the hours. No other choice among the two plans' learners that fits does better, by the most old cover, then the most new cover, then the fewest hours, and then the fewest lessons outside the new plan.
- It keeps all the rehearsed cover however few the hours, and all the old cover if it's given the report's hours for that.
- No such choice covers better in fewer hours than the sheet says would do better, and none does at all if it names no hours.

**Tonight's cast** (src/tonight.stet)
- Every part has someone who is there, is listed as able, and is its usual dancer, its learner or in its `known_by`. Nobody has two parts, and a piece is called off only if there's no such cast.
- If the usual dancers and the learners can make a cast, it has only them, and nobody moves who needn't. So with one dancer away, it's that dancer's recasting if they have one. Otherwise, no cast has fewer changes.
- Beyond the usual cast, those whom the list may say to ring are just the piece's spare learners, and the spare dancers who are able to perform one of its parts and know it.

The sheet and a fresh cast each rely on a check that's made on every run, and is proved to be right. If it failed, the command would crash and print nothing.

**Slips** (src/company.stet and src/slips.stet)
- An accepted file never has two spellings of a skill that read the same. Telling which ones read the same is only tested.
- The slips that are found are just the skills that no part needs, with the dancers who have them, and the dancers who know a part but aren't listed as able to perform it.

## What's only tested
- Reading the file and the options is only tested, which includes catching a name that's entered twice. So are the Python module's rules, including that a known part takes no hours, and converting its answer.
- Turning the plans, casts and slips into what's printed is only tested. That includes adding up the pieces, "for new cover", the sheet's recastings and totals, which plan the cast list uses, who has yet to learn a part, picking out whom to ring, and keeping right-to-left names in their columns.
- Tests also show that enough hours give exactly the new plan, that the order of `--away` doesn't matter, that spare dancers win ties, and that a second learner for a part would never save hours.
- That the searches for a sheet and a fresh cast never crash or fail their checks is only tested. The only time that's tested is the hardest sheet's, which is allowed 10 seconds.

`stet test --thorough --scripts` runs the tests. Among them, test/audit.py works out the prices and the old plan afresh, checks every line of the output for over a thousand generated pieces, and compares small sheets and casts with trying every choice. NOTES.md has the finer rules.
