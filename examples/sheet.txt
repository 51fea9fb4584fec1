== Estuary ==
Part   Dancer  Learner  Hours  When away
Tide   Amara   -            -  NO COVER: too few hours
Eddy   Bo      Cleo      3.00  Cleo moves to Eddy, Finn takes Reed
Reed   Cleo    Finn      4.50  Finn takes Reed
Heron  Dev     -            -  NO COVER: too few hours

== Night Shift ==
Part    Dancer  Learner  Hours  When away
Porter  Esme    Bo        4.50  Bo takes Porter
Baker   Finn    Cleo      0.00  Cleo takes Baker
Radio   Dev     -            -  NO COVER: nobody else is able

== Who learns what ==
Dancer  Hours  Parts
Bo       4.50  Porter (Night Shift)
Cleo     3.00  Eddy (Estuary)
Finn     4.50  Reed (Estuary)

== All pieces ==
Hours used: 12.00 of 14.00
Old cover kept: 4 of 5
New cover added: 0 of 1
With 17.00 hours, it could do better.
