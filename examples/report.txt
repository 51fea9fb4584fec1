== Estuary ==
Part   Dancer  Old learner  Hours  New learner  Hours
Tide   Amara   -                -  Bo            6.00  for new cover
Eddy   Bo      Esme          5.00  Cleo          3.00
Reed   Cleo    Finn          4.50  Finn          4.50
Heron  Dev     Finn         15.00  Cleo          5.00

Away   Old plan          New plan
Amara  NO COVER          Bo moves to Tide, Cleo moves to Eddy, Finn takes Reed
Bo     Esme takes Eddy   Cleo moves to Eddy, Finn takes Reed
Cleo   Finn takes Reed   Finn takes Reed
Dev    Finn takes Heron  Cleo moves to Heron, Finn takes Reed

== Night Shift ==
Part    Dancer  Old learner  Hours  New learner  Hours
Porter  Esme    Bo            4.50  Bo            4.50
Baker   Finn    Cleo          0.00  Cleo          0.00
Radio   Dev     -                -  -                -

Away  Old plan          New plan
Esme  Bo takes Porter   Bo takes Porter
Finn  Cleo takes Baker  Cleo takes Baker
Dev   NO COVER          NO COVER: nobody else is able

== All pieces ==
                         Old plan  New plan
Absences covered, of 7          5         6
Hours for the old cover     29.00     17.00
Hours for new cover             -      6.00
Hours in all                29.00     23.00

The old plan can't do without Amara, Dev.
The new plan can't do without Dev.
