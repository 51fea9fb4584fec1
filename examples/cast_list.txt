== Estuary ==
Part   Tonight  Usually
Tide   Amara
Eddy   Bo
Reed   Finn     Cleo
Heron  Cleo     Dev

== Night Shift ==
CAN'T GO ON with Dev away.

== All pieces ==
Pieces that can go on: 1 of 2
