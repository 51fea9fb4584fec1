== Estuary ==
Part   Tonight  Usually
Tide   Amara
Eddy   Bo
Reed   Finn     Cleo
Heron  Cleo     Dev
Finn has yet to learn Reed.
Cleo has yet to learn Heron.

== Night Shift ==
CAN'T GO ON with Dev away.

== All pieces ==
Pieces that can go on: 1 of 2
