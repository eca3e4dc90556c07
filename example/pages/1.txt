[head] Chronik des Stadtwaldes   1
  Anno 1739 hat ein großer Wind im Stadt=
wald viel Holz geworfen. Der Forstmeister
[note] Der große Wind=
[more] bruch und was die
ließ es aufarbeiten, und der Rat gab das Bau=
und Brennholz den Bürgern. Darauf hat der Forſt=
[catch] meister
