[p. 1] Anno 1739 hat ein großer Wind im Stadtwald viel Holz geworfen. Der Forstmeister [note 1] ließ es aufarbeiten, und der Rat gab das Bau= und Brennholz den Bürgern. Darauf hat der Forſtmeister [p. 2] den Windbruch am Lechfeld neu besamen lassen.
[note 1] Der große Windbruch und was die [p. 2] Stadt daran verlor.
Anno 1742 kamen Pferde aus Nieder=Bayern, um den Acker am Schwarz=graben zu pflügen, denn in Nieder=Bayern
[possible missing page; catchword: waren]
[p. 4] Eichen, so im Stadtwald stehen, soll niemand ohne des Rats Wissen fällen.
