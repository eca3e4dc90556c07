[head] 4   Chronik des Stadtwaldes
Eichen, so im Stadtwald stehen, soll
niemand ohne des Rats Wissen fällen.
