[head] 2   Chronik des Stadtwaldes
[more] Stadt daran verlor.
meister den Windbruch am Lech=
feld neu besamen lassen.
  Anno 1742 kamen Pferde aus Nieder=
Bayern, um den Acker am Schwarz=
graben zu pflügen, denn in Nieder=Bayern
[foot] A 2
[catch] waren
