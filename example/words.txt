# Names of places
Lechfeld
