2.txt:9: possible missing page: the catchword is "waren", but the next page starts "Eichen,"
2.txt:6: unsettled hyphen: kept "Schwarz=graben", as no word in the book or the word list settles it
