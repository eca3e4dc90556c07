answer,file,line,text,doubt
join,"2.txt","6","Bayern, um den Acker am Schwarz= | graben zu pflügen, denn in Nieder=Bayern","unsettled hyphen: kept ""Schwarz=graben"", as no word in the book or the word list settles it"
