import ./edition
import ./helpers { book_of }

test "everything typed has a row, and a divided word has one for each part" {
  book = book_of([
    "[head] Stadtwald\nÜber Stadt-\n[note] Holz\n[catch] wald",
    "wald, ja\n[more] =1\n[foot] 2",
  ])

  joined = edition.join(book)
  expect joined.reading
    == "[p. 1] Über Stadtwald, [note 1] [p. 2] ja\n\n    [note 1] Holz [p. 2] =1\n"
  expect joined.trace == """
    \u{feff}file,line,typed,role,word,reading_line,reading_column
    1.txt,1,Stadtwald,heading,,,
    1.txt,2,Über,body,Über,1,8
    1.txt,2,Stadt-,body,"Stadtwald,",1,13
    1.txt,3,Holz,note,Holz,3,14
    1.txt,4,wald,catchword,,,
    2.txt,1,"wald,",body,"Stadtwald,",1,13
    2.txt,1,ja,body,ja,1,40
    "2.txt","2","'=1","note","'=1","3","26"
    2.txt,3,2,foot,,,

    """
}

test "a soft hyphen that stays is as typed in its row, and a hyphen in the word" {
  expect edition.join(book_of(["Ober\u{ad}\nBay\u{ad}ern"])).trace.lines()[1..] == [
    "1.txt,1,Ober\u{ad},body,Ober-Bay\u{ad}ern,1,8",
    "1.txt,2,Bay\u{ad}ern,body,Ober-Bay\u{ad}ern,1,8",
  ]
}
