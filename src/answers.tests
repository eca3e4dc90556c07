import ./edition { Edition }
import ./helpers { book_of }

const header = "answer,file,line,text,doubt\n"

// Joins a book with the rows of a sheet named a.csv.
fn answered(texts: [Str], rows: [Str], words: [Text] = []) -> Edition {
  edition.join(book_of(texts), words, read("a.csv", header + rows.join("\n")))
}

// Each doubt's file, line and kind.
fn kinds(joined: Edition) -> List<Text> {
  joined.doubts.map(doubt => doubt.split_text(": ")[..2].join(" "))
}

const bote = `[Bote] kam,"stray mark: took ""[Bote]"" for text"`

test "ok takes a doubt out of the list and the sheet, and leaves the text as it is" {
  book: List<Str> = ["Ein\n[Bote] kam\n[more] Holz"]
  plain = answered(book, [], ["Bote", "[Bote]"])
  expect kinds(plain) == ["1.txt:2 stray mark", "1.txt:3 note without a start"]

  joined = answered(book, ["{each("ok", "OK", " Ok ")},1.txt,2,{bote}"])
  expect joined.doubts == plain.doubts[1..] and joined.answers_used == 1
  expect joined.questions.lines() == [plain.questions.lines()[0], plain.questions.lines()[2]]
  expect joined.reading == plain.reading and joined.trace == plain.trace
}

test "ok needs the same file, text and doubt" {
  row = each(
    "ok,2.txt,1,{bote}",
    "ok,1.txt,1,{bote.replace("kam", "ging")}",
    "ok,1.txt,1,{bote.replace("took", "kept")}",
    "ok,1.txt,1,[Bote] kam,",
  )

  joined = answered(["[Bote] kam", "her"], [row])
  expect kinds(joined) == ["1.txt:1 stray mark", "a.csv:2 unused answer"]
  expect joined.answers_used == 0 and not joined.questions.contains("unused")
}

test "ok accepts just one of the doubts at a line" {
  expect kinds(answered(["[Bote] kam Forst-"], ["ok,1.txt,1,{bote.replace("kam", "kam Forst-")}"]))
    == ["1.txt:1 unfinished word"]
}

test "the line may differ if the file has just one such place, and else it has to match" {
  expect kinds(answered(["Ein\n[Bote] kam", "[Bote] kam"], ["ok,1.txt,9,{bote}"]))
    == ["2.txt:1 stray mark"]
  twice: List<Str> = ["[Bote] kam\n[Bote] kam"]
  expect kinds(answered(twice, ["ok,1.txt,2,{bote}"])) == ["1.txt:1 stray mark"]
  expect answered(twice, ["ok,1.txt,9,{bote}"]).doubts[2]
    == `a.csv:2: unused answer: "ok" for 1.txt:9 fits several places, and none is at that line`
      + "\n"
}

test "a possible missing page can't be accepted" {
  doubt = `"possible missing page: the catchword is ""rand"", but no text follows"`
  expect kinds(answered(["Der Wald\n[catch] rand"], ["ok,1.txt,2,rand,{doubt}"]))
    == ["1.txt:2 possible missing page", "a.csv:2 unused answer"]
}

test "rows that agree count once" {
  joined = answered(["[Bote] kam"], ["ok,1.txt,1,{bote}", "OK,1.txt,5,{bote}"])
  expect joined.doubts == [] and joined.answers_used == 1
}

test "an unused answer is one line, whatever its cells have" {
  expect answered(["Wald"], ["\"\nok\",\"1\n.txt\",1,a,b"]).doubts
    == ["a.csv:2: unused answer: \"ok\" for 1\u{fffd}.txt:1 fits no doubt that can be accepted\n"]
}

test "an unknown answer, or a line that's no number, is a mistake" {
  answer = each("jion", "okay", "ok ok", "-")
  expect read("a.csv", "{header}ok,1.txt, 1 ,a,\n{answer},1.txt,1,a,") fails Mistake { line: 3, .. }
  line = each("", "x", "1.5", "1 2")
  expect read("a.csv", "{header}ok,1.txt,{line},a,") fails Mistake { line: 2, .. }
}
