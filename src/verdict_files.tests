fn row(line: Size, answer: Answer, source: Str, other_source: Str) -> Row {
  Row {
    place: Source { file: "v.csv", line },
    answer,
    record: Mention { source },
    other: Mention { source: other_source },
  }
}

fn mistake_in(text: Str) -> Text {
  _ = read("v.csv", text) catch mistake { return "{mistake.place.line}: {mistake.message}" }
  ""
}

const heading_row = "verdict,source,other source\n"

test "columns are found by heading, and rows with no verdict are skipped" {
  text = "\u{feff};;\r\nOther Source;note, mine;Verdict ;source;note, mine\r\n"
    + "b:1;\"two\nlines; or so\";SAME; a:1\r\n\r\n"
    + "b:2;ask later; ;nowhere\r\n"
    + "b:3\r\n"
    + "'-b:4;;Different;a:4;;no heading"

  expect read("v.csv", text) == [row(3, :same, "a:1", "b:1"), row(8, :different, "a:4", "-b:4")]
  expect read("v.csv", heading_row).is_empty()
}

test "a mistake is named with the line where its row starts" {
  expect mistake_in("") == "1: no column is headed \"verdict\""
  expect mistake_in("\nverdict;source\n") == "2: no column is headed \"other source\""
  expect mistake_in("verdict,source,other source,VERDICT\n")
    == "1: more than one column is headed \"verdict\""
  expect mistake_in("{heading_row}same,a:1,b:1\nMaybe,a:1,b:2\n")
    == "3: the verdict \"Maybe\" is neither same nor different"
  expect mistake_in("{heading_row}same,a:1,b:1\n\n,\"a\n:1\",\"b:2\nsame,a:1,b:3\n")
    == "4: this isn't CSV: a quote isn't closed"
}

type Saving = utf8 | marked_utf8 | utf16 | windows_1252

table LineEnd | text: Str {
  unix        | "\n"
  windows     | "\r\n"
  old_mac     | "\r"
}

// One of the ways in which spreadsheets save.
data Style { has_semicolons: Bool, quotes_all: Bool, line_end: LineEnd, saving: Saving }

fn Style.save(self, rows: [List<Text>]) -> List<u8> {
  separator = if @has_semicolons { ";" } else { "," }
  text = rows
    .map(
      cells => cells
        .map(cell => {
          is_quoted = @quotes_all or [separator, "\"", "\n"].any(mark => cell.contains(mark))
          if is_quoted { "\"{cell.replace("\"", "\"\"")}\"" } else { cell }
        })
        .join(separator)
    )
    .join(@line_end.text)

  match @saving {
    :utf8 => text.into_bytes()
    :marked_utf8 => concat(["\u{feff}", text])
    :utf16 => "\u{feff}{text}".char_list().flat_map(char => copy u16(Int(char)).le_bytes()[..])
    :windows_1252 => text.char_list().map(char => u8(Int(char)))
  }
}

const notes: List<Text> = ["", "a, b, c, d, e, f", "a; b; c; d; e; f", "say \"no\"", "two\nlines"]

// The verdict's column is anywhere among the others.
fn sheet(words: [Str], note: Str, column: Size) -> List<List<Text>> {
  var rows: List<List<Text>> = [[copy note, "title", "other source", "source"]]
  rows[0].insert(column, "verdict")
  for at, word in words {
    var cells: List<Text> = [copy note, "Café; tea, or \"neither\"", "b:{at}", "a:{at}"]
    cells.insert(column, word)
    rows.push(cells)
  }

  rows
}

test "verdicts read the same however they were saved" (
  style: Style,
  answers: List<Answer?>,
  note: u8,
  column: u8,
) {
  words = answers.map(answer => answer?.name else "")
  rows = read("v.csv", style.save(sheet(words, notes[note % 5], column % 5)))
  expect rows.map(each => each.answer) == answers.filter_map(answer => answer)
  for each in rows {
    at = each.record.source.trim_prefix("a:").to_int() else panic("that's how it was written")
    expect each.answer == answers[at] and each.other == Mention { source: "b:{at}" }
    expect each.record.title == "Café; tea, or \"neither\""
  }
}

test "a verdict is noticed however it was saved, and a blank one isn't" (
  style: Style,
  filled: List<Bool>,
  note: u8,
  column: u8,
) {
  for words in [
    filled.map(is_filled => if is_filled { "smae" } else { "" }),
    filled.map(_ => " "),
  ] {
    bytes = style.save(sheet(words.map(word => word[..]), notes[note % 5], column % 5))
    expect may_have_verdicts(bytes) and has_verdicts(bytes) == words.has("smae")
  }
}

test "a verdict is noticed in a file that can't be read" {
  expect has_verdicts(
    each(
      "Verdict\nsame\n",
      "verdict\tsource\nsame\ta:1\n",
      "My review\n\nverdict,source\nsame,a:1\n",
      "verdict,source,verdict\n,a:1,same\n",
      "verdict,source,my \"note\"\n,a:1,5\" disk\nsame,a:2\n",
      "verdict,source\n,\"a:1\nsame,a:2\n",
    )
  )
}

expect not has_verdicts(each("", "TY  - JOUR\nAB  - Trial, verdict, appeal\nAU  - Ames, Ann\n"))
