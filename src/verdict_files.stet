// Reads a CSV of verdicts, as a spreadsheet saves it, and finds the records that it names.
import csv
import unicode
import ./encoding
import ./search { Searches, Source }
import ./titles
import ./verdicts { Answer, Clash, Verdict }
import ./words

// A record as a row names it. An empty title wasn't given.
pub data Mention { source: Text, title: Text = "" }

// A row that has a verdict. `place` is the line where it starts.
pub data Row { place: Source, answer: Answer, record: Mention, other: Mention }

// What's wrong with a row.
pub data Mistake { place: Source, message: Text }

const needed_headings: List<Text> = ["verdict", "source", "other source"]

pub fn read(file: Str, bytes: [u8]) -> List<Row> {
  text = decode(bytes)
  var reader = csv.reader(text, separator_of(text))
  read_rows(file, edit reader) catch csv.ParseError(e) {
    fail Mistake {
      place: Source { file, line: reader.line },
      message: "this isn't CSV: {e.kind.message()}",
    }
  }
}

// An old Mac ends each row with a carriage return alone, even if a cell has line feeds.
fn decode(bytes: [u8]) -> Text {
  encoding.to_text(bytes).text.replace("\r\n", "\n").replace("\r", "\n")
}

// The headings decide, since a note or a title may have any number of either.
fn separator_of(text: Str) -> csv.Separator {
  if count_needed_headings(text, ';') > count_needed_headings(text, ',') { ';' } else { ',' }
}

fn count_needed_headings(text: Str, separator: csv.Separator) -> Int {
  var reader = csv.reader(text, separator)
  headings = read_headings(edit reader) catch _ { return 0 }
  needed_headings.count(heading => headings.has(heading))
}

// A spreadsheet saves an empty row above the headings as a row of empty cells.
fn read_headings(edit reader: csv.Reader) -> List<Text> {
  while reader.next() {
    headings = reader.row.map(cell => as_word(cell))
    if headings.any(heading => not heading.is_empty()) { return headings }
  }

  []
}

fn as_word(cell: Str) -> Text { unicode.trim(cell).lower_ascii() }

fn read_rows(file: Str, edit reader: csv.Reader) -> List<Row> {
  headings = read_headings(edit reader)
  for needed in needed_headings {
    count = headings.count(heading => heading == needed)
    if count == 1 { continue }
    fail Mistake {
      place: Source { file, line: reader.line },
      message: "{if count == 0 { "no" } else { "more than one" }} column is headed \"{needed}\"",
    }
  }

  var rows = List<Row>()
  while reader.next() {
    word = cell_under("verdict", headings, reader.row)
    if word.is_empty() { continue }

    place = Source { file, line: reader.line }
    answer = Answer.from_name(as_word(word))
      else fail Mistake { place, message: "the verdict \"{word}\" is neither same nor different" }
    record = Mention {
      source: cell_under("source", headings, reader.row),
      title: cell_under("title", headings, reader.row),
    }

    other = Mention {
      source: cell_under("other source", headings, reader.row),
      title: cell_under("other title", headings, reader.row),
    }

    rows.push(Row { place, answer, record, other })
  }

  rows
}

// A row may leave off its last cells. The mark that keeps a cell from running as a formula is
// dropped.
fn cell_under(heading: Str, headings: [Text], row: [Text]) -> Text {
  column = headings.find_where(each => each == heading) else return ""
  unicode.trim(csv.unescape_formula(row.get(column) else ""))
}

// A quick test of a file's first bytes in any encoding, so that a large bibliography isn't parsed.
pub fn may_have_verdicts(start: [u8]) -> Bool {
  start.filter(byte => byte != 0).lower_ascii().contains("verdict")
}

// Whether replacing this file could lose a verdict. It's true of many that `read` would refuse,
// since a slip in one row mustn't cost all the others.
pub fn has_verdicts(bytes: [u8]) -> Bool {
  text = decode(bytes)
  separators: [csv.Separator; 3] = [',', ';', '\t']
  separators.any(separator => {
    has_filled_column(csv.repair(text, separator, forgiving), separator)
  })
}

const forgiving = csv.Leniency { quotes: :allow_stray, trim_around_quotes: true }

fn has_filled_column(text: Str, separator: csv.Separator) -> Bool {
  var reader = csv.reader(text, separator), columns = List<Size>()
  var cells = read_headings(edit reader) catch _ { return false }

  // The researcher may have put a title above the headings. In a later row the word alone isn't
  // enough, since an abstract may have it between commas.
  while not cells.has("verdict") or (reader.row_number > 1 and not cells.has("source")) {
    cells = read_headings(edit reader) catch _ { return false }
    if cells.is_empty() { return false }
  }

  for column, cell in cells {
    if cell == "verdict" { columns.push(column) }
  }

  while reader.next() catch _ { return true } {
    if columns.any(column => not as_word(reader.row.get(column) else "").is_empty()) { return true }
  }

  false
}

// An export that's given twice has two records at each source, and a verdict holds for both.
pub fn to_verdicts(rows: [Row], searches: Searches) -> List<Verdict> {
  if rows.is_empty() { return [] }

  var records_at = Map<Text, List<Size>>()
  for record, source in searches.sources {
    records_at.get_or_insert(unicode.trim(source.label()), []).push(record)
  }

  var found = List<Verdict>()
  for row in rows {
    records = find_records(row.record, row.place, records_at, searches)
    others = find_records(row.other, row.place, records_at, searches)
    if records == others {
      fail Mistake { place: row.place, message: "this row names {row.record.source} twice" }
    }

    for record in records {
      for other in others {
        found.push(Verdict { answer: row.answer, record, other, row: row.place })
      }
    }
  }

  found
}

fn find_records(
  mention: Mention,
  place: Source,
  records_at: Map<Text, List<Size>>,
  searches: Searches,
) -> List<Size> {
  records = records_at.get(mention.source)
    else fail Mistake { place, message: "no record of this run starts at \"{mention.source}\"" }

  title = searches.records[records[0]].title
  if not mention.title.is_empty() and not is_one_title(mention.title, title) {
    fail Mistake {
      place,
      message: "the title at {mention.source} is \"{title}\", and not \"{mention.title}\"",
    }
  }

  records
}

// Case and punctuation don't count, but opposite signs do.
fn is_one_title(a: Str, b: Str) -> Bool {
  words.key(a) == words.key(b) and not titles.parse(a).opposes(titles.parse(b))
}

pub fn explain(clash: Clash, searches: Searches) -> Mistake {
  (sources, verdict) = (searches.sources, clash.verdict)
  Mistake {
    place: verdict.row,
    message: "calling {sources[verdict.record].label()} and {sources[verdict.other].label()} the "
      + "same would put {sources[clash.record].label()} and {sources[clash.other].label()} into "
      + "one entry, and they {clash.obstacle.text}",
  }
}

// A line for the end of the tables.
pub fn summary(rows: [Row]) -> Text {
  same = rows.count(row => row.answer == :same)
  "Verdicts: {same} same, {rows.size - same} different\n"
}
