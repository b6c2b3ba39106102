// A damaged export is refused rather than half read.
import ./encoding
import ./papers { Format, Paper }
import ./reference { Reference }
import ./samples { records_in }
import ./tagged { Damage }

// An export, and each size at which it's a whole one, with how many records it then has.
data Export { text: Text = "", whole_at: Map<Int, Int> = Map.of_pairs([(0, 0)]), count: Int = 0 }

// Notes that the export could end here, or in the space that follows.
fn Export.may_end(edit self, space: Str) {
  for extra in 0..=space.size { @whole_at[@text.size + extra] = @count }
  @text.add(space)
}

fn Export.add_record(edit self, record: Str) {
  @text.add(record)
  @count += 1
}

// Returns none if the export is refused.
fn records_or_none(bytes: [u8]) -> List<Reference>? {
  records_in(encoding.decode(bytes).text) catch _ { return none }
}

// Cuts the export at every byte. What's left is refused, unless it's a whole export by itself.
fn expect_cuts_refused(export: Export) {
  all = records_in(encoding.decode(export.text).text)
  expect all.size == export.count

  for size in 0..=export.text.size {
    expected = export.whole_at.get(size).map(count => copy all[..count])
    expect (size, records_or_none(export.text.bytes[..size])) == (size, expected)
  }
}

type Papers = List<Paper> where 1 <= it.size <= 2

test "a RIS export that's cut anywhere but between records is refused" (
  papers: Papers,
  is_narrow: Bool,
) {
  var export = Export {}
  for paper in papers {
    export.add_record(paper.record(if is_narrow { :narrow_ris } else { :ris }, "Sleep"))
    export.may_end(" " + papers[0].line_break().repeat(2))
  }

  expect_cuts_refused(export)
}

test "a Web of Science export that's cut anywhere before its EF is refused" (papers: Papers) {
  line_break = papers[0].line_break()
  var export = Export {
    text: "FN Clarivate Analytics Web of Science{line_break}VR 1.0{line_break}",
  }

  for paper in papers {
    export.add_record(paper.record(:web_of_science, "Sleep") + line_break.repeat(2))
  }

  export.text.add("EF")
  export.may_end(line_break)
  expect_cuts_refused(export)
}

test "without its header, it's refused anywhere but between records" {
  var export = Export {}
  for title in ["Sleep", "Diet"] {
    export.add_record("PT J\nTI {title}\nER")
    export.may_end("\n\n")
  }

  expect_cuts_refused(export)
}

// A drawn paper is a book or a chapter. PubMed gives an article no BTI, and ends it with SO.
fn pubmed_record(paper: Paper, is_article: Bool) -> Text {
  record = Paper { ..paper, pmid: paper.pmid else 1 }.record(:medline, "Sleep")
  if not is_article { return record }
  record.replace("BTI -", "JT  -") + paper.line_break() + "SO  - Sleep. 2020;29(3):1123-9."
}

// Returns none if the export isn't refused.
fn damaged_line(bytes: [u8]) -> Size? {
  _ = records_in(encoding.decode(bytes).text) catch damage { return damage.line }
  none
}

test "after an article, a PubMed record that's cut anywhere before its SO or BTI is refused" (
  papers: [Paper; 3],
  are_articles: [Bool; 3],
) {
  gap = papers[0].line_break().repeat(2)
  earlier = [0, 1].map(at => pubmed_record(papers[at], are_articles[at]) + gap).join("")
  start = earlier.count("\n") + 1
  last = pubmed_record(papers[2], are_articles[2])
  last_tag = if are_articles[2] { "\nSO  -" } else { "\nBTI -" }
  whole_from = last.cut_text(last_tag).0.size + last_tag.size

  for size in "PMID-".size..=last.size {
    is_noticed = size < whole_from and (are_articles[0] or are_articles[1])
    expected: Size? = if is_noticed { start } else { none }
    expect (size, damaged_line(concat([earlier, last.bytes[..size]]))) == (size, expected)
  }
}

test "other formats in the file neither hide a cut PubMed record nor make one" (paper: Paper) {
  article = pubmed_record(paper, is_article: true) + "\n\n"
  for format in Format.all.filter(each => each != :medline) {
    // Web of Science has an SO of its own.
    other = whole_export(paper, format, "Diet").replace("\nTI ", "\nSO Sleep\nTI ") + "\n\n"
    expect damaged_line(article + other) is none
    expect damaged_line(other + "PMID- 33") is none
    expect damaged_line(article + "PMID- 33\n\n" + other) == article.count("\n") + 1
  }
}

// EndNote doesn't indent such lines, and ER is the estrogen receptor.
test "a line of an abstract or a keyword isn't taken for the end of a record" {
  var export = Export {}
  export.add_record("TY  - JOUR\nAB  - Tumors were\nER - positive\nKW  - cancer\nERK\nER  -")
  export.may_end(" \n")
  export.add_record("TY  - JOUR\nKW  - cancer\nER\nPR\nDO  - 10.1/a\nER  -")
  export.may_end(" \n")
  expect_cuts_refused(export)
}

test "an export that misspells all its ER lines is still read" {
  record = "TY  - JOUR\nTI  - Sleep\n{each("ER", "ER -")}\n"
  expect records_in(record + record).size == 2
}

test "a UTF-16 export is refused where the same text in UTF-8 is, and inside a character" {
  text = "TY  - JOUR\nTI  - Sleep\nER  - \nTY  - JOUR\nTI  - Diet\nER  - \n"
  bytes = in_utf16(text)
  for size in 1..=bytes.size {
    expected = if size % 2 == 0 { records_or_none(text.bytes[..size / 2 - 1]) } else { none }
    expect records_or_none(bytes[..size]) == expected
  }
}

const batch = "\u{feff}FN Clarivate\nVR 1.0\nPT J\nTI Sleep\nER\n\n"

// The real ones have no line break after EF, and Windows's copy command adds a Ctrl-Z.
expect records_in("{batch}EF{each("\n", "")}{batch}EF{each("", "\u{1a}")}").size == 2
expect records_in("{batch}{batch}EF") fails Damage { line: 1, problem: :no_end_of_file }
expect records_in("{batch}EF\n{batch}") fails Damage { line: 8, problem: :no_end_of_file }
expect records_in("TY  - JOUR\nER  - \n\nTY") fails Damage { line: 4, problem: :unfinished }

fn whole_export(paper: Paper, format: Format, title: Str) -> Text {
  record = paper.record(format, title)
  if format == :web_of_science { "FN Clarivate\nVR 1.0\n{record}\nEF" } else { record }
}

// As with cat, the second export may start on the first one's last line.
test "two exports in one file are read as they are apart, or refused" (papers: [Paper; 2]) {
  for format in Format.all {
    first = whole_export(papers[0], format, "Sleep")
    second = whole_export(Paper { ..papers[1], pmid: 7 }, format, "Diet")
    apart = records_or_none(first).map(records => records + records_in(second.replace("\r", "")))
    expect apart?.size == 2
    expect records_or_none("{first}\n{second}") == apart

    for gap in ["", " ", "\u{feff}"] {
      if records_or_none(first + gap + second) is some(records) { expect records == apart }
    }
  }
}

// The paper in every format, with each way that an export may begin.
fn exports_of(paper: Paper, title: Str) -> List<Text> {
  in_medline = Paper { ..paper, pmid: none }.record(:medline, title)
  in_endnote = paper.record(:endnote, title)
  all = Format.all.map(format => whole_export(Paper { ..paper, pmid: 7 }, format, title)) + [
    paper.record(:web_of_science, title),
    paper.record(:ris, title).replace("TY  -", "TY -"),
    in_medline.replace("NLM", "ERIC"),
    in_endnote.replace("%0 Book", "%0 Film or Broadcast"),
    "TY  - Journal Article\nT1  - {title}\nER  - ",
    "PMID- 8",
    "%0 Generic",
  ]

  all.map(text => text.replace("\r", ""))
}

fn expect_whole_or_refused(first: Str, gap: Str, second: Str) {
  joined = first + gap + second
  records = records_in(joined) catch damage {
    expect (joined, damage)
      == (joined, Damage { line: first.count("\n") + 1, problem: :run_together })
    return
  }

  expect (joined, records) == (joined, records_in(first) + records_in(second))
}

test "any two exports with no line break between are read whole, or refused at that line" (
  papers: [Paper; 2],
  gap: u8,
) {
  firsts = exports_of(papers[0], "Sleep") + [
    "%0 Book\n%R 10.1000/a",
    "%0 Book\n%K sleep\nwork",
    "PMID- 1\nAID - 10.1000/a [doi]",
    "TY  - JOUR\nER  - \n\nLink to the full text",
    "%0 Book\n%R 10.1000/a\n\u{1a}",
    "%0 Book\n%R 10.1000/a\n ",
  ]

  for first in firsts {
    for second in exports_of(papers[1], "Diet") {
      expect_whole_or_refused(first, ["", " ", "\u{feff}", "\u{1a}"][gap % 4], second)
    }
  }
}

test "a byte-order mark before an export's first line break isn't part of the export before it" {
  first = each("%0 Book\n%R 10.1000/a", "TY  - JOUR\nER  - ", "PT J\nER")
  expect records_in("{first}\u{feff}\nPMID- 1") == records_in("{first}\nPMID- 1")
}

// Elsewhere the mark is part of a value, which a later run has to read back as it was written.
expect records_in("TY  - JOUR\nDB  - Search: \u{feff}\nER  -")[0].details[0].value
  == "Search: \u{feff}"

test "a line that only resembles the start of an export is read as it stands" {
  end = each(
    "CONCEPT A",
    "PT J",
    "SOCIETY - BOOK",
    "CAPE TOWN - UK",
    "5%0 in men",
    "5%0 NaCl.",
    "FN rates",
  )
  for export in [
    "TY  - JOUR\nTI  - On {end}\nKW  - cancer\nER\nER  - \n",
    "PMID- 1\nTI  - On {end}\nAU  - Ames A\n\nTY  - JOUR\nER  - \n",
    "PMID- 1\nTI  - On {end}\n",
    "PT J\nTI On {end}\nSO SLEEP\nER\n",
    "%0 Book\n%T On {end}\n%K cancer\nER\n",
    "Provider: {end}\n\nTY  - JOUR\nTI  - On {end}\nER  - \n",
  ] {
    expect records_in(export)[0].title == "On {end}"
  }

  for note in ["%0 Book\n%Z See PMID- 123\n%D 2020", "TY  - JOUR\nN1  - See PMID- 123\nER  -"] {
    expect records_in(note)[0].details.map(detail => detail.value) == ["See PMID- 123"]
  }
}

test "a record that was cut short doesn't swallow the export after it" (
  papers: [Paper; 2],
  formats: [Format; 2],
) {
  if formats[0] is :medline | :endnote { return }

  record = papers[0].record(formats[0], "Sleep").bytes
  next = whole_export(papers[1], formats[1], "Diet")
  before_er = record.cut_last('\n').0.size + 1
  for size in record.find_or_end('\n')..=before_er + 1 {
    expect records_or_none(concat([record[..size], "\n{next}\n"])) is none

    // In the middle of a line, "TY - BOOK" could be the end of "SOCIETY - BOOK".
    if formats[1] == :narrow_ris { continue }
    expect records_or_none(concat([record[..size], "{next}\n"])) is none
  }
}

test "RIS is read in full if only its first line has one space before the dash" {
  record = "TY  - JOUR\nTI  - Sleep\nDO  - 10.1/a\nER  - \n"
  expect records_in(record.replace("TY  -", "TY -")) == records_in(record)
}

test "a line that begins like ER isn't carried along as a field" {
  expect records_in("TY - JOUR\nTI - Tumors that are\nER - positive\nER -")
    == [Reference { kind: "JOUR", title: "Tumors that are ER - positive" }]
}

test "an old Mac's records don't run together when an editor has added a line feed" {
  expect records_or_none("PMID- 1\rTI  - Sleep\r\rPMID- 2\rTI  - Diet\r\n")?.size == 2
}

const banners: List<Text> = [
  "",
  "2.\n",
  "Record #2 of 2\nProvider: Wiley\n\n",
  "https://db.example/9\n\nEnd of results\n",
]

test "text between records changes none of them, in any formats" (
  papers: [Paper; 2],
  formats: [Format; 2],
) {
  first = whole_export(papers[0], formats[0], "Sleep")
  second = whole_export(Paper { ..papers[1], pmid: 7 }, formats[1], "Diet")
  apart = [first, second].flat_map(text => records_in(encoding.decode(text).text))
  for banner in banners {
    for end in ["", "\u{1a}"] {
      expect records_or_none("{banner}{first}\n\n{banner}{second}\n\n{banner}{end}") == apart
    }
  }
}

test "a Web of Science export needs its EF, whatever comes before it" (paper: Paper) {
  second = whole_export(paper, :web_of_science, "Diet")
  for format in Format.all {
    first = whole_export(paper, format, "Sleep")
    for gap in ["\n", "\n\n"] {
      expect records_or_none(first + gap + second)?.size == 2
      expect records_or_none(first + gap + second.trim_suffix("EF")) is none
    }
  }
}

test "a blank line doesn't end a record that goes on after it" (paper: Paper, format: Format) {
  text = encoding.decode(whole_export(paper, format, "Sleep at work")).text
  expect records_in(text.replace("\n", "\n\n")) == records_in(text)
}

test "EndNote's paragraphs and keywords may have blank lines between them" {
  text = "%0 Book\n%K sleep\n\nwork\n{each("%X", "%Z")} Aims.\n\nFN was rare.\n"
  expect records_in(text)[0].details.map(detail => detail.value)
    == ["sleep", "work", "Aims. FN was rare."]
}

// This is for ASCII text alone.
fn in_utf16(text: Str, is_little_endian: Bool = true) -> List<u8> {
  if is_little_endian {
    return concat([[0xff, 0xfe], text.bytes.flat_map(byte => [byte, 0])])
  }

  concat([[0xfe, 0xff], text.bytes.flat_map(byte => [0, byte])])
}

test "a file that joins UTF-8 and UTF-16 is refused, and so is one that ends in zeros" {
  record = "TY  - JOUR\nTI  - Diet\nER  - \n\n"
  expect records_or_none(concat([record, in_utf16(record)])) is none
  expect records_or_none(concat([in_utf16(record), record])) is none
  expect records_or_none(concat([record, [0, 0, 0, 0]])) is none
}

type Encoding = utf8 | little_endian | big_endian

fn encoded(text: Str, way: Encoding) -> List<u8> {
  if way == :utf8 { copy text.bytes } else { in_utf16(text, way == :little_endian) }
}

test "two exports in one file are read in full if their encodings agree, and otherwise refused" (
  drawn: Paper,
  formats: [Format; 2],
) {
  paper = Paper { ..drawn, pmid: 7, authors: drawn.authors.filter(author => author != :diaz) }
  first = whole_export(paper, formats[0], "Sleep") + "\n"

  // One of the titles makes the size even, as UTF-16's has to be.
  for title in ["Diet", "Diets"] {
    second = whole_export(paper, formats[1], title) + "\n"
    whole = records_in(encoding.decode(first + second).text)
    expect whole.size == 2

    for a in Encoding.all {
      for b in Encoding.all {
        found = records_or_none(encoded(first, a) + encoded(second, b))
        expect (a, b, found) == (a, b, if a == b { whole } else { none })
      }
    }
  }
}
