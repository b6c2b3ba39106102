// One team may give its article, its dataset and its patent the same title.
import ./samples { by_ames, entries_for, records_in, shifts }

// Records in different families are different works. One with no family goes with any.
table Type   | ris: Str | endnote: Str        | family: Str {
  article    | "JOUR"   | "Journal Article"   | "article"
  book       | "BOOK"   | "Book"              | "book"
  chapter    | "CHAP"   | "Book Section"      | "chapter"
  talk       | "CPAPER" | "Conference Paper"  | "talk"
  thesis     | "THES"   | "Thesis"            | "thesis"
  dataset    | "DATA"   | "Dataset"           | "dataset"
  program    | "COMP"   | "Computer Program"  | "program"
  report     | "RPRT"   | "Report"            | "report"
  patent     | "PAT"    | "Patent"            | "patent"
  manuscript | "UNPB"   | "Unpublished Work"  | "manuscript"
  news       | "NEWS"   | "Newspaper Article" | "news"
  web_page   | "ELEC"   | "Web Page"          | ""
  generic    | "GEN"    | "Generic"           | ""
}

fn in_endnote(kind: Str) -> Text { "%0 {kind}\n%A Ames, Ann\n%T {shifts}\n" }

// The types of the entries that these records make.
fn entry_types(records: [Text]) -> List<Text> {
  entries_for(records_in(records.join(""))).map(entry => entry.kind)
}

test "two types merge just if they're alike or one says nothing, even beside a GEN" {
  for a in Type.all {
    expect entry_types([in_endnote(a.endnote)]) == [a.ris]
    first = by_ames(shifts, kind: a.ris)
    for b in Type.all {
      count = if a.family == b.family or a.family == "" or b.family == "" { 1 } else { 2 }
      for second in [by_ames(shifts, kind: b.ris), in_endnote(b.endnote)] {
        expect (a, b, entry_types([first, second]).size) == (a, b, count)
        expect entry_types([by_ames(shifts, kind: "GEN"), first, second]).size == count
      }
    }
  }
}

test "a shared DOI, or the same volume and page, outweighs the type as it does a thesis's" {
  shared = each("DO  - 10.1/a", "VL  - 4|SP  - 100")
  for other in Type.all {
    expect entry_types([by_ames(shifts, shared), by_ames(shifts, shared, other.ris)]).size == 1
  }
}

table Isbn | printed: Str        | old: Str {
  first    | "978-0-306-40615-7" | "0-306-40615-2 (pbk.)"
  second   | "9780804429573"     | "080442957X"
  third    | "9780131103627"     | "ISBN 0131103628"
}

test "a GEN and a book stay apart just if both have ISBNs and share none" (
  generic_isbns: List<Isbn>,
  book_isbns: List<Isbn>,
  has_page: Bool,
) {
  common = "SN  - 0028-4793" + if has_page { "|VL  - 1|SP  - 200" } else { "" }
  are_apart = not generic_isbns.is_empty()
    and not book_isbns.is_empty()
    and not generic_isbns.any(isbn => book_isbns.has(isbn))
  book_numbers = book_isbns.map(isbn => "|SN  - {isbn.printed}").join("")
  generic_numbers = generic_isbns.map(isbn => "|SN  - {isbn.old}").join("")
  book = by_ames(shifts, common + book_numbers, "BOOK")

  // A record with no type is written as a GEN.
  for kind in ["GEN", ""] {
    generic = by_ames(shifts, common + generic_numbers, kind)
    for records in [[generic, book], [book, generic]] {
      count = if are_apart { 2 } else { 1 }
      expect entry_types(records).size == count
      expect entry_types([by_ames(shifts, common, "GEN")] + records).size == count
    }
  }
}

test "a GEN's ISBN is still no identifier, and parts it from no other type" {
  generic = by_ames(shifts, "DO  - 10.1/a|SN  - 9780804429573", "GEN")
  book = by_ames(shifts, "DO  - 10.1/a|SN  - 9780306406157", "BOOK")
  other = by_ames(shifts, "SN  - 9780306406157", each("GEN", "CHAP"))
  expect entry_types([generic, book]) == ["BOOK"]
  expect entry_types([generic, other]).size == 1
}
