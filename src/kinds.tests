// One team may give its article, its dataset and its patent the same title.
import ./samples { entries_for, records_in }

// Records in different families are different works. One with no family goes with any.
table Type   | ris: Str | endnote: Str        | family: Str {
  article    | "JOUR"   | "Journal Article"   | "article"
  book       | "BOOK"   | "Book"              | "book"
  chapter    | "CHAP"   | "Book Section"      | "chapter"
  talk       | "CPAPER" | "Conference Paper"  | "talk"
  thesis     | "THES"   | "Thesis"            | "thesis"
  dataset    | "DATA"   | "Dataset"           | "dataset"
  program    | "COMP"   | "Computer Program"  | "program"
  report     | "RPRT"   | "Report"            | "report"
  patent     | "PAT"    | "Patent"            | "patent"
  manuscript | "UNPB"   | "Unpublished Work"  | "manuscript"
  news       | "NEWS"   | "Newspaper Article" | "news"
  web_page   | "ELEC"   | "Web Page"          | ""
  generic    | "GEN"    | "Generic"           | ""
}

fn in_ris(kind: Str, more: Str = "") -> Text {
  "TY  - {kind}\nAU  - Ames, Ann\nTI  - Sleep in shift workers\n{more}ER  - \n"
}

fn in_endnote(kind: Str) -> Text { "%0 {kind}\n%A Ames, Ann\n%T Sleep in shift workers\n" }

// The types of the entries that these records make.
fn entry_types(records: [Text]) -> List<Text> {
  entries_for(records_in(records.join(""))).map(entry => entry.kind)
}

test "two types merge just if they're alike or one says nothing, even beside a GEN" {
  for a in Type.all {
    expect entry_types([in_endnote(a.endnote)]) == [a.ris]
    for b in Type.all {
      count = if a.family == b.family or a.family == "" or b.family == "" { 1 } else { 2 }
      for second in [in_ris(b.ris), in_endnote(b.endnote)] {
        expect (a, b, entry_types([in_ris(a.ris), second]).size) == (a, b, count)
        expect entry_types([in_ris("GEN"), in_ris(a.ris), second]).size == count
      }
    }
  }
}

test "a shared DOI, or the same volume and page, outweighs the type as it does a thesis's" {
  shared = each("DO  - 10.1/a\n", "VL  - 4\nSP  - 100\n")
  for other in Type.all {
    expect entry_types([in_ris("JOUR", shared), in_ris(other.ris, shared)]).size == 1
  }
}

table Isbn | printed: Str        | old: Str {
  first    | "978-0-306-40615-7" | "0-306-40615-2 (pbk.)"
  second   | "9780804429573"     | "080442957X"
  third    | "9780131103627"     | "ISBN 0131103628"
}

test "a GEN and a book stay apart just if both have ISBNs and share none" (
  generic_isbns: List<Isbn>,
  book_isbns: List<Isbn>,
  has_page: Bool,
) {
  common = "SN  - 0028-4793\n" + if has_page { "VL  - 1\nSP  - 200\n" } else { "" }
  are_apart = not generic_isbns.is_empty()
    and not book_isbns.is_empty()
    and not generic_isbns.any(isbn => book_isbns.has(isbn))
  book = in_ris("BOOK", common + book_isbns.map(isbn => "SN  - {isbn.printed}\n").join(""))

  // A record with no type is written as a GEN.
  for kind in ["GEN", ""] {
    generic = in_ris(kind, common + generic_isbns.map(isbn => "SN  - {isbn.old}\n").join(""))
    for records in [[generic, book], [book, generic]] {
      expect entry_types(records).size == if are_apart { 2 } else { 1 }
      expect entry_types([in_ris("GEN", common)] + records).size == if are_apart { 2 } else { 1 }
    }
  }
}

test "a GEN's ISBN is still no identifier, and parts it from no other type" {
  generic = in_ris("GEN", "DO  - 10.1/a\nSN  - 9780804429573\n")
  expect entry_types([generic, in_ris("BOOK", "DO  - 10.1/a\nSN  - 9780306406157\n")]) == ["BOOK"]
  expect entry_types([generic, in_ris(each("GEN", "CHAP"), "SN  - 9780306406157\n")]).size == 1
}
