// A bibliography may be given as a search in a later run, and its entries must still be told apart.
import ./samples { bibliography_of }

// A RIS record, given its type and its lines with | between them.
fn ris_record(kind: Str, lines: Str) -> Text {
  "TY  - {kind}|TI  - Sleep at work|{lines}|ER  - ||".replace("|", "\n")
}

test "a book stays a book when it's merged with an article, so its ISBN still keeps another apart" {
  book = ris_record("BOOK", "DO  - 10.1/a|SN  - 9780306406157")
  article = ris_record("JOUR", "VL  - 7|DO  - 10.1/a")
  other_book = ris_record("BOOK", "DO  - 10.1/a|SN  - 9780804429573")

  first_run = bibliography_of(each([book, article], [article, book]))
  expect first_run == ris_record("BOOK", "VL  - 7|DO  - 10.1/a|SN  - 9780306406157")
  expect bibliography_of([first_run, other_book]) == first_run + other_book
  expect bibliography_of([book, article, other_book]) == first_run + other_book
}
