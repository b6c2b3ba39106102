// A bibliography may be given as a search in a later run, and its entries must still be told apart.
import ./identifiers { Identifiers }
import ./reference { values_of }
import ./ris
import ./samples { bibliography_of, by_ames, entries_for, records_in, ris_record }

const title = "TI  - Sleep at work"

test "a book stays a book when it's merged with an article, so its ISBN still keeps another apart" {
  book = ris_record("{title}|DO  - 10.1/a|SN  - 9780306406157", "BOOK")
  article = ris_record("{title}|VL  - 7|DO  - 10.1/a")
  other_book = ris_record("{title}|DO  - 10.1/a|SN  - 9780804429573", "BOOK")

  first_run = bibliography_of(each([book, article], [article, book]))
  expect first_run == ris_record("{title}|VL  - 7|DO  - 10.1/a|SN  - 9780306406157", "BOOK")
  expect bibliography_of([first_run, other_book]) == first_run + other_book
  expect bibliography_of([book, article, other_book]) == first_run + other_book
}

test "a chapter's ISBN doesn't become that of the book that it's merged with" {
  own_isbn = each("SN  - 9780306406157|", "")
  book = ris_record("{title}|DO  - 10.1/a|{own_isbn}SN  - 0028-4793", "BOOK")
  chapter = ris_record("{title}|DO  - 10.1/a|SN  - 9780804429573", "CHAP")

  expect bibliography_of([book, chapter])
    == ris_record("{title}|DO  - 10.1/a|{own_isbn}SN  - 0028-4793|N1  - SN: 9780804429573", "BOOK")
}

table Kind    | ris_type: Str | is_book: Bool {
  book        | "BOOK"        | true
  edited_book | "EDBOOK"      | true
  chapter     | "CHAP"        | false
  article     | "JOUR"        | false
  generic     | "GEN"         | false
}

// With only two values in each scheme, records often share one and often conflict.
type Value = first | second

// A record with one title, and any identifiers. `is_indirect` gives them in less usual ways.
data Listing {
  kind: Kind,
  doi: Value?,
  pmid: Value?,
  pmcid: Value?,
  isbn: Value?,
  has_volume: Bool,
  is_indirect: Bool,
}

fn Value.number(self) -> Int { Int(self) + 1 }

fn Value.isbn(self) -> Str {
  if self == :first { "9780306406157" } else { "9780804429573" }
}

fn Value.old_isbn(self) -> Str {
  if self == :first { "0-306-40615-2" } else { "0-8044-2957-X" }
}

// The keyword shows which entry the record went into.
fn Listing.text(self, position: Int) -> Text {
  var lines = "{title}|AU  - Ames A|KW  - {position}"
  if @has_volume { lines.add("|VL  - 7") }
  if @doi is some(doi) {
    lines.add("|{if @is_indirect { "UR  - https://doi.org/" } else { "DO  - " }}10.1/{doi.name}")
  }

  if @pmid is some(pmid) {
    lines.add("|{if @is_indirect { "DB  - Scopus|C2" } else { "PM" }}  - {pmid.number()}")
  }

  if @pmcid is some(pmcid) {
    lines.add("|{if @is_indirect { "AN" } else { "C2" }}  - PMC{pmcid.number()}")
  }

  if @isbn is some(isbn) {
    lines.add("|SN  - {if @is_indirect { "{isbn.old_isbn()}; 0028-4793" } else { isbn.isbn() }}")
  }

  ris_record(lines, @kind.ris_type)
}

fn distinct(values: [Text]) -> List<Text> { Set.of(values).keys() }

// Each listing is in one entry, which has just its listings' identifiers, and one in each scheme.
fn expect_own_identifiers(written: Str, given: [Listing]) {
  var seen = List<Int>()
  for entry in records_in(written) {
    positions = values_of(entry.details, "KW").filter_map(keyword => keyword.to_int())
    seen.extend(positions)

    copies = positions.map(at => given[at])
    books = copies.filter(each => each.kind.is_book)
    own = Identifiers {
      doi: distinct(copies.filter_map(each => "10.1/{(try each.doi).name}")),
      pmid: distinct(copies.filter_map(each => "{(try each.pmid).number()}")),
      pmcid: distinct(copies.filter_map(each => "PMC{(try each.pmcid).number()}")),
      isbn: distinct(books.filter_map(each => copy (try each.isbn).isbn())),
    }

    expect [own.doi, own.pmid, own.pmcid, own.isbn].all(values => values.size <= 1)
    expect entry.ids == own
  }

  expect seen.sorted() == List.filled_by(given.size, at => Int(at))
}

// Each run is given the last one's bibliography, and a new search.
fn expect_runs_keep_identifiers(searches: [List<Listing>]) {
  var written = "", given = List<Listing>()
  for search in searches {
    export = List.filled_by(search.size, at => search[at].text(given.size + at)).join("")
    given.extend(search)
    written = bibliography_of([written, export])
    expect_own_identifiers(written, given)
  }
}

type Search = List<Listing> where it.size <= 5

test "however many runs it takes, an entry has just its records' identifiers" (
  searches: [Search; 3],
) {
  expect_runs_keep_identifiers(searches)
}

// Drawn records with many identifiers mostly conflict, so this tries every merge of types and
// ISBNs.
test "an ISBN is neither lost nor gained by a merge of any two types" {
  isbns: List<Value?> = [none, :first, :second]
  listings = Kind.all.flat_map(kind => isbns.map(isbn => Listing {
    kind,
    doi: :first,
    pmid: none,
    pmcid: none,
    isbn,
    has_volume: false,
    is_indirect: false,
  }))

  for a in listings {
    for b in listings {
      for has_volume in [false, true] {
        expect_runs_keep_identifiers([[a, Listing { ..b, has_volume }]])
      }
    }
  }
}

// Every tag that an identifier is read from, and what might be found under any of them.
const tags: List<Str> =
  "DO DOI DI PM PMID PMC PMCID AN C2 C3 C5 ID UR L2 L3 M3 N1 SN".words().list()

const databases: List<Text> = ["PubMed", "Scopus", "Embase", "Ovid MEDLINE", "CINAHL"]

const field_values: List<Text> = [
  "1",
  "2; 3",
  "PMID: 4",
  "PUBMED 5",
  "PMC6",
  "pmid 8; pmc9",
  "see PMC10",
  "n/a",
  "9780306406157",
  "10.1/a",
  "https://doi.org/10.1/B%3Fc",
  "https://doi.org/10.1/https://doi.org/10.1/d%253F",
  "https://pubmed.ncbi.nlm.nih.gov/7/",
]

data Jumble { kind: Kind, database: u8, fields: List<(u8, u8)> where it.size <= 3 }

fn Jumble.text(self) -> Text {
  lines = @fields.map(((tag, value)) => {
    "|{tags[Int(tag) % tags.size]}  - {field_values[Int(value) % field_values.size]}"
  })

  database = databases[Int(@database) % databases.size]
  ris_record("{title}|AU  - Ames A|DB  - {database}{lines.join("")}", @kind.ris_type)
}

test "whatever its records had in whichever fields, an entry reads back with its identifiers" (
  jumbles: List<Jumble>,
) {
  for entry in entries_for(jumbles.flat_map(jumble => records_in(jumble.text()))) {
    expect records_in(ris.write(entry)).map(record => record.ids) == [entry.ids]
  }
}

test "a Web of Science record with a group is an exact copy of the entry that it made" {
  export = "PT J\nAU Ames, A\nCA Night Work Study Group\nTI Editorial\nER\n"
  first_run = bibliography_of([export])
  expect bibliography_of([first_run, export]) == first_run
}

test "an entry keeps its copy's sign, so a later run keeps the opposite apart" {
  [signless, plus, minus] = ["HER2", "HER2+", "HER2-"].map(marker => {
    by_ames("Outcomes in {marker} cancer")
  }) else panic("there are three")

  expect bibliography_of([bibliography_of([signless, plus]), minus]) == plus + minus
}

test "a mark doesn't turn another database's number into a PMID, or into a note" {
  (search, tag) = each(("pubmed", "AN"), ("MEDLINE 2027", "AN"), ("scopus", "C2"), ("embase", "C5"))
  marked = ris_record("{title}|DB  - CINAHL|{tag}  - 999|DB  - Search: {search}")
  expect records_in(marked)[0].ids == Identifiers {}
  expect bibliography_of([marked]) == marked
}

test "a mark doesn't hide the PMID that a record's own database gives" {
  marked = ris_record("{title}|DB  - PubMed|AN  - 111|DB  - Search: embase")
  expect records_in(marked)[0].ids == Identifiers { pmid: ["111"] }
}

test "an entry with marks is still an exact copy of the record that made it" {
  export = ris_record("{title}|DB  - Embase")
  marked = ris_record("{title}|DB  - Embase|DB  - Search: a")
  expect bibliography_of(each([marked, export], [export, marked])) == marked

  other_database = ris_record("{title}|DB  - Embase|DB  - Scopus")
  expect bibliography_of([marked, other_database]) == marked + other_database
}
