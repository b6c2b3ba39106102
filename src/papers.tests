// Papers to be drawn, and how each database would export them. This shares no code with the
// readers.

pub type Format = ris | narrow_ris | medline | web_of_science | endnote

pub table Author | full: Str                | short: Str {
  zorn           | "Zorn, Zoe"              | "Zorn Z"
  ames           | "Ames, Ann B."           | "Ames AB"
  berg           | "van der Berg, Jan"      | "van der Berg J"
  diaz           | "O'Brien-Díaz, Éva"      | "O'Brien-Díaz É"
  wang_yi        | "Wang, Yi"               | "Wang Y"
  wang_yu        | "Wang, Yu"               | "Wang Y"
  group          | "Night Work Study Group" | "Night Work Study Group"
}

type Digit = u8 where it < 10
type Number = Int where 1 <= it <= 99_999_999

// Pieces of the DOIs that publishers have issued.
const doi_pieces: List<Text> = [
  "a", "S0140", "7", ".", "-", "_", "/", ":", "(97)", "<1661::AID-SIM968>", ";2-", "#", "?",
  "10.5/",
]

pub data Paper {
  is_book: Bool,
  doi_suffix: List<u8> where it.size <= 4,  // empty if there's no DOI
  pmid: Number?,
  pmcid: Number?,
  isbn_digits: [Digit; 9]?,  // the book's, or else that of the book that it's a chapter of
  authors: List<Author> where it.size <= 5,
  style: Style,
}

// What differs between two exports of one paper in one format.
pub data Style { has_full_names: Bool, is_wrapped: Bool, has_crlf: Bool, is_old: Bool }

pub fn Paper.doi(self) -> Text? {
  if @doi_suffix.is_empty() { return none }
  "10.1000/{@doi_suffix.map(piece => doi_pieces[Int(piece) % doi_pieces.size]).join("")}X"
}

fn weighted_sum(digits: [Digit], weights: [Int]) -> Int {
  List.filled_by(digits.size, at => Int(digits[at]) * weights[at]).sum()
}

pub fn Paper.isbn(self) -> Text? {
  digits = try @isbn_digits
  sum = 9 + 3 * 7 + 8 + weighted_sum(digits, [3, 1, 3, 1, 3, 1, 3, 1, 3])
  "978{digits.map(digit => "{digit}").join("")}{(-sum).floor_mod(10)}"
}

// An old export gives the ten-digit form.
fn Paper.printed_isbn(self) -> Text? {
  isbn = try @isbn()
  if not @style.is_old { return "978-{isbn[3..12]}-{isbn[12..]}" }

  check = weighted_sum(try @isbn_digits, [1, 2, 3, 4, 5, 6, 7, 8, 9]) % 11
  "{isbn[3..12]}-{if check == 10 { "X" } else { "{check}" }}"
}

pub fn Paper.name_of(self, author: Author) -> Text {
  if @style.has_full_names { author.full } else { author.short }
}

// Web of Science lists groups apart from people, and after them.
pub fn Paper.authors_in(self, format: Format) -> List<Author> {
  if format != :web_of_science { return @authors }
  @authors.filter(author => author != :group) + @authors.filter(author => author == :group)
}

// A field on its way into an export. One with no value is left out.
data Line { tag: Text, value: Text? }

fn line(tag: Str, take value: Text?) -> Line { Line { tag, value } }

fn labeled(label: Str, number: Number?) -> Text? { "{label}{try number}" }

// Every export also names an editor, and another paper's identifiers.
const erratum = "Erratum in Sleep. doi: 10.1000/other. PMID: 999"

// When it's wrapped, these words begin lines and look like tags.
const abstract = "Both ER - positive and HR - negative PT J ERK levels"

fn Paper.ris_lines(self, title: Str) -> List<Line> {
  doi = if @style.is_old {
    line("UR", @doi().map(doi => "https://doi.org/{doi.percent_encode()}"))
  } else {
    line("DO", @doi())
  }

  [line("TY", if @is_book { "BOOK" } else { "CHAP" }), line("TI", title), line("A2", "Cox, Cy")]
    + @authors.map(author => line(if @style.is_old { "A1" } else { "AU" }, @name_of(author)))
    + [
      doi,
      line("DB", "PubMed"),
      line("AN", labeled("", @pmid)),
      line("C2", labeled("PMC", @pmcid)),
    ]
    + [line("SN", @printed_isbn()), line("N1", erratum), line("AB", abstract)]
}

fn Paper.medline_lines(self, title: Str) -> List<Line> {
  authors = @authors.flat_map(author => if author == :group {
    [line("CN", author.full), line("AD", none)]
  } else {
    [line("FAU", if @style.has_full_names { author.full } else { none }), line("AU", author.short)]
  })

  [line("PMID", labeled("", @pmid)), line("OWN", "NLM"), line("ISBN", @printed_isbn())]
    + [line("TI", if @is_book { none } else { title }), line("FED", "Cox, Cy")]
    + [line("BTI", if @is_book { title } else { "Handbook" }), line("LID", "S0140(20)1 [pii]")]
    + authors
    + [line("EIN", erratum), line("PMC", labeled("PMC", @pmcid)), line("AB", abstract)]
    + [line(if @style.is_old { "AID" } else { "LID" }, @doi().map(doi => "{doi} [doi]"))]
}

// These names go one to a line, under one tag.
fn name_list(tag: Str, names: [Str]) -> List<Line> {
  List.filled_by(names.size, at => line(if at == 0 { tag } else { "" }, names[at]))
}

// This format has no place for a PMCID.
fn Paper.web_of_science_lines(self, title: Str) -> List<Line> {
  people = @authors.filter(author => author != :group)
  [line("PT", "B")]
    + name_list("AU", people.map(author => author.short))
    + name_list("AF", people.filter(_ => @style.has_full_names).map(author => author.full))
    + name_list("CA", @authors.filter(author => author == :group).map(author => author.full))
    + [line("BE", "Cox, Cy"), line("TI", title), line("AB", abstract), line("CR", erratum)]
    + [line("DT", if @is_book { "Book" } else { "Article; Book Chapter" })]
    + [line("BN", @printed_isbn()), line("DI", @doi()), line("PM", labeled("", @pmid))]
}

fn Paper.endnote_lines(self, title: Str) -> List<Line> {
  [line("%0", if @is_book { "Book" } else { "Book Section" }), line("%E", "Cox, Cy")]
    + @authors.map(author => line("%A", @name_of(author)))
    + [line("%T", title), line("%X", abstract), line("%Z", erratum), line("%@", @printed_isbn())]
    + [line("%R", @doi().map(doi => if @style.is_old { "doi:{doi}" } else { doi }))]
    + [line("%M", labeled("", @pmid)), line("%2", labeled("PMC", @pmcid)), line("%W", "NLM")]
}

// The paper's record, up to the end of its last line but without the line break.
pub fn Paper.record(self, format: Format, title: Str) -> Text {
  lines = match format {
    :ris | :narrow_ris => @ris_lines(title)
    :medline => @medline_lines(title)
    :web_of_science => @web_of_science_lines(title)
    :endnote => @endnote_lines(title)
  }

  var written = List<Text>()
  for Line { tag, value } in lines {
    text = value else continue
    start = match format {
      :ris => "{tag}  - "
      :narrow_ris => "{tag} - "
      :medline => "{tag.pad_end(4)}- "
      :web_of_science | :endnote => "{tag.pad_end(2)} "
    }

    may_wrap = format != :web_of_science or tag is not "AU" | "AF" | "CA" | "BE" | ""
    is_wrapped = @style.is_wrapped and may_wrap and tag != "%0"
    gap = if is_wrapped { @line_break() + " ".repeat(start.size) } else { " " }
    written.push(start + text.replace(" ", gap))
  }

  match format {
    :ris => written.push("ER  -")
    :narrow_ris => written.push("ER -")
    :web_of_science => written.push("ER")
    :medline | :endnote => {}
  }

  written.join(@line_break())
}

pub fn Paper.line_break(self) -> Text {
  if @style.has_crlf { "\r\n" } else { "\n" }
}
