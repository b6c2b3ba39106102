// One paper goes in by each format, and what comes out is compared with the paper itself.
import ./encoding
import ./identifiers { Identifiers }
import ./papers { Author, Format, Paper, Style }
import ./samples { bibliography_of, records_in }

fn export_of(paper: Paper, format: Format) -> Text {
  encoding.decode(paper.record(format, "Sleep in shift workers")).text
}

// Looks at the written lines themselves, so that a slip in the reader can't hide one in the writer.
fn written_after(start: Str, written: Str) -> List<Text> {
  written.lines().filter_map(line => copy try line.strip_prefix(start))
}

fn listed(value: Text?) -> List<Text> {
  if value is some(text) { [text] } else { [] }
}

fn expect_identifiers(written: Str, paper: Paper, has_pmcid: Bool) {
  own = Identifiers {
    doi: listed(paper.doi()?.lower_ascii()),
    pmid: listed(paper.pmid.map(number => "{number}")),
    pmcid: if has_pmcid { listed(paper.pmcid.map(number => "PMC{number}")) } else { [] },
    isbn: if paper.is_book { listed(paper.isbn()) } else { [] },
  }

  expect written_after("DO  - ", written) == own.doi
  expect written_after("AN  - PMID:", written) == own.pmid
  expect written_after("C2  - ", written) == own.pmcid
  expect records_in(written).map(entry => entry.ids) == [own]
}

// Only MEDLINE and Web of Science say which authors are groups, and RIS marks those with a comma.
fn names_from(paper: Paper, format: Format) -> List<Text> {
  paper.authors_in(format).map(author => {
    is_marked = author == :group and format is :medline | :web_of_science
    paper.name_of(author) + if is_marked { "," } else { "" }
  })
}

test "a paper's identifiers and authors come out of every format as they went in" (paper: Paper) {
  for format in Format.all {
    written = bibliography_of([export_of(paper, format)])
    expect_identifiers(written, paper, has_pmcid: format != :web_of_science)
    expect written_after("AU  - ", written) == names_from(paper, format)
    expect records_in(written)[0].authors == names_from(paper, format)
  }
}

test "a paper's copies in two formats make one entry, with its identifiers and authors" (
  drawn: Paper,
  formats: [Format; 2],
  other_style: Style,
) {
  // The PMID makes it certain that they're merged, however little else they have.
  paper = Paper { ..drawn, pmid: drawn.pmid else 1 }
  written = bibliography_of([
    export_of(paper, formats[0]),
    export_of(Paper { ..paper, style: other_style }, formats[1]),
  ])

  expect_identifiers(written, paper, has_pmcid: formats.any(format => format != :web_of_science))

  // Any format but Web of Science gives the paper's own order.
  knows_order = formats.any(format => format != :web_of_science)
  expect_authors(written, if knows_order { paper.authors } else { paper.authors_in(formats[0]) })
}

fn expect_authors(written: Str, authors: [Author]) {
  names = written_after("AU  - ", written).map(name => copy name.trim_suffix(","))
  expect names.size == authors.size
  for at, author in authors { expect names[at] == author.full or names[at] == author.short }
}

test "Web of Science moves a group only if it names more authors, whichever search comes first" (
  drawn: Paper,
  other_style: Style,
) {
  for place in 0..3 {
    var authors: List<Author> = [:zorn, :ames]
    authors.insert(place, :group)
    paper = Paper { ..drawn, pmid: 1, authors }
    wos = export_of(paper, :web_of_science)
    for format in Format.all.filter(each => each != :web_of_science) {
      for count in [2, 3] {
        other = export_of(Paper { ..paper, authors: authors[..count], style: other_style }, format)
        expected = if count == 3 { authors } else { paper.authors_in(:web_of_science) }
        expect_authors(bibliography_of([wos, other]), expected)
        expect_authors(bibliography_of([other, wos]), expected)
      }
    }
  }
}
