// The proofs start from the identifiers that were found. So this tries each place in README.md,
// with whatever may stand beside the identifier there.
import ./papers { Paper }
import ./samples { bibliography_of, records_in }

fn expect_found(field: Str, expected: Identifiers) {
  found = records_in("TY  - BOOK\n{field}\nER  -\n").map(record => record.ids)
  expect (field, found) == (field, [expected])
}

const other_links: List<Text> = [
  "https://press.example/doi/10.9/other/full", "http://ovid.example/web.cgi?T=JS&AN=999",
  "www.press.example/9",
]

fn expect_found_among_links(link: Str, expected: Identifiers) {
  for tag in ["UR", "L2"] {
    expect_found("{tag}  - {link}", expected)
    for other in other_links {
      for gap in [" ", "; ", ";", ", ", "\n", "\n  "] {
        expect_found("{tag}  - {link}{gap}{other}", expected)
        expect_found("{tag}  - {other}{gap}{link}", expected)
      }
    }
  }
}

test "a doi.org link gives its DOI, whatever links are beside it" {
  link = each("https://doi.org/", "http://dx.doi.org/", "HTTPS://DOI.ORG/")
  end = each("", ".", "?via=mail", "#abstract")
  expect_found_among_links("{link}10.1/A(9);2-x{end}", Identifiers { doi: ["10.1/a(9);2-x"] })
}

test "a PubMed link gives its PMID, whatever links are beside it" {
  link = each(
    "https://pubmed.ncbi.nlm.nih.gov/111",
    "https://pubmed.ncbi.nlm.nih.gov/111/?from=9",
    "https://www.ncbi.nlm.nih.gov/pubmed/111#abstract",
    "https://www.ncbi.nlm.nih.gov/pubmed/?term=111",
    "http://www.ncbi.nlm.nih.gov/entrez/query.fcgi?db=PubMed&list_uids=111&dopt=Citation",
  )

  expect_found_among_links(link, Identifiers { pmid: ["111"] })
}

test "a label before an identifier, or punctuation after it, changes nothing" {
  end = each("", ".", ";", ", cited by 9", "; see 9", " (print)")
  for gap in ["", " "] {
    expect_found("N1  - PMID:{gap}111{end}", Identifiers { pmid: ["111"] })
    for label in ["", "doi:", "DOI:"] {
      for tag in ["DO", "DOI", "DI", "UR", "L2", "L3", "M3"] {
        expect_found("{tag}  - {label}{gap}10.1/a{end}", Identifiers { doi: ["10.1/a"] })
      }
    }

    for label in ["", "ISBN", "ISBN:", "ISBN-10:"] {
      expect_found("SN  - {label}{gap}0-306-40615-2{end}", Identifiers { isbn: ["9780306406157"] })
    }
  }
}

test "a DOI may wrap anywhere" {
  text = each("10.1000/abc", "https://doi.org/10.1000/abc")
  for tag in ["DO", "DOI", "DI", "UR", "L2", "L3"] {
    for at in 1..text.size {
      expect_found("{tag}  - {text[..at]}\n  {text[at..]}", Identifiers { doi: ["10.1000/abc"] })
    }
  }
}

// M3 usually has words, such as "Journal Article", so its first line has to show that it's a DOI.
expect records_in("TY  - JOUR\nM3  - 10.1000/a\n  bc\nER  -")[0].ids.doi == ["10.1000/abc"]

test "a link to a search or to another of NCBI's databases gives no PMID" {
  link = each(
    "https://pubmed.ncbi.nlm.nih.gov/?term=111+sleep",
    "https://www.ncbi.nlm.nih.gov/pubmedhealth/111",
    "http://www.ncbi.nlm.nih.gov/entrez/query.fcgi?db=gene&list_uids=111",
  )

  expect_found("UR  - {link}", Identifiers {})
}

fn in_each_case(label: Str) -> List<Text> {
  [label.upper_ascii(), label.lower_ascii(), label[..1] + label[1..].lower_ascii()]
}

// Each way to give PMID 111, up to the end of the number.
fn pmid_fields() -> List<Text> {
  labeled = in_each_case("PMID").flat_map(label => ["AN  - {label}:111", "AN  - {label} 111"])
  labeled + ["PM  - 111", "PMID  - 111", "DB  - Scopus\nC2  - 111", "DB  - Embase\nC5  - 111"]
}

// Each way to give PMC5.
fn pmcid_fields() -> List<Text> {
  labeled = in_each_case("PMC").flat_map(label => {
    ["C2  - {label}5", "C2  - {label} 5", "AN  - {label}5", "C2  - {label}ID: {label}5"]
  })

  labeled + ["PMC  - 5", "PMCID  - PMC5"]
}

test "a field gives the numbers that it lists, in either case, and no others" {
  for end in ["", ". Entry Date: 20190101.", ", cited by 9", " NIHMS 77", " (since 2019)"] {
    for field in pmid_fields() {
      expect_found(field + end, Identifiers { pmid: ["111"] })
      expect_found("{field}; 222{end}", Identifiers { pmid: ["111", "222"] })
      expect_found("{field}; PMCID: PMC5{end}", Identifiers { pmid: ["111"], pmcid: ["PMC5"] })
    }

    for field in pmcid_fields() {
      expect_found(field + end, Identifiers { pmcid: ["PMC5"] })
      expect_found("{field}, PMC6{end}", Identifiers { pmcid: ["PMC5", "PMC6"] })
      expect_found("{field}; PMID: 111{end}", Identifiers { pmid: ["111"], pmcid: ["PMC5"] })
    }

    for label in in_each_case("PMID") {
      expect_found("N1  - {label}: 111{end}", Identifiers { pmid: ["111"] })
    }
  }
}

type Piece = number | word(u8) | pmid_label | pmc_label | pmc_number
type Pieces = List<Piece> where it.size <= 6

const ordinary_words: List<Text> = [
  "pending",
  "Journal - In Process",
  "NIHMSID:",
  "March",
  "n/a",
  "PMC-exempt",
  "12th",
  "в печати",
]

// Writes the pieces out, each number as its position, and says which of those count.
fn spelled(pieces: [Piece], usual: Scheme, gap: Str) -> (Text, Identifiers) {
  var written = List<Text>(), ids = Identifiers {}, expected: Scheme? = usual
  for at, piece in pieces {
    (text, scheme): (Text, Scheme?) = match piece {
      :number => ("{at + 1}", expected)
      :word(pick) => (ordinary_words[Int(pick) % ordinary_words.size], none)
      :pmid_label => ("PMID:", :pmid)
      :pmc_label => ("PMCID:", :pmcid)
      :pmc_number => ("PMC{at + 1}", :pmcid)
    }

    written.push(text)
    expected = scheme
    if piece is :number | :pmc_number and scheme is some(known) {
      ids.add(known, if known == :pmcid { "PMC{at + 1}" } else { "{at + 1}" })
    }
  }

  (written.join(gap), ids)
}

// Each field for a PMID or a PMCID, in a record that has * for its value.
const number_fields: List<(Text, Scheme)> = [
  ("TY  - JOUR\nPM  - *\nER  -", :pmid),
  ("TY  - JOUR\nPMID  - *\nER  -", :pmid),
  ("TY  - JOUR\nAN  - PMID *\nER  -", :pmid),
  ("TY  - JOUR\nDB  - PubMed\nAN  - *\nER  -", :pmid),
  ("TY  - JOUR\nDB  - Scopus\nC2  - *\nER  -", :pmid),
  ("TY  - JOUR\nDB  - Embase\nC5  - *\nER  -", :pmid),
  ("TY  - JOUR\nPMC  - *\nER  -", :pmcid),
  ("TY  - JOUR\nPMCID  - *\nER  -", :pmcid),
  ("TY  - JOUR\nAN  - PMC *\nER  -", :pmcid),
  ("TY  - JOUR\nC2  - PMCID: *\nER  -", :pmcid),
  ("PMID- *", :pmid),
  ("OWN - NLM\nPMC - *", :pmcid),
  ("PT J\nPM *\nER", :pmid),
  ("%0 Book\n%W NLM\n%M *", :pmid),
  ("%0 Book\n%2 PMC *", :pmcid),
]

test "a number counts only at the start, after its label or after another that counts" (
  pieces: Pieces,
  has_commas: Bool,
) {
  for (record, usual) in number_fields {
    (value, ids) = spelled(pieces, usual, if has_commas { ", " } else { " " })
    export = record.replace("*", value)
    expect (export, records_in(export).map(found => found.ids)) == (export, [ids])

    written = bibliography_of([export])
    expect records_in(written).map(entry => entry.ids) == [ids]
    if ids == Identifiers {} { expect written.contains(value) }
  }
}

test "punctuation between a label and its number is no word" {
  label = each("PMID -", "PMID-", "PMID #", "PMID =", "PMID –")
  expect_found("AN  - {label} 111 - 2019", Identifiers { pmid: ["111"] })
}

// Each place for a DOI, in a record that has * for it. MEDLINE marks where its DOIs end.
const doi_fields: List<Text> = [
  "TY  - JOUR\nDO  - *\nER  -",
  "TY  - JOUR\nDOI  - doi: *\nER  -",
  "TY  - JOUR\nDI  - https://doi.org/*\nER  -",
  "TY  - JOUR\nUR  - https://doi.org/*\nER  -",
  "TY  - JOUR\nL2  - doi:*\nER  -",
  "TY  - JOUR\nL3  - *\nER  -",
  "TY  - JOUR\nM3  - *\nER  -",
  "PT J\nDI *\nER",
  "%0 Book\n%R *",
  "%0 Book\n%U https://doi.org/*",
]

fn expect_dois(export: Str, expected: [Text]) {
  expect (export, records_in(export).map(record => record.ids.doi)) == (export, [copy expected])
  expect records_in(bibliography_of([copy export]))[0].ids.doi == expected
}

// A link reads ? and # in its own way.
fn plain_doi(paper: Paper) -> Text {
  (paper.doi() else "10.1000/x").lower_ascii().replace("?", "").replace("#", "")
}

test "a DOI is read exactly, whatever brackets, words or [pii] lines follow it" (paper: Paper) {
  for own_end in ["", "(1)", "[2]", "<3>", ")(4)"] {
    doi = plain_doi(paper) + own_end
    for record in doi_fields {
      for after in [
        ")",
        "]",
        ">",
        "\}",
        ".)",
        ")].",
        "). 2020",
        ". Epub 2020 Jan 5.",
        ". doi:{doi}",
        " 2020",
        "\nkwn123 [pii]",
        ".\n  S0140-6736(20)1 [pii]",
        "\n169/4/398 [pii]\nkwn123 [PII]",
        "\nkwn123 [pii]\n{doi}",
      ] {
        expect_dois(record.replace("*", doi + after), [doi])
      }
    }

    expect_dois("PMID- 1\nAID - {doi} [doi]\n      kwn123 [pii]", [doi])
    expect_dois("PMID- 1\nLID - https://doi.org/{doi}\n      kwn123 [pii]", [doi])
  }
}

test "a DOI with a space after any of its full stops is kept, and isn't trusted" (paper: Paper) {
  doi = "{plain_doi(paper)}.j.sleep.2020.01.001"
  for at in "10.1000/a".size..doi.size {
    if doi[at - 1] != '.' or doi[at - 2] == '.' or doi[at..].contains("10.5/") { continue }

    value = "{doi[..at]} {doi[at..]}"
    for record in doi_fields {
      export = record.replace("*", value)
      expect_dois(export, [])
      expect bibliography_of([export]).contains(value)
    }
  }
}

test "a field that has such a DOI gives no other, though another field may" {
  cut = each("10.1016/j. sleep.2020", "(doi:10.1016/j. 2020)", "https://doi.org/10.1016%2Fj. s1")
  expect_found("DO  - 10.1/a; {cut}", Identifiers {})
  expect_found("DO  - {cut}\nUR  - https://doi.org/10.1/a", Identifiers { doi: ["10.1/a"] })
}

test "a [pii] line neither completes a DOI nor adds another" {
  expect_found("DO  - 10.1000/a\n10.1000/b [pii]", Identifiers { doi: ["10.1000/a"] })
  expect_found("DO  - 10.1000/\nabc [pii]", Identifiers {})
}
