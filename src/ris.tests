import ./exports
import ./merge

// Reads one record, given its lines with | between them.
fn read_one(lines: Str) -> Reference {
  exports.read("a.ris", "{lines}|ER  -".replace("|", "\n"))[0].reference
}

fn rewritten(lines: Str) -> Text {
  write(read_one(lines)).trim_suffix("\nER  - \n\n").replace("\n", "|")
}

test "older tags are written as the current ones, and unknown ones are kept" {
  expect rewritten(
    "TY  - jour|T1  - A title|A1  - Cox, C.|A1  - Ames, A.|JA  - J Sleep|JF  - Journal of Sleep|Y1  - 2015/05/28/|SP  - 436-44|N2  - Text|  wraps|KW  - a|b|U9  - mine|NOTE  - long tag"
  )
    == "TY  - JOUR|AU  - Cox, C.|AU  - Ames, A.|TI  - A title|T2  - Journal of Sleep|PY  - 2015|SP  - 436|EP  - 444|J2  - J Sleep|AB  - Text wraps|KW  - a|KW  - b|U9  - mine|N1  - NOTE: long tag|DA  - 2015/05/28/"
}

expect read_one("TY  - JOUR|AU  - Wu, Y.|A1  - Li, X.; Wu, Y.").authors
  == ["Wu, Y.", "Li, X.", "Wu, Y."]

expect read_one("TY  - JOUR|AU  - B|AU  - A|A1  - B|A1  - A").authors == ["B", "A"]
expect read_one("TY  - JOUR|AU  - Ren&eacute; Dubois").authors == ["Ren&eacute; Dubois"]
expect read_one("TY  - BOOK|BT  - Sleep").title == "Sleep"
expect read_one("TY  - CHAP|BT  - Sleep").journal == "Sleep"

expect read_one("TY  - JOUR|{each("PY  - 2015///", "DA  - May 28, 2015", "Y1  - 20150528")}").year
  == 2015

expect read_one("TY  - JOUR|PY  - n.d.|Y1  - 2015").year == 2015
expect rewritten("TY  - |PY  - in press") == "TY  - GEN|DA  - in press"

expect rewritten("TY  - JOUR|SP  - 123|EP  - 9; quiz 130")
  == "TY  - JOUR|SP  - 123|EP  - 129; quiz 130"

expect rewritten("TY  - JOUR|SP  - 123-9|EP  - 129") == "TY  - JOUR|SP  - 123|EP  - 129"
expect rewritten("TY  - CHAP|SP  - 3-1|EP  - 3-12") == "TY  - CHAP|SP  - 3-1|EP  - 3-12"
expect rewritten("TY  - JOUR|SP  - 123-+|EP  - 129") == "TY  - JOUR|SP  - 123|EP  - 129"
expect rewritten("TY  - JOUR|SP  - N.PAG|EP  - 123-9") == "TY  - JOUR|SP  - 123|EP  - 129"

test "a DOI is found in its own field or in a link" {
  field =
    each("DO  - 10.1/AB", "DO  - 10.1/a|  b", "UR  - https://doi.org/10.1/ab", "M3  - 10.1/ab")
  expect read_one("TY  - JOUR|{field}").ids.doi == ["10.1/ab"]
}

expect read_one("TY  - JOUR|DO  - 10.1/b; 10.1/a").ids.doi == ["10.1/a", "10.1/b"]
expect read_one("TY  - JOUR|DO  - 10.1/a|UR  - https://doi.org/10.1/b").ids.doi == ["10.1/a"]
expect read_one("TY  - JOUR|N1  - Erratum in doi:10.1/b").ids.doi.is_empty()
expect rewritten("TY  - JOUR|DO  - n/a") == "TY  - JOUR|N1  - DOI: n/a"

test "a PMID is found where each database puts it" {
  fields = each(
    "AN  - 123|DB  - PubMed",
    "AN  - 123|DP  - NLM",
    "AN  - PMID:123",
    "C2  - 123|DB  - Scopus",
    "C5  - 123|DB  - Embase|DB  - Medline|AN  - 999",
    "ID  - 123|DB  - Ovid MEDLINE(R)",
    "ID  - 123|DB  - Ovid MEDLINE(R)|C3  - EMBASE 999",
    "C3  - EMBASE 999, PUBMED 0123|ID  - 7|DB  - Ovid MEDLINE(R)",
    "PM  - 123",
    "N1  - PMID: 123|Publisher: X",
    "UR  - https://pubmed.ncbi.nlm.nih.gov/123/",
    "UR  - http://www.ncbi.nlm.nih.gov/pubmed/123?dopt=Abstract",
  )

  expect read_one("TY  - JOUR|{fields}").ids.pmid == ["123"]
}

expect read_one("TY  - JOUR|AN  - 123|C2  - 4|C5  - 5|DB  - CINAHL").ids.pmid.is_empty()
expect read_one("TY  - JOUR|AN  - 2345678901; 123|DB  - MEDLINE").ids.pmid.is_empty()

expect read_one("TY  - JOUR|C3  - PUBMED 2,CINAHL 3,PUBMED 1").ids.pmid == ["1", "2"]

test "other forms of ID and C3 give no PMID" {
  field = each(
    "ID  - Ames2020",
    "ID  - 123.",
    "ID  - 0",
    "C3  - 123",
    "C3  - PUBMED",
    "C3  - PUBMED 123 456",
    "C3  - Cited in PUBMED 123",
  )

  lines = "TY  - JOUR|DB  - Ovid MEDLINE(R)|{field}"
  expect rewritten(lines) == lines
}

test "an ISBN identifies a book, but not its chapters" {
  numbers = each(
    "0-306-40615-2 (pbk.)",
    "9780306406157 (ISBN); 00284793 (ISSN)",
    "0306406152 9780306406157",
  )
  expect read_one("TY  - BOOK|SN  - {numbers}").ids.isbn == ["9780306406157"]
  expect read_one("TY  - CHAP|SN  - {numbers}").ids.isbn.is_empty()
}

test "identifiers are written so that they read back" {
  lines = "TY  - BOOK|DO  - 10.1/a|AN  - PMID:123|C2  - PMC9|SN  - 0306406152"
  expect rewritten(lines) == lines
  expect read_one(lines).ids.pmcid == ["PMC9"]
}

test "another database's accession number doesn't come back as a PMID" {
  merged = merge.fullest([
    read_one("TY  - JOUR|AN  - 123|DB  - PubMed"),
    read_one("TY  - JOUR|AN  - 999|DB  - CINAHL"),
  ])
  expect write(merged).contains("N1  - AN: 999\n")
  expect exports.read("a.ris", write(merged))[0].reference.ids.pmid == ["123"]
}

test "another database's ID becomes a note only if it would come back as a PMID" {
  embase = read_one("TY  - JOUR|DB  - Embase|ID  - 999")
  without_pmid = write(merge.fullest([embase, read_one("TY  - JOUR|DB  - Ovid MEDLINE(R)")]))
  expect without_pmid.contains("N1  - ID: 999\n")

  with_pmid = write(merge.fullest([embase, read_one("TY  - JOUR|DB  - Ovid MEDLINE(R)|ID  - 1")]))
  expect with_pmid.contains("AN  - PMID:1\n") and with_pmid.contains("\nID  - 999\n")
}

expect read_one("TY  - JOUR|PY  - 202😀1").year is none
expect read_one("TY  - JOUR|PY  - {each("2015–2016", "2015年")}").year == 2015

test "what's beside an identifier doesn't hide it, or become part of it" {
  expect read_one("TY  - JOUR|N1  - PMID: 111; PMCID: PMC9").ids.pmid == ["111"]
  expect read_one("TY  - BOOK|SN  - ISBN:9780306406157").ids.isbn == ["9780306406157"]

  links = "https://x.example/10.1/s/full; https://doi.org/10.1/a"
  expect read_one("TY  - JOUR|UR  - {links}").ids.doi == ["10.1/a"]
}

test "a PMID or a PMCID is neither missed nor made up" {
  expect read_one("TY  - JOUR|C2  - Pmc1").ids.pmcid == ["PMC1"]
  expect read_one("TY  - JOUR|AN  - PMID: 1; PMCID: PMC3").ids.pmcid == ["PMC3"]
  expect read_one("TY  - JOUR|C2  - PMC5 NIHMS 77").ids.pmcid == ["PMC5"]
  expect read_one("TY  - JOUR|DB  - MEDLINE|AN  - 111. Entry Date: 20190101.").ids.pmid == ["111"]
}

test "a first and a last page that are given apart are written as they came" (
  first: u8,
  length: u8,
) {
  for prefix in ["", "S", "e", "S-", "3-", "061102-", "IV-", "14.", "A2-"] {
    lines = "TY  - JOUR|SP  - {prefix}{Int(first) + 1}|EP  - {prefix}{Int(first) + length + 2}"
    expect rewritten(lines) == lines
  }
}

test "a range that's given in both fields is one range" {
  expect rewritten("TY  - JOUR|SP  - 123-9|EP  - {each("123-9", "123-129", "129", "9")}")
    == "TY  - JOUR|SP  - 123|EP  - 129"
}

test "a date with no year hides none that another field has" {
  for words_tag in ["PY", "Y1", "DA"] {
    for year_tag in ["PY", "Y1", "DA"] {
      for words in ["n.d.", "in press", "0000", "///Spring"] {
        (without, dated) = ("{words_tag}  - {words}", "{year_tag}  - 2015/05/28")
        for lines in ["{without}|{dated}", "{dated}|{without}"] {
          expect (lines, read_one("TY  - JOUR|{lines}").year) == (lines, 2015)
        }
      }
    }
  }
}
