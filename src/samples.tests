// Records that several modules' tests start from, and the whole job on the text of exports.
import ./bibliography { Bibliography }
import ./exports
import ./identifiers { Identifiers }
import ./pages
import ./reference { Reference }
import ./ris
import ./search { Source }
import ./verdicts { Answer, Verdict }

// A RIS record, given its lines with | between them.
pub fn ris_record(lines: Str, kind: Str = "JOUR") -> Text {
  all = "TY  - {kind}|{lines}|ER  - ".split('|').filter(line => not line.is_empty())
  all.join("\n") + "\n\n"
}

pub fn by_ames(title: Str, lines: Str = "", kind: Str = "JOUR") -> Text {
  ris_record("AU  - Ames, Ann|TI  - {title}|{lines}", kind)
}

pub const shifts = "Sleep in shift workers"

// The lines of three papers that have only their year in common.
pub const ames_lines = "AU  - Ames, Ann|TI  - {shifts}|PY  - 2020"
pub const bell_lines = "AU  - Bell, Bo|TI  - Diet in old age|PY  - 2020"
pub const cox_lines = "AU  - Cox, Cy|TI  - Naps for night nurses|PY  - 2020"

pub fn records_in(text: Str) -> List<Reference> {
  exports.read("export", text).map(hit => hit.reference)
}

pub fn verdict(answer: Answer, record: Size, other: Size, line: Size = 2) -> Verdict {
  Verdict { answer, record, other, row: Source { file: "v.csv", line } }
}

// Unless they're one search, each record is a search of its own, so no DOI is a supplement's.
pub fn merge_records(
  records: [Reference],
  given: [Verdict] = [],
  is_one_search: Bool = false,
) -> Bibliography {
  search_of = List.filled_by(records.size, at => Size(if is_one_search { 0 } else { at }))
  bibliography.build(records, search_of, if is_one_search { 1 } else { records.size }, given)
}

// The positions of the records in each entry.
pub fn grouping(
  records: [Reference],
  given: [Verdict] = [],
  is_one_search: Bool = false,
) -> List<List<Size>> {
  merge_records(records, given, is_one_search).findings.groups
}

pub fn entries_for(records: [Reference]) -> List<Reference> {
  merge_records(records, is_one_search: true).entries
}

// What the tool writes for these exports, if together they're one search.
pub fn bibliography_of(texts: [Text]) -> Text {
  entries_for(texts.flat_map(text => records_in(text))).map(entry => ris.write(entry)).join("")
}

pub fn paper() -> Reference {
  Reference {
    kind: "JOUR",
    authors: ["Ames, Ann", "Bell, Bo"],
    title: "Sleep in shift workers: a randomised trial",
    journal: "Journal of Sleep Research",
    year: 2020,
    volume: "29",
    issue: "3",
    pages: pages.parse("1123-1129"),
  }
}

// The same paper, before it was given its place in an issue.
pub fn early_paper() -> Reference {
  Reference { ..paper(), volume: "", issue: "", pages: pages.Pages {} }
}

pub fn with_doi(doi: Str, record: Reference = paper()) -> Reference {
  Reference { ..record, ids: Identifiers { ..record.ids, doi: [doi] } }
}

pub fn with_pmid(pmid: Str, record: Reference = paper()) -> Reference {
  Reference { ..record, ids: Identifiers { ..record.ids, pmid: [pmid] } }
}

pub fn on_pages(range: Str, record: Reference = paper()) -> Reference {
  Reference { ..record, pages: pages.parse(range) }
}

pub type Choice = u8 where it < 4

// A record made of a few choices, so that generated ones often resemble each other.
pub data Variant {
  doi: Choice,
  pmid: Choice,
  title: Choice,
  authors: Choice,
  pages: Choice,
  journal: Choice,
  is_early: Bool,
}

pub fn Variant.record(self) -> Reference {
  titles = [
    paper().title,
    "Sleep in shift workers",
    "Sleep in shift workers: a randomized trial",
    "Editorial",
  ]
  authors = ["Ames, Ann;Bell, Bo", "Ames A;Bell B;Cox C", "Bell B;Ames A", ""]
  Reference {
    ..if @is_early { Reference { ..early_paper(), year: 2019 } } else { paper() },
    ids: Identifiers {
      doi: if @doi < 2 { [] } else { ["10.1/{@doi}"] },
      pmid: if @pmid < 2 { [] } else { ["{@pmid}"] },
    },
    title: titles[@title],
    authors: authors[@authors].split(';')
      .filter(name => not name.is_empty())
      .map(name => copy name),
    pages: pages.parse(["1123-9", "1123", "7-9", ""][@pages]),
    journal: ["Journal of Sleep Research", "J Sleep Res", "Sleep", ""][@journal],
  }
}
