// Records that several modules' tests start from, and the whole job on the text of exports.
import ./bibliography
import ./exports
import ./identifiers { Identifiers }
import ./pages
import ./reference { Reference }
import ./ris

pub fn records_in(text: Str) -> List<Reference> {
  exports.read("export", text).map(hit => hit.reference)
}

pub fn entries_for(records: [Reference]) -> List<Reference> {
  bibliography.build(records, List.filled(records.size, Size(0)), 1).entries
}

// What the tool writes for these exports.
pub fn bibliography_of(texts: [Text]) -> Text {
  entries_for(texts.flat_map(text => records_in(text))).map(entry => ris.write(entry)).join("")
}

pub fn paper() -> Reference {
  Reference {
    kind: "JOUR",
    authors: ["Ames, Ann", "Bell, Bo"],
    title: "Sleep in shift workers: a randomised trial",
    journal: "Journal of Sleep Research",
    year: 2020,
    volume: "29",
    issue: "3",
    pages: pages.parse("1123-1129"),
  }
}

// The same paper, before it was given its place in an issue.
pub fn early_paper() -> Reference {
  Reference { ..paper(), volume: "", issue: "", pages: pages.Pages {} }
}

pub fn with_doi(doi: Str, record: Reference = paper()) -> Reference {
  Reference { ..record, ids: Identifiers { ..record.ids, doi: [doi] } }
}

pub fn with_pmid(pmid: Str, record: Reference = paper()) -> Reference {
  Reference { ..record, ids: Identifiers { ..record.ids, pmid: [pmid] } }
}

pub fn on_pages(range: Str, record: Reference = paper()) -> Reference {
  Reference { ..record, pages: pages.parse(range) }
}

pub type Choice = u8 where it < 4

// A record made of a few choices, so that generated ones often resemble each other.
pub data Variant {
  doi: Choice,
  pmid: Choice,
  title: Choice,
  authors: Choice,
  pages: Choice,
  journal: Choice,
  is_early: Bool,
}

pub fn Variant.record(self) -> Reference {
  titles = [
    paper().title,
    "Sleep in shift workers",
    "Sleep in shift workers: a randomized trial",
    "Editorial",
  ]
  authors = ["Ames, Ann;Bell, Bo", "Ames A;Bell B;Cox C", "Bell B;Ames A", ""]
  Reference {
    ..if @is_early { Reference { ..early_paper(), year: 2019 } } else { paper() },
    ids: Identifiers {
      doi: if @doi < 2 { [] } else { ["10.1/{@doi}"] },
      pmid: if @pmid < 2 { [] } else { ["{@pmid}"] },
    },
    title: titles[@title],
    authors: authors[@authors].split(';')
      .filter(name => not name.is_empty())
      .map(name => copy name),
    pages: pages.parse(["1123-9", "1123", "7-9", ""][@pages]),
    journal: ["Journal of Sleep Research", "J Sleep Res", "Sleep", ""][@journal],
  }
}
