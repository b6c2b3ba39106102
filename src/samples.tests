// Records that several modules' tests start from.
import ./identifiers { Identifiers }
import ./pages
import ./reference { Reference }

pub fn paper() -> Reference {
  Reference {
    kind: "JOUR",
    authors: ["Ames, Ann", "Bell, Bo"],
    title: "Sleep in shift workers: a randomised trial",
    journal: "Journal of Sleep Research",
    year: 2020,
    volume: "29",
    issue: "3",
    pages: pages.parse("1123-1129"),
  }
}

// The same paper, before it was given its place in an issue.
pub fn early_paper() -> Reference {
  Reference { ..paper(), volume: "", issue: "", pages: pages.Pages {} }
}

pub fn with_doi(doi: Str, record: Reference = paper()) -> Reference {
  Reference { ..record, ids: Identifiers { ..record.ids, doi: [doi] } }
}

pub fn with_pmid(pmid: Str, record: Reference = paper()) -> Reference {
  Reference { ..record, ids: Identifiers { ..record.ids, pmid: [pmid] } }
}

pub fn on_pages(range: Str, record: Reference = paper()) -> Reference {
  Reference { ..record, pages: pages.parse(range) }
}
