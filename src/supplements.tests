// A conference's abstracts share their supplement's DOI, and each still has to be screened.
import ./bibliography
import ./identifiers { Identifiers }
import ./pages
import ./reference { Reference }

// The topic and the subtitle say which titles are similar, without asking the code.
table Title | text: Str                          | topic: Str | subtitle: Str {
  sleep     | "Sleep in shift workers"           | "sleep"    | ""
  trial     | "Sleep in shift workers: a trial"  | "sleep"    | "trial"
  survey    | "Sleep in shift workers: a survey" | "sleep"    | "survey"
  diet      | "Diet in old age"                  | "diet"     | ""
  capitals  | "DIET IN OLD AGE"                  | "diet"     | ""
  missing   | ""                                 | ""         | ""
}

fn disagree(a: Str, b: Str) -> Bool { a != "" and b != "" and a != b }

fn Title.is_unlike(self, other: Title) -> Bool {
  disagree(@topic, other.topic) or disagree(@subtitle, other.subtitle)
}

type Search = u8 where it < 3

// One team's record. There's one value in each scheme, so no identifiers conflict.
data Listing {
  title: Title,
  search: Search = 0,
  has_doi: Bool = true,
  has_pmid: Bool = false,
  has_pmcid: Bool = false,
  has_page: Bool = true,
}

fn Listing.record(self) -> Reference {
  Reference {
    ids: Identifiers {
      doi: if @has_doi { ["10.1/supp"] } else { [] },
      pmid: if @has_pmid { ["1"] } else { [] },
      pmcid: if @has_pmcid { ["PMC1"] } else { [] },
    },
    authors: ["Ames, Ann"],
    title: @title.text,
    year: 2020,
    pages: pages.parse(if @has_page { "S12" } else { "" }),
  }
}

fn Listing.is_in_pubmed(self) -> Bool { @has_pmid or @has_pmcid }

fn are_listed_apart(a: Listing, b: Listing) -> Bool {
  a.search == b.search and a.has_doi and b.has_doi and a.title.is_unlike(b.title)
}

fn pubmed_connects(a: Listing, b: Listing, all: [Listing]) -> Bool {
  has_bridge = all.any(each => each.has_pmid and each.has_pmcid)
  (a.has_pmid and b.has_pmid)
    or (a.has_pmcid and b.has_pmcid)
    or (has_bridge and a.is_in_pubmed() and b.is_in_pubmed())
}

fn expect_abstracts_kept(given: [Listing]) {
  all = given.sorted_by(each => each.search)
  findings = bibliography.build(
    all.map(each => each.record()),
    all.map(each => Size(each.search)),
    3,
  ).findings

  is_supplement = all.any(a => all.any(b => are_listed_apart(a, b)))
  for group in findings.groups {
    copies = group.map(at => all[at])
    is_retitled = copies.any(a => {
      copies.any(b => a.title.is_unlike(b.title) and pubmed_connects(a, b, all))
    })

    keeps_one_title = is_supplement and copies.any(each => each.has_doi) and not is_retitled
    for at in group {
      for other, b in all {
        a = all[at]
        if pubmed_connects(a, b, all) {
          expect group.has(other)
        } else if are_listed_apart(a, b) or (keeps_one_title and a.title.is_unlike(b.title)) {
          expect not group.has(other)
        }

        if not a.has_doi or not b.has_doi or group.has(other) { continue }

        // Only a supplement's DOI is ever in two entries, and then its records are pointed out.
        expect is_supplement and findings.look_alikes[at] is not none

        // Copies of one abstract still merge, unless PubMed has taken one elsewhere.
        expect a.title != b.title or all.any(each => each.is_in_pubmed())
      }
    }
  }
}

test "a DOI that one search gives to unlike titles merges no unlike titles" (given: List<Listing>) {
  expect_abstracts_kept(given)
  expect_abstracts_kept(given.map(each => Listing { ..each, has_pmid: false, has_pmcid: false }))
}

// Drawn records seldom make a chain, so this tries any two more beside two abstracts.
test "nor does it through any other records" {
  others = Title.all.flat_map(title => [
    Listing { title, search: 1 },
    Listing { title, search: 1, has_doi: false },
    Listing { title, search: 2, has_doi: false, has_page: false },
    Listing { title, search: 2, has_doi: false, has_pmid: true },
  ])

  second = Listing { title: each(Title.survey, Title.diet), has_pmid: each(false, true) }
  for a in others {
    for b in others {
      expect_abstracts_kept([Listing { title: :trial }, second, a, b])
    }
  }
}
