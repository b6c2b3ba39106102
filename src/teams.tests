// Two teams may give their abstracts one title, under their supplement's DOI.
import ./identifiers { Identifiers }
import ./pages
import ./reference { Reference }
import ./samples { grouping }

type Team = ames | bell | cox
type Title = pain | case_report | diet | missing

// A team has its own authors and its own page. There's one value in each scheme, so no identifiers
// conflict.
data Listing {
  authors: Team?,
  page: Team?,
  title: Title = :pain,
  has_doi: Bool = true,
  has_pmid: Bool = false,
  has_pmcid: Bool = false,
  has_isbn: Bool = false,
}

fn Listing.record(self) -> Reference {
  titles = ["Abdominal pain", "Abdominal pain: a case report", "Diet in old age", ""]
  Reference {
    kind: if @has_isbn { "BOOK" } else { "" },
    ids: Identifiers {
      doi: if @has_doi { ["10.1/supp"] } else { [] },
      pmid: if @has_pmid { ["1"] } else { [] },
      pmcid: if @has_pmcid { ["PMC1"] } else { [] },
      isbn: if @has_isbn { ["9780804429573"] } else { [] },
    },
    authors: if @authors is some(team) { ["{team.name}, A"] } else { [] },
    title: titles[Int(@title)],
    year: 2020,
    pages: pages.parse(if @page is some(team) { "S{Int(team) + 1}" } else { "" }),
  }
}

fn disagree(a: Team?, b: Team?) -> Bool { a is not none and b is not none and a != b }

fn Listing.is_in_pubmed(self) -> Bool { @has_pmid or @has_pmcid }

fn expect_teams_kept(given: [Listing], is_one_search: Bool) {
  has_bridge = given.any(each => each.has_pmid and each.has_pmcid)
  for group in grouping(given.map(each => each.record()), is_one_search: is_one_search) {
    for at in group {
      for other, b in given {
        a = given[at]
        if not disagree(a.authors, b.authors) or not disagree(a.page, b.page) { continue }

        if (a.has_pmid and b.has_pmid)
            or (a.has_pmcid and b.has_pmcid)
            or (has_bridge and a.is_in_pubmed() and b.is_in_pubmed()) {
          expect group.has(other)
        } else if not (a.has_isbn and b.has_isbn) {
          expect not group.has(other)
        }
      }
    }
  }
}

test "no DOI unites records whose authors and first pages both disagree" (
  given: List<Listing>,
  is_one_search: Bool,
) {
  without_isbns = given.map(each => Listing { ..each, has_isbn: false })
  expect_teams_kept(without_isbns, is_one_search)
  expect_teams_kept(
    given.map(each => Listing { ..each, has_pmid: false, has_pmcid: false }),
    is_one_search,
  )
}

// Drawn records seldom make a chain, so this tries every third record in every place.
test "nor does it through a third record" {
  (title, place) = (each(Title.all), each(0..3))
  teams: List<Team?> = [none, :ames, :bell]
  for bits in 0..16 {
    (has_pmid, has_isbn) = (bits % 4 == 1, bits % 4 == 2)
    second = Listing { authors: :bell, page: :bell, has_doi: bits / 4 % 2 == 0, has_pmid, has_isbn }
    for authors in teams {
      for page in teams {
        var given: List<Listing> = [Listing { authors: :ames, page: :ames }, second]
        given.insert(place, Listing { authors, page, title, has_pmid, has_isbn })
        expect_teams_kept(given, is_one_search: bits < 8)
      }
    }
  }
}

// Otherwise Bell's longer author list could replace Ames's.
test "a copy with one team's authors or page joins that team, wherever it comes" {
  ames = Listing { authors: :ames, page: :ames }
  bell = Listing { authors: :bell, page: :bell }
  partial = Listing {
    ..each(Listing { ..bell, page: none }, Listing { ..bell, authors: none }),
    title: each(Title.pain, Title.missing),
  }

  for others in [[ames, bell], [bell, ames]] {
    for blank_place in 0..3 {
      for place in 0..4 {
        var given: List<Listing> = copy others
        given.insert(blank_place, Listing { authors: none, page: none })
        given.insert(place, partial)
        records = given.map(each => each.record())
        groups = grouping(records, is_one_search: true).map(group => group.map(at => given[at]))
        expect groups.size == 2 and groups.all(group => group.has(partial) == group.has(bell))
      }
    }
  }
}

test "a DOI still merges records that disagree on just one of the two, and an ISBN on both" {
  ames = Listing { authors: :ames, page: :ames }
  other = each(Listing { ..ames, authors: :bell }, Listing { ..ames, page: :bell })
  expect grouping([ames.record(), other.record()], is_one_search: true) == [[0, 1]]

  book = Listing { ..ames, has_isbn: true }
  other_book = Listing { ..book, authors: :bell, page: :bell }
  expect grouping([book.record(), other_book.record()], is_one_search: true) == [[0, 1]]
}
