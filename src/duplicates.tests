import ./identifiers { Identifiers }
import ./merge_log
import ./samples {
  Choice, Variant, early_paper, grouping, merge_records, on_pages, paper, with_doi, with_pmid,
}

expect grouping([]).is_empty()

test "two DOIs stay apart wherever the record that resembles both comes" {
  expect grouping([paper(), with_doi("a"), with_doi("b")]) == [[0, 1], [2]]
  expect grouping([with_doi("a"), paper(), with_doi("b")]) == [[0, 1], [2]]
  expect grouping([with_doi("a"), with_doi("b"), paper()]) == [[0, 2], [1]]
}

test "a record that resembles two joins the closer one" {
  expect grouping([with_doi("a", early_paper()), paper(), with_doi("b")]) == [[0], [1, 2]]
}

test "among abstracts that share a DOI, a copy without pages joins the one with its title" {
  second = Reference { ..with_doi("a"), title: "Diet in shift workers" }
  expect grouping([with_doi("a"), on_pages("1130", second), on_pages("", second)]) == [[0], [1, 2]]
}

test "identifiers of two schemes connect records that have nothing in common" {
  blank = Reference {}
  both = with_pmid("1", with_doi("a", blank))
  expect grouping([with_doi("a", blank), with_pmid("1", blank), both]) == [[0, 1, 2]]
}

test "a sparse record doesn't unite two that differ" {
  expect grouping([on_pages("1-5"), early_paper(), on_pages("7-9")]) == [[0, 1], [2]]

  other_abstract = Reference { title: "Diet in old age", authors: ["Cox C"] }
  expect grouping([with_doi("a"), with_doi("a", Reference {}), with_doi("a", other_abstract)])
    == [[0, 1], [2]]

  titles: List<Text> = ["Sleep: part 1", "Sleep", "Sleep: part 2"]
  expect grouping(titles.map(title => Reference { ..paper(), title })) == [[0, 1], [2]]
}

test "in a supplement, a paper that PubMed retitles still gets its copies under either title" {
  english = with_doi("a")
  german = Reference { ..english, title: "Schlaf bei Schichtarbeit" }
  other = Reference { ..english, title: "Diet in old age" }
  records = [with_pmid("1", english), other, with_pmid("1", german), english, german]
  expect find(records, [0, 0, 1, 2, 3]).groups == [[0, 2, 3, 4], [1]]

  // These last two are one search's abstracts, and no PMID connects them.
  expect find(records, [0, 0, 1, 2, 2]).groups == [[0, 2, 3], [1], [4]]
}

test "a PMID that joins two titles with no sign doesn't let in opposite signs" {
  titles: List<Text> = [
    "HER2 cancer: a trial",
    "HER2 cancer: a survey",
    "HER2+ cancer: a trial",
    "HER2- cancer: a survey",
  ]
  records = titles.map(title => Reference { ..paper(), title })
  expect grouping([with_pmid("1", records[0]), with_pmid("1", records[1]), records[2], records[3]])
    == [[0, 1, 2], [3]]
}

// A copy of one of a set's volumes. Volume 0 stands for one that isn't given.
data Volume { number: Choice, has_isbn: Bool, has_doi: Bool, has_title: Bool }

fn Volume.record(self) -> Reference {
  Reference {
    kind: "BOOK",
    ids: Identifiers {
      isbn: if @has_isbn { ["9780804429573"] } else { [] },
      doi: if @has_doi { ["10.1/set"] } else { [] },
    },
    authors: ["Ames, Ann"],
    title: if @has_title { "Handbook of sleep" } else { "" },
    volume: if @number == 0 { "" } else { "{@number}" },
  }
}

fn expect_volumes_kept(given: [Volume]) {
  has_dois = given.any(each => each.has_doi)
  for group in grouping(given.map(each => each.record())) {
    for at in group {
      for other, b in given {
        a = given[at]
        if a.number == b.number {
          // Without a DOI to take one elsewhere, an ISBN still merges the copies of one volume.
          if not has_dois and a == b and a.has_isbn and a.has_title { expect group.has(other) }
        } else if a.number != 0 and b.number != 0 and not (a.has_doi and b.has_doi) {
          expect not group.has(other)
        }
      }
    }
  }
}

test "only a DOI that both have merges two volumes of a set" (given: List<Volume>) {
  expect_volumes_kept(given)
  expect_volumes_kept(given.map(each => Volume { ..each, has_doi: false }))
}

// Drawn records seldom make a chain, so this tries every copy with no volume beside every two.
test "nor does a copy with no volume unite them" {
  ways = List.filled_by(8, bits => Volume {
    number: 0,
    has_isbn: bits % 2 == 1,
    has_doi: bits / 2 % 2 == 1,
    has_title: bits / 4 == 1,
  })

  place = each(0..3)
  for first in ways {
    for second in ways {
      for unnumbered in ways {
        var given: List<Volume> = [Volume { ..first, number: 1 }, Volume { ..second, number: 2 }]
        given.insert(place, unnumbered)
        expect_volumes_kept(given)
      }
    }
  }
}

test "records that say little are merged only if they're exact copies" {
  note = Reference { title: "Editorial", year: 2020 }
  expect grouping([note, Reference { ..note, title: "EDITORIAL" }, note]) == [[0, 2], [1]]
}

test "reading everything twice finds no more publications" (variants: List<Variant>) {
  once = variants.map(variant => variant.record())
  search_of = List.filled_by(once.size, at => Size(at % 3))
  twice = find(once + once, search_of + search_of).groups
  expect twice.map(group => group.filter(record => record < once.size))
    == find(once, search_of).groups
}

test "records that match or look alike are merged or pointed out" (
  variants: List<Variant>,
  is_one_search: Bool,
) {
  records = variants.map(variant => variant.record())
  profiles = records.map(record => matching.profile(record))
  findings = merge_records(records, is_one_search: is_one_search).findings
  shown = merge_log.links_by_record(findings)
  for group in findings.groups {
    for a in group {
      expect (shown[a] is none) == (group.size == 1)

      has_look_alike = List.filled_by(records.size, b => Size(b)).any(b => {
        is_match = matching.evidence(profiles[a], profiles[b]) is not none
        not group.has(b) and (is_match or matching.look_alike(profiles[a], profiles[b]))
      })

      expect (findings.look_alikes[a] is not none) == has_look_alike
    }
  }
}

fn is_pointed_out(a: Reference, b: Reference) -> Bool {
  findings = merge_records([a, b]).findings
  expect findings.groups.size == 2
  findings.count_groups_with_look_alikes() == 2
}

test "a reworded title is pointed out if the authors, volume and first page agree" {
  reworded = Reference { ..paper(), title: each("Does shift work spoil sleep?", "Editorial", "") }
  expect is_pointed_out(paper(), reworded)
  expect is_pointed_out(paper(), Reference { ..on_pages("1123", reworded), year: 1999, issue: "4" })
  for other in [
    Reference { ..reworded, authors: ["Cox, Cy"] },
    Reference { ..reworded, authors: [] },
    Reference { ..reworded, volume: "30" },
    Reference { ..reworded, volume: "" },
    on_pages("1124", reworded),
    on_pages("", reworded),
  ] {
    expect not is_pointed_out(paper(), other)
  }
}

test "a reworded title is pointed out however the first author is spelled" {
  for (name, other_name) in [
    ("Ames, Ann", "AMES A"),
    ("Müller, Jan", "Mueller J"),
    ("Müller, Jan", "Muller J"),
    ("Sleep Study Group", "Sleep Study Group,"),
  ] {
    expect is_pointed_out(
      Reference { ..paper(), authors: [name] },
      Reference { ..paper(), authors: [other_name], title: "Does shift work spoil sleep?" },
    )
  }
}
