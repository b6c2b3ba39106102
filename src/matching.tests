import ./samples { early_paper, on_pages, paper, with_doi, with_pmid }

fn compare(a: Reference, b: Reference) -> Evidence? {
  found = evidence(profile(a), profile(b))
  expect evidence(profile(b), profile(a)) == found
  found
}

test "abbreviated names and shortened pages match" {
  short = Reference {
    ..on_pages("1123-9"),
    authors: ["Ames A", "et al."],
    journal: "J Sleep Res",
    issue: "3 Pt 1",
  }

  expect compare(paper(), short) == :title_and_pages
}

test "different identifiers outweigh everything" {
  expect compare(with_doi("a"), with_doi("b")) is none
  expect compare(with_pmid("1", with_doi("a")), with_pmid("2", with_doi("a"))) is none
}

test "a shared identifier outweighs a translated title or a wrong year" {
  other = Reference { ..paper(), title: "Schlaf bei Schichtarbeit", year: 2002 }
  expect compare(with_doi("a"), with_doi("a", Reference { ..paper(), year: 2002 })) == :doi
  expect compare(with_doi("a"), with_doi("a", other)) == :doi_alone
  expect compare(with_pmid("1"), with_pmid("1", other)) == :pubmed_id
  expect compare(with_doi("a"), with_doi("a", Reference {})) == :doi_alone
}

test "abstracts that share their supplement's DOI aren't one paper" {
  other = Reference { ..with_doi("a"), title: "Diet in old age" }
  expect compare(with_doi("a"), Reference { ..other, authors: ["Cox C"] }) is none
  expect compare(with_doi("a"), on_pages("1130", other)) is none
}

test "volumes that share an ISBN aren't one book" {
  book = Reference { kind: "BOOK", title: "Sleep", ids: Identifiers { isbn: ["1"] } }
  expect compare(book, Reference { ..book, title: "Sleep: a handbook" }) == :isbn
  expect compare(book, Reference { ..book, title: "Dreams" }) is none
}

test "a title that's only similar needs the same pages" {
  title = each("Sleep in shift workers: a randomized trial", "Sleep in shift workers")
  expect compare(paper(), Reference { ..paper(), title }) == :similar_title
  expect compare(paper(), Reference { ..early_paper(), title }) is none
}

test "a paper matches its early online version" {
  expect compare(paper(), Reference { ..early_paper(), year: each(2019, 2020) })
    == :title_and_authors
  expect compare(paper(), Reference { ..early_paper(), year: 2019, journal: "" }) is none
}

test "the same title isn't enough if something else differs" {
  for (other, expected) in [
    (Reference { ..paper(), volume: "30" }, Difference.volume),
    (Reference { ..paper(), issue: "4" }, Difference.issue),
    (on_pages("1123-39"), Difference.pages),
    (Reference { ..paper(), year: 2022 }, Difference.year),
    (Reference { ..paper(), authors: ["Ames, Zoe", "Bell, Bo"] }, Difference.authors),
    (Reference { ..early_paper(), journal: "medRxiv" }, Difference.journal),
    (Reference { ..early_paper(), kind: "THES", journal: "" }, Difference.kind),
  ] {
    expect difference(profile(paper()), profile(other)) == expected
    expect compare(paper(), other) is none
  }
}

expect compare(paper(), Reference { ..paper(), kind: "CONF", journal: "Somnologie", year: 2021 })
  == :title_and_pages

test "a title such as Editorial needs the same pages" {
  editorial = Reference { ..paper(), title: "Editorial" }
  expect compare(editorial, editorial) == :title_and_pages
  expect compare(editorial, Reference { ..early_paper(), title: "Editorial" }) is none
}

test "an anonymous record needs the same journal" {
  anonymous = Reference { ..early_paper(), authors: ["[Anonymous]"] }
  expect compare(paper(), anonymous) == :title_and_journal
  expect compare(paper(), Reference { ..anonymous, journal: "" }) is none
}

expect compare(Reference {}, Reference {}) is none
expect compare(Reference { ..paper(), title: "" }, Reference { ..paper(), title: "" }) is none
