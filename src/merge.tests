import ./samples { Variant, early_paper, on_pages, paper, with_doi, with_pmid }

fn with_details(pairs: [(Str, Str)], record: Reference = paper()) -> Reference {
  Reference { ..record, details: pairs.map(((tag, value)) => Detail { tag, value }) }
}

test "each field comes from the copy that has the most of it" {
  short = Reference {
    ..with_doi("a", on_pages("1123")),
    authors: ["Ames A", "Bell B"],
    journal: "J Sleep Res",
  }

  early = Reference {
    ..with_pmid("1", early_paper()),
    kind: "GEN",
    year: 2019,
    title: "SLEEP IN SHIFT WORKERS: A RANDOMISED TRIAL",
  }

  pages_only = Reference { title: "Sleep in shift workers", pages: paper().pages }

  var copies = [early, short, pages_only]
  copies.swap(0, each(0..3))
  expect fullest(copies) == with_doi("a", with_pmid("1"))
}

test "the final version's pages and date replace the early one's" {
  early =
    with_details([("DA", "2019/12/24")], Reference { ..on_pages("1-9", early_paper()), year: 2019 })
  final = with_details([("DA", "2020/03")], on_pages("e77"))
  expect fullest([early, final]) == final
}

test "keywords and links are pooled, and the longest abstract is kept" {
  first =
    with_details([("AB", "Short."), ("KW", "Sleep"), ("UR", "http://a.example/x"), ("A2", "Cox C")])
  second = with_details([
    ("KW", "sleep"),
    ("KW", "Work"),
    ("AB", "Much longer."),
    ("UR", "http://a.example/X"),
    ("A2", "Cox, Cy"),
    ("LA", "eng"),
  ])
  expect fullest([first, second]) == with_details([
    ("AB", "Much longer."),
    ("KW", "Sleep"),
    ("KW", "Work"),
    ("UR", "http://a.example/x"),
    ("UR", "http://a.example/X"),
    ("A2", "Cox, Cy"),
    ("LA", "eng"),
  ])
}

test "a title in another language is kept" {
  expect fullest([Reference { ..paper(), title: "Schlaf" }, paper()])
    == with_details([("TT", "Schlaf")])
}

fn title_among(given: [Text]) -> Text {
  fullest(given.map(title => Reference { ..paper(), title })).title
}

test "of titles with the same letters and digits, one with a sign wins" {
  for (signed, other) in [
    ("HER2+ cancer", "HER2 cancer"),
    ("HER2- cancer", "HER2-cancer"),
    ("FALLS AT AGE <65", "Falls at age 65"),
    ("HER2+ ER- cancer", "HER2+ ER cancer"),
    ("HER2+ cancer: a trial", "HER2 cancer - a trial"),
    ("HER2+ cancer: a trial", "HER2+ CANCER - A TRIAL"),
  ] {
    expect title_among([signed, other]) == signed and title_among([other, signed]) == signed
  }
}

test "a sign doesn't decide between titles with other letters" {
  expect title_among(["HER2+ cancer", "HER2 cancer: a trial"]) == "HER2 cancer: a trial"
  expect title_among(["HER2 cancer", "HER2+ tumour"]) == "HER2 cancer"
  expect title_among(["HER2 cancer", "HER2+ tumour", "HER2+ CANCER"]) == "HER2+ CANCER"
}

test "nothing is blank that a copy had, and nothing is made up" (
  variants: List<Variant>,
  odd: Reference,
) {
  records = variants.map(variant => variant.record())
    + [Reference { ..odd, details: odd.details.filter(detail => detail.value != "") }]
  copies = records.map(record => Reference { ..record, ids: Identifiers {} })
  merged = fullest(copies)

  fields = texts(merged)
  for at, value in fields {
    expect copies.any(each => texts(each)[at] == value)
    expect value != "" or copies.all(each => texts(each)[at] == "")
  }

  for each in copies {
    for detail in each.details { expect merged.details.any(kept => kept.tag == detail.tag) }
  }
}

fn texts(record: Reference) -> List<Text> {
  year = if record.year is some(known) { "{known}" } else { "" }
  [record.kind, record.title, record.journal, year, record.volume, record.issue, record.pages.first]
}

test "a last page that came with words for the first completes a copy that has only the first" {
  (only_first, only_last) = (on_pages("1123"), on_pages("unpaginated-1129"))
  expect fullest(each([only_first, only_last], [only_last, only_first])) == paper()
  expect fullest([only_first, on_pages("unpaginated-1123")]) == only_first
}

test "any other title beats [Not Available], which isn't kept as a translation" {
  stand_in = Reference { ..paper(), title: each("[Not Available].", "[NOT AVAILABLE]") }
  real = Reference {
    ..paper(),
    title: each("Le sommeil", "Z", "NOT AVAILABLE", "[Not available yet]"),
  }

  expect fullest([stand_in, real]) == real and fullest([real, stand_in]) == real
  expect fullest([Reference { ..paper(), title: "" }, stand_in]) == stand_in
}

test "any other abstract beats [No abstract available], even in the same copy" {
  text = each("[No abstract available]", "[no abstract available].")
  (stand_in, real) = (with_details([("AB", text)]), with_details([("AB", "Naps help.")]))
  both = with_details([("AB", text), ("AB", "Yes.")])
  for other in [stand_in, both] {
    expect fullest([other, real]) == real and fullest([real, other]) == real
  }

  expect fullest([both]) == with_details([("AB", "Yes.")])
  expect fullest([paper(), stand_in]) == stand_in and fullest([stand_in]) == stand_in
}

test "a stand-in holds the abstract's place among the fields, and of several the first is kept" {
  stand_in = with_details([("AB", "[No abstract available]"), ("KW", "naps")])
  expect fullest([stand_in, with_details([("AB", "Yes.")])])
    == with_details([("AB", "Yes."), ("KW", "naps")])
  expect fullest([stand_in, with_details([("AB", "[No abstract available].")])]) == stand_in
}

expect title_among(["", "[NOT AVAILABLE]", "[Not Available]."]) == "[Not Available]."
