test "a DOI is the same however it's dressed" {
  written = each(
    "10.1000/AbC(1)",
    "doi:10.1000/abc(1).",
    "DOI 10.1000/abc(1)",
    "10.1000/abc(1) [doi]",
    "https://doi.org/10.1000/abc(1)",
    "https://doi.org/10.1000/abc(1)?via=mail",
    "http://dx.doi.org/10.1000%2Fabc%281%29",
    "https://doi-org.proxy10.example.edu/10.1000/abc(1)",
  )

  expect parse(:doi, written) == "10.1000/abc(1)"
}

test "a label doesn't make a link of a DOI that has an address inside it" {
  doi = each("10.1000/://#x", "10.1000/a://b?c", "10.1/https://doi.org/10.1/d%3f")
  expect parse(:doi, each("", "doi:", "DOI: ") + doi) == doi
}

test "a placeholder isn't an identifier" {
  expect parse(each(Scheme.all), each("", "n/a", "0", "10.1000/", "-", "é")) is none
}

expect parse(:doi, "10.1/https://doi.org/10.1/d%3f") == "10.1/https://doi.org/10.1/d%3f"
expect parse(:doi, "https://doi.org/10.1/a%00") is none  // A later run would refuse the zero byte.
expect parse(:pmid, "PMID: 0123") == "123"
expect parse(:pmid, "WOS:000123") is none
expect parse(:pmcid, "pmc77") == "PMC77"
expect parse(:pmcid, "PMCID: PMC77") == "PMC77"
expect parse(:isbn, "0-306-40615-2") == "9780306406157"
expect parse(:isbn, "978-0-306-40615-7") == "9780306406157"
expect parse(:isbn, "0-8044-2957-x") == "9780804429573"
expect parse(:isbn, "0028-4793") is none

test "a parsed identifier reads back as itself" (scheme: Scheme, text: Text) {
  if parse(scheme, text) is some(value) { expect parse(scheme, value) == value }
}

test "only two values in one scheme can conflict" {
  first = Identifiers { doi: ["10.1/a"], pmid: ["1"] }
  expect not first.conflicts_with(Identifiers {})
  expect not first.conflicts_with(Identifiers { doi: ["10.1/a"], pmcid: ["PMC2"] })
  expect first.conflicts_with(Identifiers { doi: ["10.1/a"], pmid: ["2"] })
  expect first.conflicts_with(Identifiers { doi: ["10.1/a", "10.1/b"] })
}

test "the order in which values are added doesn't matter" {
  var ids = Identifiers {}
  for isbn in ["2", "1", "2"] { ids.add(:isbn, isbn) }
  expect ids.values(:isbn) == ["1", "2"]
}
