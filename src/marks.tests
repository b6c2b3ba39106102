import ./bibliography
import ./reference { values_of }
import ./ris
import ./samples { Variant, paper, records_in }
import ./search { Hit, Source }

// Each record gets a note that names its search, which shows where it went without asking the
// groups.
test "an entry's marks are those of its records' searches, in order" (found: [List<Variant>; 3]) {
  var searches = Searches()
  for at, variants in found {
    details: List<Detail> = [Detail { tag: "N1", value: "s{at}" }]
    searches.add("s{at}", variants.map(variant => Hit {
      reference: Reference { ..variant.record(), details },
      source: Source { file: "export", line: 1 },
    }))
  }

  var merged = bibliography.build(searches.records, searches.search_of, 3)
  add_to_all(edit merged.entries, merged.findings.groups, searches)
  for entry in records_in(merged.entries.map(entry => ris.write(entry)).join("")) {
    names = values_of(entry.details, "N1").sorted()
    expect values_of(entry.details, "DB") == names.map(name => "Search: {name}")
  }
}

fn expect_mark_reads_back(name: Str) {
  entry = Reference { ..paper(), details: [Detail { tag: "AN", value: "999" }, for_search(name)] }
  expect is_mark(for_search(name))
  expect records_in(ris.write(entry)) == [entry]
}

test "whatever a search is called, its mark reads back and adds no identifier" (name: Text) {
  expect_mark_reads_back(name)
}

test "a name can't pass for a database, a field or a record" {
  expect_mark_reads_back(each("pubmed", "a\nDO  - 10.1/a", "a TY  - JOUR", "a ", " ", ""))
}

expect for_search(" Ovid  MEDLINE, 2027 (é)").value == "Search:  Ovid  MEDLINE, 2027 (é)"
