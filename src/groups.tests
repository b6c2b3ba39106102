fn with_doi(doi: Str) -> Identifiers { Identifiers { doi: [doi] } }

test "a record without identifiers doesn't bridge two DOIs" {
  var groups = Groups([with_doi("a"), Identifiers {}, with_doi("b")])
  groups.join(0, 1)
  groups.join(1, 2)
  expect groups.list() == [[0, 1], [2]]
}

test "nor does one with an identifier of another scheme" {
  var groups = Groups([
    Identifiers { doi: ["a"], pmid: ["1"] },
    Identifiers { pmid: ["1"], pmcid: ["PMC1"] },
    Identifiers { doi: ["b"], pmcid: ["PMC1"] },
  ])

  groups.join(2, 1)
  groups.join(1, 0)
  expect groups.list() == [[0], [1, 2]]
}

type Few = u8 where it < 3
type Record = u8 where it < 6

// A value of 0 stands for an identifier that the record lacks.
test "a join is refused only for a conflict" (values: [(Few, Few); 6], joins: [(Record, Record)]) {
  var groups = Groups(values.map(((doi, pmid)) => Identifiers {
    doi: if doi == 0 { [] } else { ["{doi}"] },
    pmid: if pmid == 0 { [] } else { ["{pmid}"] },
  }))

  var labels = [0, 1, 2, 3, 4, 5]
  for (a, b) in joins {
    groups.join(a, b)

    (kept, dropped) = (labels[a], labels[b])
    var dois = Set<u8>(), pmids = Set<u8>()
    for record, (doi, pmid) in values {
      if labels[record] != kept and labels[record] != dropped { continue }
      if doi != 0 { dois.add(doi) }
      if pmid != 0 { pmids.add(pmid) }
    }

    if dois.size <= 1 and pmids.size <= 1 {
      for edit label in labels {
        if label == dropped { label = kept }
      }
    }
  }

  for group in groups.list() {
    for record in 0..6 {
      expect group.has(record) == (labels[record] == labels[group[0]])
    }
  }
}
