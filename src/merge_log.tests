import ./reference { Reference }
import ./samples { Variant, merge_records, on_pages, with_doi }

// The links that are shown have to lead from a group's first record to all the others.
fn expect_links_explain(findings: Findings) {
  links = links_by_record(findings)
  for group in findings.groups {
    shown = group.filter_map(record => links[record])
    var reached = Set.of([group[0]])
    for _ in group {
      for link in shown {
        if reached.has(link.earlier) or reached.has(link.later) {
          reached.extend([link.earlier, link.later])
        }
      }
    }

    expect reached == Set.of(group)
    for record in group {
      if links[record] is some(link) { expect record == link.earlier or record == link.later }
    }
  }
}

test "the log has a reason for every merge" (variants: List<Variant>) {
  records = variants.map(variant => variant.record())
  expect_links_explain(merge_records(records).findings)
  expect_links_explain(merge_records(records, is_one_search: true).findings)
}

// Drawn records seldom make two groups that are then joined, so this tries every order of some.
test "the log has a reason for a merge of two groups" {
  other = Reference { ..with_doi("a"), title: "Diet in shift workers" }
  choices = [with_doi("a"), on_pages("", with_doi("a")), other, on_pages("", other)]
  for number in 0..256 {
    records = [1, 4, 16, 64].map(place => choices[number / place % 4])
    expect_links_explain(merge_records(records).findings)
  }
}
