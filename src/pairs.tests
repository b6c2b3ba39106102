import ./merge_log
import ./samples { Variant, merge_records, on_pages, paper, verdict, with_doi, with_pmid }
import ./verdicts { Answer }

fn ends(pairs: [Pair]) -> List<(Size, Size)> { pairs.map(pair => (pair.earlier, pair.later)) }

// Each record comes from a search of its own.
fn listed(records: [Reference], given: [Verdict] = []) -> List<(Size, Size)> {
  ends(to_check(records, merge_records(records, given), given))
}

test "two entries that look alike have one row, with their earliest records that do" {
  expect listed([paper(), on_pages("7-9"), on_pages("7"), on_pages("1123")]) == [(0, 1)]

  retitled = with_pmid("1", Reference { title: "Schlaf bei Schichtarbeit" })
  expect listed([retitled, on_pages("7-9"), with_pmid("1")]) == [(1, 2)]
}

test "entries with different identifiers have no row, whichever records give them" {
  expect listed([paper(), with_doi("a"), with_doi("b", on_pages("7-9"))]).is_empty()
}

test "a supplement's abstracts have a row only if their authors agree" {
  records = [["Ames A"], ["Cox C"], List<Text>()].map(authors => Reference {
    ..with_doi("a", on_pages("7-9")),
    title: "Diet in old age",
    authors,
  })

  for at, other in records {
    both = [with_doi("a"), other]
    merged = merge_records(both, is_one_search: true)
    expect to_check(both, merged, []).size == if at == 0 { 1 } else { 0 }
  }
}

test "a merge on a DOI alone has a row until a verdict names its two records" {
  translated = Reference { ..with_doi("a"), title: "Schlaf bei Schichtarbeit" }
  records = [with_doi("a"), translated, translated]
  expect listed(records) == [(0, 1)]
  expect listed(records, [verdict(each(Answer.all), 1, 0)]).is_empty()
  expect listed(records, [verdict(:same, 0, 2)]) == [(0, 1)]
}

// A slow model of README.md's rule for the rows of look-alikes, which compares every two records.
fn plain_look_alikes(
  records: [Reference],
  groups: [List<Size>],
  given: [Verdict],
) -> List<(Size, Size)> {
  profiles = records.map(record => matching.profile(record))
  var found = List<(Size, Size)>()
  for at, ours in groups {
    for theirs in groups[at + 1..] {
      across = ours.flat_map(a => theirs.map(b => if a < b { (a, b) } else { (b, a) }))
      is_ruled_out = across.any(((a, b)) => records[a].ids.conflicts_with(records[b].ids))
        or given.any(v => across.has((v.record, v.other)) or across.has((v.other, v.record)))
      alike = across.filter(((a, b)) => {
        (x, y) = (profiles[a], profiles[b])
        matching.look_alike(x, y) and (x.title.is_similar(y.title) or matching.authors_agree(x, y))
      })

      if not is_ruled_out and alike.min() is some(first) { found.push(first) }
    }
  }

  found
}

test "the rows are those that comparing every two records finds" (
  variants: List<Variant>,
  is_one_search: Bool,
  called_different: [(u8, u8); 2],
) {
  records = variants.map(variant => variant.record())
  given = called_different
    .filter(((a, b)) => a != b and max(a, b) < records.size)
    .map(((a, b)) => verdict(:different, a, b))

  merged = merge_records(records, given, is_one_search)
  shown = merge_log.links_by_record(merged.findings)
  by_doi_alone = merged.findings.groups
    .flat_map(group => group[1..].filter_map(record => shown[record]))
    .filter(link => link.evidence == :doi_alone)
    .map(link => (link.earlier, link.later))

  expect ends(to_check(records, merged, given))
    == (plain_look_alikes(records, merged.findings.groups, given) + by_doi_alone).sorted()
}

expect citation(with_pmid("1", with_doi("10.1/a")))
  == "Ames, Ann; Bell, Bo | 2020 | Journal of Sleep Research | vol. 29 | p. 1123-1129 | DOI 10.1/a | PMID 1"

expect citation(Reference {}) == ""
