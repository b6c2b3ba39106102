// What verdicts do to the merge.
import ./bibliography
import ./merge_log
import ./proposals { Link }
import ./reference { Detail, Reference }
import ./samples {
  Variant, early_paper, grouping, merge_records, on_pages, paper, verdict, with_doi, with_pmid,
}

fn same(record: Size, other: Size) -> Verdict { verdict(:same, record, other) }

fn different(record: Size, other: Size) -> Verdict { verdict(:different, record, other) }

test "identical records that are called different stay apart, and a third joins the earlier" {
  record = each(paper(), with_doi("a"), with_pmid("1"), Reference { title: "Editorial" })
  records = List.filled(3, record)
  expect grouping(records, [different(0, 1)]) == [[0, 2], [1]]
  expect grouping(records, [different(2, 0)]) == [[0, 1], [2]]
  expect grouping(records, [different(1, 2)]) == [[0, 1], [2]]
  expect grouping(records, [different(0, 1), different(0, 2)]) == [[0], [1, 2]]
}

test "a copy that could join either record joins the one that it's identical to" {
  record = each(paper(), early_paper(), with_doi("a"), with_pmid("1"))
  other = Reference { ..record, authors: ["Ames, Ann"] }
  expect grouping([other, record, record], []) == [[0, 1, 2]]
  expect grouping([other, record, record], [different(0, each(1, 2))]) == [[0], [1, 2]]
  expect grouping([record, other, record], [different(1, 2)]) == [[0, 2], [1]]
  expect grouping([other, record, record, record], [different(2, 0)]) == [[0], [1, 2, 3]]
}

test "a copy is identical whatever it has that matching doesn't compare" {
  record = Reference {
    ..paper(),
    title: "Sleep in HER2+ cancer",
    details: [Detail { tag: "J2", value: "J Sleep Res" }],
  }

  twin = each(
    Reference { ..record, title: "SLEEP IN HER2+ CANCER." },
    Reference { ..on_pages("1123-9", record), volume: "29 Suppl 1", kind: "EJOUR" },
    Reference { ..record, details: record.details + [Detail { tag: "KW", value: "nights" }] },
    Reference {
      ..record,
      journal: "J Sleep Res",
      details: [Detail { tag: "J2", value: record.journal }],
    },
  )

  other = Reference { ..record, authors: ["Ames, Ann"] }
  expect grouping([other, record, twin], [different(0, 1)]) == [[0], [1, 2]]
}

test "a copy that's identical to neither record joins the earlier" {
  record = Reference { ..with_doi("a"), title: "Sleep in HER2+ cancer: a trial" }
  near = each(
    Reference { ..record, year: none },
    Reference { ..record, journal: "J Sleep Res" },
    Reference { ..record, authors: ["Ames A", "Bell B"] },
    Reference { ..record, title: "Sleep in HER2 cancer: a trial" },
    Reference { ..record, title: "Sleep in HER2+ cancer, a trial" },
    on_pages("1123", record),
    with_pmid("1", record),
  )

  other = Reference { ..record, authors: ["Ames, Ann"] }
  expect grouping([other, record, near], [different(0, 1)]) == [[0, 2], [1]]
}

test "a copy leaves its identical record only if the two are called different" {
  records = [Reference { ..paper(), authors: ["Ames, Ann"] }, paper(), paper()]
  expect grouping(records, [different(0, 1), different(1, 2)]) == [[0, 2], [1]]
  expect grouping(records, [different(0, 1), same(0, 2)]) fails Clash {
    obstacle: :called_different,
    ..,
  }
}

test "a verdict on either of two copies takes both from a weaker match" {
  translated = Reference { ..with_doi("a"), title: "Schlaf bei Schichtarbeit" }
  (first, second) = each((early_paper(), paper()), (translated, with_doi("a")))
  expect grouping([first, second, second], []) == [[0, 1, 2]]
  expect grouping([first, second, second], [different(0, each(1, 2))]) == [[0], [1, 2]]
}

test "a record that has an identifier of each doesn't unite two that are called different" {
  records = [with_doi("a"), with_pmid("1"), with_pmid("1", with_doi("a"))]
  expect grouping(records, [different(0, 1)]) == [[0], [1, 2]]
}

test "two entries that are called different don't look alike, though a third still does" {
  records = [paper(), on_pages("1123"), on_pages("7-9"), on_pages("7-9"), on_pages("20-25")]
  given = [different(1, 3)]
  expect merge_records(records[..4], given).findings.look_alikes.all(other => other is none)
  expect merge_records(records, given).findings.look_alikes.map(other => other?.record)
    == [4, 4, 4, 4, 0]
}

test "records that are called the same bring their whole entries, whatever differs" {
  other = Reference { ..on_pages("7-9"), title: "Diet in old age", authors: ["Cox, Cy"] }
  findings = merge_records([paper(), other, paper(), other], [same(3, 2)]).findings
  expect findings.groups == [[0, 1, 2, 3]]
  expect merge_log.links_by_record(findings)[3] == Link { earlier: 2, later: 3, evidence: :verdict }
}

test "a verdict unites a supplement's abstracts" {
  records = [with_doi("a"), Reference { ..with_doi("a"), title: "Diet in old age" }]
  expect bibliography.build(records, [0, 0], 1).entries.size == 2
  expect bibliography.build(records, [0, 0], 1, [same(0, 1)]).entries.size == 1
}

test "a verdict that agrees with a merge leaves its reason" {
  expect merge_records([paper(), paper()], [same(0, 1)]).findings
    == merge_records([paper(), paper()], []).findings
}

test "a clash names the two records that can't be in one entry" {
  other = Reference { title: "Diet in old age" }
  expect grouping([with_doi("a"), paper(), with_doi("b", other)], [same(1, 2)]) fails Clash {
    record: 0,
    other: 2,
    obstacle: :different_identifiers,
    ..,
  }

  expect grouping([paper(), paper(), other], [same(1, 2), different(2, 0)]) fails Clash {
    record: 0,
    other: 2,
    obstacle: :called_different,
    ..,
  }

  expect grouping([paper(), other], [different(0, 1), same(0, 1)]) fails Clash {
    record: 0,
    other: 1,
    obstacle: :called_different,
    ..,
  }
}

// The last records repeat earlier ones, since drawn records are seldom identical.
data Review { variants: [Variant; 5], repeats: [u8; 3], rows: List<(Answer, u8, u8)> }

fn Review.records(self) -> List<Reference> {
  originals = @variants.map(variant => variant.record())
  originals + @repeats.map(at => originals[at % 5])
}

fn Review.verdicts(self) -> List<Verdict> {
  rows = @rows.filter(((_, a, b)) => a % 8 != b % 8)
  List.filled_by(rows.size, at => verdict(rows[at].0, rows[at].1 % 8, rows[at].2 % 8, at))
}

fn are_together(groups: [List<Size>], a: Size, b: Size) -> Bool {
  groups.any(group => group.has(a) and group.has(b))
}

test "records that are called different are never in one entry, nor look-alikes" (review: Review) {
  given = review.verdicts().filter(each => each.answer == :different)
  findings = merge_records(review.records(), given).findings
  for each in given {
    expect not are_together(findings.groups, each.record, each.other)
    for record, look_alike in findings.look_alikes {
      other = look_alike?.record else continue
      for (a, b) in [(record, other), (other, record)] {
        expect not are_together(findings.groups, a, each.record)
          or not are_together(findings.groups, b, each.other)
      }
    }
  }
}

test "one verdict parts no identical records, unless it names two of them" (review: Review) {
  records = review.records()
  for given in review.verdicts().first_items(6) {
    if records[given.record] == records[given.other] { continue }

    groups = grouping(records, [different(given.record, given.other)])
    for a, record in records {
      for b, other in records { expect record != other or are_together(groups, a, b) }
    }
  }
}

test "calling records different changes no entry if they were apart anyway" (review: Review) {
  groups = grouping(review.records(), [])
  given = review.verdicts()
    .filter(each => each.answer == :different and not are_together(groups, each.record, each.other))
  expect grouping(review.records(), given) == groups
}

// A model of `same`: each verdict in turn unites two whole entries, unless that would mix
// identifiers or records that are called different. Returns the first verdict that it refuses.
fn unite(edit entry_of: List<Size>, records: [Reference], given: [Verdict]) -> Verdict? {
  for each in given.filter(each => each.answer == :same) {
    (stays, moves) = (entry_of[each.record], entry_of[each.other])
    entry_of = entry_of.map(entry => if entry == moves { stays } else { entry })
    ids = List
      .filled_by(8, at => Size(at))
      .filter(at => entry_of[at] == stays)
      .map(at => records[at].ids)

    if Set.of(ids.flat_map(own => own.doi)).size > 1
        or Set.of(ids.flat_map(own => own.pmid)).size > 1
        or given.any(v => v.answer == :different and entry_of[v.record] == entry_of[v.other]) {
      return each
    }
  }

  none
}

test "whole entries are united after all other merging, or else the run is refused" (
  review: Review,
) {
  records = review.records()
  all = review.verdicts()

  // Long lists of drawn verdicts nearly always clash, so the shorter ones are tried too.
  for count in 0..=min(all.size, 6) {
    given = all[..count]
    before = grouping(records, given.filter(each => each.answer == :different))
    var entry_of: List<Size> = List.filled_by(8, record => {
      before.find_where(group => group.has(record)) else panic("each record is in a group")
    })

    refused = unite(edit entry_of, records, given)
    groups = grouping(records, given) catch Clash(clash) {
      expect clash.verdict == refused and entry_of[clash.record] == entry_of[clash.other]
      continue
    }

    expect refused is none
    for a in 0..8 {
      for b in 0..8 {
        expect are_together(groups, a, b) == (entry_of[a] == entry_of[b])
      }
    }
  }
}
