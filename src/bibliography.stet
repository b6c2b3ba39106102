// The whole job on plain values: from the records that were read to the records that are kept.
import ./duplicates { Findings }
import ./groups { is_partition }
import ./identifiers { are_different }
import ./merge { keeps_authors, keeps_identifiers, leaves_nothing_blank }
import ./reference { Reference }
import ./tally { Overlap, Tally, is_balanced }
import ./verdicts { Verdict, obeys }

// Each entry is made from the group of records in the same place in `findings.groups`.
pub data Bibliography {
  entries: List<Reference>,
  findings: Findings,
  tally: Tally,
  overlap: Overlap,
}

// `search_of` says which search each record came from. Fails with a Clash if the verdicts can't all
// be obeyed.
pub fn build(
  records: [Reference],
  search_of: [Size],
  search_count: Size,
  verdicts: [Verdict] = [],
) -> Bibliography {
  require search_of.size == records.size
  claim succeeds or any verdict in verdicts { verdict.answer == :same }

  // Every record goes into exactly one entry.
  claim if succeeds { is_partition(result.findings.groups, records.size) }
  claim if succeeds { result.entries.size == result.findings.groups.size }

  // Records with different identifiers are never merged, whatever else is in their group.
  claim if succeeds {
    every group in result.findings.groups {
      every a in group {
        every b in group { not are_different(records[a].ids, records[b].ids) }
      }
    }
  }

  // Every verdict is obeyed, or the merge is refused.
  claim if succeeds { obeys(result.findings.groups, verdicts) }

  claim if succeeds {
    every at, entry in result.entries { stands_for(entry, result.findings.groups[at], records) }
  }

  // The records kept plus the duplicates removed equal the records read.
  claim if succeeds {
    result.tally.total.kept == result.entries.size
      and result.tally.total.read == records.size
      and result.entries.size + result.tally.total.removed() == records.size
  }

  // So do each search's, and the searches add up to the totals.
  claim if succeeds {
    (every counts in result.tally.by_search { is_balanced(counts) })
      and result.tally.by_search.sum(counts => counts.read) == records.size
      and result.tally.by_search.sum(counts => counts.kept) == result.entries.size
  }

  findings = duplicates.find(records, search_of, verdicts)
  var entries = List<Reference>()
  for done, group in findings.groups {
    invariant entries.size == done

    entries.push(merge_group(group, records))
  }

  Bibliography {
    entries,
    tally: tally.count(findings.groups, search_of, search_count),
    overlap: tally.overlap(findings.groups, search_of, search_count),
    findings,
  }
}

// The entry keeps the rules for a merge of the group's records.
pub spec fn stands_for(entry: Reference, group: [Size], records: [Reference]) -> Bool {
  if any record in group { record >= records.size } { return false }

  copies = group.map(record => records[record])
  keeps_identifiers(entry, copies)
    and keeps_authors(entry.authors, copies)
    and leaves_nothing_blank(entry, copies)
}

fn merge_group(group: [Size], records: [Reference]) -> Reference {
  proved require group.size > 0 and every record in group { record < records.size }
  proved require every a in group {
    every b in group { not are_different(records[a].ids, records[b].ids) }
  }

  claim stands_for(result, group, records)

  merge.fullest(group.map(record => records[record]))
}
