// The pairs of records that the researcher should settle by hand.
import csv
import ./bibliography { Bibliography }
import ./duplicates { Findings }
import ./identifiers { Scheme }
import ./matching { Difference, Profile }
import ./reference { Reference }
import ./search { Searches }
import ./verdicts { Verdict }

// The records are given by position.
pub data Pair { earlier: Size, later: Size, difference: Difference? }

// Returns them in reading order.
pub fn to_check(records: [Reference], merged: Bibliography, verdicts: [Verdict]) -> List<Pair> {
  var all = look_alikes(records, merged, verdicts)
  all.append(doubtful_merges(records, merged.findings, verdicts))
  all.sort_by(pair => (pair.earlier, pair.later))
  all
}

fn in_order(a: Size, b: Size) -> (Size, Size) { (min(a, b), max(a, b)) }

// One pair for each two entries that a verdict could still unite.
fn look_alikes(records: [Reference], merged: Bibliography, verdicts: [Verdict]) -> List<Pair> {
  var entry_of = List.filled(records.size, Size(0))
  for entry, group in merged.findings.groups {
    for record in group { entry_of[record] = entry }
  }

  // After a `same` the two entries are one, so only a `different` counts here.
  settled = Set.of(verdicts.map(each => in_order(entry_of[each.record], entry_of[each.other])))
  (suspects, profiles) = find_suspects(records, merged.findings, entry_of)
  var earliest = Map<(Size, Size), Pair>()
  matching.each_candidate_pair(
    profiles,
    List.filled_by(profiles.size, at => Size(at)),
    profile => profile.look_alike_keys(),
    (a, b) => {
      (earlier, later) = (suspects[a], suspects[b])
      entries = in_order(entry_of[earlier], entry_of[later])
      if entries.0 == entries.1 or settled.has(entries) { return }
      if merged.entries[entries.0].ids.conflicts_with(merged.entries[entries.1].ids) { return }
      if not matching.is_worth_checking(profiles[a], profiles[b]) { return }
      if earliest.get(entries) is some(pair) and (pair.earlier, pair.later) < (earlier, later) {
        return
      }

      earliest[entries] = Pair {
        earlier,
        later,
        difference: matching.difference(profiles[a], profiles[b]),
      }
    },
  )

  earliest.values()
}

// The records that have a look-alike, and their profiles. An entry needs each profile only once.
fn find_suspects(
  records: [Reference],
  findings: Findings,
  entry_of: [Size],
) -> (List<Size>, List<Profile>) {
  var suspects = List<Size>(), profiles = List<Profile>(), seen = Set<(Size, Profile)>()
  for record, look_alike in findings.look_alikes {
    if look_alike is none { continue }

    profile = matching.profile(records[record])
    if seen.add((entry_of[record], profile)) {
      suspects.push(record)
      profiles.push(profile)
    }
  }

  (suspects, profiles)
}

fn doubtful_merges(records: [Reference], findings: Findings, verdicts: [Verdict]) -> List<Pair> {
  settled = Set.of(verdicts.map(each => in_order(each.record, each.other)))
  doubtful = findings.joins.filter(link => {
    link.evidence == :doi_alone and not settled.has((link.earlier, link.later))
  })

  doubtful.map(link => Pair {
    earlier: link.earlier,
    later: link.later,
    difference: matching.difference(
      matching.profile(records[link.earlier]),
      matching.profile(records[link.later]),
    ),
  })
}

// This passes on a row at a time, since there may be far more pairs than records.
pub fn write_csv<E>(searches: Searches, all: [Pair], add: fn([u8]) fails E) {
  var out = csv.Writer.for_people(',')
  out.write_row([
    "verdict", "source", "other source", "title", "other title", "citation", "other citation",
    "differs in",
  ])

  add("\u{feff}{out.take_text()}")  // Excel needs this mark to read UTF-8.
  for pair in all {
    (record, other) = (searches.records[pair.earlier], searches.records[pair.later])
    out.write_row([
      "",
      searches.sources[pair.earlier].label(),
      searches.sources[pair.later].label(),
      record.title,
      other.title,
      citation(record),
      citation(other),
      pair.difference?.name else "",
    ])

    add(out.take_text())
  }
}

fn citation(record: Reference) -> Text {
  pages = record.pages
  var parts: List<Text> = [
    record.authors.join("; "),
    if record.year is some(year) { "{year}" } else { "" },
    record.journal,
    labeled("vol.", record.volume),
    labeled(
      "p.",
      if pages.last == "" {
        pages.first + pages.rest
      } else {
        "{pages.first}-{pages.last}{pages.rest}"
      },
    ),
  ]

  for scheme in Scheme.all {
    parts.push(labeled(scheme.name.upper_ascii(), record.ids.values(scheme).join(", ")))
  }

  parts.filter(part => not part.is_empty()).join(" | ")
}

fn labeled(label: Str, value: Str) -> Text {
  if value.is_empty() { "" } else { "{label} {value}" }
}
