// Finds the records that are copies of one publication.
import ./groups { Groups, is_partition, only_unites }
import ./identifiers { are_different }
import ./joining
import ./look_alikes { LookAlike }
import ./matching { Evidence, Profile }
import ./proposals { Link }
import ./reference { Reference }
import ./supplements
import ./verdicts { Clash, Verdict, obeys }

pub data Findings {
  groups: List<List<Size>>,       // the records of each publication, in the order they were read
  joins: List<Link>,              // the links that united two groups, in the order that they did
  look_alikes: List<LookAlike?>,  // by record: the first that was found
}

// Up to this size, comparing groups again is about as quick as remembering that they were refused.
const small_group = 8

// `search_of` says which search each record came from. Fails with a Clash if the verdicts can't all
// be obeyed.
pub fn find(records: [Reference], search_of: [Size], verdicts: [Verdict] = []) -> Findings {
  require search_of.size == records.size
  claim succeeds or any verdict in verdicts { verdict.answer == :same }
  claim if succeeds { is_partition(result.groups, records.size) }
  claim if succeeds { obeys(result.groups, verdicts) }
  claim if succeeds {
    every group in result.groups {
      every a in group {
        every b in group { not are_different(records[a].ids, records[b].ids) }
      }
    }
  }

  var profiles = records.map(record => matching.profile(record))
  supplements.mark(edit profiles, search_of)
  var grouped = start_groups(records, verdicts)
  proposed = proposals.find(records, profiles, grouped.apart)
  found_by = searches_by_record(search_of, proposed.followers)

  var joins = List<Link>()
  follow_matches(proposed.links, profiles, found_by, edit grouped, edit joins)
  for link in proposed.followers { follow(link, edit grouped, edit joins) }
  obey_sames(verdicts, edit grouped, edit joins)

  var alike = look_alikes.find(grouped, profiles, proposed.compared)
  for link in proposed.followers { alike[link.later] = alike[link.earlier] }
  Findings { groups: grouped.list(), joins, look_alikes: alike }
}

// Each record is on its own, and those that are called different will stay apart.
fn start_groups(records: [Reference], verdicts: [Verdict]) -> Groups {
  claim result.ids == records.map(record => record.ids)
  claim every verdict in verdicts {
    verdict.answer == :same or result.apart.has((verdict.record, verdict.other))
  }

  var grouped = Groups(records.map(record => record.ids))
  for verdict in verdicts {
    if verdict.answer == :different { grouped.keep_apart(verdict.record, verdict.other) }
  }

  grouped
}

fn follow_matches(
  links: [Link],
  profiles: [Profile],
  found_by: [List<Size>],
  edit grouped: Groups,
  edit joins: List<Link>,
) {
  claim grouped.ids == old grouped.ids and grouped.apart == old grouped.apart

  var refused = Set<(Size, Size, Evidence)>()
  for link in links {
    // Two large groups may have many links, and each try compares all their records.
    attempt = (grouped.group_of[link.earlier], grouped.group_of[link.later], link.evidence)
    if grouped.are_together(link.earlier, link.later) or refused.has(attempt) { continue }
    if grouped.are_kept_apart(link.earlier, link.later) { continue }

    if joining.may_join(grouped, profiles, found_by, link) {
      follow(link, edit grouped, edit joins)
    } else if [link.earlier, link.later].any(end => grouped.records_with(end).size > small_group) {
      refused.add(attempt)
    }
  }
}

fn follow(link: Link, edit grouped: Groups, edit joins: List<Link>) {
  claim grouped.ids == old grouped.ids and grouped.apart == old grouped.apart
  claim only_unites(old grouped.group_of, grouped.group_of)

  grouped.join(link.earlier, link.later)
  if grouped.are_together(link.earlier, link.later) { joins.push(link) }
}

fn obey_sames(verdicts: [Verdict], edit grouped: Groups, edit joins: List<Link>) {
  claim grouped.ids == old grouped.ids and grouped.apart == old grouped.apart
  claim succeeds or any verdict in verdicts { verdict.answer == :same }
  claim if succeeds { has_united(grouped.group_of, verdicts) }

  for verdict in verdicts {
    (earlier, later) = (min(verdict.record, verdict.other), max(verdict.record, verdict.other))
    if verdict.answer != :same or grouped.are_together(earlier, later) { continue }

    follow(Link { earlier, later, evidence: :verdict }, edit grouped, edit joins)
    if not grouped.are_together(earlier, later) { fail find_clash(verdict, grouped) }
  }
}

spec fn has_united(group_of: [Size], verdicts: [Verdict]) -> Bool {
  every verdict in verdicts {
    verdict.answer == :different
      or (verdict.record < group_of.size
        and verdict.other < group_of.size
        and group_of[verdict.record] == group_of[verdict.other])
  }
}

// Says why the groups of a verdict's two records couldn't be joined.
fn find_clash(verdict: Verdict, grouped: Groups) -> Clash {
  theirs = grouped.records_with(verdict.other).sorted()
  for record in grouped.records_with(verdict.record).sorted() {
    for other in theirs {
      if grouped.ids[record].conflicts_with(grouped.ids[other]) {
        return Clash { verdict, record, other, obstacle: :different_identifiers }
      }
    }
  }

  for (a, b) in grouped.apart {
    (record, other) = if grouped.are_together(a, verdict.record) { (a, b) } else { (b, a) }
    if grouped.are_together(record, verdict.record) and grouped.are_together(other, verdict.other) {
      return Clash { verdict, record, other, obstacle: :called_different }
    }
  }

  panic("a join is refused only for identifiers or for records that are kept apart")
}

// A leader stands for its followers, so it was found by their searches too.
fn searches_by_record(search_of: [Size], followers: [Link]) -> List<List<Size>> {
  var found_by: List<List<Size>> = search_of.map(search => [search])
  for link in followers { found_by[link.earlier].push_unique(search_of[link.later]) }
  found_by
}

pub fn Findings.count_groups_with_look_alikes(self) -> Int {
  @groups.count(group => group.any(record => @look_alikes[record] is not none))
}
