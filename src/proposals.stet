// Proposes links between records, and sets the order in which they're tried.
import ./marks
import ./matching { Evidence, Profile }
import ./reference { Reference }

// A reason to take two records, given by position, for one publication.
pub data Link { earlier: Size, later: Size, evidence: Evidence }

pub fn Link.other_than(self, record: Size) -> Size {
  if @earlier == record { @later } else { @earlier }
}

// A follower can't be told from an earlier record, which is its leader. It goes wherever that goes,
// and isn't compared with any other.
pub data Proposals {
  compared: List<Size> = [],   // all the records that aren't followers
  links: List<Link> = [],      // between those, in the order to try them
  followers: List<Link> = [],  // from a leader to each of its followers
}

// `apart` has the records that are called different, and each of those is said to be singled out.
pub fn find(records: [Reference], profiles: [Profile], apart: [(Size, Size)]) -> Proposals {
  var singled_out = List.filled(records.size, false)
  for (a, b) in apart {
    singled_out[a] = true
    singled_out[b] = true
  }

  var found = sort_out_copies(records, profiles, singled_out)
  has_rival = add_matches(profiles, found.compared, edit found.links)
  put_in_order(edit found.links, profiles, singled_out, has_rival)
  found
}

// A record that could go two ways follows the link that comes first. That's the stronger, or else
// the one to the earlier record. Links are made in the order of their later records, and both sorts
// keep the order of ties.
fn put_in_order(
  edit links: List<Link>,
  profiles: [Profile],
  singled_out: [Bool],
  has_rival: [Bool],
) {
  links.sort_by_int(link => link.earlier)
  links.sort_by(link => {
    (a, b) = (profiles[link.earlier], profiles[link.later])

    // A record that's singled out gets those that are identical to it before all else. Neither has
    // a stronger link, so this only settles ties.
    is_to_twin =
      (singled_out[link.earlier] or singled_out[link.later]) and matching.are_identical(a, b)

    // Among links of one strength, a record gets its own team's copies before its rival can.
    is_to_own_team =
      (has_rival[link.earlier] or has_rival[link.later]) and matching.agree_on_page_or_authors(a, b)

    (not is_to_twin, Int(link.evidence), not is_to_own_team)
  })
}

// Records that can't be told apart. `exact` has those of them that are compared, if they're exact
// copies.
data Copies { leader: Size? = none, exact: List<Size> = [] }

// Records can't be told apart if they have one profile. If that says too little to match even
// itself, they have to be exact copies, and only this can link them. A record that's singled out
// may have to go elsewhere than its copies, so it neither follows nor leads.
fn sort_out_copies(records: [Reference], profiles: [Profile], singled_out: [Bool]) -> Proposals {
  var found = Proposals {}
  var by_profile = Map<read Profile, Copies>(), by_whole_record = Map<Reference, Copies>()
  for record, profile in profiles {
    evidence = matching.evidence(profile, profile) else :exact_copy
    edit copies = if evidence == :exact_copy {
      by_whole_record.get_or_insert(copy_key(records[record]), Copies {})
    } else {
      by_profile.get_or_insert(profile, Copies {})
    }

    if not singled_out[record] {
      if copies.leader is some(leader) {
        found.followers.push(Link { earlier: leader, later: record, evidence })
        continue
      }

      copies.leader = record
    }

    found.compared.push(record)
    if evidence == :exact_copy {
      for earlier in copies.exact { found.links.push(Link { earlier, later: record, evidence }) }
      copies.exact.push(record)
    }
  }

  found
}

// What exact copies have in common. One that has been through an earlier run no longer shows that
// its groups were listed apart, and may have gained marks.
fn copy_key(record: Reference) -> Reference {
  details = record.details.filter(detail => not marks.is_mark(detail))
  Reference { ..record, has_groups_apart: false, details }
}

// Adds a link for each two of these records that match. Returns whether each record has a rival.
fn add_matches(profiles: [Profile], compared: [Size], edit links: List<Link>) -> List<Bool> {
  var has_rival = List.filled(profiles.size, false)
  matching.each_candidate_pair(
    profiles,
    compared,
    profile => profile.search_keys(),
    (earlier, later) => {
      if matching.evidence(profiles[earlier], profiles[later]) is some(evidence) {
        links.push(Link { earlier, later, evidence })
      } else if matching.are_rivals(profiles[earlier], profiles[later]) {
        has_rival[earlier] = true
        has_rival[later] = true
      }
    },
  )

  has_rival
}
