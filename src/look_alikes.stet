// Finds the records that resemble one that they weren't merged with.
import ./groups { Groups }
import ./matching { Difference, Profile }

// A record that another resembles, but wasn't merged with.
pub data LookAlike { record: Size, difference: Difference? }

// Returns the first that was found for each record. Only those in `compared` get one, or are one.
pub fn find(grouped: Groups, profiles: [Profile], compared: [Size]) -> List<LookAlike?> {
  var found = List<LookAlike?>.filled(profiles.size, none)
  matching.each_candidate_pair(
    profiles,
    compared,
    profile => profile.look_alike_keys(),
    (a, b) => {
      if found[a] is not none and found[b] is not none { return }
      if grouped.are_together(a, b) or not matching.look_alike(profiles[a], profiles[b]) { return }
      if grouped.are_kept_apart(a, b) { return }

      difference = matching.difference(profiles[a], profiles[b])
      if found[a] is none { found[a] = LookAlike { record: b, difference } }
      if found[b] is none { found[b] = LookAlike { record: a, difference } }
    },
  )

  found
}
