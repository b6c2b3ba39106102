// Tells a supplement's DOI, which a conference's abstracts share, from the DOI of one paper.
import ./matching { Profile }

// A DOI is a supplement's if any one search gives it to two titles that aren't similar. Two
// searches may give one paper's title in different languages, so they show nothing together.
pub fn mark(edit profiles: List<Profile>, search_of: [Size]) {
  supplements = supplement_dois(profiles, search_of)
  for edit profile in profiles {
    profile.has_supplement_doi = profile.ids.doi.any(doi => supplements.has(doi))
  }
}

fn supplement_dois(profiles: [Profile], search_of: [Size]) -> Set<Text> {
  var found = Set<Text>(), first_with_each_title = Map<(Size, Text), List<Size>>()
  for record, profile in profiles {
    for doi in profile.ids.doi {
      if found.has(doi) { continue }

      edit earlier = first_with_each_title.get_or_insert((search_of[record], doi), [])
      if earlier.any(other => profiles[other].title == profile.title) { continue }
      if earlier.any(other => profiles[other].title.is_unlike(profile.title)) { found.add(doi) }
      earlier.push(record)
    }
  }

  found
}
