// Whether a link between two records may join their whole groups. A sparse record can match two
// that are plainly different, and mustn't unite them. So each record of one group is held against
// each of the other. Identifiers and verdicts are checked by `groups`.
import ./groups { Groups }
import ./matching { Evidence, Profile, doi_obstacle, share, volumes_differ }
import ./proposals { Link }
import ./titles { Title }

// `found_by` has the searches that found each record.
pub fn may_join(grouped: Groups, profiles: [Profile], found_by: [List<Size>], link: Link) -> Bool {
  // Neither a DOI nor a description unites two teams, whichever of the groups' records it links.
  claim if result and link.evidence is not :pubmed_id | :isbn | :verdict {
    every a in grouped.records_with(link.earlier) {
      every b in grouped.records_with(link.later) {
        not matching.disagree_on_page_and_authors(profiles[a], profiles[b])
      }
    }
  }

  (ours, theirs) = (grouped.records_with(link.earlier), grouped.records_with(link.later))
  records = ours + theirs
  in_supplement = records.any(record => profiles[record].has_supplement_doi)
  join = Join { reason: link.evidence, records, in_supplement, profiles, found_by }
  for a in ours {
    for b in theirs {
      if are_two_works(link.evidence, profiles[a], profiles[b]) { return false }
      if join.titles_clash(a, b) and not join.excuses_titles(a, b) { return false }
    }
  }

  true
}

// Whether they differ in more than this reason can outweigh. Nothing excuses that.
fn are_two_works(reason: Evidence, a: Profile, b: Profile) -> Bool {
  claim result
    or reason is :pubmed_id | :isbn | :verdict
    or not matching.disagree_on_page_and_authors(a, b)

  match reason {
    :pubmed_id | :verdict => false
    :doi => doi_obstacle(a, b) is not none

    // This comes after the DOIs, so one may have brought in a record that doesn't have the ISBN.
    :isbn => {
      has_doi = not a.ids.doi.is_empty() or not b.ids.doi.is_empty()
      obstacle = doi_obstacle(a, b)
      obstacle == :two_papers
        or volumes_differ(a, b)
        or (has_doi and obstacle == :two_teams and not share(a, b, :isbn))
    }

    // This comes after the ISBNs, so one may have brought in a volume that doesn't have the DOI.
    :doi_alone => {
      has_isbn = not a.ids.isbn.is_empty() or not b.ids.isbn.is_empty()
      doi_obstacle(a, b) is not none
        or (has_isbn and volumes_differ(a, b) and not share(a, b, :doi))
    }
    :similar_title => matching.difference(a, b) is not none or not a.title.is_similar(b.title)
    :title_and_pages | :title_and_authors | :title_and_journal | :exact_copy => {
      matching.difference(a, b) is not none
    }
  }
}

// The join that's being tried.
data Join {
  reason: Evidence,
  records: [Size],      // of both groups
  in_supplement: Bool,  // Some of them have a supplement's DOI.
  profiles: [Profile],
  found_by: [List<Size>],
}

// Whether the titles of these records are too far apart for this join.
fn Join.titles_clash(self, a: Size, b: Size) -> Bool {
  if @reason == :pubmed_id { return false }

  (first, second) = (@profiles[a].title, @profiles[b].title)
  if @in_supplement { return first.is_unlike(second) }
  @reason is not :doi | :doi_alone and first.opposes(second)
}

// Whether an identifier already shows that two titles which clash are one paper's, as when one is a
// translation. More copies may then come under either title.
fn Join.excuses_titles(self, a: Size, b: Size) -> Bool {
  // One search's word that these are two abstracts stands, whatever others say of their titles.
  are_listed_apart = @profiles[a].has_supplement_doi
    and @profiles[b].has_supplement_doi
    and @found_by[a].any(search => @found_by[b].has(search))
  if are_listed_apart { return false }

  (like_a, like_b) = (@records_titled(@profiles[a].title), @records_titled(@profiles[b].title))
  like_a.any(x => like_b.any(y => {
    matching.shared_identifier(@profiles[x], @profiles[y]) is not none and @titles_clash(x, y)
  }))
}

fn Join.records_titled(self, title: Title) -> List<Size> {
  @records.filter(record => @profiles[record].title.is_similar(title))
}
