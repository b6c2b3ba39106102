// Whether two records are the same publication. A missed duplicate costs the researcher a second
// look, but a wrong merge loses a paper, so these rules lean toward keeping records apart.
import ./authors
import ./identifiers { Identifiers, Scheme }
import ./journals
import ./pages
import ./reference { Reference, Year, is_whole_book, values_of }
import ./ris_identifiers
import ./titles

type Kind =
  | article
  | book
  | chapter
  | conference_paper
  | thesis
  | dataset
  | program
  | report
  | patent
  | manuscript
  | news

// All of a record that's compared.
pub data Profile {
  ids: Identifiers,
  kind: Kind?,
  generic_isbns: List<Text>,  // A GEN's ISBN is no identifier, since it may be a chapter's.
  title: titles.Title,
  authors: List<authors.Name>,
  journal_names: List<journals.Name>,
  year: Year?,
  volume: Text,
  issue: Text,
  pages: pages.Span,
  has_supplement_doi: Bool = false,  // This depends on other records, so `supplements` sets it.
}

pub fn profile(record: Reference) -> Profile {
  journal_names =
    (values_of(record.details, "J2") + [record.journal]).map(name => journals.parse(name))
  Profile {
    ids: record.ids,
    kind: kind_of(record.kind),
    generic_isbns: if record.kind is "GEN" | "" {
      ris_identifiers.isbns_of(record.details)
    } else {
      []
    },
    title: titles.parse(record.title),
    authors: record.authors
      .filter(name => not authors.is_placeholder(name))
      .map(name => authors.parse(name)),
    journal_names: journal_names.filter(name => not name.words.is_empty()),
    year: record.year,
    volume: leading_number(record.volume),
    issue: leading_number(record.issue),
    pages: record.pages.span(),
  }
}

fn kind_of(ris_type: Str) -> Kind? {
  if is_whole_book(ris_type) { return :book }

  match ris_type {
    "JOUR" | "EJOUR" | "INPR" => :article
    "CHAP" | "ECHAP" => :chapter
    "CONF" | "CPAPER" => :conference_paper
    "THES" => :thesis
    "DATA" => :dataset
    "COMP" => :program
    "RPRT" => :report
    "PAT" => :patent
    "UNPB" => :manuscript
    "NEWS" => :news
    else => none
  }
}

// Databases agree on the 12 in "12 Suppl 1", but not on the rest.
fn leading_number(text: Str) -> Text {
  text[..text.bytes.skip(0, ascii_set("0123456789"))].trim_start_chars("0")
}

// Whether no rule here can tell them apart. A profile also has the punctuation around its title's
// signs, and the order of its journal's names, but no rule looks at those.
pub fn are_identical(a: Profile, b: Profile) -> Bool {
  if a == b { return true }  // This is the usual way, and far quicker to check.

  a.title.is_identical(b.title)
    and Set.of(a.journal_names) == Set.of(b.journal_names)
    and a == Profile { ..b, title: a.title, journal_names: a.journal_names }
}

// Why two records are taken for one publication, from the strongest reason to the weakest. A
// verdict comes last since it's applied last.
pub table Evidence  | text: Str {
  pubmed_id         | "same PMID or PMCID"
  doi               | "same DOI and title"
  isbn              | "same ISBN and title"
  doi_alone         | "same DOI but not the same title"
  title_and_pages   | "same title and pages"
  similar_title     | "similar title with same authors and pages"
  title_and_authors | "same title and authors"
  title_and_journal | "same title, journal and year"
  exact_copy        | "exact copy"
  verdict           | "my verdict"
}

pub fn evidence(a: Profile, b: Profile) -> Evidence? {
  if a.ids.conflicts_with(b.ids) { return none }
  if shared_identifier(a, b) is some(found) { return found }
  if difference_in_description(a, b) is none { same_description(a, b) } else { none }
}

pub fn shared_identifier(a: Profile, b: Profile) -> Evidence? {
  if share(a, b, :pmid) or share(a, b, :pmcid) { return :pubmed_id }
  if doi_evidence(a, b) is some(found) { return found }

  is_one_book = share(a, b, :isbn) and not volumes_differ(a, b) and a.title.is_similar(b.title)
  if is_one_book { :isbn } else { none }
}

pub fn share(a: Profile, b: Profile, scheme: Scheme) -> Bool {
  a.ids.values(scheme).any(value => b.ids.values(scheme).has(value))
}

// A DOI that two records share merges them, unless it's a supplement's and their titles are unlike,
// or there's an obstacle.
fn doi_evidence(a: Profile, b: Profile) -> Evidence? {
  if not share(a, b, :doi) { return none }
  if a.has_supplement_doi and a.title.is_unlike(b.title) { return none }
  if doi_obstacle(a, b) is not none { return none }
  if a.title.is_similar(b.title) { :doi } else { :doi_alone }
}

// Why no DOI may put two records in one entry, even if no search shows it to be a supplement's.
pub type DoiObstacle =
  | two_papers  // Their titles are unlike, and their first pages or their authors disagree too.
  | two_teams   // They may have one title, but their first pages and their authors both disagree.

// A title that differs by itself is no obstacle, since it may be a translation.
pub fn doi_obstacle(a: Profile, b: Profile) -> DoiObstacle? {
  claim result is not none or not disagree_on_page_and_authors(a, b)

  if not a.title.is_unlike(b.title) {
    return if are_two_teams(a, b) { :two_teams } else { none }
  }

  if disagree(a.pages.first, b.pages.first) or authors_differ(a, b) { :two_papers } else { none }
}

fn are_two_teams(a: Profile, b: Profile) -> Bool {
  disagree(a.pages.first, b.pages.first) and authors_differ(a, b)
}

// For claims: the records that no DOI may unite, whatever their titles.
pub spec fn disagree_on_page_and_authors(a: Profile, b: Profile) -> Bool {
  disagree(a.pages.first, b.pages.first) and authors_differ(a, b)
}

// Whether they have one DOI, and only their teams keep them apart. A copy of either may match both.
pub fn are_rivals(a: Profile, b: Profile) -> Bool {
  a.ids.doi == b.ids.doi
    and not a.ids.doi.is_empty()
    and not a.title.is_unlike(b.title)
    and are_two_teams(a, b)
    and not a.ids.conflicts_with(b.ids)
}

// Whether they agree on their first page or their authors, and disagree on neither. That shows
// which of two rivals a copy belongs to.
pub fn agree_on_page_or_authors(a: Profile, b: Profile) -> Bool {
  (agree(a.pages.first, b.pages.first) or authors_agree(a, b))
    and not disagree(a.pages.first, b.pages.first)
    and not authors_differ(a, b)
}

// This only looks for agreement, so it's for records with no `difference`.
fn same_description(a: Profile, b: Profile) -> Evidence? {
  same_authors = not a.authors.is_empty() and not b.authors.is_empty()
  same_year = a.year is not none and a.year == b.year
  same_pages = agree(a.pages.first, b.pages.first) and (same_year or agree(a.volume, b.volume))

  if not a.title.is_same(b.title) {
    is_similar = same_pages and same_authors and a.title.is_similar(b.title)
    return if is_similar { :similar_title } else { none }
  }

  if same_pages and (same_authors or same_journal(a, b)) { return :title_and_pages }
  if a.title.is_generic() or b.title.is_generic() { return none }
  if same_authors { return :title_and_authors }
  if same_year and same_journal(a, b) { :title_and_journal } else { none }
}

pub type Difference = identifiers | volume | issue | pages | year | authors | isbn | journal | kind

// Returns something that both records state, and disagree on.
pub fn difference(a: Profile, b: Profile) -> Difference? {
  if a.ids.conflicts_with(b.ids) { :identifiers } else { difference_in_description(a, b) }
}

fn difference_in_description(a: Profile, b: Profile) -> Difference? {
  if volumes_differ(a, b) { return :volume }
  if disagree(a.issue, b.issue) { return :issue }
  if a.pages.conflicts_with(b.pages) { return :pages }

  years_apart = if (a.year, b.year) is (some(x), some(y)) { (x - y).abs() } else { 0 }
  if years_apart > 1 { return :year }
  if authors_differ(a, b) { return :authors }
  if is_another_book(a, b) or is_another_book(b, a) { return :isbn }

  // The same place in print outweighs what databases are loose about.
  if agree(a.pages.first, b.pages.first)
      and (agree(a.volume, b.volume) or agree(a.pages.last, b.pages.last)) {
    return none
  }

  // A journal may put a paper online the year before it's printed.
  if years_apart == 1 and not same_journal(a, b) { return :year }
  if not a.journal_names.is_empty() and not b.journal_names.is_empty() and not same_journal(a, b) {
    return :journal
  }

  if a.kind is not none and b.kind is not none and a.kind != b.kind { :kind } else { none }
}

// Whether these are a GEN and a book that both give ISBNs, and have none in common.
fn is_another_book(generic: Profile, book: Profile) -> Bool {
  not generic.generic_isbns.is_empty()
    and not book.ids.isbn.is_empty()
    and not generic.generic_isbns.any(isbn => book.ids.isbn.has(isbn))
}

fn agree(a: Str, b: Str) -> Bool { not a.is_empty() and a == b }

fn disagree(a: Str, b: Str) -> Bool { not a.is_empty() and not b.is_empty() and a != b }

pub fn volumes_differ(a: Profile, b: Profile) -> Bool { disagree(a.volume, b.volume) }

pub fn authors_agree(a: Profile, b: Profile) -> Bool { authors.lists_match(a.authors, b.authors) }

fn authors_differ(a: Profile, b: Profile) -> Bool {
  not a.authors.is_empty()
    and not b.authors.is_empty()
    and not authors.lists_match(a.authors, b.authors)
}

fn same_journal(a: Profile, b: Profile) -> Bool {
  a.journal_names.any(name => b.journal_names.any(other => name.matches(other)))
}

// Whether a person should have a look, if these two aren't merged.
pub fn look_alike(a: Profile, b: Profile) -> Bool {
  if Scheme.all.any(scheme => share(a, b, scheme)) { return true }

  // One of the titles may have been reworded.
  if agree(a.volume, b.volume) and agree(a.pages.first, b.pages.first) and authors_agree(a, b) {
    return true
  }

  is_specific = not a.title.is_generic() and not b.title.is_generic()
  same_place = agree(a.pages.first, b.pages.first) and not volumes_differ(a, b)
  if same_place and a.title.is_similar(b.title) { return is_specific or not authors_differ(a, b) }
  is_specific and a.title.is_same(b.title) and not authors_differ(a, b)
}

// Whether to ask for a verdict on them. Every two abstracts in a supplement look alike.
pub fn is_worth_checking(a: Profile, b: Profile) -> Bool {
  look_alike(a, b) and (a.title.is_similar(b.title) or authors_agree(a, b))
}

// Two records that match have one of these in common, so no others are compared.
pub fn Profile.search_keys(self) -> List<Text> {
  var keys = Scheme.all.flat_map(scheme => @ids.values(scheme).map(id => "{scheme.name} {id}"))
  if not @title.is_generic() { keys.push("title {@title.key}") }
  if not @title.key.is_empty() and not @pages.first.is_empty() {
    keys.push("page {@pages.first} {@title.key}")
    for outline in @title.outlines() { keys.push("outline {@pages.first} {outline}") }
  }

  keys
}

// Likewise for two that look alike. Many papers share a volume and a page, so the author counts
// too.
pub fn Profile.look_alike_keys(self) -> List<Text> {
  var keys = @search_keys()
  if not @volume.is_empty() and not @pages.first.is_empty() and @authors.first() is some(author) {
    for name in author.keys() { keys.push("place {@volume} {@pages.first} {name}") }
  }

  keys
}

// Visits each two of these records that have a key in common, once.
pub fn each_candidate_pair(
  profiles: [Profile],
  records: [Size],
  keys_of: fn(Profile) -> List<Text>,
  visit: fn(Size, Size),
) {
  var holders = Map<Text, List<Size>>(), last_paired_with = List<Size?>.filled(profiles.size, none)
  for later in records {
    last_paired_with[later] = later
    for key in keys_of(profiles[later]) {
      edit others = holders.get_or_insert(key, [])
      for earlier in others {
        if last_paired_with[earlier] == later { continue }
        last_paired_with[earlier] = later
        visit(earlier, later)
      }

      others.push(later)
    }
  }
}
