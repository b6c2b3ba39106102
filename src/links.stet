// Reads the fields that hold links or DOIs, and finds the DOIs and PMIDs in them. A publisher's
// link gives neither, since nothing shows where the identifier in it ends.
import ./identifiers { Identifiers }
import ./wrapping { Field }

// PubMed lists the publisher's own name for a paper beside its DOI, as in "kwn123 [pii]", and that
// may look like a DOI or the rest of one. No other module knows of it. A field that
// may be carried along keeps its text, so `unwrapped` just sets such a line off from the DOI above
// it. `listed_dois` then passes over it. MEDLINE's AID and LID aren't carried along, so there
// `without_pii` can drop the line.
const pii_label = "[pii]"

fn is_pii(line: Str) -> Bool {
  line.last_bytes(pii_label.size).equals_no_case_ascii(pii_label)
}

// The field's values. Links and DOIs have no spaces, so a wrapped one is joined without.
pub fn unwrapped(field: Field) -> List<Text> {
  field.values(
    line => if is_pii(line) { "; " } else { "" },
    (link, line) => {
      start = line.trim_start()
      is_whole = link.has('/') and not link.ends_with("/")
      is_doi = start.starts_with("10.") and start.has('/') and not is_pii(line)
      start.contains("://") or (is_whole and (start.starts_with("www.") or is_doi))
    },
  )
}

// All the DOIs in a field that's meant for them.
pub fn listed_dois(text: Str) -> Identifiers {
  if not stray_doi_ends(text).is_empty() { return Identifiers {} }

  var ids = Identifiers {}
  all = split(text)
  for at, link in all {
    if not ids.doi.is_empty() and all.get(at + 1) == pii_label { continue }
    if identifiers.parse(:doi, link) is some(doi) { ids.add(:doi, doi) }
  }

  ids
}

pub fn without_pii(field: Field) -> Field {
  Field { ..field, lines: field.lines.filter(line => not is_pii(line)) }
}

const starts: List<Text> = ["http:", "https:", "www."]

// Returns each link in lower case. A DOI may have a semicolon or a comma inside it, so those
// separate links only where another plainly starts.
fn split(text: Str) -> List<Text> {
  var spaced = text.lower_ascii()
  for start in starts {
    spaced = spaced.replace(";{start}", " {start}").replace(",{start}", " {start}")
  }

  spaced.words().map(link => copy link.trim_end_chars(ascii_set(";,")))
}

pub fn is_doi_or_its_link(text: Str) -> Bool {
  lower = text.lower_ascii()
  lower.starts_with("10.") or lower.starts_with("doi:") or lower.contains("doi.org/")
}

// The words that may each be the rest of a DOI, as in "10.1016/j. sleep.2020.01.001". Such a word
// follows a DOI, a full stop and a space, and has a digit but is no DOI itself.
fn stray_doi_ends(text: Str) -> List<Text> {
  all = text.words().list()
  var found = List<Text>()
  for at in 1..all.size {
    (before, word) = (all[at - 1], all[at])
    if not before.ends_with(".") or not word.bytes.any(byte => byte.is_digit()) { continue }

    // A DOI that a bracket or a link's query has already ended wouldn't go on without the space.
    doi = identifiers.parse(:doi, before) else continue
    goes_on = identifiers.parse(:doi, before + word)?.starts_with("{doi}.") == true
    if goes_on and identifiers.parse(:doi, word) is none { found.push(word.lower_ascii()) }
  }

  found
}

// The first DOI in a field that may hold any links.
pub fn doi_in(text: Str) -> Text? {
  if not is_doi_or_its_link(text) { return none }

  // Another link is no stray end.
  if stray_doi_ends(text).any(word => not starts.any(start => word.starts_with(start))) {
    return none
  }

  for at, link in split(text.lower_ascii().trim_prefix("doi:")) {
    is_doi = (at == 0 and link.starts_with("10.")) or link.contains("doi.org/")
    if is_doi and identifiers.parse(:doi, link) is some(doi) { return doi }
  }

  none
}

pub fn pmid_in(text: Str) -> Text? {
  if not text.lower_ascii().contains("nih.gov/") { return none }
  split(text).filter_map(link => linked_pmid(link)).first()
}

// What comes just before the number, in each form that PubMed's links have had.
const pubmed_addresses: List<Text> = [
  "pubmed.ncbi.nlm.nih.gov/?term=", "pubmed.ncbi.nlm.nih.gov/", "nih.gov/pubmed/?term=",
  "nih.gov/pubmed?term=", "nih.gov/pubmed/",
]

fn linked_pmid(link: Str) -> Text? {
  rest = if link.contains("nih.gov/entrez/") and link.contains("db=pubmed") {
    link.cut_text("list_uids=").1
  } else {
    link.cut_text(try pubmed_addresses.first_where(address => link.contains(address))).1
  }

  identifiers.parse(:pmid, (try rest).cut_in(ascii_set("/?#&")).0)
}
