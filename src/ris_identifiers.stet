// Where databases put identifiers in RIS, which has a tag for the DOI alone.
import ./identifiers { Identifiers, Scheme }
import ./links
import ./reference { Detail, Reference, is_whole_book, values_of }

// Removes the fields that hold just an identifier. Links, notes, ISBNs, C3 and ID stay in place.
pub fn take_from(edit fields: List<Detail>, kind: Str) -> Identifiers {
  claim result.isbn.is_empty() or is_whole_book(kind)

  databases = database_names(fields)
  var ids = Identifiers {}
  for field in replace(edit fields, []) {
    scheme = scheme_of(field, databases)
    if scheme is some(known) and add_each(edit ids, known, field.value) { continue }

    // Something like "n/a" mustn't be written back as a DOI.
    fields.push(if scheme == :doi { Detail { ..field, tag: "DOI" } } else { field })
  }

  for scheme in [Scheme.doi, Scheme.pmid] {
    if not ids.values(scheme).is_empty() { continue }
    if fields.filter_map(field => mentioned(scheme, field)).first() is some(value) {
      ids.add(scheme, value)
    }
  }

  if ids.pmid.is_empty() {
    for pmid in last_resort_pmids(fields) { ids.add(:pmid, pmid) }
  }

  if is_whole_book(kind) {
    for numbers in values_of(fields, "SN") { _ = add_each(edit ids, :isbn, numbers) }
  }

  ids
}

fn database_names(fields: [Detail]) -> Text {
  (values_of(fields, "DB") + values_of(fields, "DP")).join(" ").lower_ascii()
}

// A bare number is a PMID only in the field that its database uses for one.
fn scheme_of(field: Detail, databases: Str) -> Scheme? {
  is_from_pubmed = ["pubmed", "medline", "nlm"].any(name => databases.contains(name))
    and not databases.contains("embase")

  match field.tag {
    "DO" | "DOI" | "DI" => :doi
    "PM" | "PMID" => :pmid
    "PMC" | "PMCID" => :pmcid
    "AN" | "C2" if field.value.starts_with("PMC") => :pmcid
    "AN" if field.value.starts_with("PMID") => :pmid
    // ProQuest lists its own number too.
    "AN" if is_from_pubmed and not field.value.has(';') => :pmid
    "C2" if databases.contains("scopus") => :pmid
    "C5" if databases.contains("embase") => :pmid
    else => none
  }
}

// Adds every identifier in a list of them, and returns whether there was one.
fn add_each(edit ids: Identifiers, scheme: Scheme, text: Str) -> Bool {
  found = parse_all(scheme, text)
  for value in found { ids.add(scheme, value) }
  not found.is_empty()
}

fn parse_all(scheme: Scheme, text: Str) -> List<Text> {
  // A DOI may have any punctuation inside it, and an ISBN may have spaces.
  if scheme == :doi {
    return links.split(text).filter_map(link => identifiers.parse(:doi, link))
  }

  text.split_in(ascii_set(";,()")).flat_map(piece => {
    if identifiers.parse(scheme, piece) is some(value) {
      [value]
    } else {
      piece.words().filter_map(word => identifiers.parse(scheme, word))
    }
  })
}

// Finds the record's own identifier in a link or a note. One in the middle of a note is ignored,
// since it's usually that of a comment or an erratum.
fn mentioned(scheme: Scheme, field: Detail) -> Text? {
  text = field.value
  match (scheme, field.tag) {
    (:doi, "UR" | "L2" | "L3" | "M3") => links.doi_in(text)
    (:pmid, "UR" | "L2") => links.pmid_in(text)
    (:pmid, "N1") => {
      number = (try text.strip_prefix("PMID:")).trim_start().cut_in(ascii_set(" \t;,(")).0
      identifiers.parse(:pmid, number)
    }
    else => none
  }
}

// Cochrane CENTRAL lists PMIDs in C3. Ovid MEDLINE's ID comes after even that, since a reference
// manager may have put its own record number there.
fn last_resort_pmids(fields: [Detail]) -> List<Text> {
  listed = values_of(fields, "C3").flat_map(list => list.split(',').filter_map(item => {
    ["PUBMED", number] = item.words().list() else return none
    bare_pmid(number)
  }))

  if not listed.is_empty() or not is_from_ovid_medline(fields) { return listed }
  values_of(fields, "ID").filter_map(id => bare_pmid(id))
}

fn is_from_ovid_medline(fields: [Detail]) -> Bool {
  values_of(fields, "DB").any(name => name.lower_ascii().starts_with("ovid medline"))
}

fn bare_pmid(text: Str) -> Text? {
  if text.bytes.all(byte => byte.is_digit()) { identifiers.parse(:pmid, text) } else { none }
}

// The fields that `take_from` reads these identifiers back from. An ISBN is still in its SN field.
pub fn to_fields(ids: Identifiers) -> List<Detail> {
  ids.doi.map(doi => Detail { tag: "DO", value: doi })
    + ids.pmid.map(pmid => Detail { tag: "AN", value: "PMID:{pmid}" })
    + ids.pmcid.map(pmcid => Detail { tag: "C2", value: pmcid })
}

// A merged record may have one database's name beside another's accession number or ID, which
// would be read back as a PMID. A book may have a chapter's ISBN, which would be read back as its
// own. This returns the record's details, with each such number turned into a note.
pub fn without_false_identifiers(entry: Reference) -> List<Detail> {
  databases = database_names(entry.details)
  would_read_id = entry.ids.pmid.is_empty() and is_from_ovid_medline(entry.details)
  entry.details.map(detail => {
    is_misread = scheme_of(detail, databases) is some(scheme)
      and not parse_all(scheme, detail.value).is_empty()
    is_misread_id = would_read_id and detail.tag == "ID" and bare_pmid(detail.value) is not none
    is_misread_isbn = is_whole_book(entry.kind)
      and detail.tag == "SN"
      and parse_all(:isbn, detail.value).any(isbn => not entry.ids.isbn.has(isbn))
    if is_misread or is_misread_id or is_misread_isbn { detail.as_note() } else { detail }
  })
}
