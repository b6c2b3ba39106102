// Where databases put identifiers in RIS, which has a tag for the DOI alone.
import ./identifiers { Identifiers, Scheme }
import ./links
import ./marks
import ./reference { Detail, Reference, is_whole_book, values_of }
import ./words

// Removes the fields that hold just an identifier. Links, notes, ISBNs, C3 and ID stay in place.
pub fn take_from(edit fields: List<Detail>, kind: Str) -> Identifiers {
  claim result.isbn.is_empty() or is_whole_book(kind)

  databases = database_names(fields)
  var ids = Identifiers {}
  for field in replace(edit fields, []) {
    held = held_by(field, databases)
    for scheme in [Scheme.doi, Scheme.pmid, Scheme.pmcid] {
      for value in held.values(scheme) { ids.add(scheme, value) }
    }

    if held != Identifiers {} { continue }

    // Something like "n/a" mustn't be written back as a DOI.
    fields.push(if field.tag is "DO" | "DI" { Detail { ..field, tag: "DOI" } } else { field })
  }

  for scheme in [Scheme.doi, Scheme.pmid] {
    if not ids.values(scheme).is_empty() { continue }
    if fields.filter_map(field => mentioned(scheme, field)).first() is some(value) {
      ids.add(scheme, value)
    }
  }

  if ids.pmid.is_empty() {
    for pmid in last_resort_pmids(fields) { ids.add(:pmid, pmid) }
  }

  if is_whole_book(kind) { ids.isbn = isbns_of(fields) }
  ids
}

// A search may be called pubmed or embase, whichever database its entries' numbers came from.
fn database_names(fields: [Detail]) -> Text {
  named = fields.filter(field => field.tag is "DB" | "DP" and not marks.is_mark(field))
  named.map(field => field.value).join(" ").lower_ascii()
}

// The identifiers in a field that's meant for them. A bare number is a PMID only in the field that
// its database uses for one.
fn held_by(field: Detail, databases: Str) -> Identifiers {
  text = field.value
  match field.tag {
    "DO" | "DOI" | "DI" => links.listed_dois(text)
    "PM" | "PMID" => numbers_in(:pmid, text)
    "PMC" | "PMCID" => numbers_in(:pmcid, text)
    "AN" | "C2" if labeled_scheme(text) == :pmcid => numbers_in(:pmcid, text)
    "AN" if labeled_scheme(text) == :pmid => numbers_in(:pmid, text)
    // ProQuest lists its own number too.
    "AN" if is_from_pubmed(databases) and not text.has(';') => numbers_in(:pmid, text)
    "C2" if databases.contains("scopus") => numbers_in(:pmid, text)
    "C5" if databases.contains("embase") => numbers_in(:pmid, text)
    else => Identifiers {}
  }
}

fn is_from_pubmed(databases: Str) -> Bool {
  ["pubmed", "medline", "nlm"].any(name => databases.contains(name))
    and not databases.contains("embase")
}

fn labeled_scheme(text: Str) -> Scheme? {
  if text.bytes.starts_with_no_case_ascii("pmid") { return :pmid }
  if text.bytes.starts_with_no_case_ascii("pmc") { :pmcid } else { none }
}

const separators = ascii_set(" \t;,()")

// Reads a list of PMIDs or PMCIDs, in which a label may change the scheme. Any other word ends the
// list until the next label, so that a date or a count isn't taken for one. Before the first
// number, mere punctuation doesn't, as in "PMID - 123".
fn numbers_in(usual: Scheme, text: Str) -> Identifiers {
  var ids = Identifiers {}, scheme: Scheme? = usual
  for word in text.lower_ascii().split_in(separators) {
    scheme = labeled_scheme(word) else scheme
    if is_label_or_empty(word.trim_chars(ascii_set(":."))) { continue }

    if scheme is some(known) and identifiers.parse(known, word) is some(value) {
      ids.add(known, value)
    } else if ids != Identifiers {} or not is_label_or_empty(words.key(word)) {
      scheme = none
    }
  }

  ids
}

fn is_label_or_empty(word: Str) -> Bool { word is "" | "pmid" | "pmc" | "pmcid" }

// Returns them sorted and without repeats, whether or not they're the record's own.
pub fn isbns_of(fields: [Detail]) -> List<Text> {
  Set.of(values_of(fields, "SN").flat_map(text => isbns_in(text))).keys().sorted()
}

// An ISBN may have spaces inside it.
fn isbns_in(text: Str) -> List<Text> {
  text.split_in(ascii_set(";,()")).flat_map(piece => {
    if identifiers.parse(:isbn, piece) is some(isbn) {
      [isbn]
    } else {
      piece.words().filter_map(word => identifiers.parse(:isbn, word))
    }
  })
}

// Finds the record's own identifier in a link or a note. One in the middle of a note is ignored,
// since it's usually that of a comment or an erratum.
fn mentioned(scheme: Scheme, field: Detail) -> Text? {
  text = field.value
  match (scheme, field.tag) {
    (:doi, "UR" | "L2" | "L3" | "M3") => links.doi_in(text)
    (:pmid, "UR" | "L2") => links.pmid_in(text)
    (:pmid, "N1") if text.bytes.starts_with_no_case_ascii("pmid:") =>
      identifiers.parse(:pmid, (try text.cut(':').1).trim_start().cut_in(separators).0)
    else => none
  }
}

// Cochrane CENTRAL lists PMIDs in C3. Ovid MEDLINE's ID comes after even that, since a reference
// manager may have put its own record number there.
fn last_resort_pmids(fields: [Detail]) -> List<Text> {
  listed = values_of(fields, "C3").flat_map(list => list.split(',').filter_map(item => {
    ["PUBMED", number] = item.words().list() else return none
    bare_pmid(number)
  }))

  if not listed.is_empty() or not is_from_ovid_medline(fields) { return listed }
  values_of(fields, "ID").filter_map(id => bare_pmid(id))
}

fn is_from_ovid_medline(fields: [Detail]) -> Bool {
  values_of(fields, "DB").any(name => name.lower_ascii().starts_with("ovid medline"))
}

fn bare_pmid(text: Str) -> Text? {
  if text.bytes.all(byte => byte.is_digit()) { identifiers.parse(:pmid, text) } else { none }
}

// The fields that `take_from` reads these identifiers back from. An ISBN is still in its SN field.
pub fn to_fields(ids: Identifiers) -> List<Detail> {
  ids.doi.map(doi => Detail { tag: "DO", value: doi })
    + ids.pmid.map(pmid => Detail { tag: "AN", value: "PMID:{pmid}" })
    + ids.pmcid.map(pmcid => Detail { tag: "C2", value: pmcid })
}

// A merged record may have one database's name beside another's accession number or ID, which
// would be read back as a PMID. A book may have a chapter's ISBN, which would be read back as its
// own. This returns the record's details, with each such number turned into a note.
pub fn without_false_identifiers(entry: Reference) -> List<Detail> {
  databases = database_names(entry.details)
  would_read_id = entry.ids.pmid.is_empty() and is_from_ovid_medline(entry.details)
  entry.details.map(detail => {
    is_misread = held_by(detail, databases) != Identifiers {}
    is_misread_id = would_read_id and detail.tag == "ID" and bare_pmid(detail.value) is not none
    is_misread_isbn = is_whole_book(entry.kind)
      and detail.tag == "SN"
      and isbns_in(detail.value).any(isbn => not entry.ids.isbn.has(isbn))
    if is_misread or is_misread_id or is_misread_isbn { detail.as_note() } else { detail }
  })
}
