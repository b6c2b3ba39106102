// What RIS's tags mean.
import unicode
import ./links
import ./pages
import ./reference { Detail, Reference, Year, has_isbn_only_as_book, is_whole_book, values_of }
import ./ris_identifiers
import ./words
import ./wrapping { Field }

// Joins the lines of each field into its values.
pub fn details(fields: [Field]) -> List<Detail> {
  fields.flat_map(field => values(field).map(value => Detail { tag: field.tag, value }))
}

// The values of another format's field, under the RIS tag that means the same.
pub fn renamed(field: Field, tag: Str) -> List<Detail> { details([Field { ..field, tag }]) }

fn values(field: Field) -> List<Text> {
  match field.tag {
    "AU" | "A1" | "A2" | "A3" | "A4" | "ED" => field.names()
    "KW" | "SN" => field.items()
    "DO" | "DOI" | "DI" | "UR" | "L1" | "L2" | "L3" => links.unwrapped(field)
    "M3" if links.is_doi_or_its_link(field.lines[0]) => links.unwrapped(field)
    else => field.prose()
  }
}

// Each step takes the fields that it understands, and what's left is carried along.
pub fn to_reference(take fields: List<Detail>) -> Reference {
  claim has_isbn_only_as_book(result)

  kind = take_first(edit fields, ["TY"]).upper_ascii()
  ids = ris_identifiers.take_from(edit fields, kind)
  authors = take_authors(edit fields)
  var title = take_first(edit fields, ["TI", "T1", "CT"])
  if title.is_empty() and is_whole_book(kind) { title = take_first(edit fields, ["BT"]) }
  journal = take_first(edit fields, ["JF", "T2", "JO", "BT", "JA", "J2", "J1"])
  year = take_year(edit fields)
  volume = take_first(edit fields, ["VL"])
  issue = take_first(edit fields, ["IS"])
  page_range = take_pages(edit fields)
  rest = rename_leftovers(fields, title, journal)
  Reference {
    kind,
    ids,
    authors,
    title,
    journal,
    year,
    volume,
    issue,
    pages: page_range,
    details: rest,
  }
}

// Removes and returns the first value of the first of these tags that has one.
fn take_first(edit fields: List<Detail>, tags: [Str]) -> Text {
  for tag in tags {
    if fields.find_where(detail => detail.tag == tag) is some(at) { return fields.remove(at).value }
  }

  ""
}

fn take_authors(edit fields: List<Detail>) -> List<Text> {
  // Some publishers give the whole list under both tags.
  if values_of(fields, "AU") == values_of(fields, "A1") {
    fields.retain(detail => detail.tag != "A1")
  }

  var names = List<Text>()
  for detail in fields {
    if detail.tag is not "AU" | "A1" { continue }
    for name in words.split_list(detail.value) { names.push(name.trim()) }
  }

  fields.retain(detail => detail.tag is not "AU" | "A1")
  names.filter(name => not name.is_empty())
}

// A date that says more than its year is kept too.
fn take_year(edit fields: List<Detail>) -> Year? {
  date = take_first(edit fields, ["PY", "Y1"])
  year = find_year(date)
  says_more = year is none or date.trim_chars("/").size > 4
  if says_more and not date.is_empty() and values_of(fields, "DA").is_empty() {
    fields.push(Detail { tag: "DA", value: date })
  }

  if year is not none { return year }

  others = ["DA", "PY", "Y1"].flat_map(tag => values_of(fields, tag))
  others.filter_map(other => find_year(other)).first()
}

fn find_year(date: Str) -> Year? {
  for number in unicode.split_where(date, char => char is not '0'..='9') {
    if number.size is 4 | 8 and Year.of(try number[..4].to_int()) is some(year) { return year }
  }

  none
}

fn take_pages(edit fields: List<Detail>) -> pages.Pages {
  fields.retain(detail => detail.tag is not "SP" | "EP" or pages.has_page(detail.value))
  start = take_first(edit fields, ["SP"])
  pages.parse_ends(start, take_first(edit fields, ["EP"]))
}

// Gives one tag to each kind of detail that RIS has several for, and drops plain repeats.
fn rename_leftovers(fields: [Detail], title: Str, journal: Str) -> List<Detail> {
  var kept = List<Detail>()
  for detail in fields {
    match detail.tag {
      "TI" | "T1" => if detail.value != title { kept.push(Detail { ..detail, tag: "TT" }) }
      "JF" | "JO" | "JA" | "J1" | "J2" | "T2" => {
        if detail.value != journal { kept.push_unique(Detail { ..detail, tag: "J2" }) }
      }
      "AB" | "N2" => kept.push_unique(Detail { ..detail, tag: "AB" })
      "PY" | "Y1" => kept.push_unique(Detail { ..detail, tag: "Y1" })
      else => kept.push(if detail.tag.size == 2 { detail } else { detail.as_note() })
    }
  }

  kept
}

// Returns the record with each value on one line, and a blank line after it.
pub fn write(reference: Reference) -> Text {
  claim result.bytes == to_fields(reference).flat_map(field => line_of(field)) + "ER  - \n\n".bytes

  var out = ""
  for field in to_fields(reference) {
    if not field.value.is_empty() { out.add("{field.tag}  - {field.value}\n") }
  }

  out + "ER  - \n\n"
}

spec fn line_of(field: Detail) -> [u8] {
  if field.value == "" { [] } else { field.tag.bytes + "  - ".bytes + field.value.bytes + ['\n'] }
}

// The fields in the order that they're written. Those that are unknown have an empty value.
fn to_fields(reference: Reference) -> List<Detail> {
  // The type comes first, and then the authors in order.
  claim result.size > reference.authors.size and result[0].tag == "TY"
  claim reference.kind == "" or result[0].value == reference.kind
  claim every at, author in reference.authors {
    result[at + 1] == Detail { tag: "AU", value: author }
  }

  claim every doi in reference.ids.doi { result.has(Detail { tag: "DO", value: doi }) }
  claim every pmid in reference.ids.pmid { result.has(Detail { tag: "AN", value: "PMID:{pmid}" }) }
  claim every pmcid in reference.ids.pmcid { result.has(Detail { tag: "C2", value: pmcid }) }

  var fields: List<Detail> = [
    Detail { tag: "TY", value: if reference.kind.is_empty() { "GEN" } else { reference.kind } },
  ]

  fields.append(reference.authors.map(author => Detail { tag: "AU", value: author }))
  fields.append(citation_fields(reference))
  fields.append(ris_identifiers.to_fields(reference.ids))
  fields.append(ris_identifiers.without_false_identifiers(reference))
  fields
}

fn citation_fields(reference: Reference) -> List<Detail> {
  pages.Pages { first, last, rest } = reference.pages
  [
    Detail { tag: "TI", value: reference.title },
    Detail { tag: "T2", value: reference.journal },
    Detail { tag: "PY", value: if reference.year is some(year) { "{year}" } else { "" } },
    Detail { tag: "VL", value: reference.volume },
    Detail { tag: "IS", value: reference.issue },
    Detail { tag: "SP", value: if last.is_empty() { first + rest } else { first } },
    Detail { tag: "EP", value: if last.is_empty() { "" } else { last + rest } },
  ]
}
