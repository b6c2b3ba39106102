// What RIS's tags mean.
import unicode
import ./pages
import ./reference { Detail, Reference, Year, has_isbn_only_as_book, is_whole_book, values_of }
import ./ris_identifiers
import ./tagged

// Joins the lines of each field into its values.
pub fn details(fields: [tagged.Field]) -> List<Detail> {
  fields.flat_map(field => values(field).map(value => Detail { tag: field.tag, value }))
}

// The values of another format's field, under the RIS tag that means the same.
pub fn renamed(field: tagged.Field, tag: Str) -> List<Detail> {
  details([tagged.Field { ..field, tag }])
}

fn values(field: tagged.Field) -> List<Text> {
  match field.tag {
    "AU" | "A1" | "A2" | "A3" | "A4" | "ED" => field.names()
    "KW" | "SN" => field.items()
    "DO" | "DOI" | "UR" | "L1" | "L2" | "L3" => field.links()
    else => field.prose()
  }
}

// Each step takes the fields that it understands, and what's left is carried along.
pub fn to_reference(take fields: List<Detail>) -> Reference {
  claim has_isbn_only_as_book(result)

  kind = take_first(edit fields, ["TY"]).upper_ascii()
  ids = ris_identifiers.take_from(edit fields, kind)
  authors = take_authors(edit fields)
  var title = take_first(edit fields, ["TI", "T1", "CT"])
  if title.is_empty() and is_whole_book(kind) { title = take_first(edit fields, ["BT"]) }
  journal = take_first(edit fields, ["JF", "T2", "JO", "BT", "JA", "J2", "J1"])
  year = take_year(edit fields)
  volume = take_first(edit fields, ["VL"])
  issue = take_first(edit fields, ["IS"])
  page_range = take_pages(edit fields)
  rest = rename_leftovers(fields, title, journal)
  Reference {
    kind,
    ids,
    authors,
    title,
    journal,
    year,
    volume,
    issue,
    pages: page_range,
    details: rest,
  }
}

// Removes and returns the first value of the first of these tags that has one.
fn take_first(edit fields: List<Detail>, tags: [Str]) -> Text {
  for tag in tags {
    if fields.find_where(detail => detail.tag == tag) is some(at) { return fields.remove(at).value }
  }

  ""
}

fn take_authors(edit fields: List<Detail>) -> List<Text> {
  // Some publishers give the whole list under both tags.
  if values_of(fields, "AU") == values_of(fields, "A1") {
    fields.retain(detail => detail.tag != "A1")
  }

  var names = List<Text>()
  for detail in fields {
    if detail.tag is not "AU" | "A1" { continue }
    for name in detail.value.split_text("; ") { names.push(name.trim()) }
  }

  fields.retain(detail => detail.tag is not "AU" | "A1")
  names.filter(name => not name.is_empty())
}

// A date that says more than its year is kept too.
fn take_year(edit fields: List<Detail>) -> Year? {
  date = take_first(edit fields, ["PY", "Y1"])
  year = find_year(date)
  says_more = year is none or date.trim_chars("/").size > 4
  if says_more and not date.is_empty() and values_of(fields, "DA").is_empty() {
    fields.push(Detail { tag: "DA", value: date })
  }

  year else values_of(fields, "DA").filter_map(other => find_year(other)).first()
}

fn find_year(date: Str) -> Year? {
  for number in unicode.split_where(date, char => char is not '0'..='9') {
    if number.size is 4 | 8 and Year.of(try number[..4].to_int()) is some(year) { return year }
  }

  none
}

fn take_pages(edit fields: List<Detail>) -> pages.Pages {
  has_start = fields.any(detail => detail.tag == "SP")
  fields.retain(detail => detail.tag is not "SP" | "EP" or pages.has_page(detail.value))
  if not has_start { return pages.Pages {} }

  start = take_first(edit fields, ["SP"])
  pages.parse_ends(start, take_first(edit fields, ["EP"]))
}

// Gives one tag to each kind of detail that RIS has several for, and drops plain repeats.
fn rename_leftovers(fields: [Detail], title: Str, journal: Str) -> List<Detail> {
  var kept = List<Detail>()
  for detail in fields {
    match detail.tag {
      "TI" | "T1" => if detail.value != title { kept.push(Detail { ..detail, tag: "TT" }) }
      "JF" | "JO" | "JA" | "J1" | "J2" | "T2" => {
        if detail.value != journal { kept.push_unique(Detail { ..detail, tag: "J2" }) }
      }
      "AB" | "N2" => kept.push_unique(Detail { ..detail, tag: "AB" })
      "PY" | "Y1" => kept.push_unique(Detail { ..detail, tag: "Y1" })
      else => kept.push(if detail.tag.size == 2 { detail } else { detail.as_note() })
    }
  }

  kept
}

// Returns the record with each value on one line, and a blank line after it.
pub fn write(reference: Reference) -> Text {
  var out = ""
  add_field(edit out, "TY", if reference.kind.is_empty() { "GEN" } else { reference.kind })
  for author in reference.authors { add_field(edit out, "AU", author) }
  add_field(edit out, "TI", reference.title)
  add_field(edit out, "T2", reference.journal)
  if reference.year is some(year) { add_field(edit out, "PY", "{year}") }
  add_field(edit out, "VL", reference.volume)
  add_field(edit out, "IS", reference.issue)

  pages.Pages { first, last, rest } = reference.pages
  if first.is_empty() or last.is_empty() {
    add_field(edit out, "SP", first + last + rest)  // whichever page is known
  } else {
    add_field(edit out, "SP", first)
    add_field(edit out, "EP", last + rest)
  }

  rest_of_record = ris_identifiers.without_false_identifiers(reference)
  for detail in ris_identifiers.to_fields(reference.ids) + rest_of_record {
    add_field(edit out, detail.tag, detail.value)
  }

  out + "ER  - \n\n"
}

fn add_field(edit out: Text, tag: Str, value: Str) {
  if not value.is_empty() { out.add("{tag}  - {value}\n") }
}
