// Web of Science's plain text format, in terms of RIS. Citations and their counts are left out.
import ./pages
import ./reference { Detail }
import ./ris
import ./tagged { Record }
import ./words

table ris_tag(tag: Str) -> Str? {
  "TI"                 => "TI"
  "SO"                 => "JF"
  "JI"                 => "J2"
  "PY"                 => "PY"
  "EA"                 => "DA"
  "VL"                 => "VL"
  "IS"                 => "IS"
  "BP"                 => "SP"
  "EP"                 => "EP"
  "DI"                 => "DO"
  "PM"                 => "PMID"
  "UT"                 => "AN"
  "AB"                 => "AB"
  "LA"                 => "LA"
  "DT"                 => "M3"
  "SN" or "EI" or "BN" => "SN"
  "PU"                 => "PB"
  "PI"                 => "CY"
  else                 => none
}

pub fn as_ris(record: Record) -> List<Detail> {
  var details: List<Detail> = [Detail { tag: "TY", value: kind(record) }]
  for field in record.fields {
    (tag, values) = match field.tag {
      // AF has the same list as AU, with full names.
      "AF" => ("AU", field.each_line())
      "AU" if not record.has("AF") => ("AU", field.each_line())
      "CA" => ("AU", field.each_line().map(group => "{group},"))
      "BE" => ("A2", field.each_line())
      "C1" => ("AD", field.each_line())
      "DE" | "ID" => ("KW", field.prose().flat_map(list => words.split_list(list)))

      // An article number stands in for pages.
      "AR" if not has_first_page(record) => ("SP", field.prose())
      else => {
        if ris_tag(field.tag) is some(same) { details.append(ris.renamed(field, same)) }
        continue
      }
    }

    for value in values { details.push(Detail { tag, value }) }
  }

  details
}

// This format doesn't say where a group stands among the people.
pub fn has_groups_apart(record: Record) -> Bool {
  has_names(record, "CA") and (has_names(record, "AU") or has_names(record, "AF"))
}

fn has_names(record: Record, tag: Str) -> Bool {
  record.fields.any(field => field.tag == tag and not field.each_line().is_empty())
}

fn has_first_page(record: Record) -> Bool {
  record.fields.any(field => field.tag == "BP" and field.prose().any(page => pages.has_page(page)))
}

fn kind(record: Record) -> Text {
  document_type =
    record.fields.filter(field => field.tag == "DT").flat_map(field => field.prose()).join(" ")
  match record.fields[0].lines[0] {
    "J" => "JOUR"
    "P" => "PAT"
    "C" => "CPAPER"
    _ if document_type.contains("Proceedings") => "CPAPER"
    "B" | "S" => if document_type == "Book" { "BOOK" } else { "CHAP" }
    else => "GEN"
  }
}
