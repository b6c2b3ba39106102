// PubMed's export format (.nbib), in terms of RIS. The library's housekeeping fields are left out.
import ./links
import ./reference { Detail }
import ./ris
import ./tagged { Damage, Record }

table ris_tag(tag: Str) -> Str? {
  "PMID"         => "PMID"
  "PMC"          => "PMC"
  "TI"           => "TI"
  "TT"           => "TT"
  "BTI"          => "BT"
  "JT"           => "JF"
  "TA"           => "J2"
  "DP"           => "PY"
  "VI"           => "VL"
  "IP"           => "IS"
  "PG"           => "SP"
  "AB"           => "AB"
  "MH" or "OT"   => "KW"
  "AD"           => "AD"
  "LA"           => "LA"
  "PT"           => "M3"
  "IS" or "ISBN" => "SN"
  "FED"          => "A2"
  "PB"           => "PB"
  "PL"           => "CY"
  "EN"           => "ET"
  else           => none
}

// Notices an export that was cut short. This format has no end marker, but PubMed ends each article
// with SO. Books have none, and nor do some other databases' exports.
pub data Ending { has_seen_source: Bool = false, unfinished_line: Size? = none }

pub fn Ending.add(edit self, record: Record) {
  has_source = record.has("SO")
  if has_source { @has_seen_source = true }
  @unfinished_line = if has_source or record.has("BTI") { none } else { record.line }
}

pub fn Ending.check(self) {
  if @has_seen_source and @unfinished_line is some(line) {
    fail Damage { line, problem: :no_source }
  }
}

pub fn as_ris(record: Record) -> List<Detail> {
  kind = if not record.has("BTI") { "JOUR" } else if record.has("TI") { "CHAP" } else { "BOOK" }
  var details: List<Detail> = [Detail { tag: "TY", value: kind }]
  var previous_tag = ""
  for field in record.fields {
    if ris_tag(field.tag) is some(tag) {
      details.append(ris.renamed(field, tag))
    } else {
      values = if field.tag is "AID" | "LID" {
        links.without_pii(field).prose()
      } else {
        field.prose()
      }

      details.append(values.filter_map(value => special(field.tag, value, previous_tag)))
    }

    previous_tag = field.tag
  }

  details
}

fn special(tag: Str, value: Str, previous_tag: Str) -> Detail? {
  match tag {
    // An author's full name is followed by the same name abbreviated.
    "FAU" => Detail { tag: "AU", value }
    "AU" if previous_tag != "FAU" => Detail { tag: "AU", value }

    // In RIS, a comma at the end marks an organization.
    "CN" => Detail { tag: "AU", value: "{value}," }
    "AID" | "LID" if value.ends_with("[doi]") or value.contains("doi.org/") => {
      Detail { tag: "DO", value: value.trim_suffix("[doi]").replace(" ", "") }
    }
    "RIN" => Detail { tag: "N1", value: "Retraction in: {value}" }
    "EIN" => Detail { tag: "N1", value: "Erratum in: {value}" }
    else => none
  }
}
