// EndNote's tagged format (.enw), in terms of RIS.
import ./reference { Detail }
import ./ris
import ./tagged { Record }

table ris_tag(tag: Str) -> Str? {
  "%A" => "AU"
  "%E" => "A2"
  "%Y" => "A3"
  "%T" => "TI"
  "%Q" => "TT"
  "%J" => "JF"
  "%B" => "T2"
  "%S" => "T3"
  "%D" => "PY"
  "%8" => "DA"
  "%V" => "VL"
  "%N" => "IS"
  "%P" => "SP"
  "%R" => "DO"
  "%M" => "AN"
  "%2" => "C2"
  "%@" => "SN"
  "%X" => "AB"
  "%K" => "KW"
  "%U" => "UR"
  "%Z" => "N1"
  "%+" => "AD"
  "%G" => "LA"
  "%9" => "M3"
  "%I" => "PB"
  "%C" => "CY"
  "%7" => "ET"
  "%~" => "DB"
  "%W" => "DP"
  else => none
}

table ris_type(name: Str) -> Str {
  "Journal Article" or "Electronic Article"    => "JOUR"
  "Book" or "Edited Book" or "Electronic Book" => "BOOK"
  "Book Section"                               => "CHAP"
  "Conference Paper" or "Conference Proceedings" => "CPAPER"
  "Thesis"                                     => "THES"
  "Report"                                     => "RPRT"
  "Dataset"                                    => "DATA"
  "Computer Program"                           => "COMP"
  "Patent"                                     => "PAT"
  "Unpublished Work"                           => "UNPB"
  "Newspaper Article"                          => "NEWS"
  "Web Page"                                   => "ELEC"
  else                                         => "GEN"
}

pub fn as_ris(record: Record) -> List<Detail> {
  var details: List<Detail> = [Detail { tag: "TY", value: ris_type(record.fields[0].lines[0]) }]
  for field in record.fields {
    if ris_tag(field.tag) is some(tag) { details.append(ris.renamed(field, tag)) }
  }

  details
}
