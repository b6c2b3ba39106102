// The log: an account of what became of each record, so that a researcher can check the merges.
import csv
import ./duplicates { Findings }
import ./search { Searches }
import ./tally

// The rows of one publication are together. `entry` is its place in the bibliography.
pub fn as_csv(searches: Searches, findings: Findings) -> Text {
  var out = csv.Writer.for_people(',')
  out.write_row([
    "search", "source", "title", "entry", "outcome", "merged with", "because", "resembles",
    "differs in",
  ])

  for entry, group in findings.groups {
    for at, record in group {
      outcome = tally.fate(group, at, searches.search_of).name.replace("_", " ")
      out.write_row(
        [
          searches.names[searches.search_of[record]],
          source(searches, record),
          searches.records[record].title,
          "{entry + 1}",
          outcome,
        ]
          + link_cells(searches, findings, record)
          + look_alike_cells(searches, findings, record)
      )
    }
  }

  "\u{feff}{out.take_text()}"  // Excel needs this mark to read UTF-8.
}

fn link_cells(searches: Searches, findings: Findings, record: Size) -> List<Text> {
  link = findings.links[record] else return ["", ""]
  [source(searches, link.other_than(record)), link.evidence.text]
}

fn look_alike_cells(searches: Searches, findings: Findings, record: Size) -> List<Text> {
  other = findings.look_alikes[record] else return ["", ""]
  [source(searches, other.record), other.difference?.name else ""]
}

fn source(searches: Searches, record: Size) -> Text { searches.sources[record].label() }

// A line for the end of the tables, if there's anything to check. Look-alikes come in twos at
// least.
pub fn advice(findings: Findings) -> Text {
  count = findings.count_groups_with_look_alikes()
  if count == 0 { return "" }
  "{count} kept records resemble others that weren't merged with them. --log FILE lists them.\n"
}
