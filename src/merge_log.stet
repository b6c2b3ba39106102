// The log: an account of what became of each record, so that a researcher can check the merges.
import csv
import ./duplicates { Findings }
import ./proposals { Link }
import ./search { Searches }
import ./tally

// The rows of one publication are together. `entry` is its place in the bibliography.
pub fn as_csv(searches: Searches, findings: Findings) -> Text {
  var out = csv.Writer.for_people(',')
  out.write_row([
    "search", "source", "title", "entry", "outcome", "merged with", "because", "resembles",
    "differs in",
  ])

  links = links_by_record(findings)
  for entry, group in findings.groups {
    for at, record in group {
      outcome = tally.fate(group, at, searches.search_of).name.replace("_", " ")
      out.write_row(
        [
          searches.names[searches.search_of[record]],
          source(searches, record),
          searches.records[record].title,
          "{entry + 1}",
          outcome,
        ]
          + link_cells(searches, links, record)
          + look_alike_cells(searches, findings, record)
      )
    }
  }

  "\u{feff}{out.take_text()}"  // Excel needs this mark to read UTF-8.
}

// A group's joins form a tree. Each record gets the one that leads toward the group's first record,
// so that none is left out, and the first record gets its strongest.
pub fn links_by_record(findings: Findings) -> List<Link?> {
  count = findings.groups.sum(group => group.size)
  var joins_of = List.filled(count, List<Link>())
  for link in findings.joins {
    for record in [link.earlier, link.later] { joins_of[record].push(link) }
  }

  var links = List<Link?>.filled(count, none)
  for first, own in joins_of {
    if links[first] is not none { continue }

    links[first] = own.first()
    var to_visit: List<Size> = [first]
    while to_visit.pop() is some(record) {
      for link in joins_of[record] {
        next = link.other_than(record)
        if links[next] is not none { continue }
        links[next] = link
        to_visit.push(next)
      }
    }
  }

  links
}

fn link_cells(searches: Searches, links: [Link?], record: Size) -> List<Text> {
  link = links[record] else return ["", ""]
  [source(searches, link.other_than(record)), link.evidence.text]
}

fn look_alike_cells(searches: Searches, findings: Findings, record: Size) -> List<Text> {
  other = findings.look_alikes[record] else return ["", ""]
  [source(searches, other.record), other.difference?.name else ""]
}

fn source(searches: Searches, record: Size) -> Text { searches.sources[record].label() }

// A line for the end of the tables, if there's anything to check. Look-alikes come in twos at
// least.
pub fn advice(findings: Findings) -> Text {
  count = findings.count_groups_with_look_alikes()
  if count == 0 { return "" }
  "{count} kept records resemble others that weren't merged with them. --log FILE lists them.\n"
}
