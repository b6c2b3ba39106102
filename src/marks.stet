// The DB lines that say which searches found an entry.
import printf
import ./reference { Detail, Reference }
import ./search { Searches }

// A mark says nothing about the publication, or about the database that its other fields came from.
pub fn is_mark(detail: Detail) -> Bool {
  detail.tag == "DB" and detail.value.starts_with("Search:")
}

// Gives the name as the tables show it, but for what a later run wouldn't read back: spaces at the
// end of a line, and what would pass for the start of another record.
pub fn for_search(name: Str) -> Detail {
  shown = printf.replace_control_chars(name).replace("TY  -", "TY -")
  Detail { tag: "DB", value: "Search: {shown}".trim_end() }
}

// Each entry was made from the group of records in the same place.
pub fn add_to_all(edit entries: List<Reference>, groups: [List<Size>], searches: Searches) {
  require entries.size == groups.size
  proved require every group in groups {
    every record in group { record < searches.records.size }
  }

  claim entries.size == groups.size
  claim every at, entry in entries { is_marked(entry, (old entries)[at], groups[at], searches) }

  by_search = searches.names.map(name => for_search(name))
  for at, edit entry in entries { add(edit entry, groups[at], searches, by_search) }
}

fn add(edit entry: Reference, group: [Size], searches: Searches, by_search: [Detail]) {
  proved require every record in group { record < searches.records.size }
  proved require by_search == searches.names.map(name => for_search(name))
  claim is_marked(entry, old entry, group, searches)

  for search, mark in by_search {
    invariant every record in group {
      searches.search_of[record] >= search
        or entry.details.has(by_search[searches.search_of[record]])
    }

    if group.any(record => searches.search_of[record] == search) { entry.details.push_unique(mark) }
  }
}

// What marking does, for claims. The entry names the search of each of its records. All that it has
// gained is such marks, at its end, and none of them repeats a line.
pub spec fn is_marked(
  entry: Reference,
  before: Reference,
  group: [Size],
  searches: Searches,
) -> Bool {
  (every record in group {
    any detail in entry.details { is_mark_for(detail, record, searches) }
  })
    and entry == Reference { ..before, details: entry.details }
    and entry.details.size >= before.details.size
    and every at, detail in entry.details {
      if at < before.details.size {
        detail == before.details[at]
      } else {
        not entry.details[..at].has(detail)
          and any record in group { is_mark_for(detail, record, searches) }
      }
    }
}

spec fn is_mark_for(detail: Detail, record: Size, searches: Searches) -> Bool {
  record < searches.search_of.size
    and detail == for_search(searches.names[searches.search_of[record]])
}
