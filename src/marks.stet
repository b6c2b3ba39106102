// The DB lines that say which searches found an entry.
import printf
import ./reference { Detail, Reference }
import ./search { Searches }

// A mark says nothing about the publication, or about the database that its other fields came from.
pub fn is_mark(detail: Detail) -> Bool {
  detail.tag == "DB" and detail.value.starts_with("Search:")
}

// Gives the name as the tables show it, but for what a later run wouldn't read back: spaces at the
// end of a line, and what would pass for the start of another record.
pub fn for_search(name: Str) -> Detail {
  shown = printf.replace_control_chars(name).replace("TY  -", "TY -")
  Detail { tag: "DB", value: "Search: {shown}".trim_end() }
}

// Each entry was made from the group of records in the same place.
pub fn add_to_all(edit entries: List<Reference>, groups: [List<Size>], searches: Searches) {
  require entries.size == groups.size

  by_search = searches.names.map(name => for_search(name))
  for at, edit entry in entries {
    for search, mark in by_search {
      if groups[at].any(record => searches.search_of[record] == search) {
        entry.details.push_unique(mark)
      }
    }
  }
}
