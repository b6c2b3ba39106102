// The DB lines that say which searches found an entry.
import ./reference { Detail }

// A mark says nothing about the publication, or about the database that its other fields came from.
pub fn is_mark(detail: Detail) -> Bool {
  detail.tag == "DB" and detail.value.starts_with("Search:")
}
