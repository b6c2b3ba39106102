// What databases put in place of a title or an abstract. A stand-in beats only a blank.
import ./reference { Detail, Reference }

fn says(text: Str, words: Str) -> Bool { text.trim_suffix(".").equals_no_case_ascii(words) }

fn is_real_abstract(detail: Detail) -> Bool {
  detail.tag == "AB" and not says(detail.value, "[no abstract available]")
}

// The titles that an entry may use: its copies' real ones, or else their stand-ins.
pub fn usable_titles(copies: [Reference]) -> List<Str> {
  claim every title in result { title != "" }
  claim result.size > 0 or every each in copies { each.title == "" }

  given = copies.map(each => each.title[..]).filter(title => title != "")
  real = given.filter(title => not says(title, "[not available]"))
  if real.is_empty() { given } else { real }
}

// How much abstract a record really has.
pub fn abstract_size(record: Reference) -> Int {
  record.details.sum(detail => if is_real_abstract(detail) { detail.value.size } else { 0 })
}

// One record may have two abstracts, and a stand-in is needless beside a real one.
pub fn drop_needless(edit details: List<Detail>) {
  if details.any(detail => is_real_abstract(detail)) {
    details.retain(detail => detail.tag != "AB" or is_real_abstract(detail))
  }
}
