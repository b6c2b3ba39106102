// Notices an export that starts in the middle of a line, as when files are joined and the first has
// no last line break. `later` is always the lines after that one.
import ./syntax { Format, Opening, is_end, is_indented, is_tag, opening_of, split_tag }

// Whether this line, of a record in this format, ends with another export's first line.
pub fn runs_into_next(format: Format, line: Str, later: [Str]) -> Bool {
  if ends_with_header(line, later) or ends_with_ris_type(line) { return true }

  match format {
    // A whole export ends on its ER line, so the other lines needn't be guessed at.
    :ris | :narrow_ris | :web_of_science => is_end_and_start(line)
    :medline => hides_first_line(line, later) or ends_with_pmid(line)
    :endnote => hides_first_line(line, later) or is_indented_endnote_start(line)
  }
}

// For Web of Science's header after any record: "%R 10.1000/aFN Clarivate", and then "VR 1.0".
fn ends_with_header(line: Str, later: [Str]) -> Bool {
  later.first() == syntax.header_second_line and after_inner(line, syntax.header_start) is not none
}

// For RIS after any record, even one that was cut short: "AB  - We founTY  - JOUR".
fn ends_with_ris_type(line: Str) -> Bool {
  // With one space, this could be a title that ends in "SOCIETY - BOOK", unless it's an ER line.
  kind = last_word_after(:ris, line)
    else if line.starts_with("ER") { last_word_after(:narrow_ris, line) } else { none }
  kind is some(word) and 3 <= word.size <= 6 and is_tag(word)
}

// For any format after a whole record that has an ER line: "ERPT J" or "ER  - PMID- 123".
fn is_end_and_start(line: Str) -> Bool {
  rest = line.strip_prefix("ER") else return false
  next = rest.trim_start_chars(ascii_set(" -\u{1a}")).trim_prefix("\u{feff}")
  opening_of(next) is not none
}

// For PubMed after a MEDLINE record, whatever comes next: "AB  - We founPMID- 123".
fn ends_with_pmid(line: Str) -> Bool { last_word_after(:pmid, line) is not none }

// For EndNote after an export whose last line has only spaces: " %0 Book".
fn is_indented_endnote_start(line: Str) -> Bool {
  is_indented(line) and opening_of(line.trim_start()) == :endnote
}

// For any format after a record that has no ER line, or after a banner: "%R 10.1000/aPT J".
// Ordinary text may end as a record begins, as "CONCEPT A" does, so the later lines have to agree.
pub fn hides_first_line(line: Str, later: [Str]) -> Bool {
  if is_indented(later.first() else "") { return false }  // Most lines are settled here.

  Opening.all.any(opening => may_start_within(opening, line) and goes_on_in(opening.format, later))
}

// Within a line, an opening counts only if what's after it is what databases put there.
fn may_start_within(opening: Opening, line: Str) -> Bool {
  rest = after_inner(line, opening.start) else return false
  match opening {
    :ris | :narrow_ris | :web_of_science => opening.allows(rest)
    :pmid => rest.strip_prefix(" ")?.parse_digits(10) is not none
    :owner => rest is " NLM" | " ERIC"

    // An abstract may have %0 for a per mille sign.
    :endnote => rest.get(0) is some('A'..='Z') and not rest.has('.')
  }
}

// The line's last word, if it follows this opening and that isn't where the line begins.
fn last_word_after(opening: Opening, line: Str) -> Str? {
  (before, word) = line.cut_last(' ')
  if before.size > opening.start.size and before.ends_with(opening.start) { word } else { none }
}

// What follows the last `start` in the line, unless that's where the line begins.
fn after_inner(line: Str, start: Str) -> Str? {
  if not line.contains(start) { return none }  // This is the usual way, and quicker to check.

  (before, after) = line.cut_last_text(start)
  if before.is_empty() { none } else { after }
}

// Whether these lines could be the rest of a record, after its first.
fn goes_on_in(format: Format, lines: [Str]) -> Bool {
  if lines.first_where(line => not line.is_empty()) is some(next)
      and split_tag(format, next) is none {
    return false
  }

  if not format.ends_with_er() { return true }

  last = lines.first_where(line => is_end(line) or opening_of(line) is not none) else return false
  is_end(last)
}
