// Page ranges, which one database shortens to 1123-9 and another spells out as 1123-1129.
import unicode

// Pages are text, because of those like S12, e1004 and xiv. An empty one is unknown.
pub data Pages {
  first: Text = "",
  last: Text = "",
  rest: Text = "",  // what follows the range, such as "; discussion 131" or ".e4"
}

const digits = ascii_set("0123456789")
const dashes: List<Text> = ["‐", "‑", "‒", "–", "—", "−"]

pub fn parse(text: Str) -> Pages {
  var plain = copy text.trim().trim_prefix("pp.").trim_prefix("p.")
  for dash in dashes { plain = plain.replace(dash, "-") }

  range = without_online_pages(plain.cut_in(ascii_set(",;")).0)
  ends = page_labels(range)
  last_real = ends.find_last_where(label => is_real(label)) else return Pages {}
  if last_real > 1 { return Pages { first: plain.trim() } }  // as in bmjopen-2019-030123

  first = if is_real(ends[0]) { ends[0] } else { "" }
  last = if last_real == 1 { expand(first, ends[1]) } else { "" }
  Pages { first, last, rest: plain[range.size..] }
}

// Reads a range from its two fields. Either may be empty, or hold the whole range.
pub fn parse_ends(start: Str, end: Str) -> Pages {
  if are_within_one_part(start, end) { return Pages { first: start, last: end } }

  known = parse(if start.is_empty() { end } else { start })
  if end.is_empty() or not known.last.is_empty() { return known }
  if start.is_empty() { return Pages { last: known.first, rest: known.rest } }
  parse("{known.first}{known.rest}-{end}")
}

// Whether these are two pages such as 3-1 and 3-12, though either alone would pass for a range.
// 123-9 and 123-129 aren't, since one spells out the other.
fn are_within_one_part(first: Str, last: Str) -> Bool {
  (part, some(from)) = first.cut('-') else return false
  (last_part, some(to)) = last.cut('-') else return false
  is_one_range = from == to or expand(part, from) == to or expand(part, to) == from
  are_numbers = from.parse_digits(10) is not none and to.parse_digits(10) is not none
  part == last_part
    and is_real(part)
    and not is_section_letter(part)
    and are_numbers
    and not is_one_range
}

pub fn has_page(text: Str) -> Bool { parse(text) != Pages {} }

// Anything else, such as "no pagination" or N.PAG, stands in for a page that's missing.
fn is_real(page: Str) -> Bool {
  page.chars.any(char => unicode.is_digit(char)) or is_roman(page)
}

// How 9 down to 1 are written in each decimal place, from the thousands to the units.
const roman_places: List<Text> = [
  "mmm mm m",
  "cm dccc dcc dc d cd ccc cc c",
  "xc lxxx lxx lx l xl xxx xx x",
  "ix viii vii vi v iv iii ii i",
]

fn is_roman(text: Str) -> Bool {
  lower = text.lower_ascii()
  var read_to = 0
  for place in roman_places {
    read_to += place.words().first_where(digit => lower[read_to..].starts_with(digit))?.size else 0
  }

  0 < read_to == lower.size
}

// Leaves out the .e4 of 123-129.e4.
fn without_online_pages(range: Str) -> Str {
  (printed, online) = range.cut_text(".e")
  if (online else "").get(0) is some('0'..='9') { printed } else { range }
}

// Splits at dashes, apart from the one inside a page such as S-12.
fn page_labels(range: Str) -> List<Text> {
  var labels = List<Text>()
  for piece in range.split('-') {
    label = piece.trim()
    if label.is_empty() { continue }

    if edit labels.last() is some(prefix) and is_section_letter(prefix) and label[0].is_digit() {
      prefix.add("-{label}")
    } else {
      labels.push(label)
    }
  }

  labels
}

// NA means that the page is missing.
fn is_section_letter(label: Str) -> Bool {
  label.size <= 2 and label.bytes.all(b => b.is_letter()) and label.lower_ascii() != "na"
}

// Restores what a shortened last page leaves out, so that S123-9 ends at S129.
fn expand(first: Str, last: Str) -> Text {
  (prefix, from) = split_number(first)
  (last_prefix, to) = split_number(last)
  if from.is_empty() or to.is_empty() { return last }
  if not last_prefix.is_empty() and key(last_prefix) != key(prefix) { return last }
  if to.size > from.size { return "{prefix}{to}" }

  whole = "{from[..from.size - to.size]}{to}"
  if whole < from { last } else { "{prefix}{whole}" }
}

// Whether this range lacks its last page, and that one is later in the same numbering.
pub fn Pages.may_end_at(self, last: Str) -> Bool {
  if @first.is_empty() or last.is_empty() or not @span().last.is_empty() { return false }
  if is_roman(@first) { return is_roman(last) and key(last) != key(@first) }

  (prefix, from) = split_number(@first)
  (last_prefix, to) = split_number(last)
  key(prefix) == key(last_prefix) and (from.size, from) < (to.size, to)
}

fn split_number(page: Str) -> (Str, Str) {
  prefix = page.trim_end_chars(digits)
  (prefix, page[prefix.size..])
}

fn key(page: Str) -> Text { page.trim_start_chars("0").lower_ascii().replace("-", "") }

// The part of a range that's compared.
pub data Span { first: Text, last: Text }

// Some databases repeat the first page when they don't know the last, so that says nothing.
pub fn Pages.span(self) -> Span {
  // Another database may give article 061102-1 as just 061102, or as that one field.
  if are_within_one_part(@first, @last) { return parse(@first).span() }

  (first, last) = (key(@first), key(@last))
  Span { first, last: if last == first { "" } else { last } }
}

pub fn Span.conflicts_with(self, other: Span) -> Bool {
  (not @first.is_empty() and not other.first.is_empty() and @first != other.first)
    or (not @last.is_empty() and not other.last.is_empty() and @last != other.last)
}
