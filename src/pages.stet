// Page ranges, which one database shortens to 1123-9 and another spells out as 1123-1129.

// Pages are text, because of those like S12, e1004 and xiv. An empty one is unknown.
pub data Pages {
  first: Text = "",
  last: Text = "",
  rest: Text = "",  // what follows the range, such as "; discussion 131" or ".e4"
}

const digits = ascii_set("0123456789")
const placeholders: List<Text> = ["n.pag", "n.pag.", "n/a", "na", "+", "&"]
const dashes: List<Text> = ["‐", "‑", "‒", "–", "—", "−"]

pub fn parse(text: Str) -> Pages {
  var plain = copy text.trim().trim_prefix("pp.").trim_prefix("p.")
  for dash in dashes { plain = plain.replace(dash, "-") }

  range = plain.cut_in(ascii_set(",;")).0.cut_text(".e").0
  ends = page_labels(range)
  first = ends.first() else return Pages {}
  if ends.size > 2 { return Pages { first: plain.trim() } }

  last = if ends.get(1) is some(written) { expand(first, written) } else { "" }
  Pages { first, last, rest: plain[range.size..] }
}

// Splits at dashes, apart from the one inside a page such as S-12.
fn page_labels(range: Str) -> List<Text> {
  var labels = List<Text>()
  for piece in range.split('-') {
    label = piece.trim()
    if label.is_empty() or placeholders.has(label.lower_ascii()) { continue }

    if edit labels.last() is some(prefix) and is_section_letter(prefix) and label[0].is_digit() {
      prefix.add("-{label}")
    } else {
      labels.push(label)
    }
  }

  labels
}

fn is_section_letter(label: Str) -> Bool { label.size <= 2 and label.bytes.all(b => b.is_letter()) }

// Restores what a shortened last page leaves out, so that S123-9 ends at S129.
fn expand(first: Str, last: Str) -> Text {
  (prefix, from) = split_number(first)
  (last_prefix, to) = split_number(last)
  if from.is_empty() or to.is_empty() { return last }
  if not last_prefix.is_empty() and key(last_prefix) != key(prefix) { return last }
  if to.size > from.size { return "{prefix}{to}" }

  whole = "{from[..from.size - to.size]}{to}"
  if whole < from { last } else { "{prefix}{whole}" }
}

fn split_number(page: Str) -> (Str, Str) {
  prefix = page.trim_end_chars(digits)
  (prefix, page[prefix.size..])
}

fn key(page: Str) -> Text { page.trim_start_chars("0").lower_ascii().replace("-", "") }

// The part of a range that's compared.
pub data Span { first: Text, last: Text }

// Some databases repeat the first page when they don't know the last, so that says nothing.
pub fn Pages.span(self) -> Span {
  (first, last) = (key(@first), key(@last))
  Span { first, last: if last == first { "" } else { last } }
}

pub fn Span.conflicts_with(self, other: Span) -> Bool {
  if @first.is_empty() or other.first.is_empty() { return false }
  @first != other.first
    or (not @last.is_empty() and not other.last.is_empty() and @last != other.last)
}
