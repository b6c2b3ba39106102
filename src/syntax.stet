// How each format lays out its lines: which begin a record, which end one, and which have a tag.

// Without an ER line, a record ends where the next one starts.
pub table Format | end_line: Str | title_tag: Str {
  ris            | "ER  -"       | "TI"
  narrow_ris     | "ER -"        | "TI"  // with one space before the dash
  medline        | ""            | "TI"
  web_of_science | "ER"          | "TI"
  endnote        | ""            | "%T"
}

pub fn Format.ends_with_er(self) -> Bool { not @end_line.is_empty() }

// The ways that a record's first line may start.
pub table Opening | start: Str | format: Format {
  ris             | "TY  -"    | :ris
  narrow_ris      | "TY -"     | :narrow_ris
  pmid            | "PMID-"    | :medline
  owner           | "OWN -"    | :medline  // ERIC's first line, which in PubMed's is the second
  web_of_science  | "PT "      | :web_of_science
  endnote         | "%0 "      | :endnote
}

// Whether a first line may have this after its start. Web of Science's type is one capital.
pub fn Opening.allows(self, rest: Str) -> Bool {
  self != :web_of_science or (rest.size == 1 and is_tag(rest))
}

pub fn opening_of(line: Str) -> Opening? {
  for opening in Opening.all {
    if line.strip_prefix(opening.start) is some(rest) and opening.allows(rest) { return opening }
  }

  none
}

// Web of Science puts two lines before its records, and one after them.
pub const header_start = "FN "
pub const header_second_line = "VR 1.0"
pub const footer = "EF"

// EndNote's abstracts and notes may have blank lines inside them.
pub fn has_paragraphs(tag: Str) -> Bool { tag is "%X" | "%Z" }

pub const end_lines: List<Text> = ["ER  -", "ER -", "ER"]

pub fn is_end(line: Str) -> Bool { line.starts_with("ER") and end_lines.has(line) }

// One space before the dash makes a tag only if the record's first has one too, so that a wrapped
// "HR - 0.8" in an abstract isn't a tag.
pub fn split_tag(format: Format, line: Str) -> (Str, Str)? {
  tag = line.cut_in(ascii_set(" -")).0
  rest = line[tag.size..]
  value = match format {
    :ris => try rest.strip_prefix("  -")
    :narrow_ris => try (rest.strip_prefix(" -") else rest.strip_prefix("  -"))
    :web_of_science => if tag.size == 2 and not rest.starts_with("-") { rest } else { return none }
    :endnote => return split_percent_tag(line)
    :medline => if line.get(4) == '-' and line[..4].trim_end() == tag {
      line[5..]
    } else {
      return none
    }
  }

  if 2 <= tag.size <= 5 and is_tag(tag) { (tag, value.trim_start()) } else { none }
}

fn split_percent_tag(line: Str) -> (Str, Str)? {
  (tag, value) = line.cut(' ')
  if tag.size == 2 and tag.starts_with("%") { (tag, (value else "").trim_start()) } else { none }
}

pub fn is_tag(text: Str) -> Bool {
  text.get(0) is some('A'..='Z') and text.bytes.all(byte => byte is 'A'..='Z' | '0'..='9')
}

pub fn is_indented(line: Str) -> Bool { line.starts_with(" ") or line.starts_with("\t") }
