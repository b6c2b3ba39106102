// Splits an export into records and their tagged fields, and refuses one that's damaged.
import ./joined_exports
import ./syntax { Format, Opening, is_end, is_indented, opening_of, split_tag }
import ./wrapping { Field }

// `line` is where the record starts, counting from 1.
pub data Record { format: Format, line: Size, fields: List<Field> }

pub table Problem | message: Str {
  unfinished      | "the record that starts here has no ER line, so the export may be cut short"
  no_end_of_file  | "the export that starts here has no EF line, so it may be cut short"
  no_source       | "the record that starts here has no SO line, so the export may be cut short"
  run_together    | "a record starts in the middle of this line, so the one before may be cut short"
  outside_record  | "this tag is outside any record, so the record's first line may be missing"
  second_title    | "this is a second title, so its record's first line may be missing"
  zero_byte       | "this line has a zero byte, so the file may be damaged, mix encodings or not be text"
  unknown_format  | "this isn't a RIS, MEDLINE, Web of Science or EndNote export"
}

pub data Damage { line: Size, problem: Problem }

// Calls `handle` with each record in turn. Other text between records, such as a database's banner,
// is skipped. A blank export is a search that found nothing.
pub fn each_record(text: Str, handle: fn(Record)) {
  if text.find(0) is some(at) {
    fail Damage { line: text[..at].count("\n") + 1, problem: :zero_byte }
  }

  usual_end = usual_end_line(text)
  var open: Record? = none, has_records = false, next_tag: Size = 0
  var header: Size? = none  // the line of Web of Science's FN, until the EF that ends its export
  lines = lines_of(text)
  for index, line in lines {
    if line.is_empty() { continue }

    if open is some(record)
        and (record.is_followed_by(line) or record.stops_before(lines, index, edit next_tag)) {
      if record.format.ends_with_er() { fail Damage { line: record.line, problem: :unfinished } }
      handle(record)
      open = none
    }

    later = lines[index + 1..]
    if edit open is some(record) {
      if record.is_ended_by(line, usual_end) {
        handle(record)
        open = none
      } else {
        record.add_line(line, index + 1, later)
      }
    } else if opening_of(line.trim_start()) is some(opening) {
      var record = Record { format: opening.format, line: index + 1, fields: [] }
      record.add_line(line.trim_start(), index + 1, later)
      open = record
      has_records = true
    } else if joined_exports.hides_first_line(line, later) {
      fail Damage { line: index + 1, problem: :run_together }
    } else {
      skip_between_records(line, index + 1, edit header)
    }
  }

  if open is some(record) {
    if record.format.ends_with_er() { fail Damage { line: record.line, problem: :unfinished } }
    handle(record)
  } else if has_records and stops_in_first_line(text) {
    fail Damage { line: text.count("\n") + 1, problem: :unfinished }
  }

  if not has_records and not text.is_blank() { fail Damage { line: 1, problem: :unknown_format } }
  if header is some(start) { fail Damage { line: start, problem: :no_end_of_file } }
}

// If a file begins with a byte-order mark and a line break, and is joined on with none, its mark
// ends the line before its first record.
fn lines_of(text: Str) -> List<Str> {
  var lines = text.lines().map(line => without_file_marks(line))
  for index in 0..lines.size {
    unmarked = lines[index].strip_suffix("\u{feff}") else continue
    next = lines[index + 1..].first_where(line => not line.is_empty()) else break
    if opening_of(next) is not none { lines[index] = without_file_marks(unmarked) }
  }

  lines
}

// Joined files have a byte-order mark for each, and Windows's copy command adds a Ctrl-Z.
fn without_file_marks(line: Str) -> Str {
  line.trim_prefix("\u{feff}").trim_suffix("\u{1a}").trim_end()
}

fn skip_between_records(line: Str, number: Size, edit header: Size?) {
  if is_end(line)
      or line.starts_with(Opening.web_of_science.start)
      or split_tag(:ris, line) is not none
      or split_tag(:endnote, line) is not none {
    fail Damage { line: number, problem: :outside_record }
  }

  if line.starts_with(syntax.header_start) {
    if header is some(start) { fail Damage { line: start, problem: :no_end_of_file } }
    header = number
  }

  if line == syntax.footer { header = none }
}

// Whether the text was cut so early in a record that what's left would pass for a banner.
fn stops_in_first_line(text: Str) -> Bool {
  last_line = (text.cut_last('\n').1 else text).trim_prefix("\u{feff}")
  not last_line.is_empty() and Opening.all.any(opening => {
    opening.format.ends_with_er() and opening.start.starts_with(last_line)
  })
}

// Whether the line starts the next record.
fn Record.is_followed_by(self, line: Str) -> Bool {
  next = opening_of(line) else return false
  if @format.ends_with_er() { return next.format.ends_with_er() }

  // In MEDLINE, an OWN starts the next record only if this one already has its OWN.
  @format != :medline or next != :owner or @has("OWN")
}

// Whether the line at this index is text between records, in a format that has no ER to show that.
// It's so after a blank line, unless it may be another of EndNote's paragraphs, or more tags
// follow. `next_tag` remembers where the last search found one, so that no line is searched twice.
fn Record.stops_before(self, lines: [Str], index: Size, edit next_tag: Size) -> Bool {
  line = lines[index]
  if @format.ends_with_er() or is_indented(line) or split_tag(@format, line) is not none {
    return false
  }

  if line.starts_with(syntax.header_start) and lines.get(index + 1) == syntax.header_second_line {
    return true
  }

  if not lines[index - 1].is_empty() { return false }
  if @fields.last() is some(field) and syntax.has_paragraphs(field.tag) { return false }
  if index < next_tag { return false }

  for later in index + 1..lines.size {
    if @is_followed_by(lines[later]) { break }
    if split_tag(@format, lines[later]) is not none {
      next_tag = later
      return false
    }
  }

  true
}

// With no ER lines, this is the only sign that two records have run together.
fn Record.is_second_title(self, line: Str) -> Bool {
  (tag, _) = split_tag(@format, line) else return false
  not @format.ends_with_er() and tag == @format.title_tag and @has(tag)
}

pub fn Record.has(self, tag: Str) -> Bool { @fields.any(field => field.tag == tag) }

// The fullest way that this export spells ER, unless it stops in the middle of a line.
fn usual_end_line(text: Str) -> Text? {
  if not text.ends_with("\n") { return none }
  syntax.end_lines.first_where(end => text.contains("\n{end}"))
}

// A shorter ER than the format's own may be a keyword, or what a cut left of "ERK". So it counts
// only in an export that always spells it that way.
fn Record.is_ended_by(self, line: Str, usual_end: Str?) -> Bool {
  @format.ends_with_er()
    and is_end(line)
    and (line.size >= @format.end_line.size or line == usual_end)
}

fn Record.add_line(edit self, line: Str, number: Size, later: [Str]) {
  from line

  if joined_exports.runs_into_next(@format, line, later) {
    fail Damage { line: number, problem: :run_together }
  }

  if @is_second_title(line) { fail Damage { line: number, problem: :second_title } }

  if split_tag(@format, line) is some((tag, value)) and tag != "ER" {
    @fields.push(Field { tag, lines: [value] })
  } else {
    edit field = @fields.last() else panic("a record's first line has a tag")
    field.lines.push(line)
  }
}
