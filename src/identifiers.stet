// The identifiers that name a publication, and the rule that keeps different ones apart.

pub type Scheme = doi | pmid | pmcid | isbn

// Each list is sorted and has no repeats, and an empty one means that the record doesn't say. Most
// have one value at most, but a book may have an ISBN for each binding.
pub data Identifiers {
  doi: List<Text> = [],
  pmid: List<Text> = [],
  pmcid: List<Text> = [],
  isbn: List<Text> = [],
}

// The spec's rule, for claims: both records say what they are in some scheme, and they disagree.
pub spec fn are_different(a: Identifiers, b: Identifiers) -> Bool {
  (a.doi.size > 0 and b.doi.size > 0 and a.doi != b.doi)
    or (a.pmid.size > 0 and b.pmid.size > 0 and a.pmid != b.pmid)
    or (a.pmcid.size > 0 and b.pmcid.size > 0 and a.pmcid != b.pmcid)
    or (a.isbn.size > 0 and b.isbn.size > 0 and a.isbn != b.isbn)
}

// Whether `whole` says everything that `some_of` says.
pub spec fn covers(whole: Identifiers, some_of: Identifiers) -> Bool {
  (some_of.doi.size == 0 or some_of.doi == whole.doi)
    and (some_of.pmid.size == 0 or some_of.pmid == whole.pmid)
    and (some_of.pmcid.size == 0 or some_of.pmcid == whole.pmcid)
    and (some_of.isbn.size == 0 or some_of.isbn == whole.isbn)
}

// Whether each scheme that `whole` has comes from one of `sources`.
pub spec fn comes_from(whole: Identifiers, sources: [Identifiers]) -> Bool {
  (whole.doi.size == 0 or any source in sources { source.doi == whole.doi })
    and (whole.pmid.size == 0 or any source in sources { source.pmid == whole.pmid })
    and (whole.pmcid.size == 0 or any source in sources { source.pmcid == whole.pmcid })
    and (whole.isbn.size == 0 or any source in sources { source.isbn == whole.isbn })
}

pub fn Identifiers.values(self, scheme: Scheme) -> [Text] {
  match scheme {
    :doi => @doi
    :pmid => @pmid
    :pmcid => @pmcid
    :isbn => @isbn
  }
}

pub fn Identifiers.add(edit self, scheme: Scheme, take value: Text) {
  match scheme {
    :doi => add_in_order(edit @doi, value)
    :pmid => add_in_order(edit @pmid, value)
    :pmcid => add_in_order(edit @pmcid, value)
    :isbn => add_in_order(edit @isbn, value)
  }
}

fn add_in_order(edit values: List<Text>, take value: Text) {
  values.push_unique(value)
  values.sort()
}

pub fn Identifiers.conflicts_with(self, other: Identifiers) -> Bool {
  claim result == are_different(self, other)

  disagree(@doi, other.doi)
    or disagree(@pmid, other.pmid)
    or disagree(@pmcid, other.pmcid)
    or disagree(@isbn, other.isbn)
}

fn disagree(a: [Text], b: [Text]) -> Bool { not a.is_empty() and not b.is_empty() and a != b }

// Takes from `other` the schemes that are unknown here.
pub fn Identifiers.fill_from(edit self, other: Identifiers) {
  claim covers(self, old self)
  claim if not are_different(old self, other) { covers(self, other) }

  if @doi.is_empty() { @doi = other.doi }
  if @pmid.is_empty() { @pmid = other.pmid }
  if @pmcid.is_empty() { @pmcid = other.pmcid }
  if @isbn.is_empty() { @isbn = other.isbn }
}

// Returns the one spelling that identifiers are compared by, or none if the text isn't one.
pub fn parse(scheme: Scheme, text: Str) -> Text? {
  match scheme {
    :doi => parse_doi(text)
    :pmid => parse_number(text, "pmid")
    :pmcid => "PMC{try parse_number(text.lower_ascii().trim_prefix("pmcid:"), "pmc")}"
    :isbn => parse_isbn(text)
  }
}

// A DOI may follow "doi:" or a resolver's address. Its case doesn't matter.
fn parse_doi(text: Str) -> Text? {
  // A bare DOI may have an address inside it, and decoding it again would make it another.
  is_bare = text.lower_ascii().trim_prefix("doi:").trim_start().starts_with("10.")
  is_link = not is_bare and (text.contains("://") or text.contains("doi.org/"))
  address = without_fragment(text.cut('?').0)
  decoded = if is_link { address.percent_decode() else copy address } else { copy text }
  lower = decoded.lower_ascii()
  for word in lower.words() {
    for at, byte in word.bytes {
      if byte != '1' or (at > 0 and word[at - 1].is_digit()) { continue }
      if doi_at_start(word[at..]) is some(doi) { return doi }
    }
  }

  none
}

// Some of Wiley's DOIs end in #, and links don't always escape it.
fn without_fragment(link: Str) -> Str {
  (address, fragment) = link.cut('#')
  if (fragment else "").get(0)?.is_letter() == true { address } else { link }
}

fn doi_at_start(text: Str) -> Str? {
  (registrant, some(rest)) = (try text.strip_prefix("10.")).cut('/') else return none
  is_registrant = not registrant.is_empty() and registrant.bytes.all(b => b.is_digit() or b == '.')
  if not is_registrant or rest.has(0) { return none }

  end = before_punctuation(rest)
  if end == 0 { none } else { text[..text.size - rest.size + end] }
}

// Where the text ends without its last stops, commas and semicolons, and any last brackets that it
// didn't open.
fn before_punctuation(text: Str) -> Size {
  var end: Size = 0, open = [0; 4]
  for at, byte in text.bytes {
    if byte is '.' | ',' | ';' { continue }

    if "([<\{".bytes.find(byte) is some(kind) { open[kind] += 1 }
    if ")]>\}".bytes.find(byte) is some(kind) {
      if open[kind] == 0 { continue }
      open[kind] -= 1
    }

    end = at + 1
  }

  end
}

fn parse_number(text: Str, label: Str) -> Text? {
  lower = text.trim().lower_ascii()
  number = lower.trim_prefix(label).trim_chars(ascii_set(": .")).trim_start_chars("0")
  if not number.is_empty() and number.bytes.all(b => b.is_digit()) { number } else { none }
}

// Gives the 13-digit form, so that it equals the same book's 10-digit one.
fn parse_isbn(text: Str) -> Text? {
  compact = text.upper_ascii().replace("-", "").replace(" ", "")
  digits =
    compact.trim_prefix("ISBN").trim_prefix("10:").trim_prefix("13:").trim_chars(ascii_set(":."))
  if digits.size == 13 and digits.bytes.all(b => b.is_digit()) { return digits }

  if digits.size != 10 or not digits.bytes[..9].all(b => b.is_digit()) { return none }
  if not digits[9].is_digit() and digits[9] != 'X' { return none }

  stem = "978{digits[..9]}"
  var sum = 0
  for at, digit in stem.bytes {
    sum += Int(digit - '0') * if at % 2 == 0 { 1 } else { 3 }
  }

  "{stem}{(10 - sum % 10) % 10}"
}
