// Journals' names, which are often abbreviated.
import ./words

// A name as it's compared: the words that an abbreviation would keep.
pub data Name { words: List<Text> }

const small_words: List<Text> = [
  "the", "of", "and", "in", "for", "on", "de", "la", "und", "fur", "der", "et",
]

// PubMed adds a place, a society or a translation, as in "Lancet (London, England)".
pub fn parse(written: Str) -> Name {
  name = written.cut_text(" (").0.cut_text(" : ").0.cut_text(" = ").0
  Name { words: words.of(name).filter(word => not small_words.has(word)) }
}

pub fn Name.matches(self, other: Name) -> Bool {
  if is_acronym(self, other) or is_acronym(other, self) { return true }
  if @words.size != other.words.size { return false }

  for at, word in @words {
    if not abbreviates(word, other.words[at]) and not abbreviates(other.words[at], word) {
      return false
    }
  }

  true
}

fn is_acronym(short: Name, long: Name) -> Bool {
  [acronym] = short.words else return false
  acronym == long.words.map(word => word.first_chars(1)).join("")
}

// A word is cut short, as in "Engl", and may keep its last letter, as in "Natl".
fn abbreviates(short: Str, long: Str) -> Bool {
  long.starts_with(short)
    or (short.size >= 3
      and long.bytes.starts_with(short.bytes[..short.size - 1])
      and long.bytes.last() == short.bytes.last())
}

expect parse("N Engl J Med").matches(parse("The New England Journal of Medicine"))
expect parse("Journal of the National Cancer Institute").matches(parse("J. Natl. Cancer Inst."))
expect parse("JAMA").matches(parse("Journal of the American Medical Association"))
expect parse("Lancet (London, England)").matches(parse("The Lancet"))
expect not parse("Lancet").matches(parse("Lancet Oncology"))
expect not parse("J Phys A").matches(parse("J Phys B"))
