// How alike two titles are.
import ./signs
import ./words

// A title as it's compared.
pub data Title {
  key: Text,
  words: List<Text>,
  main_words: List<Text>,  // without a subtitle, or a database's note such as [Review]
  signs: List<Text>,       // before each word and after the last, or empty if it has none
}

const spelled_out: List<(Text, Text)> = [
  ("α", "alpha"),
  ("β", "beta"),
  ("γ", "gamma"),
  ("δ", "delta"),
  ("κ", "kappa"),
  (" & ", " and "),
  (" &amp; ", " and "),
]

const subtitle_marks: List<Text> = [":", " [", " - ", " – ", "—", "? "]

// Titles made of just these words are shared by any number of papers.
const stock_words: Set<Text> = Set.of(words.of(stock_text))
const stock_text = """
  a an and the to of from for in on this issue editor editors editorial guest chief author authors
  letter letters reply replies respond response correspondence comment comments commentary
  introduction preface foreword book books review reviews erratum correction corrections corrigendum
  news note notes case report discussion conclusion conclusions abstract abstracts president
  presidents message invited no title available not untitled
  """

pub fn parse(written: Str) -> Title {
  var text = copy written
  for (symbol, name) in spelled_out { text = text.replace(symbol, name) }

  var main = text[..]
  for mark in subtitle_marks { main = main.cut_text(mark).0 }

  all = words.of(text)
  Title { key: all.join(""), words: all, main_words: words.of(main), signs: signs.in_gaps(text) }
}

pub fn Title.is_same(self, other: Title) -> Bool {
  not @key.is_empty() and @key == other.key and not @opposes(other)
}

// Whether they're alike in all that's compared.
pub fn Title.is_identical(self, other: Title) -> Bool {
  @words == other.words
    and @main_words == other.main_words
    and @signs.map(gap => signs.as_compared(gap)) == other.signs.map(gap => signs.as_compared(gap))
}

// Whether they have opposite signs in one place. The words before it may be spelled differently, or
// be split differently, as HER-2 and HER2 are.
pub fn Title.opposes(self, other: Title) -> Bool {
  if @signs.is_empty() or other.signs.is_empty() { return false }

  has_same_letters = @key == other.key
  var ours = 0, theirs = 0, letters_ahead = 0
  loop {
    if letters_ahead == 0 and signs.are_opposite(@signs[ours], other.signs[theirs]) { return true }

    if letters_ahead > 0 {
      letters_ahead -= (other.words.get(theirs) else return false).size
      theirs += 1
      continue
    }

    word = @words.get(ours) else return false
    ours += 1
    if letters_ahead == 0
        and not has_same_letters
        and other.words.get(theirs) is some(other_word)
        and is_variant(word, other_word) {
      theirs += 1
    } else {
      letters_ahead += word.size
    }
  }
}

// Whether the title says too little to tell one paper from another. Any one short word does, in
// whatever language. A Chinese title is one word too, but a long one.
pub fn Title.is_generic(self) -> Bool {
  (@words.size == 1 and @key.size < 20) or @words.all(word => stock_words.has(word))
}

// Whether they differ only in spelling, or in that one leaves out the subtitle.
pub fn Title.is_similar(self, other: Title) -> Bool {
  // No spelling changes the first letter, and a supplement's titles are compared pair by pair.
  if @key.get(0) != other.key.get(0) { return false }

  has_like_words = (not @key.is_empty() and @key == other.key)
    or spelled_alike(@words, other.words)
    or spelled_alike(@main_words, other.words)
    or spelled_alike(@words, other.main_words)

  has_like_words and not @opposes(other)
}

// Whether both say something, and they aren't similar.
pub fn Title.is_unlike(self, other: Title) -> Bool {
  not @key.is_empty() and not other.key.is_empty() and not @is_similar(other)
}

// Titles that are similar, but not the same, have one of these in common.
pub fn Title.outlines(self) -> List<Text> {
  var outlines: List<Text> = [outline(@words)]
  if @main_words != @words { outlines.push(outline(@main_words)) }
  outlines
}

fn outline(all: [Text]) -> Text {
  all.map(word => if may_vary(word) { word[..1] } else { word[..] }).join(" ")
}

fn spelled_alike(a: [Text], b: [Text]) -> Bool {
  if a.is_empty() or a.size != b.size { return false }
  for at, word in a {
    if not is_variant(word, b[at]) { return false }
  }

  true
}

// One letter changes the meaning of a number or a short word, as in "Part II" or "men".
fn may_vary(word: Str) -> Bool { word.size >= 5 and word.bytes.all(byte => byte.is_letter()) }

// Allows one letter to be changed, added or dropped, but not the first, as in "atypical".
fn is_variant(a: Str, b: Str) -> Bool {
  if a == b { return true }
  if not may_vary(a) or not may_vary(b) { return false }

  start = a.common_prefix(b).size
  end = a[start..].common_suffix(b[start..]).size
  start > 0 and max(a.size, b.size) - start - end <= 1
}
