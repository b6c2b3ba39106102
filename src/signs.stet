// The signs that turn a title into its opposite, as in HER2+ and HER2-, or <65 and >65.
import ./words

const plus_or_minus = ascii_set("+-")
const less_or_more = ascii_set("<>")

// Returns the punctuation before each of the title's words and after the last, or an empty list if
// none of it is a sign.
pub fn in_gaps(title: Str) -> List<Text> {
  if title.is_ascii() and title.find_in(ascii_set("+-<>&")) is none { return [] }  // Most are so.

  var gaps = words.gaps(title)
  last = gaps.size - 1
  for at, edit gap in gaps {
    // A hyphen that's followed by a letter or a digit is no sign.
    if at < last and gap.ends_with("-") { gap.truncate(gap.size - 1) }
    if not gap.is_ascii() { gap = gap.replace("≤", "<").replace("≥", ">") }
  }

  if gaps.any(gap => gap.bytes.any(is_sign)) { gaps } else { [] }
}

fn is_sign(byte: u8) -> Bool { plus_or_minus.has(byte) or less_or_more.has(byte) }

// Orders the results of `in_gaps` by how much their signs say. A dash between spaces says least,
// since it's more often the start of a subtitle.
pub fn rank(gaps: [Text]) -> (Bool, Int) {
  (not gaps.is_empty(), gaps.sum(gap => gap.trim_suffix(" - ").bytes.count(is_sign)))
}

// All that `are_opposite` looks at in a gap.
pub fn as_compared(gap: Str) -> (List<u8>, Bool) {
  (gap.bytes.filter(is_sign), gap.ends_with(" - "))
}

// Several signs in one gap are compared in order, so +/- is opposite to -/-, but not to itself.
pub fn are_opposite(a: Str, b: Str) -> Bool {
  if a == b { return false }

  // The dash before both subtitles mustn't be compared with a sign that only one title has.
  (ours, theirs) = if a.ends_with(" - ") and b.ends_with(" - ") {
    (a.trim_suffix(" - "), b.trim_suffix(" - "))
  } else {
    (a, b)
  }

  [plus_or_minus, less_or_more].any(scale => {
    (x, y) =
      (ours.bytes.filter(byte => scale.has(byte)), theirs.bytes.filter(byte => scale.has(byte)))
    not x.starts_with(y) and not y.starts_with(x)
  })
}
