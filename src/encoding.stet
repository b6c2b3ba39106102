// Turns an export's bytes into text. Exports don't say how they're encoded.

// `guessed_lines` counts those that weren't UTF-8, and were taken for Windows-1252.
pub data Decoded { text: Text, guessed_lines: Int = 0 }

// Windows-1252 is Latin-1, apart from the bytes 0x80 to 0x9f.
const windows_specials: List<Char> = "€�‚ƒ„…†‡ˆ‰Š‹Œ�Ž��‘’“”•–—˜™š›œ�žŸ".char_list()

// The text has no carriage returns.
pub fn decode(bytes: [u8]) -> Decoded {
  var decoded = to_text(bytes)

  // Old Macs end lines with a carriage return alone, though an editor may add a last line feed.
  decoded.text = decoded.text
    .replace("\r\n", "\n")
    .replace("\r", if decoded.text.trim_end().has('\n') { " " } else { "\n" })
  decoded
}

// The line endings stay as they are.
pub fn to_text(bytes: [u8]) -> Decoded {
  if from_utf16(bytes) is some(text) { Decoded { text } } else { from_bytes(bytes) }
}

// Every export has one of these tags, and their bytes make no sense as UTF-16.
const one_byte_tags: List<Text> = ["TY  - ", "TY - ", "PMID- ", "\nTI ", "\n%T "]

// A file that goes on in another encoding isn't decoded, or that part would pass for a banner. Its
// zero bytes then get it refused.
fn from_utf16(bytes: [u8]) -> Text? {
  is_little_endian = bytes.be16(0) == 0xfffe
  if bytes.size % 2 != 0 or not (is_little_endian or bytes.be16(0) == 0xfeff) { return none }
  if one_byte_tags.any(tag => bytes.contains(tag)) { return none }

  units = bytes[2..].chunks(2)
    .filter_map(pair => if is_little_endian { pair.le16(0) } else { pair.be16(0) })
  if units.has(0xfffe) { none } else { Text.from_utf16(units) }  // the other order's mark
}

// This goes a line at a time, so that one stray byte doesn't garble the accents of a whole file.
fn from_bytes(bytes: [u8]) -> Decoded {
  if bytes.utf8() is some(text) { return Decoded { text } }

  var lines = List<Text>(), guessed_lines = 0
  for line in bytes.split('\n') {
    if line.utf8() is some(text) {
      lines.push(text)
    } else {
      lines.push(from_windows_1252(line))
      guessed_lines += 1
    }
  }

  Decoded { text: lines.join("\n"), guessed_lines }
}

fn from_windows_1252(bytes: [u8]) -> Text {
  var text = ""
  for byte in bytes {
    text.push_char(if byte is 0x80..=0x9f { windows_specials[byte - 0x80] } else { Char(byte) })
  }

  text
}

expect windows_specials.size == 32
expect decode("é\r\nb\rc\n") == Decoded { text: "é\nb c\n" }
expect decode("a\rb\r") == Decoded { text: "a\nb\n" }
expect decode([0xff, 0xfe, 0xe9, 0, '\n', 0]) == Decoded { text: "é\n" }
expect decode([0xfe, 0xff, 0, 0xe9, 0, '\n']) == Decoded { text: "é\n" }
expect decode([0xc3, 0xa9, '\n', 0x96, 0x9f, 0xe9]) == Decoded { text: "é\n–Ÿé", guessed_lines: 1 }
