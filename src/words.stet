// Reduces text to the words that are compared, without case, accents, punctuation or markup.
import html
import text_search
import unicode

const style_tags: List<Text> = ["i", "b", "u", "em", "strong", "sub", "sup", "inf", "scp", "italic"]

pub fn of(text: Str) -> List<Text> {
  folded = text_search.fold(without_style_tags(html.unescape(text)))
  var words = List<Text>(), word = ""
  for char in folded.chars {
    if is_apostrophe(char) { continue }  // Crohn's is one word.

    if is_word_char(char) {
      word.push_char(char)
    } else if not word.is_empty() {
      words.push(replace(edit word, ""))
    }
  }

  if not word.is_empty() { words.push(word) }
  words
}

// What stands before each of the text's words, and after the last. Every kind of dash becomes a
// hyphen, so a minus sign gets a space after it to show that it doesn't join two words.
pub fn gaps(text: Str) -> List<Text> {
  folded = text_search.fold(without_style_tags(html.unescape(text)).replace("−", "- "))
  var found = List<Text>(), gap = "", is_in_word = false
  for char in folded.chars {
    if is_word_char(char) {
      if not is_in_word { found.push(replace(edit gap, "")) }
      is_in_word = true
    } else if not is_in_word or not is_apostrophe(char) {
      gap.push_char(char)
      is_in_word = false
    }
  }

  found.push(gap)
  found
}

fn is_apostrophe(char: Char) -> Bool { char is '\'' | '’' }

// The words run together, so that "follow-up", "follow up" and "followup" are the same.
pub fn key(text: Str) -> Text { of(text).join("") }

// This keeps the vowel signs of scripts such as Devanagari, which aren't letters.
fn is_word_char(char: Char) -> Bool {
  if Int(char) < 128 { return char is 'a'..='z' | '0'..='9' }
  not unicode.is_punctuation_or_symbol(char) and unicode.is_printable(char)
}

// Only known tags are removed, since "<5 or >65 years" is no tag.
fn without_style_tags(take text: Text) -> Text {
  if not text.has('<') { return text }

  var plain = text.lower_ascii()
  for tag in style_tags { plain = plain.replace("<{tag}>", "").replace("</{tag}>", "") }
  plain
}

// Splits at each "; ", apart from one that ends an HTML escape, as in "Sleep &amp; Work".
pub fn split_list(text: Str) -> List<Text> {
  var items = List<Text>(), is_open = false
  for piece in text.split_text("; ") {
    if is_open and edit items.last() is some(item) {
      item.add("; {piece}")
    } else {
      items.push(piece)
    }

    is_open = piece.cut_last('&').1 is some(name) and not html.unescape("&{name};").ends_with(";")
  }

  items
}

pub fn has_lower_case(text: Str) -> Bool { text.chars.any(char => unicode.is_lower(char)) }

expect of("Crohn’s <i>Disease</i>: CO<SUB>2</SUB> &amp; naïve\u{a0}T‐cells")
  == ["crohns", "disease", "co2", "naive", "t", "cells"]

expect of("Aged <5 or >65") == ["aged", "5", "or", "65"]
expect gaps("<i>Crohn’s</i> &lt;5, −1 or ‘2’+") == ["", " <", ", - ", " ", " '", "+"]
expect of("糖尿病，治疗") == ["糖尿病", "治疗"]
expect key("दिल") != key("दाल")

test "there's a gap on each side of every word" (text: Text) {
  expect gaps(text).size == of(text).size + 1
}
