// Authors' names, which one database abbreviates to Smith JA and another gives as Smith, John A.
import unicode
import ./words

// A name as it's compared.
pub data Name {
  whole: Text,  // for an organization, which has no surname
  surname: Text,
  surname_spelled_out: Text,  // with ue for ü, as some databases have it
  given: List<Text>,          // names or initials
}

const suffixes: List<Text> = ["Jr", "Jr.", "Sr", "Sr.", "II", "III", "2nd", "3rd", "4th"]

const particles: List<Text> = [
  "van", "von", "der", "den", "de", "del", "della", "di", "da", "dos", "du", "la", "le", "ten",
  "ter",
]

const placeholders: List<Text> = ["", "anon", "anonymous", "etal", "noauthornameavailable"]

// Whether this stands where a name would, but names nobody.
pub fn is_placeholder(written: Str) -> Bool { placeholders.has(words.key(written)) }

pub fn parse(written: Str) -> Name {
  (surname, given) = split_name(written)
  spelled_out = unicode.lower(surname)
    .replace("ä", "ae")
    .replace("ö", "oe")
    .replace("ü", "ue")
    .replace("ø", "oe")
    .replace("å", "aa")

  Name {
    whole: whole_name(written),
    surname: words.key(surname),
    surname_spelled_out: words.key(spelled_out),
    given: given.flat_map(word => given_names(word)),
  }
}

// The first word is kept apart from the rest, or Chen GY would be Cheng Y. But a name in a script
// such as Chinese is often written as one word.
fn whole_name(written: Str) -> Text {
  all = words.of(written)
  if all.size < 2 or not all[0].is_ascii() { return all.join("") }
  "{all[0]} {all[1..].join("")}"
}

// Returns the surname, and the words of the given names.
fn split_name(written: Str) -> (Text, List<Str>) {
  (before, after) = written.cut(',')
  if after is some(rest) {
    // In "Berg, Jan van der", the particles belong to the surname.
    given = name_words(rest.cut(',').0)
    end = given.find_where(word => particles.has(word)) else given.size
    return ((given[end..] + name_words(before)).join(" "), given[..end])
  }

  all = name_words(before)
  if all.size < 2 { return (all.join(" "), []) }

  // "van der Berg JA" or "Berg J. A."
  if all.find_last_where(word => not is_initials(word)) is some(last) and last < all.size - 1 {
    return (all[..last + 1].join(" "), all[last + 1..])
  }

  // "LEE J", where the surname could pass for initials too
  if all[all.size - 1].size <= 2 and is_initials(all[all.size - 1]) and not all[0].has('.') {
    return (all[0], all[1..])
  }

  // "Jan van der Berg"
  start = all.find_where(word => particles.has(word)) else all.size - 1
  (all[start..].join(" "), all[..start])
}

fn name_words(text: Str) -> List<Str> { text.words().filter(word => not suffixes.has(word)) }

fn is_initials(word: Str) -> Bool {
  word.chars.any(char => unicode.is_upper(char))
    and not words.has_lower_case(word)
    and word.split_in(ascii_set(".-")).all(piece => piece.char_count() <= 3)
}

fn given_names(word: Str) -> List<Text> {
  if not is_initials(word) { return words.of(word) }
  words.key(word).char_list().map(initial => "{initial}")
}

// The rule for names, for claims. It mustn't call `matches`, or one slip would change both.
pub spec fn may_be_one_person(a: Name, b: Name) -> Bool {
  same_surname = a.surname == b.surname or a.surname_spelled_out == b.surname_spelled_out
  one_abbreviates_other = every at in 0..min(a.given.size, b.given.size) {
    a.given[at].starts_with(b.given[at]) or b.given[at].starts_with(a.given[at])
  }

  a.whole == b.whole
    or (same_surname and (one_abbreviates_other or a.given.join("") == b.given.join("")))
}

// Whether both could be one person's. A given name may be cut short or left out.
pub fn Name.matches(self, other: Name) -> Bool {
  claim result == may_be_one_person(self, other)

  if @whole == other.whole { return true }
  if @surname != other.surname and @surname_spelled_out != other.surname_spelled_out {
    return false
  }

  for at, name in @given {
    other_name = other.given.get(at) else break
    if not name.starts_with(other_name) and not other_name.starts_with(name) {
      return @given.join("") == other.given.join("")  // "IAN" was taken for three initials.
    }
  }

  true
}

// Two names that match have one of these in common.
pub fn Name.keys(self) -> List<Str> {
  var keys: List<Str> = [@whole, @surname, @surname_spelled_out]
  keys.dedup()
  keys
}

// Whether both could be one paper's authors: the first is the same, and so are at least half of the
// shorter list. Databases cut long lists short, and misspell the odd name.
pub fn lists_match(a: [Name], b: [Name]) -> Bool {
  if a.is_empty() or b.is_empty() { return false }
  a[0].matches(b[0]) and 2 * min(count_found(a, b), count_found(b, a)) >= min(a.size, b.size)
}

fn count_found(names: [Name], among: [Name]) -> Int {
  var found = 0
  for at, name in names {
    // Trying the same place first keeps a list of thousands quick.
    is_in_place = among.get(at) is some(other) and name.matches(other)
    if is_in_place or among.any(other => name.matches(other)) { found += 1 }
  }

  found
}

// One record's authors. If its groups were listed apart from its people, their place is a guess.
pub data Byline { names: List<Text>, has_groups_apart: Bool = false }

// The rule for whose order counts, for claims. A list with its groups apart has to name more
// authors than one that gives each a place.
pub spec fn may_give_order(chosen: Byline, other: Byline) -> Bool {
  if chosen.has_groups_apart and not other.has_groups_apart {
    count_named(other.names) < count_named(chosen.names)
  } else {
    count_named(other.names) <= count_named(chosen.names)
  }
}

// Builds the fullest list. It's the longest one as it stands, with names spelled out from the
// others.
pub fn fullest_list(lists: [Byline]) -> List<Text> {
  require lists.size > 0
  claim any longest in lists {
    has_order_of(result, longest.names)
      and moves_nobody(result, longest.names)
      and every list in lists { may_give_order(longest, list) }
  }

  // No name is made up, or moved from the place where a record had it.
  claim every at, name in result {
    any list in lists { at < list.names.size and list.names[at] == name }
  }

  spell_out(lists[longest_list(lists)].names, lists)
}

fn spell_out(longest: [Text], lists: [Byline]) -> List<Text> {
  claim has_order_of(result, longest)
  claim moves_nobody(result, longest)
  claim every at, name in result {
    name == longest[at] or any list in lists { at < list.names.size and list.names[at] == name }
  }

  parsed = longest.map(name => parse(name))
  var names = copy longest
  for list in lists {
    for at, name in list.names {
      if at >= names.size { break }
      if fullness(name) > fullness(names[at]) and matches_only(parse(name), parsed, at) {
        names[at] = name
      }
    }
  }

  names
}

// With two Wang Ys, a list that skips an author could put Wang Yi in Wang Yu's place.
fn matches_only(name: Name, among: [Name], place: Size) -> Bool {
  require place < among.size
  claim result == every at, other in among { may_be_one_person(name, other) == (at == place) }

  if not name.matches(among[place]) { return false }
  for at, other in among {
    if at != place and name.matches(other) { return false }
  }

  true
}

// Whether `names` has the same people as `original`, in the same places.
pub spec fn has_order_of(names: [Text], original: [Text]) -> Bool {
  names.size == original.size and every at, name in names {
    name == original[at] or may_be_one_person(parse(name), parse(original[at]))
  }
}

// The harm, in terms of the bare text, so that it doesn't depend on how names are read or matched.
// A name that was replaced isn't one from elsewhere in `original`, and isn't listed twice.
pub spec fn moves_nobody(names: [Text], original: [Text]) -> Bool {
  names.size == original.size and every at, name in names {
    name == original[at] or every other in 0..names.size {
      other == at or (name != original[other] and name != names[other])
    }
  }
}

pub fn count_named(list: [Text]) -> Int { list.count(name => not is_placeholder(name)) }

fn longest_list(lists: [Byline]) -> Size {
  require lists.size > 0
  claim result < lists.size
  claim every list in lists { may_give_order(lists[result], list) }

  var best: Size = 0
  for at, list in lists {
    (rank, best_rank) = (order_rank(list), order_rank(lists[best]))
    if rank > best_rank
        or (rank == best_rank and list_fullness(list.names) > list_fullness(lists[best].names)) {
      best = at
    }
  }

  best
}

fn order_rank(list: Byline) -> (Int, Bool) { (count_named(list.names), not list.has_groups_apart) }

fn list_fullness(list: [Text]) -> (Int, Bool, Int) { fullness(list.join(" ")) }

// More letters come first, then lower case, and then accents and punctuation.
fn fullness(name: Str) -> (Int, Bool, Int) {
  (words.key(name).size, words.has_lower_case(name), name.size)
}
