// Builds the fullest record of a publication from its copies. On a tie, the earlier copy wins.
import unicode
import ./authors { Byline, has_order_of, may_give_order, moves_nobody }
import ./identifiers { Identifiers, are_different, comes_from, covers }
import ./pages { Pages }
import ./reference { Detail, Reference, has_isbn_only_as_book, values_of }
import ./signs
import ./stand_ins
import ./titles
import ./words

pub fn fullest(copies: [Reference]) -> Reference {
  require copies.size > 0
  proved require every a in copies {
    every b in copies { not are_different(a.ids, b.ids) }
  }

  claim keeps_identifiers(result, copies)
  claim keeps_authors(result.authors, copies)
  claim leaves_nothing_blank(result, copies)

  var entry = if copies.size == 1 { copies[0] } else { combined(copies) }
  stand_ins.drop_needless(edit entry.details)
  entry
}

fn combined(copies: [Reference]) -> Reference {
  require copies.size > 0
  proved require every a in copies {
    every b in copies { not are_different(a.ids, b.ids) }
  }

  claim keeps_identifiers(result, copies)
  claim keeps_authors(result.authors, copies)
  claim leaves_nothing_blank(result, copies)

  usable_titles = stand_ins.usable_titles(copies)
  title = fullest_title(usable_titles)
  year = best(copies, each => (each.year is not none, citation_rank(each))).year
  Reference {
    kind: fullest_kind(copies),
    ids: all_identifiers(copies),
    authors: fullest_authors(copies),
    title,
    journal: best(copies, each => text_rank(each.journal, words.key(each.journal))).journal,
    year,
    volume: best(copies, each => (each.volume != "", citation_rank(each))).volume,
    issue: best(copies, each => (each.issue != "", citation_rank(each))).issue,
    pages: fullest_pages(copies),
    details: fullest_details(copies, other_titles(usable_titles, title), year),
  }
}

// The entry has its copies' identifiers and no others, under a type that lets its ISBN count.
pub spec fn keeps_identifiers(entry: Reference, copies: [Reference]) -> Bool {
  (every each in copies { covers(entry.ids, each.ids) })
    and comes_from(entry.ids, copies.map(each => each.ids))
    and (has_isbn_only_as_book(entry) or any each in copies { not has_isbn_only_as_book(each) })
}

pub spec fn leaves_nothing_blank(entry: Reference, copies: [Reference]) -> Bool {
  every each in copies {
    (entry.kind != "" or each.kind == "")
      and (entry.title != "" or each.title == "")
      and (entry.journal != "" or each.journal == "")
      and (entry.year is not none or each.year is none)
      and (entry.volume != "" or each.volume == "")
      and (entry.issue != "" or each.issue == "")
      and (entry.pages.first != "" or each.pages.first == "")
  }
}

// These are the authors of a copy that names the most, in that order. That copy has its groups
// apart only if all that name as many do. Each name stands where one of the copies has it.
pub spec fn keeps_authors(names: [Text], copies: [Reference]) -> Bool {
  (any longest in copies {
    has_order_of(names, longest.authors)
      and moves_nobody(names, longest.authors)
      and every each in copies { may_give_order(longest.byline(), each.byline()) }
  })
    and every at, name in names {
      any each in copies { at < each.authors.size and each.authors[at] == name }
    }
}

fn best<K: Ordered + Copy>(copies: [Reference], rank: fn(Reference) -> K) -> read Reference {
  copies.max_by(rank) else panic("a publication has at least one copy")
}

fn all_identifiers(copies: [Reference]) -> Identifiers {
  proved require every a in copies {
    every b in copies { not are_different(a.ids, b.ids) }
  }

  claim every each in copies { covers(result, each.ids) }
  claim comes_from(result, copies.map(each => each.ids))

  var ids = Identifiers {}
  for each in copies {
    invariant every other in copies { not are_different(ids, other.ids) }

    ids.fill_from(each.ids)
  }

  ids
}

fn fullest_authors(copies: [Reference]) -> List<Text> {
  require copies.size > 0
  claim keeps_authors(result, copies)

  authors.fullest_list(copies.map(each => each.byline()))
}

// The copy that knows its place in print is the final version, so its year and pages are right.
fn citation_rank(record: Reference) -> (Bool, Bool, Bool) {
  (record.volume != "", record.pages.first != "", record.issue != "")
}

// An ISBN identifies only a whole book, so it would be lost to a later run under any other type.
fn fullest_kind(copies: [Reference]) -> Text {
  best(copies, each => {
    (each.kind != "", not each.ids.isbn.is_empty(), each.kind != "GEN", citation_rank(each))
  }).kind
}

// More letters come first, and then text that isn't all capitals.
fn text_rank(text: Str, key: Str) -> (Bool, Int, Bool) {
  (text != "", key.size, words.has_lower_case(text))
}

// A sign decides only among titles with the same letters and digits. Without it, a later run could
// merge the entry with its opposite.
fn fullest_title(given: [Str]) -> Text {
  longest = given.max_by(text => text_rank(text, titles.parse(text).key)) else return ""
  if given.all(text => text == longest) { return longest }

  key = titles.parse(longest).key
  given.max_by(text => {
    title = titles.parse(text)
    (title.key == key, signs.rank(title.signs), words.has_lower_case(text))
  }) else panic("there's a longest one")
}

fn fullest_pages(copies: [Reference]) -> Pages {
  claim result.first != "" or every each in copies { each.pages.first == "" }

  first = best(copies, each => (each.pages.first != "", citation_rank(each))).pages.span().first
  var chosen = best(copies, each => {
    span = each.pages.span()
    (each.pages.first != "", span.first == first, span.last != "", each.pages.rest.size)
  }).pages

  // A copy that had words for its first page may still know the last.
  for each in copies {
    if each.pages.first == "" and chosen.may_end_at(each.pages.last) {
      chosen.last = each.pages.last
    }
  }

  chosen
}

fn fullest_details(copies: [Reference], extra: [Detail], year: reference.Year?) -> List<Detail> {
  var all = copies.flat_map(each => each.details)
  all.extend(extra)
  var details = List<Detail>()
  for tag in Set.of(all.map(detail => detail.tag)) {
    values = match tag {
      "A2" | "A3" | "A4" | "ED" =>
        authors.fullest_list(copies.map(each => Byline { names: values_of(each.details, tag) }))
      "KW" | "N1" | "SN" | "AN" | "DB" | "DP" | "M3" | "J2" | "TT" => {
        without_repeats(values_of(all, tag), value => unicode.lower(value))
      }
      "UR" | "L1" | "L2" | "L3" | "L4" => without_repeats(values_of(all, tag), link => link)
      else => longest_values(copies, tag, year)
    }

    for value in values { details.push(Detail { tag, value }) }
  }

  details
}

// Copies with one identifier may give the title in two languages.
fn other_titles(given: [Str], title: Str) -> List<Detail> {
  chosen = titles.parse(title)
  given
    .filter(text => text != title and not chosen.is_similar(titles.parse(text)))
    .map(text => Detail { tag: "TT", value: text })
}

fn without_repeats(values: [Text], key: fn(Str) -> Text) -> List<Text> {
  var seen = Set<Text>(), kept = List<Text>()
  for value in values {
    if seen.add(key(value)) { kept.push(value) }
  }

  kept
}

// Takes all of one copy's values, so that two wordings of an abstract don't both appear.
fn longest_values(copies: [Reference], tag: Str, year: reference.Year?) -> List<Text> {
  chosen = best(copies, each => {
    values = values_of(each.details, tag)
    size = if tag == "AB" { stand_ins.abstract_size(each) } else { values.sum(value => value.size) }
    (values.any(value => value != ""), tag != "DA" or each.year == year, size)
  })

  values_of(chosen.details, tag)
}
