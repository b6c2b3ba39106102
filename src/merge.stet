// Builds the fullest record of a publication from its copies. On a tie, the earlier copy wins.
import unicode
import ./authors { Byline, has_order_of, may_give_order, moves_nobody }
import ./identifiers { Identifiers, are_different, comes_from, covers }
import ./pages { Pages }
import ./reference { Detail, Reference, has_isbn_only_as_book, values_of }
import ./signs
import ./titles
import ./words

pub fn fullest(copies: [Reference]) -> Reference {
  require copies.size > 0
  proved require every a in copies {
    every b in copies { not are_different(a.ids, b.ids) }
  }

  claim keeps_identifiers(result, copies)
  claim keeps_authors(result.authors, copies)
  claim leaves_nothing_blank(result, copies)

  if copies.size == 1 {
    return Reference { ..copies[0], details: without_needless_stand_in(copies[0].details) }
  }

  title = fullest_title(copies)
  year = best(copies, each => (each.year is not none, citation_rank(each))).year
  Reference {
    kind: fullest_kind(copies),
    ids: all_identifiers(copies),
    authors: fullest_authors(copies),
    title,
    journal: best(copies, each => text_rank(each.journal, words.key(each.journal))).journal,
    year,
    volume: best(copies, each => (each.volume != "", citation_rank(each))).volume,
    issue: best(copies, each => (each.issue != "", citation_rank(each))).issue,
    pages: fullest_pages(copies),
    details: without_needless_stand_in(fullest_details(copies, title, year)),
  }
}

// The entry has its copies' identifiers and no others, under a type that lets its ISBN count.
pub spec fn keeps_identifiers(entry: Reference, copies: [Reference]) -> Bool {
  (every each in copies { covers(entry.ids, each.ids) })
    and comes_from(entry.ids, copies.map(each => each.ids))
    and (has_isbn_only_as_book(entry) or any each in copies { not has_isbn_only_as_book(each) })
}

pub spec fn leaves_nothing_blank(entry: Reference, copies: [Reference]) -> Bool {
  every each in copies {
    (entry.kind != "" or each.kind == "")
      and (entry.title != "" or each.title == "")
      and (entry.journal != "" or each.journal == "")
      and (entry.year is not none or each.year is none)
      and (entry.volume != "" or each.volume == "")
      and (entry.issue != "" or each.issue == "")
      and (entry.pages.first != "" or each.pages.first == "")
  }
}

// These are the authors of a copy that names the most, in that order. That copy has its groups
// apart only if all that name as many do. Each name stands where one of the copies has it.
pub spec fn keeps_authors(names: [Text], copies: [Reference]) -> Bool {
  (any longest in copies {
    has_order_of(names, longest.authors)
      and moves_nobody(names, longest.authors)
      and every each in copies { may_give_order(longest.byline(), each.byline()) }
  })
    and every at, name in names {
      any each in copies { at < each.authors.size and each.authors[at] == name }
    }
}

fn best<K: Ordered + Copy>(copies: [Reference], rank: fn(Reference) -> K) -> read Reference {
  copies.max_by(rank) else panic("a publication has at least one copy")
}

fn all_identifiers(copies: [Reference]) -> Identifiers {
  proved require every a in copies {
    every b in copies { not are_different(a.ids, b.ids) }
  }

  claim every each in copies { covers(result, each.ids) }
  claim comes_from(result, copies.map(each => each.ids))

  var ids = Identifiers {}
  for each in copies {
    invariant every other in copies { not are_different(ids, other.ids) }

    ids.fill_from(each.ids)
  }

  ids
}

fn fullest_authors(copies: [Reference]) -> List<Text> {
  require copies.size > 0
  claim keeps_authors(result, copies)

  authors.fullest_list(copies.map(each => each.byline()))
}

// The copy that knows its place in print is the final version, so its year and pages are right.
fn citation_rank(record: Reference) -> (Bool, Bool, Bool) {
  (record.volume != "", record.pages.first != "", record.issue != "")
}

// An ISBN identifies only a whole book, so it would be lost to a later run under any other type.
fn fullest_kind(copies: [Reference]) -> Text {
  best(copies, each => {
    (each.kind != "", not each.ids.isbn.is_empty(), each.kind != "GEN", citation_rank(each))
  }).kind
}

// More letters come first, and then text that isn't all capitals.
fn text_rank(text: Str, key: Str) -> (Bool, Int, Bool) {
  (text != "", key.size, words.has_lower_case(text))
}

// What databases put in place of a title or an abstract.
fn is_stand_in(tag: Str, value: Str) -> Bool {
  match tag {
    "TI" => value.trim_suffix(".").equals_no_case_ascii("[not available]")
    "AB" => value.trim_suffix(".").equals_no_case_ascii("[no abstract available]")
    else => false
  }
}

// One record may have two abstracts.
fn without_needless_stand_in(take details: List<Detail>) -> List<Detail> {
  if details.any(detail => detail.tag == "AB" and not is_stand_in("AB", detail.value)) {
    details.retain(detail => not is_stand_in(detail.tag, detail.value))
  }

  details
}

// A stand-in beats only a blank.
fn title_standing(title: Str) -> (Bool, Bool) { (title != "", not is_stand_in("TI", title)) }

// A sign decides only among titles with the same letters and digits. Without it, a later run could
// merge the entry with its opposite.
fn fullest_title(copies: [Reference]) -> Text {
  longest = best(copies, each => {
    (title_standing(each.title), text_rank(each.title, titles.parse(each.title).key))
  }).title

  if copies.all(each => each.title == longest) { return longest }

  key = titles.parse(longest).key
  best(copies, each => {
    title = titles.parse(each.title)
    (
      title_standing(each.title),
      title.key == key,
      signs.rank(title.signs),
      words.has_lower_case(each.title),
    )
  }).title
}

fn fullest_pages(copies: [Reference]) -> Pages {
  claim result.first != "" or every each in copies { each.pages.first == "" }

  first = best(copies, each => (each.pages.first != "", citation_rank(each))).pages.span().first
  var chosen = best(copies, each => {
    span = each.pages.span()
    (each.pages.first != "", span.first == first, span.last != "", each.pages.rest.size)
  }).pages

  // A copy that had words for its first page may still know the last.
  for each in copies {
    if each.pages.first == "" and chosen.may_end_at(each.pages.last) {
      chosen.last = each.pages.last
    }
  }

  chosen
}

fn fullest_details(copies: [Reference], title: Str, year: reference.Year?) -> List<Detail> {
  all = copies.flat_map(each => each.details) + other_titles(copies, title)
  var details = List<Detail>()
  for tag in Set.of(all.map(detail => detail.tag)) {
    values = match tag {
      "A2" | "A3" | "A4" | "ED" =>
        authors.fullest_list(copies.map(each => Byline { names: values_of(each.details, tag) }))
      "KW" | "N1" | "SN" | "AN" | "DB" | "DP" | "M3" | "J2" | "TT" => {
        without_repeats(values_of(all, tag), value => unicode.lower(value))
      }
      "UR" | "L1" | "L2" | "L3" | "L4" => without_repeats(values_of(all, tag), link => link)
      else => longest_values(copies, tag, year)
    }

    for value in values { details.push(Detail { tag, value }) }
  }

  details
}

// Copies with one identifier may give the title in two languages.
fn other_titles(copies: [Reference], title: Str) -> List<Detail> {
  chosen = titles.parse(title)
  copies
    .filter(
      each => each.title != ""
        and each.title != title
        and not is_stand_in("TI", each.title)
        and not chosen.is_similar(titles.parse(each.title))
    )
    .map(each => Detail { tag: "TT", value: each.title })
}

fn without_repeats(values: [Text], key: fn(Str) -> Text) -> List<Text> {
  var seen = Set<Text>(), kept = List<Text>()
  for value in values {
    if seen.add(key(value)) { kept.push(value) }
  }

  kept
}

// Takes all of one copy's values, so that two wordings of an abstract don't both appear.
fn longest_values(copies: [Reference], tag: Str, year: reference.Year?) -> List<Text> {
  chosen = best(copies, each => {
    values = values_of(each.details, tag)
    size = values.sum(value => if is_stand_in(tag, value) { 0 } else { value.size })
    (values.any(value => value != ""), tag != "DA" or each.year == year, size)
  })

  values_of(chosen.details, tag)
}
