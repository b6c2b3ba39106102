// "HER2+" and "HER2-" are two studies, and so are "<65" and ">65".
import ./bibliography
import ./identifiers { Identifiers }
import ./pages
import ./reference { Reference }
import ./samples { grouping }
import ./titles

// What comes between two words. One that's `up` is opposite to one that's `down` on the same scale.
table Mark     | text: Str       | scale: Str | is_up: Bool {
  space        | " "             | ""         | false
  hyphen       | "-"             | ""         | false
  plus         | "+ "            | "sign"     | true
  plus_hyphen  | "+-"            | "sign"     | true
  raised_plus  | "<sup>+</sup> " | "sign"     | true
  minus_hyphen | "- "            | "sign"     | false
  spaced_minus | " - "           | "sign"     | false
  minus        | "−"             | "sign"     | false
  less         | " <"            | "size"     | false
  at_most      | " ≤ "           | "size"     | false
  escaped_less | " &lt;"         | "size"     | false
  more         | " >"            | "size"     | true
  at_least     | " ≥"            | "size"     | true
}

fn Mark.opposes(self, other: Mark) -> Bool {
  @scale != "" and @scale == other.scale and @is_up != other.is_up
}

// One title, in the ways that databases vary it, with two places for a sign.
data Wording { marks: [Mark; 2], is_british: Bool, is_split: Bool, has_subtitle: Bool }

fn Wording.text(self) -> Text {
  "{if @is_british { "Tumour" } else { "Tumor" }} size in {if @is_split { "HER-2" } else { "HER2" }}"
    + "{@marks[0].text}cancer at age{@marks[1].text}65{if @has_subtitle { ": a trial" } else { "" }}"
}

fn Wording.opposes(self, other: Wording) -> Bool {
  @marks[0].opposes(other.marks[0]) or @marks[1].opposes(other.marks[1])
}

fn expect_compared_by_signs(a: Wording, b: Wording) {
  (first, second) = (titles.parse(a.text()), titles.parse(b.text()))
  is_same = a.is_british == b.is_british and a.has_subtitle == b.has_subtitle
  expect first.is_same(second) == (is_same and not a.opposes(b))

  // A spaced hyphen may also start a subtitle, and then hides where the real one starts.
  if a.has_subtitle != b.has_subtitle
      and (a.marks.has(:spaced_minus) or b.marks.has(:spaced_minus)) {
    expect not first.is_similar(second) or (a.is_split == b.is_split and not a.opposes(b))
    return
  }

  expect first.is_similar(second) == ((is_same or a.is_split == b.is_split) and not a.opposes(b))
}

test "signs keep two titles apart just when they're opposite, in the same place" (
  a: Wording,
  b: Wording,
) {
  for first in Mark.all {
    for second in Mark.all {
      expect_compared_by_signs(
        Wording { ..a, marks: [first, a.marks[1]] },
        Wording { ..b, marks: [second, b.marks[1]] },
      )
    }
  }
}

// A book that has no identifier, or else the same ISBN as the others.
data Listing { wording: Wording, has_pages: Bool, has_isbn: Bool }

fn Listing.record(self) -> Reference {
  Reference {
    kind: "BOOK",
    ids: Identifiers { isbn: if @has_isbn { ["9780804429573"] } else { [] } },
    authors: ["Ames, Ann"],
    title: @wording.text(),
    year: 2020,
    pages: pages.parse(if @has_pages { "1-99" } else { "" }),
  }
}

fn expect_no_opposites_merged(given: [Listing]) {
  for group in grouping(given.map(each => each.record())) {
    for a in group {
      for b in group { expect not given[a].wording.opposes(given[b].wording) }
    }
  }
}

test "no entry has opposite signs, whatever else resembles both" (given: List<Listing>) {
  expect_no_opposites_merged(given)
}

fn with_mark(listing: Listing, mark: Mark) -> Listing {
  Listing { ..listing, wording: Wording { ..listing.wording, marks: [mark, :space] } }
}

// Drawn records seldom make a chain, so this puts one with no sign beside two opposites.
test "a title with no sign never unites two opposites" (drawn: [Listing; 3]) {
  for (up, down) in [(Mark.plus, Mark.minus_hyphen), (Mark.more, Mark.at_most)] {
    for place in 0..3 {
      var given: List<Listing> = [with_mark(drawn[0], up), with_mark(drawn[1], down)]
      given.insert(place, with_mark(drawn[2], :space))
      expect_no_opposites_merged(given)
    }
  }
}

data Hit { is_second_title: Bool, has_doi: Bool, has_pmid: Bool, is_other_team: Bool, search: Bool }

fn Hit.record(self, both_titles: [Text]) -> Reference {
  Reference {
    ids: Identifiers {
      doi: if @has_doi { ["10.1/a"] } else { [] },
      pmid: if @has_pmid { ["1"] } else { [] },
    },
    authors: [if @is_other_team { "Cox, Cy" } else { "Ames, Ann" }],
    title: both_titles[if @is_second_title { 1 } else { 0 }],
  }
}

test "a DOI or a PMID treats opposite titles as it does any two that differ" (drawn: List<Hit>) {
  copies = drawn.sorted_by(each => each.search)
  search_of = copies.map(each => Size(if each.search { 1 } else { 0 }))
  groupings = ["Outcomes in HER2- cancer", "Diet in old age"].map(second => {
    records = copies.map(each => each.record(["Outcomes in HER2+ cancer", second]))
    bibliography.build(records, search_of, 2).findings.groups
  })

  expect groupings[0] == groupings[1]
}
