// A bibliographic record, whichever format it came from.
import ./authors { Byline }
import ./identifiers { Identifiers }
import ./pages { Pages }

pub type Year = Int where 1000 <= it <= 2999

// A field that's carried along under its RIS tag, such as an abstract or a keyword.
pub data Detail { tag: Text, value: Text }

pub fn Detail.as_note(self) -> Detail { Detail { tag: "N1", value: "{@tag}: {@value}" } }

// An empty text is unknown.
pub data Reference {
  kind: Text = "",  // a RIS type, such as JOUR
  ids: Identifiers = Identifiers {},
  authors: List<Text> = [],
  has_groups_apart: Bool = false,  // Its export didn't say where the groups stand among the people.
  title: Text = "",
  journal: Text = "",  // or the book or proceedings that it's in
  year: Year? = none,
  volume: Text = "",
  issue: Text = "",
  pages: Pages = Pages {},
  details: List<Detail> = [],
}

pub fn Reference.byline(self) -> Byline {
  Byline { names: @authors, has_groups_apart: @has_groups_apart }
}

pub fn is_whole_book(kind: Str) -> Bool { kind is "BOOK" | "EBOOK" | "EDBOOK" }

// An ISBN under any other type wouldn't be read back as an identifier.
pub spec fn has_isbn_only_as_book(record: Reference) -> Bool {
  record.ids.isbn.size == 0 or record.kind is "BOOK" | "EBOOK" | "EDBOOK"
}

pub fn values_of(details: [Detail], tag: Str) -> List<Text> {
  details.filter(detail => detail.tag == tag).map(detail => detail.value)
}
