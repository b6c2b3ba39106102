// What the literature searches brought back.
import ./reference { Reference }

// A record, and where it was read.
pub data Hit { reference: Reference, source: Source }

pub data Source { file: Text, line: Size }

pub fn Source.label(self) -> Text { "{@file}:{@line}" }

// The records of all the searches, in the order they were read.
pub type Searches {
  pub readonly names: List<Text> = [],
  pub readonly records: List<Reference> = [],
  pub readonly search_of: List<Size> = [],  // by record
  pub readonly sources: List<Source> = [],  // by record
}
  claim @search_of.size == @records.size and @sources.size == @records.size
  claim every search in @search_of { search < @names.size }

pub fn Searches.new() -> Searches { Searches {} }

pub fn Searches.add(edit self, name: Str, take hits: List<Hit>) {
  // No record is lost on the way to the merge, or put down to another search.
  claim @records == old @records + (old hits).map(hit => hit.reference)
  claim @search_of == old @search_of + (old hits).map(_ => (old @names).size)

  for hit in take hits {
    @records.push(take hit.reference)
    @search_of.push(@names.size)
    @sources.push(hit.source)
  }

  @names.push(name)
}

// Names each search after its file or folder. Those that would share a name keep their whole paths.
pub fn names(paths: [Text]) -> List<Text> {
  short_names = paths.map(path => short_name(path))
  List.filled_by(paths.size, at => {
    is_shared = short_names.count(name => name == short_names[at]) > 1
    if is_shared { paths[at] } else { short_names[at] }
  })
}

fn short_name(path: Str) -> Text {
  name = path.trim_end_chars("/").split('/').last() else path
  stem = name.cut_last('.').0
  if stem.is_empty() { name } else { stem }
}

expect names(["in/pubmed.nbib", "wos/", "2026/a.ris", "2027/a.ris", "."])
  == ["pubmed", "wos", "2026/a.ris", "2027/a.ris", "."]
