// What one literature search brought back.
import ./reference { Reference }

// A record, and where it was read.
pub data Hit { reference: Reference, file: Text, line: Size }

pub data Search { name: Text, hits: List<Hit> }

// Names each search after its file or folder. Those that would share a name keep their whole paths.
pub fn names(paths: [Text]) -> List<Text> {
  short_names = paths.map(path => short_name(path))
  List.filled_by(paths.size, at => {
    is_shared = short_names.count(name => name == short_names[at]) > 1
    if is_shared { paths[at] } else { short_names[at] }
  })
}

fn short_name(path: Str) -> Text {
  name = path.trim_end_chars("/").split('/').last() else path
  stem = name.cut_last('.').0
  if stem.is_empty() { name } else { stem }
}

expect names(["in/pubmed.nbib", "wos/", "2026/a.ris", "2027/a.ris", "."])
  == ["pubmed", "wos", "2026/a.ris", "2027/a.ris", "."]
