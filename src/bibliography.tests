import ./reference
import ./exports
import ./ris
import ./samples { Choice, Variant }

// Each record gets a note of its own, which shows where it went without asking the groups.
test "the written bibliography keeps the rules" (variants: List<Variant>) {
  records = List.filled_by(variants.size, at => Reference {
    ..variants[at].record(),
    details: [reference.Detail { tag: "N1", value: "{at}" }],
  })

  merged = build(records, List.filled(records.size, Size(0)), 1)
  written = merged.entries.map(entry => ris.write(entry)).join("")
  var seen = List<Int>()
  for hit in exports.read("out.ris", written) {
    entry = hit.reference
    notes = entry.details.filter_map(note => note.value.to_int())
    copies = notes.map(at => records[at])
    seen.extend(notes)

    expect entry.ids.doi.size <= 1 and entry.ids.pmid.size <= 1
    expect Set.of(entry.ids.doi) == Set.of(copies.flat_map(each => each.ids.doi))
    expect Set.of(entry.ids.pmid) == Set.of(copies.flat_map(each => each.ids.pmid))
    expect copies.any(each => surnames(each) == surnames(entry))
    expect copies.all(each => each.authors.size <= entry.authors.size)
  }

  expect seen.sorted() == List.filled_by(records.size, at => Int(at))
}

fn surnames(record: Reference) -> List<Text> {
  record.authors.map(name => copy name.cut_in(ascii_set(", ")).0)
}

table Database  | lines: Str                                  | id_is_pmid: Bool {
  ovid          | "DB  - Ovid MEDLINE(R) ALL"                 | true
  ovid_second   | "DB  - Embase\nDB  - OVID medline"          | true
  embase        | "DB  - Embase\nDP  - Ovid MEDLINE"          | false
  cinahl        | "DB  - CINAHL\nAN  - 999"                   | false
  ovid_mentions | "DB  - Journals@Ovid, without Ovid MEDLINE" | false
}

table UsualPlace | prefix: Str {
  accession      | "AN  - PMID:"
  own_tag        | "PM  - "
  note           | "N1  - PMID: "
  link           | "UR  - https://pubmed.ncbi.nlm.nih.gov/"
}

// A RIS record that may have a number in each place where a PMID can be.
data Numbered {
  database: Database,
  usual: (UsualPlace, Choice)?,
  in_c3: Choice?,
  in_id: Choice?,
  is_retitled: Bool,
}

fn Numbered.text(self, position: Int) -> Text {
  title = if @is_retitled { "Diet in old age" } else { "Sleep in shift workers" }
  var text = "TY  - JOUR\nAU  - Ames A\nTI  - {title}\nKW  - {position}\n{@database.lines}\n"
  if @in_id is some(number) { text.add("ID  - 1{number}\n") }
  if @in_c3 is some(number) { text.add("C3  - EMBASE 77,PUBMED 1{number}\n") }
  if @usual is some((place, number)) { text.add("{place.prefix}1{number}\n") }
  text + "ER  - \n"
}

fn Numbered.pmids(self) -> List<Text> {
  from_id = if @database.id_is_pmid { @in_id } else { none }
  if (@usual.map(given => given.1) else @in_c3 else from_id) is some(number) {
    ["1{number}"]
  } else {
    []
  }
}

// Each record's keyword shows where it went.
fn expect_own_pmids(given: [Numbered]) {
  export = List.filled_by(given.size, at => given[at].text(at)).join("")
  records = exports.read("in.ris", export).map(hit => hit.reference)
  entries = build(records, List.filled(records.size, Size(0)), 1).entries

  var written_pmids = List<Text>()
  for entry in entries {
    copies = reference.values_of(entry.details, "KW").filter_map(at => given.get(try at.to_int()))
    pmids = Set.of(copies.flat_map(each => each.pmids())).keys()
    expect pmids.size <= 1
    expect entry.ids.pmid == pmids
    expect exports.read("out.ris", ris.write(entry))[0].reference.ids.pmid == pmids
    written_pmids.extend(pmids)
  }

  expect Set.of(written_pmids).size == written_pmids.size
}

test "an entry has just its records' PMID wherever they give it, and again when it's read back" (
  given: List<Numbered>,
) {
  expect_own_pmids(given)
}

// Drawn records seldom leave an entry with no PMID, which is when its ID could be misread.
test "one database's ID is never read back as another's PMID" {
  ids: List<Choice?> = [none, 1, 2]
  records = Database.all.flat_map(database => {
    ids.map(in_id => Numbered { database, usual: none, in_c3: none, in_id, is_retitled: false })
  })

  for a in records {
    for b in records { expect_own_pmids([a, b]) }
  }
}
