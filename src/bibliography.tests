import ./reference
import ./exports
import ./ris
import ./samples { Variant }

// Each record gets a note of its own, which shows where it went without asking the groups.
test "the written bibliography keeps the rules" (variants: List<Variant>) {
  records = List.filled_by(variants.size, at => Reference {
    ..variants[at].record(),
    details: [reference.Detail { tag: "N1", value: "{at}" }],
  })

  merged = build(records, List.filled(records.size, Size(0)), 1)
  written = merged.entries.map(entry => ris.write(entry)).join("")
  var seen = List<Int>()
  for hit in exports.read("out.ris", written) {
    entry = hit.reference
    notes = entry.details.filter_map(note => note.value.to_int())
    copies = notes.map(at => records[at])
    seen.extend(notes)

    expect entry.ids.doi.size <= 1 and entry.ids.pmid.size <= 1
    expect Set.of(entry.ids.doi) == Set.of(copies.flat_map(each => each.ids.doi))
    expect Set.of(entry.ids.pmid) == Set.of(copies.flat_map(each => each.ids.pmid))
    expect copies.any(each => surnames(each) == surnames(entry))
    expect copies.all(each => each.authors.size <= entry.authors.size)
  }

  expect seen.sorted() == List.filled_by(records.size, at => Int(at))
}

fn surnames(record: Reference) -> List<Text> {
  record.authors.map(name => copy name.cut_in(ascii_set(", ")).0)
}
