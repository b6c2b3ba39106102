// Reads the records of one export file.
import ./endnote
import ./medline
import ./reference { Detail }
import ./ris
import ./search { Hit, Source }
import ./tagged
import ./web_of_science

pub fn read(file: Str, text: Str) -> List<Hit> {
  var hits = List<Hit>(), medline_ending = medline.Ending {}
  tagged.each_record(text, record => {
    if record.format == :medline { medline_ending.add(record) }

    var reference = ris.to_reference(as_ris(record))
    reference.has_groups_apart =
      record.format == :web_of_science and web_of_science.has_groups_apart(record)
    hits.push(Hit { reference, source: Source { file, line: record.line } })
  })

  medline_ending.check()
  hits
}

fn as_ris(record: tagged.Record) -> List<Detail> {
  match record.format {
    :ris | :narrow_ris => ris.details(record.fields)
    :medline => medline.as_ris(record)
    :web_of_science => web_of_science.as_ris(record)
    :endnote => endnote.as_ris(record)
  }
}
