// Reads the records of one export file.
import ./ris
import ./search { Hit, Source }
import ./tagged

pub fn read(file: Str, bytes: [u8]) -> List<Hit> {
  text = bytes.utf8() else fail tagged.Damage { line: 1, problem: :unknown_format }
  var hits = List<Hit>()
  tagged.each_record(text, record => {
    reference = ris.to_reference(ris.details(record.fields))
    hits.push(Hit { reference, source: Source { file, line: record.line } })
  })

  hits
}
