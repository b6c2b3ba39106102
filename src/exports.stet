// Reads the records of one export file.
import ./reference { Reference }
import ./ris
import ./tagged

pub fn read(text: Str) -> List<Reference> {
  var references = List<Reference>()
  tagged.each_record(text, record => references.push(ris.to_reference(ris.details(record.fields))))
  references
}
