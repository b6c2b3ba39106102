// Joins the lines of a field into its values.
import ./syntax { is_indented }

// `lines` has the rest of the tag's own line, and then each line that continues it.
pub data Field { tag: Str, lines: List<Str> }

// The one value of running text, or none if the field is blank.
pub fn Field.prose(self) -> List<Text> { @values(_ => " ", (_, _) => false) }

// The values of a list such as keywords, where a line that isn't indented is another item.
pub fn Field.items(self) -> List<Text> { @values(_ => " ", (_, line) => not is_indented(line)) }

// Names may be wrapped, or listed one to a line.
pub fn Field.names(self) -> List<Text> {
  @values(
    _ => " ",
    (name, line) => not is_indented(line) and line.has(',') and not name.ends_with(","),
  )
}

// Web of Science puts each author or address on a line of its own.
pub fn Field.each_line(self) -> List<Text> { @values(_ => "", (_, _) => true) }

// `starts_another` is given the value so far and the next line. A line that continues the value
// comes after its `separator`.
pub fn Field.values(
  self,
  separator: fn(Str) -> Text,
  starts_another: fn(Str, Str) -> Bool,
) -> List<Text> {
  var values = List<Text>()
  for line in @lines {
    if line.is_blank() { continue }

    if edit values.last() is some(value) and not starts_another(value, line) {
      value.add(separator(line))
      value.add(line.trim())
    } else {
      values.push(line.trim())
    }
  }

  values
}
