// Shows each record as its line number and its fields.
fn outline(text: Str) -> List<Text> {
  var records = List<Text>()
  each_record(text, record => {
    fields = record.fields.map(field => "{field.tag}={field.prose().join("+")}")
    records.push("{record.line}: {fields.join("|")}")
  })

  records
}

test "values wrap across lines, and text between records is skipped" {
  text = "Provider: X\r\n\r\n1.\r\nTY  - JOUR\r\nTI  - A long\r\n      title\r\nAB  -\r\nRisk:\r\n\r\nHR - 0.8\r\nER - positive\r\nER  - \r\nLink to text\r\n\u{feff}TY - BOOK\r\nTI - B\r\nER -"
  expect outline(text)
    == ["4: TY=JOUR|TI=A long title|AB=Risk: HR - 0.8 ER - positive", "14: TY=BOOK|TI=B"]
}

expect outline(" \n").is_empty()
expect outline("title,year\n") fails Damage { line: 1, problem: :unknown_format }
expect outline("\nTY  - JOUR\nTI  - A") fails Damage { line: 2, problem: :unfinished }
expect outline("TY  - JOUR\nTY  - JOUR\nER  -") fails Damage { line: 1, problem: :unfinished }

expect outline("TY  - JOUR\nER  -\nTI  - A\nER  -") fails Damage {
  line: 3,
  problem: :outside_record,
}
