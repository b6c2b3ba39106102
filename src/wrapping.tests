fn field(take lines: List<Str>) -> Field { Field { tag: "XX", lines } }

expect field(["sleep", "heart", "  failure"]).items() == ["sleep", "heart failure"]
expect field(["Ames,", "Ann", "Bell, B."]).names() == ["Ames, Ann", "Bell, B."]

expect field(["https://a.example/", "  b", "http://c.example"]).links()
  == ["https://a.example/b", "http://c.example"]

expect field(["10.1/a", "b", "10.1/c"]).links() == ["10.1/ab", "10.1/c"]
