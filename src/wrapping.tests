fn field(take lines: List<Str>) -> Field { Field { tag: "XX", lines } }

expect field(["sleep", "heart", "  failure"]).items() == ["sleep", "heart failure"]
expect field(["Ames,", "Ann", "Bell, B."]).names() == ["Ames, Ann", "Bell, B."]
