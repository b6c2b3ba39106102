fn unwrap(take lines: List<Str>) -> List<Text> { unwrapped(Field { tag: "UR", lines }) }

expect unwrap(["https://a.example/", "  b", "http://c.example"])
  == ["https://a.example/b", "http://c.example"]

expect unwrap(["10.1/a", "b", "10.1/c"]) == ["10.1/ab", "10.1/c"]

test "a [pii] line is set off from the DOI above it, even if it looks like another" {
  expect unwrap(["10.1/a", "10.1/b [PII]"]) == ["10.1/a; 10.1/b [PII]"]
}

test "what's labeled as a pii counts as a DOI only if none came before it" {
  expect listed_dois("10.1/a 10.1/b [pii]").doi == ["10.1/a"]
  expect listed_dois("10.1/b [pii]").doi == ["10.1/b"]
}
