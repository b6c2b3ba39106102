fn same(a: Str, b: Str) -> Bool { parse(a).matches(parse(b)) and parse(b).matches(parse(a)) }

test "a name matches its abbreviations" {
  forms = [
    "Smith, John Adam",
    "Smith, J.A.",
    "Smith, J. A.",
    "Smith JA",
    "Smith J.A.",
    "Smith, J",
    "SMITH, JOHN A",
    "SMITH JA",
    "John A. Smith",
    "J.A. Smith",
    "Smith JA Jr",
    "Smith, John A., Jr.",
    "Smith",
  ]
  for a in forms {
    for b in forms { expect same(a, b) }
  }
}

expect same("van der Berg, Jan", each("Berg, J. van der", "Jan van der Berg", "Van Der Berg J"))
expect same("Müller, Jürgen", each("Muller J", "Mueller, J."))
expect same("O'Brien-Díaz, É.", "OBrien Diaz E")
expect same("Wang, Xiao-Ming", each("Wang XM", "Wang, Xiaoming", "Wang, X.-M."))
expect same("Lee, Ian", each("LEE, IAN", "LEE I", "I. LEE"))
expect same("World Health Organization", "World Health Organization,")

expect not same("Smith, John A.", each("Smith, Jane", "Smith JB", "Smith, A.J.", "Smyth JA"))
expect not same("Xu, L.", "Xue, L.")

expect is_placeholder(each("et al.", "[Anonymous]", "[No author name available]", ""))
expect not is_placeholder("王, 明")

test "any two names compare the same both ways" (a: Text, b: Text) {
  expect parse(a).matches(parse(a))
  expect parse(a).matches(parse(b)) == parse(b).matches(parse(a))
}

fn same_list(a: Str, b: Str) -> Bool {
  lists_match(a.split(';').map(name => parse(name)), b.split(';').map(name => parse(name)))
}

expect same_list(
  "Ames, Ann;Bell, Bo;Cox, Cy",
  each("Ames A", "Ames A;Bell B", "Ames A;Bel B;Cox C"),
)

expect not same_list(
  "Ames, Ann;Bell, Bo;Cox, Cy",
  each("Bell B;Ames A;Cox C", "Ames A;Dunn D;Eng E"),
)

expect not lists_match([], [])

fn fullest(lists: [Str]) -> Text {
  fullest_list(lists.map(list => Byline { names: list.split(';').map(name => copy name) }))
    .join(";")
}

test "the longest list gives the order, and the others spell out its names" {
  expect fullest(["Zorn, Zoe;Müller, M.;et al.", "Zorn Z;Muller M;Ames A"])
    == "Zorn, Zoe;Müller, M.;Ames A"
  expect fullest(["ZORN, ZOE;Ames, Ann", "Zorn, Zoe;Ames A"]) == "Zorn, Zoe;Ames, Ann"
}

test "lists that disagree are never interleaved" {
  expect fullest(["Bell, Bo;Ames, Ann", "Ames A;Bell B;Cox C"]) == "Ames A;Bell B;Cox C"
}

test "a name that could be either of two authors replaces neither" {
  expect fullest(["Ames A;Wang Y;Wang Y", "Ames, Ann;Wang, Yi"]) == "Ames, Ann;Wang Y;Wang Y"
}

test "a real name beats a placeholder" {
  expect fullest(["[No author name available]", "Li X"]) == "Li X"
}

// The claims take `parse` on trust, so these tests know who each name is without asking it. Even
// as initials, no two of these people could be each other, though many come close.
table Person | surname: Str     | given: Str {
  john_smith | "Smith"          | "John Adam"
  other_john | "Smith"          | "John Bruce"
  adam_smith | "Smith"          | "Adam John"
  smithson   | "Smithson"       | "John Adam"
  adam_john  | "John"           | "Adam"
  chen       | "Chen"           | "Guo Ying"
  cheng      | "Cheng"          | "Ying"
  li         | "Li"             | "Na"
  lin        | "Lin"            | "Ai"
  van_berg   | "van der Berg"   | "Jan"
  de_berg    | "de Berg"        | "Jan"
  muller     | "Müller"         | "Jürgen"
  garcia     | "García-Márquez" | "Éva"
}

type Spelling = full | given_first | dotted | spaced | medline | capitals

fn Person.written(self, spelling: Spelling) -> Text {
  initials = @given.words().map(name => name.first_chars(1))
  match spelling {
    :full => "{@surname}, {@given}"
    :given_first => "{@given} {@surname}"
    :dotted => "{@surname}, {initials.join(".")}."
    :spaced => "{@surname} {initials.join(". ")}."
    :medline => "{@surname} {initials.join("")}"
    :capitals => unicode.upper("{@surname}, {initials.join("")}")
  }
}

test "two names match just when they're one person's, however each is spelled" {
  names = Person.all.flat_map(person => Spelling.all.map(way => (person, person.written(way))))
  for (person, name) in names {
    matched = names.filter(((_, other)) => parse(name).matches(parse(other)))
    expect (name, matched) == (name, names.filter(((other, _)) => other == person))
  }
}

type Lists = List<(List<Person>, Spelling)> where 1 <= it.size <= 4

test "the fullest list has the people of a longest list, in its order" (lists: Lists) {
  names = fullest_list(lists.map(((people, way)) => Byline {
    names: people.map(person => person.written(way)),
  }))

  listed = names.filter_map(name => {
    Person.all.first_where(person => Spelling.all.any(way => person.written(way) == name))
  })

  expect lists.any(((people, _)) => people == listed)
  expect lists.all(((people, _)) => people.size <= listed.size)
}

test "a name isn't replaced by another that has the same letters" {
  expect fullest(["Cheng Y;Li X", "Chen, G.Y."]) == "Cheng Y;Li X"
}

expect same("Wang, Xiao-Ming", "Wang Xiaoming")
expect same("王, 明", "王明")
