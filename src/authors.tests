fn same(a: Str, b: Str) -> Bool { parse(a).matches(parse(b)) and parse(b).matches(parse(a)) }

test "a name matches its abbreviations" {
  forms = [
    "Smith, John Adam",
    "Smith, J.A.",
    "Smith, J. A.",
    "Smith JA",
    "Smith J.A.",
    "Smith, J",
    "SMITH, JOHN A",
    "SMITH JA",
    "John A. Smith",
    "J.A. Smith",
    "Smith JA Jr",
    "Smith, John A., Jr.",
    "Smith",
  ]
  for a in forms {
    for b in forms { expect same(a, b) }
  }
}

expect same("van der Berg, Jan", each("Berg, J. van der", "Jan van der Berg", "Van Der Berg J"))
expect same("Müller, Jürgen", each("Muller J", "Mueller, J."))
expect same("O'Brien-Díaz, É.", "OBrien Diaz E")
expect same("Wang, Xiao-Ming", each("Wang XM", "Wang, Xiaoming", "Wang, X.-M."))
expect same("Lee, Ian", each("LEE, IAN", "LEE I", "I. LEE"))
expect same("World Health Organization", "World Health Organization,")

expect not same("Smith, John A.", each("Smith, Jane", "Smith JB", "Smith, A.J.", "Smyth JA"))
expect not same("Xu, L.", "Xue, L.")

expect is_placeholder(each("et al.", "[Anonymous]", "[No author name available]", ""))
expect not is_placeholder("王, 明")

test "any two names compare the same both ways" (a: Text, b: Text) {
  expect parse(a).matches(parse(a))
  expect parse(a).matches(parse(b)) == parse(b).matches(parse(a))
}

fn same_list(a: Str, b: Str) -> Bool {
  lists_match(a.split(';').map(name => parse(name)), b.split(';').map(name => parse(name)))
}

expect same_list(
  "Ames, Ann;Bell, Bo;Cox, Cy",
  each("Ames A", "Ames A;Bell B", "Ames A;Bel B;Cox C"),
)

expect not same_list(
  "Ames, Ann;Bell, Bo;Cox, Cy",
  each("Bell B;Ames A;Cox C", "Ames A;Dunn D;Eng E"),
)

expect not lists_match([], [])

fn fullest(lists: [Str]) -> Text {
  fullest_list(lists.map(list => list.split(';').map(name => copy name))).join(";")
}

test "the longest list gives the order, and the others spell out its names" {
  expect fullest(["Zorn, Zoe;Müller, M.;et al.", "Zorn Z;Muller M;Ames A"])
    == "Zorn, Zoe;Müller, M.;Ames A"
  expect fullest(["ZORN, ZOE;Ames, Ann", "Zorn, Zoe;Ames A"]) == "Zorn, Zoe;Ames, Ann"
}

test "lists that disagree are never interleaved" {
  expect fullest(["Bell, Bo;Ames, Ann", "Ames A;Bell B;Cox C"]) == "Ames A;Bell B;Cox C"
}

test "a name that could be either of two authors replaces neither" {
  expect fullest(["Ames A;Wang Y;Wang Y", "Ames, Ann;Wang, Yi"]) == "Ames, Ann;Wang Y;Wang Y"
}

test "a real name beats a placeholder" {
  expect fullest(["[No author name available]", "Li X"]) == "Li X"
}
