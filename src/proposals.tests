import ./samples { Variant }

test "the search keys miss no pair that matches" (a: Variant, b: Variant) {
  profiles = [a, b].map(variant => matching.profile(variant.record()))
  var links = List<Link>()
  _ = add_matches(profiles, [0, 1], edit links)
  expect links.map(link => link.evidence).first() == matching.evidence(profiles[0], profiles[1])
}
