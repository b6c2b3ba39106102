fn same(a: Str, b: Str) -> Bool { parse(a).is_same(parse(b)) }

fn similar(a: Str, b: Str) -> Bool {
  (first, second) = (parse(a), parse(b))
  is_similar = first.is_similar(second)
  expect second.is_similar(first) == is_similar
  if is_similar {
    expect first.outlines().any(outline => second.outlines().has(outline))
  }

  is_similar
}

expect same("TNF-α & follow-up in <i>E. coli</i>", "[TNF-alpha and followup in E coli].")
expect not same("", "?")

expect similar(
  "Tumour haemorrhage: a randomised trial",
  each("Tumor hemorrhage - a randomized trial", "Tumour haemorrhage"),
)

expect similar("Sleep in nurses. [Review] [45 refs]", "Sleep in nurses")
expect not similar("Sleep in nurses: a trial", "Sleep in nurses: a survey")
expect not similar("Sleep, part II", "Sleep, part III")
expect not similar("Sleep in 10000 nurses", "Sleep in 10001 nurses")
expect not similar("Sleep in men", "Sleep in women")
expect not similar("Typical hypertension", each("Atypical hypertension", "Typical hypotension"))

expect parse(each("Editorial", "Authors' reply", "Letter to the Editor", "Vorwort", ""))
  .is_generic()

expect not parse(each("Deep learning", "糖尿病的早期诊断与治疗")).is_generic()

test "several signs in one place are compared in order" {
  genotypes: List<Text> = ["+/+", "+/-", "-/+", "-/-"]
  for a in genotypes {
    for b in genotypes { expect same("ApoE{a} mice", "ApoE {b} mice") == (a == b) }
  }

  expect not similar("ApoE+/- mice", "ApoE-/-mice")
}

expect not similar("<65 years", ">65 years")
expect not similar("Outcomes in HER2+", each("Outcomes in HER2-", "Outcomes in HER2–: a trial"))
expect not similar("A shift of +5 hours", "A shift of &minus;5 hours")
expect same("A shift of +5 hours", "A shift of -5 hours")
expect same("Sleep if HIV+ - a trial", each("Sleep if HIV - a trial", "Sleep if HIV+: a trial"))
expect not similar("Sleep if HIV+ - a trial", "Sleep if HIV- - a trial")
expect same("HER-2+ ER- cancer", "HER2+ ER- cancer")
expect same("Vitamin+ D- mice", "VitaminD- mice")
