fn range(text: Str) -> Text {
  pages = parse(text)
  "{pages.first}|{pages.last}|{pages.rest}"
}

expect range("1123-9") == "1123|1129|"
expect range("pp. 436 – 44") == "436|444|"
expect range("98--102") == "98|102|"
expect range("S12-5") == "S12|S15|"
expect range("S12-S5") == "S12|S15|"
expect range("S98-102") == "S98|S102|"
expect range("S-12-S-13") == "S-12|S-13|"
expect range("e1004") == "e1004||"
expect range("iii-iv") == "iii|iv|"
expect range("123-9; discussion 130-1") == "123|129|; discussion 130-1"
expect range("123-129.e4") == "123|129|.e4"
expect range("436-+") == "436||"
expect range("N.PAG-N.PAG") == "||"
expect range("bmjopen-2019-030123") == "bmjopen-2019-030123||"

expect range("45-non-paginated") == "45||"
expect range(each("unpaginated-45", "NA-45")) == "|45|"
expect range("no.e-1129") == "|1129|"
expect range("１２") == "１２||"
expect range(each("civil", "ill", "dim", "vv", "ic")) == "||"

test "every Roman numeral is a page, in either case" {
  values = [1000, 900, 500, 400, 100, 90, 50, 40, 10, 9, 5, 4, 1]
  symbols = ["m", "cm", "d", "cd", "c", "xc", "l", "xl", "x", "ix", "v", "iv", "i"]
  for number in 1..4000 {
    var numeral = "", left: Int = number
    for at, value in values {
      numeral.add(symbols[at].repeat(left / value))
      left %= value
    }

    for page in [numeral.upper_ascii(), numeral] { expect parse(page) == Pages { first: page } }
  }
}

// A range that would run backward is left as it was written.
expect range("128-3") == "128|3|"

test "a shortened range is the range that it was shortened from" (first: u16, length: u16) {
  (from, to) = ("{first}", "{Int(first) + length + 1}")
  shared = if from.size == to.size { from.common_prefix(to).size } else { 0 }
  for left_out in 0..=shared {
    expect parse("{from}-{to[left_out..]}") == Pages { first: from, last: to }
  }
}

test "any text can be read as pages" (text: Text) {
  span = parse(text).span()
  expect not span.conflicts_with(span)
}

fn conflict(a: Str, b: Str) -> Bool { parse(a).span().conflicts_with(parse(b).span()) }

expect not conflict("123-9", each("123-129", "123", "123-123", "", "123-129.e2"))
expect not conflict("e12", "E12")
expect conflict("123-9", each("123-139", "124-9", "S123-9"))

expect parse(each("1123", "998", "1123-1123")).may_end_at("1129")
expect parse("S12").may_end_at("S15") and parse("xii").may_end_at("XIV")
expect not parse(each("1129", "1130", "e77", "xii", "1123-5", "")).may_end_at("1129")

expect not parse_ends("061102-1", "061102-5")
  .span()
  .conflicts_with(parse(each("061102", "061102-1")).span())

expect parse_ends("061102-2", "061102-102") == Pages { first: "061102-2", last: "061102-102" }
expect parse_ends("3-1", "3-12").span().conflicts_with(parse_ends("3-13", "3-20").span())
