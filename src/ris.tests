import ./exports

// Reads one record, given its lines with | between them.
fn read_one(lines: Str) -> Reference { exports.read("{lines}|ER  -".replace("|", "\n"))[0] }

fn rewritten(lines: Str) -> Text {
  write(read_one(lines)).trim_suffix("\nER  - \n\n").replace("\n", "|")
}

test "older tags are written as the current ones, and unknown ones are kept" {
  expect rewritten(
    "TY  - jour|T1  - A title|A1  - Cox, C.|A1  - Ames, A.|JA  - J Sleep|JF  - Journal of Sleep|Y1  - 2015/05/28/|SP  - 436-44|N2  - Text|  wraps|KW  - a|b|U9  - mine|NOTE  - long tag"
  )
    == "TY  - JOUR|AU  - Cox, C.|AU  - Ames, A.|TI  - A title|T2  - Journal of Sleep|PY  - 2015|SP  - 436|EP  - 444|J2  - J Sleep|AB  - Text wraps|KW  - a|KW  - b|U9  - mine|N1  - NOTE: long tag|DA  - 2015/05/28/"
}

expect read_one("TY  - JOUR|AU  - Wu, Y.|A1  - Li, X.; Wu, Y.").authors
  == ["Wu, Y.", "Li, X.", "Wu, Y."]

expect read_one("TY  - JOUR|AU  - B|AU  - A|A1  - B|A1  - A").authors == ["B", "A"]
expect read_one("TY  - BOOK|BT  - Sleep").title == "Sleep"
expect read_one("TY  - CHAP|BT  - Sleep").journal == "Sleep"

expect read_one("TY  - JOUR|{each("PY  - 2015///", "DA  - May 28, 2015", "Y1  - 20150528")}").year
  == 2015

expect rewritten("TY  - |PY  - in press") == "TY  - GEN|DA  - in press"

expect rewritten("TY  - JOUR|SP  - 123|EP  - 9; quiz 130")
  == "TY  - JOUR|SP  - 123|EP  - 129; quiz 130"

expect rewritten("TY  - JOUR|SP  - 123-9|EP  - 129") == "TY  - JOUR|SP  - 123|EP  - 129"
