import ./bibliography
import ./encoding
import ./samples { bibliography_of }
import ./tagged { Damage }

fn converted(text: Str) -> Text {
  read("x", text).map(hit => ris.write(hit.reference)).join("").replace("ER  - \n", "ER\n")
}

test "a MEDLINE export" {
  medline_text = """
    PMID- 101
    OWN - NLM
    IS  - 1365-2869 (Electronic)
    VI  - 29
    IP  - 3
    DP  - 2020 Jun
    TI  - Sleep in shift workers: a
          randomised trial.
    PG  - 1123-9
    LID - S0140(20)1 [pii]
    LID - 10.1000/Sleep.1
          [doi]
    FAU - Zorn, Zoe
    AU  - Zorn Z
    CN  - Night Study Group
    AU  - Ames A
    TA  - J Sleep Res
    JT  - Journal of sleep research
    EIN - J Sleep Res. 2021. doi: 10.1000/other. PMID: 999
    MH  - Sleep
    PMC - PMC7
    AID - 10.1000/sleep.1 [doi]

    PMID- 102
    OWN - NLM
    BTI - Dreams

    OWN - ERIC
    TI  - Naps
    """

  expect converted(medline_text) == """
    TY  - JOUR
    AU  - Zorn, Zoe
    AU  - Night Study Group,
    AU  - Ames A
    TI  - Sleep in shift workers: a randomised trial.
    T2  - Journal of sleep research
    PY  - 2020
    VL  - 29
    IS  - 3
    SP  - 1123
    EP  - 1129
    DO  - 10.1000/sleep.1
    AN  - PMID:101
    C2  - PMC7
    SN  - 1365-2869 (Electronic)
    J2  - J Sleep Res
    N1  - Erratum in: J Sleep Res. 2021. doi: 10.1000/other. PMID: 999
    KW  - Sleep
    DA  - 2020 Jun
    ER

    TY  - BOOK
    TI  - Dreams
    AN  - PMID:102
    ER

    TY  - JOUR
    TI  - Naps
    ER


    """
}

expect read("x", "PMID- 1\nTI  - A\n\nTI  - B") fails Damage { line: 4, problem: :second_title }
expect read("x", "PMID- 1\nTY  - JOUR\nER  -\nPMID- 2").map(hit => hit.source.line) == [1, 2, 4]

test "a Web of Science export" {
  plain_text = """
    FN Clarivate Analytics Web of Science
    VR 1.0
    PT J
    AU Zorn, Z
       Ames, A
    AF Zorn, Zoe
       Ames, Ann
    TI Sleep in shift
       workers
    SO JOURNAL OF SLEEP RESEARCH
    DE sleep; shift
       work
    CR Cox C, 1999, SLEEP, V1, P1, DOI 10.1000/other
    PY 2020
    VL 29
    AR e77
    DI 10.1000/sleep.1
    UT WOS:000123
    PM 101
    ER

    PT B
    AU Bell, B
    TI Naps
    DT Article; Book Chapter
    BP 436
    EP +
    ER

    EF
    """

  expect converted(plain_text) == """
    TY  - JOUR
    AU  - Zorn, Zoe
    AU  - Ames, Ann
    TI  - Sleep in shift workers
    T2  - JOURNAL OF SLEEP RESEARCH
    PY  - 2020
    VL  - 29
    SP  - e77
    DO  - 10.1000/sleep.1
    AN  - PMID:101
    KW  - sleep
    KW  - shift work
    AN  - WOS:000123
    ER

    TY  - CHAP
    AU  - Bell, B
    TI  - Naps
    SP  - 436
    M3  - Article; Book Chapter
    ER


    """
}

expect read("x", "FN X\nPT J\nTI A\nPT J\nER") fails Damage { line: 2, problem: :unfinished }

test "an EndNote export" {
  endnote_text = """
    %0 Journal Article
    %A Zorn, Zoe
    %A Ames, Ann
    %T Sleep in 90
    % of nurses
    %J Sleep
    %P 1123-9
    %D 2020
    %K sleep
    nurses
    %R doi:10.1000/sleep.1
    %M 101
    %W NLM

    %0 Thesis
    %T Naps
    """

  expect converted(endnote_text) == """
    TY  - JOUR
    AU  - Zorn, Zoe
    AU  - Ames, Ann
    TI  - Sleep in 90 % of nurses
    T2  - Sleep
    PY  - 2020
    SP  - 1123
    EP  - 1129
    DO  - 10.1000/sleep.1
    AN  - PMID:101
    KW  - sleep
    KW  - nurses
    DP  - NLM
    ER

    TY  - THES
    TI  - Naps
    ER


    """
}

expect read("x", "%0 Book\n%T A\n\n%A Cox\n%T B") fails Damage { line: 5, problem: :second_title }
expect read("x", "%T A\n\n%0 Book") fails Damage { line: 1, problem: :outside_record }

const every_format = "TY  - BOOK\nAU  - Zorn, Zoé\nTI  - Sleep\n  well\nSP  - S12\nEP  - 5\nDO  - 10.1/a\nSN  - 0306406152\nER  - \n"
  + "PMID- 1\nAU  - Zorn Z\nTI  - Sleep well\nDP  - 2020\nPG  - S12-5\n"
  + "%0 Book\n%T Sleep well\n%U https://doi.org/10.1/a\n"
  + "PT J\nAU Zorn, Z\nTI Sleep well\nPM 1\nER\n"

// Each change sets one byte, or cuts the export off there.
test "a damaged export is refused, or gives a bibliography that reads back" (
  changes: [(u16, u8?); 2],
) {
  var bytes = copy every_format.bytes
  for (position, new_byte) in changes {
    at = Int(position) % bytes.size
    if new_byte is some(byte) { bytes[at] = byte } else { bytes.truncate(at + 1) }
  }

  hits = read("x", encoding.decode(bytes).text) catch _ { return }
  records = hits.map(hit => hit.reference)
  entries = bibliography.build(records, List.filled(records.size, Size(0)), 1).entries
  written = entries.map(entry => ris.write(entry)).join("")
  expect read("x", written).map(hit => hit.reference.ids) == entries.map(entry => entry.ids)
}

// A stray line after a PMID once hid it.
expect read("x", "PMID- 1\nA")[0].reference.ids.pmid == ["1"]

// One paper, with a first and a last page that may be blank, in each way that a format gives them.
fn paged_exports(first: Str, last: Str) -> List<Text> {
  range = if last == "" { copy first } else { "{first}-{last}" }
  [
    "TY  - JOUR\nAU  - Ames A\nTI  - Sleep in shift workers\nSP  - {first}\nEP  - {last}\nER  -\n",
    "TY  - JOUR\nAU  - Ames A\nTI  - Sleep in shift workers\nSP  - {range}\nER  -\n",
    "OWN - ERIC\nAU  - Ames A\nTI  - Sleep in shift workers\nPG  - {range}\n",
    "%0 Journal Article\n%A Ames A\n%T Sleep in shift workers\n%P {range}\n",
    "PT J\nAU Ames A\nTI Sleep in shift workers\nBP {first}\nEP {last}\nER\n",
  ]
}

// Text with no digit and no Roman numeral, though some of it has only a numeral's letters.
data Wording { words: List<u8> where 1 <= it.size <= 4, gap: u8 }

fn Wording.text(self) -> Text {
  words = ["no", "unpaginated", "N", "PAG", "e", "S", "mild", "CIVIL", "ill", "página", "+", "?"]
  gaps = [" ", "-", ".", "/", " – "]
  @words.map(word => words[Int(word) % words.size]).join(gaps[Int(@gap) % gaps.size])
}

test "words in place of a page are as good as no page, in every format" (wording: Wording) {
  words = wording.text()
  for (first, last) in [("1123", "1129"), ("S-12", "S-19"), ("xii", "XIV")] {
    real = paged_exports(first, last)[0]
    for (worded, blank) in [
      (paged_exports(words, ""), paged_exports("", "")),
      (paged_exports("", words), paged_exports("", "")),
      (paged_exports(words, words), paged_exports("", "")),
      (paged_exports(first, words), paged_exports(first, "")),
    ] {
      for format, text in worded {
        expect bibliography_of([text]) == bibliography_of([blank[format]])
        expect bibliography_of([text, real]) == bibliography_of([real])
        expect bibliography_of([real, text]) == bibliography_of([real])
      }
    }
  }
}

test "words in place of the first page leave the last page as the last" (wording: Wording) {
  words = wording.text()
  real = paged_exports("1123", "1129")[0]
  for format, text in paged_exports(words, "1129") {
    // In one field, S-1129 is a single page, and so is bmj-open-1129.
    is_one_field = format is 1..=3
    if is_one_field and (words.size <= 2 or words.has('-') or words.contains("–")) { continue }

    expect bibliography_of([text]) == bibliography_of([paged_exports("", "1129")[0]])
    expect bibliography_of([text, real]) == bibliography_of([real])
    expect bibliography_of([text, paged_exports("1130", "1135")[0]]).count("TY  - ") == 2
  }
}

test "words don't hide a page that's in another field" (wording: Wording) {
  words = wording.text()
  expected = "TY  - JOUR\nSP  - e77\nER\n\n"
  expect converted("PT J\nBP {words}\nAR e77\nER") == expected
  expect converted("TY  - JOUR\nSP  - {words}\nSP  - e77\nER  -") == expected
  expect converted("TY  - JOUR\nSP  - e77\nSP  - {words}\nER  -") == expected
}

test "text after a MEDLINE or EndNote record isn't part of its last field" {
  expect read("x", "%0 Book\n%R 10.1/a\n\nProvider: X\n")[0].reference.ids.doi == ["10.1/a"]
  expect read("x", "%0 Book\n%R 10.1/a\n\u{1a}")[0].reference.ids.doi == ["10.1/a"]
  expect read("x", "PMID- 1\nAU  - Ames A\n\n2.\nPMID- 2")[0].reference.authors == ["Ames A"]
  expect read("x", "PMID- 1\nTI  - Sleep\n\nFN Clarivate\nVR 1.0\nPT J\nER\n") fails Damage {
    line: 4,
    problem: :no_end_of_file,
  }

  expect read("x", " %0 Book\n %T A\n\n %0 Book\n %T B\n") fails Damage {
    line: 4,
    problem: :run_together,
  }
}

const list_items: List<Text> = [
  "Ames, Ann",
  "Dubois, Ren&eacute;",
  "Ren&#233; Dubois",
  "Sleep &amp; Work Group",
  "AT&T",
  "R & D",
]

test "a list of names or keywords is split between its items, and nowhere else" (picks: List<u8>) {
  items = picks.map(pick => list_items[Int(pick) % list_items.size])
  list = items.join("; ")
  for text in ["TY  - JOUR\nAU  - {list}\nER  -", "PMID- 1\nAU  - {list}", "%0 Book\n%A {list}"] {
    expect read("x", text)[0].reference.authors == items
  }

  keywords = read("x", "PT J\nDE {list}\nER")[0].reference.details
  expect keywords.map(keyword => keyword.value) == items
}

test "a last page with no first page stays a last page" {
  whole = paged_exports("1123", "1129")[0]
  only_last = "TY  - JOUR\nAU  - Ames A\nTI  - Sleep in shift workers\nEP  - 1129\nER  -\n"
  expect bibliography_of([only_last, whole]) == bibliography_of([whole])

  first_run = bibliography_of([paged_exports("N.PAG", "1129")[0]])
  expect bibliography_of([first_run, whole]) == bibliography_of([whole])
}

fn page_lines(written: Str) -> List<Text> {
  written.lines().filter(line => line[..min(2, line.size)] is "SP" | "EP").map(line => copy line)
}

fn line_if_real(tag: Str, page: Str) -> List<Text> {
  if page is "" | "unpaginated" { [] } else { ["{tag}  - {page}"] }
}

test "each real page is written in its own place, and merges alike in this run or a later one" {
  whole = paged_exports("1123", "1129")[0]
  for first in ["", "unpaginated", "1123"] {
    for last in ["", "unpaginated", "1129", "1135"] {
      for format, text in paged_exports(first, last) {
        // In one field, a page after a bare dash is taken for the first.
        if format is 1..=3 and first == "" { continue }

        first_run = bibliography_of([text])
        expect page_lines(first_run) == line_if_real("SP", first) + line_if_real("EP", last)

        merged = (if last == "1135" { first_run } else { "" }) + bibliography_of([whole])
        expect bibliography_of([text, whole]) == merged
        expect bibliography_of([first_run, whole]) == merged
      }
    }
  }
}
