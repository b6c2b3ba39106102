// Runs of the tool that turn on how an export is read: its pages, its identifiers and any damage.
import server/scenarios { CommandResult, read_file, run_command, write_file }
import ./main { refusal, run_searches, with_tool }
import ./samples { ames_lines, bell_lines, by_ames, cox_lines, ris_record, shifts }

const pubmed_article = "PMID- 111\nTI  - Sleep in shift workers\nFAU - Ames, Ann\nAU  - Ames A\n"
  + "SO  - J Sleep Res. 2020;29(3):1123-9.\n\n"

fn pubmed_record(pmid: Str, title: Str) -> Text {
  "PMID- {pmid}\nTI  - {title}\nFAU - Ames, Ann\nAU  - Ames A\n"
}

test "words for pages neither replace a real page nor keep its copy apart" with scenarios {
  words = each("no pagination", "No Pagination Specified", "unpaginated")
  doi = each("DO  - 10.1371/a|", "")
  title = "Exercise and mood in older adults"
  embase = ris_record(
    "T1  - {title}|A1  - Chen W.|Y1  - 2012//|JF  - PLoS ONE|VL  - 7|IS  - 3|SP  - {words}|{doi}DB  - Embase"
  )

  pubmed = "PMID- 222\nVI  - 7\nIP  - 3\nDP  - 2012\nTI  - {title}\nPG  - e33211\n"
    + "FAU - Chen, Wei\nAU  - Chen W\nJT  - PLoS ONE\n"
    + if doi == "" { "" } else { "AID - 10.1371/a [doi]\n" }

  with_tool(() => {
    expect run_searches([embase, pubmed]) == ris_record(
      "AU  - Chen, Wei|TI  - {title}|T2  - PLoS ONE|PY  - 2012|VL  - 7|IS  - 3|SP  - e33211|{doi}AN  - PMID:222|DB  - Embase"
    )
  })
}

test "Roman numerals are pages, and words aren't written" with scenarios {
  roman = by_ames("Sleep in shift workers", "SP  - xii|EP  - xiv")
    + by_ames("Sleep in shift workers", "SP  - VII")
  worded = by_ames("Diet in old age", "SP  - No Pagination Specified")
    + by_ames("Walking for depression", "SP  - 45|EP  - unpaginated")
  endnote = "%0 Journal Article\n%A Ames, Ann\n%T Yoga for back pain\n%P unpaginated\n"

  with_tool(() => {
    expect run_searches([roman + worded, endnote])
      == roman
        + ris_record("AU  - Ames, Ann|TI  - Diet in old age")
        + by_ames("Walking for depression", "SP  - 45")
        + ris_record("AU  - Ames, Ann|TI  - Yoga for back pain")
  })
}

test "Ovid's and CENTRAL's PMIDs keep records apart" with scenarios {
  lines = each("DB  - Ovid MEDLINE(R)|ID  - 111", "C3  - PUBMED 111,EMBASE 2003829999")
  with_tool(() => {
    expect run_searches([by_ames(shifts, lines), pubmed_record("222", shifts)])
      == by_ames(shifts, "AN  - PMID:111|{lines}") + by_ames(shifts, "AN  - PMID:222")
  })
}

test "Ovid's and CENTRAL's PMIDs merge records whose titles differ" with scenarios {
  lines = each("DB  - Ovid MEDLINE(R)|ID  - 111", "C3  - EMBASE 2003829999,PUBMED 111")
  (short, long) = ("Shift work and sleep", "Sleep among those who work in shifts")
  with_tool(() => {
    expect run_searches([by_ames(short, lines), pubmed_record("111", long)])
      == by_ames(long, "AN  - PMID:111|{lines}|TT  - {short}")
  })
}

test "Embase's ID is no PMID, and nor is one beside a PMID in AN" with scenarios {
  records = by_ames(shifts, "DB  - Embase|ID  - 111")
    + by_ames("Diet in old age", "DB  - Ovid MEDLINE(R)|AN  - 333|ID  - 7")
  with_tool(() => {
    expect run_searches([records, pubmed_record("222", shifts)])
      == by_ames(shifts, "AN  - PMID:222|DB  - Embase|ID  - 111")
        + by_ames("Diet in old age", "AN  - PMID:333|DB  - Ovid MEDLINE(R)|ID  - 7")
  })
}

test "a third record doesn't unite CENTRAL's PMID with another of Ovid's" with scenarios {
  with_tool(() => {
    write_file("central.ris", by_ames(shifts, "C3  - PUBMED 111,EMBASE 2003829999"))
    write_file("other.ris", ris_record("AU  - Ames, Ann|TI  - {shifts}"))
    write_file("ovid.ris", by_ames(shifts, "DB  - Ovid MEDLINE(R) ALL|ID  - 222"))
    expect run_command("central.ris other.ris ovid.ris -o all.ris") == CommandResult {
      stdout: """
        Search     Read  Repeats  Found earlier  Kept  Only here
        1 central     1        0              0     1          0
        2 other       1        0              1     0          0
        3 ovid        1        0              0     1          1
        Total         3        0              1     2          1

        Found by both  1  2  3
        1 central      1  1  0
        2 other        1  1  0
        3 ovid         0  0  1

        3 records read = 2 kept + 1 duplicate removed
        2 kept records resemble others that weren't merged with them. --log FILE lists them.

        """,
    }
  })
}

test "a number among words is no PMID or PMCID, and its field is carried along" with scenarios {
  pending = "|C2  - PMCID: pending as of March 2026"
  unrelated = ris_record(ames_lines + pending) + ris_record(bell_lines + pending)
  in_process = "C2  - PMC Journal - In Process; NIHMSID: 654321"
  proceedings = ris_record(
    "AU  - Dunn, Di|TI  - Coffee on the night shift|PY  - 2020"
      + "|DB  - Scopus|C2  - Proceedings of the 2019 Sleep Conference",
    "CONF",
  )

  with_tool(() => {
    written = run_searches([
      unrelated + ris_record("{cox_lines}|DO  - 10.1000/c|{in_process}"),
      ris_record("{cox_lines}|DO  - 10.1000/c|C2  - PMCID: 7000001; PMID: 333") + proceedings,
    ])

    merged = "|DO  - 10.1000/c|AN  - PMID:333|C2  - PMC7000001|{in_process}"
    expect written == unrelated + ris_record(cox_lines + merged) + proceedings
  })
}

test "a DOI that may go on after a space is kept as a note, and merges nothing" with scenarios {
  cut = ris_record("{ames_lines}|VL  - 4|DO  - 10.1016/j. sleep.2020.01.001")
    + ris_record("{ames_lines}|VL  - 9|DO  - 10.1016/j. sleep.2020.09.777")
  whole = ris_record("{bell_lines}|DO  - 10.1000/abc")
  with_tool(() => {
    expect run_searches([cut + whole.replace("abc", "abc. Epub 2020 Jan 5.")])
      == cut.replace("DO  - ", "N1  - DOI: ") + whole
  })
}

test "a DOI may be followed by a stop and another link, but only in a field of links"
    with scenarios {
  links = "UR  - https://doi.org/10.1000/a. https://press.example/9"
  naps = "AU  - Cox, Cy|TI  - Naps for night nurses"
  with_tool(() => {
    export = by_ames(shifts, links) + ris_record("{naps}|DO  - 10.1000/c. https://press.example/9")
    expect run_searches([export])
      == by_ames(shifts, "DO  - 10.1000/a|{links}")
        + ris_record("{naps}|N1  - DOI: 10.1000/c. https://press.example/9")
  })
}

test "neither a [pii] line nor a bracket around a DOI keeps its copies apart" with scenarios {
  by_ann = ris_record("{ames_lines}|DO  - 10.1093/aje/kwn123")
  by_bo = ris_record("{bell_lines}|DO  - 10.1000/abc")
  by_cy = ris_record("{cox_lines}|DO  - 10.1000/a(1)")
  with_tool(() => {
    written = run_searches([
      by_ann.replace("kwn123", "kwn123\nkwn123 [pii]")
        + by_bo.replace("10.1000/abc", "(doi:10.1000/abc)")
        + by_cy,
      "%0 Journal Article\n%A Ames, Ann\n%T {shifts}\n%D 2020\n%R 10.1093/aje/kwn123\nkwn123 [pii]\n\n",
      by_ann.replace("aje/", "aje/\n") + by_bo,
    ])

    expect written == by_ann + by_bo + by_cy
  })
}

test "a [pii] line is dropped from MEDLINE's DOI, and set off in a link" with scenarios {
  pubmed = "PMID- 111\nTI  - {shifts}\nFAU - Ames, Ann\nAID - 10.1093/aje/kwn123 [doi]\n"
    + "      kwn123 [pii]\nSO  - Am J Epidemiol. 2020.\n"
  (diet, link) =
    ("AU  - Bell, Bo|TI  - Diet in old age", "UR  - https://doi.org/10.1093/aje/kwn456")
  linked = ris_record("{diet}|{link}|kwn456 [pii]|AB  - [No abstract available]|AB  - Soup helps.")
  with_tool(() => {
    expect run_searches([pubmed, linked])
      == by_ames(shifts, "DO  - 10.1093/aje/kwn123|AN  - PMID:111")
        + ris_record("{diet}|DO  - 10.1093/aje/kwn456|{link}; kwn456 [pii]|AB  - Soup helps.")
  })
}

test "a PubMed export that stops in its last record is refused" with scenarios {
  with_tool(() => {
    write_file("pubmed.nbib", pubmed_article + "PMID- 33")
    expect run_command(each("pubmed.nbib", "pubmed.nbib -o all.ris --log log.csv")) == refusal(
      1,
      "pubmed.nbib:7: the record that starts here has no SO line, so the export may be cut short",
    )
    expect read_file("all.ris") is none and read_file("log.csv") is none
  })
}

test "a PubMed export may end with a book, which has no SO" with scenarios {
  book = "PMID- 333\nBTI - Handbook of sleep\nFAU - Bell, Bo\nAU  - Bell B\n"
  with_tool(() => {
    expect run_searches([pubmed_article + book])
      == by_ames(shifts, "AN  - PMID:111")
        + "TY  - BOOK\nAU  - Bell, Bo\nTI  - Handbook of sleep\nAN  - PMID:333\nER  - \n\n"
  })
}

test "one file may join all four formats" with scenarios {
  joined = "PMID- 111\nTI  - A trial of CONCEPT A\nFAU - Ames, Ann\nSO  - Sleep. 2020.\n\n"
    + "Provider: Example\n\nTY  - JOUR\nAU  - Bell, Bo\nTI  - Diet in old age\nER  - \n\n"
    + "%0 Thesis\n%A Cox, Cy\n%T Naps for night nurses\n"
    + "FN Clarivate Analytics Web of Science\nVR 1.0\n"
    + "PT J\nAU Dunn, Di\nTI Coffee on the\n   night shift\nER\n\nEF"

  with_tool(() => {
    expect run_searches([joined])
      == by_ames("A trial of CONCEPT A", "AN  - PMID:111")
        + ris_record("AU  - Bell, Bo|TI  - Diet in old age")
        + ris_record("AU  - Cox, Cy|TI  - Naps for night nurses", "THES")
        + ris_record("AU  - Dunn, Di|TI  - Coffee on the night shift")
  })
}

test "an export that starts on another format's last line stops the run there" with scenarios {
  (joined, line) = each(
    (
      "PMID- 123|OWN - NLM|TI  - Diet in old age|SO  - Appetite. 2011.%0 Journal Article|%T One study||%0 Journal Article|%T Two study|",
      4,
    ),
    ("%0 Journal Article|%T One study|%R 10.1000/aPT J|AU Cox, C|TI Diet in old age|ER|", 3),
    ("%0 Journal Article|%T One study|%R 10.1000/aPMID- 123|OWN - NLM|TI  - Diet in old age|", 3),
    ("PT J|TI One study|ERPT J|TI Diet in old age|ER|", 3),
  )

  with_tool(() => {
    write_file("a.txt", joined.replace("|", "\n"))
    expect run_command("a.txt") == refusal(
      1,
      "a.txt:{line}: a record starts in the middle of this line, so the one before may be cut short",
    )
  })
}
