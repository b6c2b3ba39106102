// Runs of the tool that turn on which records merge, and on what their entry is given.
import server/scenarios { CommandResult, read_file, run_command, write_file }
import ./main { run_searches, verdicts_csv, with_tool }
import ./samples { ames_lines, by_ames, cox_lines, ris_record, shifts }

fn in_supplement(title: Str) -> Text { ris_record("TI  - {title}|DO  - 10.1111/supp") }

fn handbook(volume_line: Str) -> Text {
  by_ames("Handbook of sleep", "PY  - 2020|{volume_line}SN  - 9780804429573", "BOOK")
}

test "a record that resembles two with different DOIs joins the closer one" with scenarios {
  first = by_ames(shifts, "PY  - 2020|DO  - 10.1000/a")
  second = ris_record(
    "AU  - Ames A|TI  - {shifts}|T2  - J Sleep Res|PY  - 2020|SP  - 1123|DO  - 10.1000/b"
  )
  endnote = "%0 Journal Article\n%A Ames, Ann\n%T {shifts}\n%J Journal of Sleep Research\n"
    + "%D 2020\n%P 1123-9\n"

  with_tool(() => {
    expect run_searches([first + second, endnote])
      == first + by_ames(
        shifts,
        "T2  - Journal of Sleep Research|PY  - 2020|SP  - 1123|EP  - 1129|DO  - 10.1000/b",
      )
  })
}

test "a title that another database translates still merges by its DOI" with scenarios {
  (english, german) = ("Sleep in those who work shifts", "Schlaf bei Schichtarbeit")
  translated = ris_record("AU  - Ames A|TI  - {german}|DO  - 10.1007/a")
  with_tool(() => {
    expect run_searches([by_ames(english, "DO  - 10.1007/a"), translated])
      == by_ames(english, "DO  - 10.1007/a|TT  - {german}")
  })
}

test "the log points out a merge of two titles, though each has a copy of its own" with scenarios {
  with_tool(() => {
    for (name, title) in [("c.ris", shifts), ("d.ris", "Diet in old age")] {
      write_file(name, by_ames(title, "DO  - 10.1/s") + by_ames(title, "DO  - 10.1/s|PY  - 2020"))
    }

    expect run_command("c.ris d.ris -o all.ris --log log.csv").stdout
      .ends_with("4 records read = 1 kept + 3 duplicates removed\n")
    expect read_file("log.csv")?.count("same DOI but not the same title") == 1
  })
}

test "two abstracts under their supplement's DOI stay two, and each gets its copy" with scenarios {
  lines = "PY  - 2020|VL  - 29|SP  - S12|DO  - 10.1111/supp"
  abstracts = [shifts, "Diet in old age"].map(title => {
    "AU  - Ames, Ann|AU  - Bell, Bo|TI  - {title}|{lines}"
  })

  central =
    ris_record("AU  - Ames A|AU  - Bell B|TI  - DIET IN OLD AGE|DO  - 10.1111/supp|KW  - diet")
  with_tool(() => {
    expect run_searches([ris_record(abstracts[0]) + ris_record(abstracts[1]), central])
      == ris_record(abstracts[0]) + ris_record("{abstracts[1]}|KW  - diet")
  })
}

test "a record with no title doesn't unite a supplement's abstracts" with scenarios {
  with_tool(() => {
    untitled = ris_record("DO  - 10.1111/supp")
    diet_abstract = in_supplement("Diet in old age")
    write_file("a.ris", in_supplement("Yoga for back pain") + diet_abstract + untitled)
    write_file("b.ris", in_supplement(shifts) + diet_abstract)
    expect run_command("a.ris b.ris -o all.ris") == CommandResult {
      stdout: """
        Search  Read  Repeats  Found earlier  Kept  Only here
        1 a        3        1              0     2          1
        2 b        2        0              1     1          1
        Total      5        1              1     3          2

        Found by both  1  2
        1 a            2  1
        2 b            1  2

        5 records read = 3 kept + 2 duplicates removed
        3 kept records resemble others that weren't merged with them. --log FILE lists them.

        """,
    }
  })
}

test "a folder's batches are one search when they list a supplement's abstracts" with scenarios {
  with_tool(() => {
    write_file("batches/1.ris", in_supplement(shifts))
    write_file("batches/2.ris", in_supplement("Diet in old age"))
    expect run_command("batches").stdout == in_supplement(shifts) + in_supplement("Diet in old age")
  })
}

test "in a supplement, a title that a PMID shows to be a translation brings its copies"
    with scenarios {
  (english, german) = ("Sleep in those who work shifts", "Schlaf bei Schichtarbeit")
  (doi, both_ids) = ("DO  - 10.1000/supp", "DO  - 10.1000/supp|AN  - PMID:111")
  marks = "DB  - Search: a|DB  - Search: b|DB  - Search: c"
  with_tool(() => {
    write_file("a.ris", by_ames(english, both_ids) + by_ames("Diet in old age", doi))
    write_file("b.ris", by_ames(german, both_ids))
    write_file("c.ris", by_ames(german, doi))
    expect run_command("a.ris b.ris c.ris --mark-searches").stdout
      == by_ames(english, "{both_ids}|TT  - {german}|{marks}")
        + by_ames("Diet in old age", "{doi}|DB  - Search: a")
  })
}

test "two teams' abstracts with one title and one DOI are two entries and a pair" with scenarios {
  title = "TI  - An unusual cause of abdominal pain"
  by_ann = ris_record("AU  - Ames, Ann|{title}|PY  - 2020|SP  - S12|DO  - 10.1000/supp")
  by_bo =
    ris_record("AU  - Bell, Bo|AU  - Dunn, Di|{title}|PY  - 2020|SP  - S340|DO  - 10.1000/supp")
  all = by_ann + by_bo + ris_record("{cox_lines}|SP  - S50|DO  - 10.1000/supp")
  with_tool(() => {
    write_file("a.ris", all)
    write_file(
      "b.ris",
      ris_record("{title}|DO  - 10.1000/supp") + by_bo.replace(", Bo", " B").replace(", Di", " D"),
    )

    expect run_command("a.ris b.ris -o all.ris --pairs pairs.csv").stdout == """
      Search  Read  Repeats  Found earlier  Kept  Only here
      1 a        3        0              0     3          1
      2 b        2        0              2     0          0
      Total      5        0              2     3          1

      Found by both  1  2
      1 a            3  2
      2 b            2  2

      5 records read = 3 kept + 2 duplicates removed
      3 kept records resemble others that weren't merged with them. --log FILE lists them.
      Pairs to check: 1

      """

    expect read_file("all.ris") == all

    write_file("v.csv", verdicts_csv("same,a.ris:1,a.ris:9"))
    expect run_command("a.ris b.ris --verdicts v.csv").stdout.count("TY  - ") == 2
  })
}

test "a copy with no page joins its own team's abstract, though that's the later" with scenarios {
  title = "TI  - An unusual cause of abdominal pain"
  by_ann = ris_record("AU  - Ames, Ann|{title}|PY  - 2020|SP  - S12|DO  - 10.1000/supp")
  by_bo = "AU  - Bell, Bo|AU  - Dunn, Di|{title}|PY  - 2020|SP  - S340|DO  - 10.1000/supp"
  unpaged = ris_record("AU  - Bell B|AU  - Dunn D|{title}|DO  - 10.1000/supp|KW  - pain")
  with_tool(() => {
    expect run_searches([by_ann + ris_record(by_bo), unpaged])
      == by_ann + ris_record("{by_bo}|KW  - pain")
  })
}

test "titles with opposite signs stay apart, and one with no sign joins the first" with scenarios {
  titles = [
    "Outcomes in HER2+ breast cancer",
    "Outcomes in HER2- breast cancer",
    "Falls in patients <65 years",
    "Falls in patients >65 years",
    "Na+/K+-ATPase in the kidney",
  ]

  signed = titles.map(title => by_ames(title, "PY  - 2020"))
  signless = by_ames("Outcomes in HER2 breast cancer", "PY  - 2020|KW  - signless")
    + by_ames("Na-K-ATPase in the kidney", "PY  - 2020")
  with_tool(() => {
    expect run_searches([signed.join(""), signless])
      == by_ames(titles[0], "PY  - 2020|KW  - signless") + signed[1..].join("")
  })
}

test "a set's volumes stay apart under its ISBN, as look-alikes" with scenarios {
  volumes = handbook("VL  - 1|") + handbook("VL  - 2|")
  with_tool(() => {
    write_file("a.ris", volumes)
    write_file("b.ris", handbook(""))
    outcome = run_command("a.ris b.ris --log log.csv")
    expect outcome.exit_code == 0 and outcome.stdout == volumes
    expect read_file("log.csv")?.replace("\r", "") == """
      \u{feff}search,source,title,entry,outcome,merged with,because,resembles,differs in
      a,a.ris:1,Handbook of sleep,1,kept,b.ris:1,same ISBN and title,a.ris:9,volume
      b,b.ris:1,Handbook of sleep,1,found earlier,a.ris:1,same ISBN and title,a.ris:9,
      a,a.ris:9,Handbook of sleep,2,kept,,,a.ris:1,volume

      """
  })
}

test "a dataset or a patent isn't its article, and a GEN isn't a book with another ISBN"
    with scenarios {
  guide = "AU  - Bell, Bo|TI  - A guide to shift work|PY  - 2020"
  dataset = ris_record("{ames_lines}|DO  - 10.5061/dryad.1", "DATA")
  generic = ris_record("{guide}|SN  - 9780804429573", "GEN")
  printed = by_ames(shifts, "T2  - Sleep|PY  - 2020|VL  - 4|SP  - 100|EP  - 110")
  book = ris_record("{guide}|SN  - 9780306406157", "BOOK")
  report = ris_record(cox_lines, "RPRT")
  in_endnote = "%A Ames, Ann\n%T {shifts}\n%D 2020\n\n"
  with_tool(() => {
    written = run_searches([
      dataset + generic + ris_record(cox_lines, "GEN"),
      printed + book + report,
      "%0 Patent\n{in_endnote}%0 Dataset\n{in_endnote}",
    ])

    expect written == dataset + generic + report + printed + book + ris_record(ames_lines, "PAT")

    _ = run_command("search0 search1 --pairs pairs.csv")
    expect read_file("pairs.csv")?.lines().map(row => copy (row.cut_last(',').1 else ""))
      == ["differs in", "kind", "isbn"]
  })
}

test "a GEN's ISBN doesn't part it from a book that gives none" with scenarios {
  guide = "AU  - Bell, Bo|TI  - A guide to shift work|PY  - 2020"
  with_tool(() => {
    expect run_searches([
      ris_record("{guide}|SN  - 9780804429573", "GEN"),
      ris_record(guide, "BOOK"),
    ]) == ris_record("{guide}|N1  - SN: 9780804429573", "BOOK")
  })
}

test "a group that PubMed lists first stays first beside its Web of Science copy" with scenarios {
  title = "Dexamethasone in hospital"
  wos = "PT J\nAU Horby, P\n   Lim, W\nAF Horby, Peter\n   Lim, Wei\n"
    + "CA RECOVERY Collaborative Group\nTI {title}\nPM 111\nER\n"
  pubmed = "PMID- 111\nTI  - {title}\nCN  - RECOVERY Collaborative Group\n"
    + "FAU - Horby, Peter\nAU  - Horby P\nFAU - Lim, Wei\nAU  - Lim W\n"

  with_tool(() => {
    expect run_searches(each([wos, pubmed], [pubmed, wos])) == ris_record(
      "AU  - RECOVERY Collaborative Group,|AU  - Horby, Peter|AU  - Lim, Wei|TI  - {title}|AN  - PMID:111"
    )
  })
}

test "a stand-in for a title or an abstract is written only if no copy has more" with scenarios {
  in_pubmed = "PMID- 5|TI  - [Not Available].|FAU - Ames, Ann|DP  - 2020|SO  - Rev Prat. 2020.||"
    + "PMID- 6|TI  - [Not Available].|FAU - Bell, Bo|DP  - 2020|SO  - Rev Prat. 2020.|"
  by_ann = by_ames("Le sommeil", "PY  - 2020|AN  - PMID:5|AB  - Naps help.")
  by_bo = ris_record(
    "AU  - Bell, Bo|TI  - [Not Available].|PY  - 2020|AN  - PMID:6|AB  - [No abstract available]"
  )
  with_tool(() => {
    written = run_searches([
      in_pubmed.replace("|", "\n"),
      by_ann.replace("Naps help.", "[No abstract available]") + by_bo,
      by_ann,
    ])

    expect written == by_ann + by_bo
  })
}
