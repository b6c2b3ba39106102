// Runs of the tool that list the doubtful pairs, or are given verdicts on them.
import server/scenarios { CommandResult, read_file, run_command, write_file }
import ./main { refusal, verdicts_csv, with_tool }
import ./samples { ames_lines, by_ames, ris_record, shifts }

const by_article_number = by_ames(shifts, "PY  - 2020|VL  - 12|SP  - e0123")
const by_page = "AU  - Ames A|TI  - {shifts}|PY  - 2020|VL  - 12|SP  - 1|EP  - 9"
const apnea = "[Sleep apnea in children with Down syndrome]."
const apnoea = "Sleep apnoea in children with Down's syndrome. [German]"

// Writes a.ris and b.ris, which have a doubtful pair of each kind.
pub fn write_doubtful_searches() {
  write_file(
    "a.ris",
    by_article_number
      + ris_record("AU  - Bell, Bo|TI  - {apnea}|PY  - 2021|VL  - 7|SP  - 100")
      + ris_record("AU  - Cox, Cy|TI  - Naps for nurses|DO  - 10.1000/a")
      + ris_record("AU  - Dunn, Di|TI  - Coffee on the night shift|DO  - 10.1000/c"),
  )

  write_file(
    "b.ris",
    ris_record(by_page)
      + ris_record("{by_page}|KW  - light")
      + ris_record("AU  - Bell B|TI  - {apnoea}|PY  - 2021|VL  - 7|SP  - 100")
      + ris_record("AU  - Cox C|TI  - Naps for nurses|DO  - 10.1000/b")
      + ris_record("AU  - Dunn D|TI  - Kaffee in der Nachtschicht|DO  - 10.1000/c"),
  )
}

test "the pairs to check are the look-alikes and the merges on a DOI alone" with scenarios {
  with_tool(() => {
    write_doubtful_searches()
    expect run_command("a.ris b.ris -o all.ris --pairs pairs.csv") == CommandResult {
      stdout: """
        Search  Read  Repeats  Found earlier  Kept  Only here
        1 a        4        0              0     4          3
        2 b        5        1              1     3          3
        Total      9        1              1     7          6

        Found by both  1  2
        1 a            4  1
        2 b            1  4

        9 records read = 7 kept + 2 duplicates removed
        6 kept records resemble others that weren't merged with them. --log FILE lists them.
        Pairs to check: 3

        """,
    }

    expect read_file("pairs.csv")?.replace("\r", "") == """
      \u{feff}verdict,source,other source,title,other title,citation,other citation,differs in
      ,a.ris:1,b.ris:1,{shifts},{shifts},"Ames, Ann | 2020 | vol. 12 | p. e0123",Ames A | 2020 | vol. 12 | p. 1-9,pages
      "","a.ris:9","b.ris:20","{apnea}","{apnoea}","Bell, Bo | 2021 | vol. 7 | p. 100","Bell B | 2021 | vol. 7 | p. 100",\"\"
      ,a.ris:23,b.ris:34,Coffee on the night shift,Kaffee in der Nachtschicht,"Dunn, Di | DOI 10.1000/c",Dunn D | DOI 10.1000/c,

      """
  })
}

test "a row that was written reads back, though its cells could pass for formulas" with scenarios {
  title = each("=Sleep, =work; \"rest\"", "-5 °C, +α & <i>β</i>", "@night")
  answer = each("same", "different")
  with_tool(() => {
    write_file("=c.ris", by_ames(title, "VL  - 1|SP  - 1") + by_ames("Naps", "VL  - 1|SP  - 1"))
    expect run_command("=c.ris --pairs v.csv").stderr.ends_with("Pairs to check: 1\n")

    write_file("v.csv", (read_file("v.csv") else "").replace("\n\"\"", "\n{answer}"))
    expect run_command("=c.ris --verdicts v.csv --pairs more.csv").stderr
      .ends_with(" different\nPairs to check: 0\n")
  })
}

test "verdicts from a spreadsheet settle every pair, with the searches in another order"
    with scenarios {
  with_tool(() => {
    write_doubtful_searches()
    write_file(
      "v.csv",
      """
        \u{feff}note;verdict;source;other source;title;other title
        "article number; same paper";Same;a.ris:1;b.ris:1;{shifts};{shifts}
        ;same;a.ris:9;b.ris:20;{apnea};{apnoea}
        ;SAME;a.ris:23;b.ris:34;;
        two trials;different;a.ris:17;b.ris:28;;
        ask later;;a.ris:1;a.ris:9;;

        """.replace("\n", "\r\n"),
    )

    expect run_command("b.ris a.ris -o all.ris --verdicts v.csv --pairs more.csv")
      == CommandResult {
        stdout: """
          Search  Read  Repeats  Found earlier  Kept  Only here
          1 b        5        1              0     4          1
          2 a        4        0              3     1          1
          Total      9        1              3     5          2

          Found by both  1  2
          1 b            4  3
          2 a            3  4

          9 records read = 5 kept + 4 duplicates removed
          Verdicts: 3 same, 1 different
          Pairs to check: 0

          """,
      }
  })
}

test "a verdict of same builds one entry from both whole entries" with scenarios {
  with_tool(() => {
    write_file("a.ris", by_article_number)
    write_file("b.ris", ris_record(by_page) + ris_record("{by_page}|KW  - light"))
    write_file("v.csv", "verdict,source,other source\nsame,a.ris:1,b.ris:1\n")
    outcome = run_command("a.ris b.ris --verdicts v.csv --log log.csv")
    expect outcome.stdout == by_ames(shifts, "PY  - 2020|VL  - 12|SP  - e0123|KW  - light")
    expect outcome.stderr.ends_with(
      "3 records read = 1 kept + 2 duplicates removed\nVerdicts: 1 same, 0 different\n"
    )
    expect read_file("log.csv")?.lines().get(2)
      == "b,b.ris:1,{shifts},1,found earlier,a.ris:1,my verdict,,"
  })
}

test "a record with no title joins the earlier of two that are called different" with scenarios {
  with_tool(() => {
    write_file("a.ris", by_ames(shifts, "DO  - 10.1111/supp"))
    write_file("b.ris", by_ames("Diet in old age", "DO  - 10.1111/supp"))
    write_file("c.ris", ris_record("AU  - Ames A|DO  - 10.1111/supp|KW  - untitled"))
    write_file("v.csv", verdicts_csv("different,b.ris:1,a.ris:1"))
    outcome = run_command("a.ris b.ris c.ris --verdicts v.csv")
    expect outcome.stdout
      == by_ames(shifts, "DO  - 10.1111/supp|KW  - untitled")
        + by_ames("Diet in old age", "DO  - 10.1111/supp")
    expect outcome.stderr.ends_with("1 duplicate removed\nVerdicts: 0 same, 1 different\n")
  })
}

test "verdicts may come in several files" with scenarios {
  (english, german) = ("Sleep in those who work shifts", "Schlaf bei Schichtarbeit")
  [signless, signed] = ["HER2", "HER2+"].map(marker => {
    ris_record("AU  - Bell, Bo|TI  - Outcomes in {marker} breast cancer|PY  - 2020")
  }) else panic("there are two")

  with_tool(() => {
    translated = ris_record("AU  - Ames A|TI  - {german}|DO  - 10.1007/a")
    write_file("a.ris", by_ames(english, "DO  - 10.1007/a") + translated + signless + signed)
    write_file("v.csv", verdicts_csv("same,a.ris:7,a.ris:1"))
    write_file("w.csv", verdicts_csv("different,a.ris:1,a.ris:13"))
    outcome = run_command("a.ris --verdicts v.csv --verdicts w.csv")
    expect outcome.stdout == by_ames(english, "DO  - 10.1007/a|TT  - {german}") + signed
    expect outcome.stderr.ends_with("Verdicts: 1 same, 1 different\n")
  })
}

test "a verdict holds for both readings of an export that's given twice" with scenarios {
  with_tool(() => {
    write_file("batches/1.ris", ris_record(ames_lines))
    write_file("v.csv", verdicts_csv("different,batches/1.ris:1,batches/2.ris:1"))
    expect run_command("batches batches/2.ris --verdicts v.csv --log log.csv").exit_code == 0
    expect read_file("log.csv")?.count("batches/2.ris:1,{shifts},2,") == 2
  })
}

test "a verdict that can't be obeyed stops the run before anything is written" with scenarios {
  with_tool(() => {
    signed = "Outcomes in HER2+ cancer"
    write_file("a.ris", by_ames(shifts, "DO  - 10.1000/a") + by_ames(shifts, "KW  - no DOI"))
    write_file(
      "b.ris",
      by_ames("Shift work and sleep", "DO  - 10.1000/b") + by_ames(signed, "PY  - 2020"),
    )
    for (rows, message) in [
      (
        "same,a.ris:7,b.ris:1",
        "2: calling a.ris:7 and b.ris:1 the same would put a.ris:1 and b.ris:1 into one entry, and they have different identifiers",
      ),
      (
        "same,a.ris:7,b.ris:7|different,b.ris:7,a.ris:1",
        "2: calling a.ris:7 and b.ris:7 the same would put a.ris:1 and b.ris:7 into one entry, and they are called different",
      ),
      (
        "same,a.ris:1,a.ris:7,SLEEP IN SHIFT-WORKERS.,{shifts}|different,a.ris:1,b.ris:1,{shifts},Naps",
        `3: the title at b.ris:1 is "Shift work and sleep", and not "Naps"`,
      ),
      (
        "same,b.ris:7,a.ris:1,Outcomes in HER2- cancer",
        "2: the title at b.ris:7 is \"{signed}\", and not \"Outcomes in HER2- cancer\"",
      ),
      ("same,a.ris:2,b.ris:1", `2: no record of this run starts at "a.ris:2"`),
      ("different,a.ris:1,c.ris:1", `2: no record of this run starts at "c.ris:1"`),
      ("same,a.ris:1", `2: no record of this run starts at ""`),
      ("different,a.ris:1, a.ris:1", "2: this row names a.ris:1 twice"),
      ("yes,a.ris:1,a.ris:7", `2: the verdict "yes" is neither same nor different`),
    ] {
      write_file("v.csv", verdicts_csv(rows))
      expect run_command("a.ris b.ris --verdicts v.csv --log log.csv")
        == refusal(1, "v.csv:{message}")
      expect read_file("log.csv") is none
    }
  })
}
