// Runs of the tool with --mark-searches.
import server/scenarios { read_file, run_command, write_file }
import ./main { verdicts_csv, with_tool }
import ./main_verdicts { write_doubtful_searches }
import ./samples { by_ames, ris_record, shifts }

const bell = "AU  - Bell, Bo|TI  - Diet and mood in old age|PY  - 2019"
const cox = "AU  - Cox, Cy|TI  - Naps for night nurses|PY  - 2021"

// An article that ends with a mark for each of these searches.
fn marked(lines: Str, names: [Str]) -> Text {
  ris_record(lines + names.map(name => "|DB  - Search: {name}").join(""))
}

fn marked_output(arguments: Str) -> Text {
  outcome = run_command("{arguments} --mark-searches")
  expect outcome.exit_code == 0
  outcome.stdout
}

test "each entry ends by naming the searches that found it, once each" with scenarios {
  ames =
    "AU  - Ames, Ann|TI  - {shifts}|T2  - J Sleep Res|PY  - 2020|VL  - 12|SP  - 1123|EP  - 1129"
      + "|DO  - 10.1000/a"

  with_tool(() => {
    write_file(
      "pubmed.nbib",
      "PMID- 111\nTI  - {shifts}\nFAU - Ames, Ann\nTA  - J Sleep Res\nDP  - 2020\nVI  - 12\n"
        + "PG  - 1123-9\nAID - 10.1000/a [doi]\nSO  - J Sleep Res. 2020;12:1123-9.\n",
    )

    repeated = ris_record("{bell}|DB  - Embase")
    write_file("embase.ris", repeated + ris_record("{ames}|DB  - Embase|KW  - sleep") + repeated)
    write_file(
      "wos.txt",
      "FN Clarivate Analytics Web of Science\nVR 1.0\n"
        + "PT J\nAU Cox, Cy\nTI Naps for night nurses\nPY 2021\nER\n\n"
        + "PT J\nAU Ames, Ann\nTI {shifts}\nPY 2020\nDI 10.1000/a\nER\n\nEF\n",
    )

    expect marked_output("pubmed.nbib embase.ris wos.txt")
      == marked("{ames}|AN  - PMID:111|DB  - Embase|KW  - sleep", ["pubmed", "embase", "wos"])
        + marked("{bell}|DB  - Embase", ["embase"])
        + marked(cox, ["wos"])
  })
}

test "marks have the searches' names in the tables, in the order they were given" with scenarios {
  with_tool(() => {
    write_file("wos/1.ris", ris_record(bell))
    write_file("wos/2.ris", ris_record(cox) + ris_record(bell))
    write_file("none.ris", "")
    write_file("2026/hand.ris", ris_record(cox) + ris_record(bell))
    write_file("2027/hand.ris", ris_record(cox))
    expect run_command("--mark-searches wos none.ris 2027/hand.ris 2026/hand.ris").stdout
      == marked(bell, ["wos", "2026/hand.ris"])
        + marked(cox, ["wos", "2027/hand.ris", "2026/hand.ris"])
    expect marked_output("2027/hand.ris 2027/hand.ris") == marked(cox, ["2027/hand.ris"])
  })
}

test "marks follow the verdicts" with scenarios {
  with_tool(() => {
    write_file("a.ris", ris_record(bell) + ris_record(cox))
    write_file(
      "b.ris",
      ris_record("AU  - Bell, Bo|TI  - Food and mood|PY  - 2019") + ris_record(cox),
    )
    write_file("v.csv", verdicts_csv("same,a.ris:1,b.ris:1|different,a.ris:7,b.ris:7"))
    expect marked_output("a.ris b.ris --verdicts v.csv")
      == marked("{bell}|TT  - Food and mood", ["a", "b"]) + marked(cox, ["a"]) + marked(cox, ["b"])
  })
}

test "after a verdict of different, a copy's mark and authors go to its own paper" with scenarios {
  alone = "AU  - Ames, Ann|TI  - {shifts}"
  with_bell = "AU  - Ames, Ann|AU  - Bell, Bo|TI  - {shifts}|PY  - 2020"
  with_tool(() => {
    write_file("a.ris", ris_record("{alone}|PY  - 2020"))
    write_file("b.ris", ris_record(with_bell))
    write_file("c.ris", ris_record("{with_bell}|KW  - nights"))
    write_file("d.ris", ris_record(alone))
    write_file("v.csv", verdicts_csv("different,a.ris:1,b.ris:1"))
    expect marked_output("a.ris b.ris c.ris d.ris --verdicts v.csv")
      == marked("{alone}|PY  - 2020", ["a", "d"]) + marked("{with_bell}|KW  - nights", ["b", "c"])
  })
}

test "an exact copy of two records that are called different joins the earlier" with scenarios {
  editorial = "TI  - Editorial|PY  - 2020"
  with_tool(() => {
    write_file("a.ris", ris_record(editorial))
    write_file("b.ris", ris_record(editorial))
    write_file("c.ris", ris_record(editorial) + ris_record("{editorial}|KW  - sleep"))
    write_file("v.csv", verdicts_csv("different,a.ris:1,b.ris:1"))
    expect marked_output("a.ris b.ris c.ris --verdicts v.csv")
      == marked(editorial, ["a", "c"])
        + marked(editorial, ["b"])
        + marked("{editorial}|KW  - sleep", ["c"])
  })
}

test "a later run carries the marks along, and adds those that are new" with scenarios {
  dunn = "AU  - Dunn, Di|TI  - Bright light at work|PY  - 2026"
  with_tool(() => {
    write_file("central.ris", ris_record(bell))
    write_file("hand.ris", ris_record(cox) + ris_record(bell))
    expect marked_output("central.ris hand.ris -o all.ris") == """
      Search     Read  Repeats  Found earlier  Kept  Only here
      1 central     1        0              0     1          0
      2 hand        2        0              1     1          1
      Total         3        0              1     2          1

      Found by both  1  2
      1 central      1  1
      2 hand         1  2

      3 records read = 2 kept + 1 duplicate removed

      """

    expect run_command("all.ris").stdout
      == marked(bell, ["central", "hand"]) + marked(cox, ["hand"])

    write_file("update/central.ris", ris_record(dunn) + ris_record(cox) + ris_record(bell))
    expect marked_output("all.ris update/central.ris")
      == marked(bell, ["central", "hand", "all"])
        + marked(cox, ["hand", "all", "central"])
        + marked(dunn, ["central"])
  })
}

test "a line stands in for a mark only if it's the same, letter for letter" with scenarios {
  with_tool(() => {
    lines = "{bell}|DB  - Search: Hand|N1  - Search: hand"
    write_file("hand.ris", ris_record(lines))
    write_file("HAND.ris", ris_record(bell))
    expect marked_output("hand.ris HAND.ris") == marked(lines, ["hand", "HAND"])
  })
}

test "marks change nothing else that's written" with scenarios {
  with_tool(() => {
    write_doubtful_searches()
    write_file("pubmed.ris", by_ames(shifts, "DB  - CINAHL|AN  - 999"))
    command = "a.ris b.ris pubmed.ris -o all.ris --log log.csv --pairs pairs.csv"
    tables = run_command(command).stdout
    (plain, log, to_check) = (read_file("all.ris"), read_file("log.csv"), read_file("pairs.csv"))

    expect marked_output(command) == tables
    expect read_file("log.csv") == log and read_file("pairs.csv") == to_check
    expect read_file("all.ris")?.lines().filter(line => not line.starts_with("DB  - Search: "))
      == plain?.lines()
  })
}
