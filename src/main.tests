// These tests run the real main on a simulated machine.
import server/scenarios {
  CommandResult, check_all_or_nothing, read_file, run_command, start_command, write_file,
}
import ./main_verdicts { write_doubtful_searches }
import ./papers { Format, Paper }
import ./samples { Choice, by_ames, ris_record, shifts }

const sleep = "TY  - JOUR\nAU  - Ames, Ann\nTI  - Sleep in shift workers\nPY  - 2020\nER  - \n\n"
const diet = "TY  - JOUR\nAU  - Bell, Bo\nTI  - Diet in old age\nPY  - 2021\nER  - \n\n"

pub fn with_tool(scene: fn()) {
  scenarios.run(
    main,
    autostart: false,
    files: [
      ("a.ris", sleep),
      ("b.ris", diet),
      ("batches/1.ris", diet),
      ("batches/2.ris", sleep),
      ("batches/.DS_Store", "junk"),
    ],
    scene,
  )
}

pub fn refusal(exit_code: u8, message: Str) -> CommandResult {
  CommandResult { exit_code, stderr: "refdedup: {message}\n" }
}

// What the tool writes, given each of these exports as a search of its own.
pub fn run_searches(texts: [Text]) -> Text {
  for at, text in texts { write_file("search{at}", text) }
  outcome = run_command(List.filled_by(texts.size, at => "search{at}").join(" "))
  expect outcome.exit_code == 0
  outcome.stdout
}

// A verdicts file, given its rows with | between them.
pub fn verdicts_csv(rows: Str) -> Text {
  "verdict,source,other source,title,other title|{rows}|".replace("|", "\n")
}

test "the bibliography goes to standard output or a file" with scenarios {
  with_tool(() => {
    expect run_command("a.ris b.ris").stdout == sleep + diet
    expect run_command("b.ris a.ris -o all.ris").exit_code == 0
    expect read_file("all.ris") == diet + sleep
  })
}

test "duplicates are merged, and the tables go wherever the bibliography doesn't" with scenarios {
  tables = """
    Search     Read  Repeats  Found earlier  Kept  Only here
    1 a           1        0              0     1          0
    2 batches     2        0              1     1          1
    Total         3        0              1     2          1

    Found by both  1  2
    1 a            1  1
    2 batches      1  2

    3 records read = 2 kept + 1 duplicate removed

    """

  with_tool(() => {
    expect run_command("a.ris batches") == CommandResult { stdout: sleep + diet, stderr: tables }
    expect run_command("a.ris batches -o all.ris") == CommandResult { stdout: tables }
    expect read_file("all.ris") == sleep + diet
  })
}

test "a search may find nothing" with scenarios {
  with_tool(() => {
    write_file("none.ris", "")
    expect run_command("none.ris -o all.ris").stdout
      .ends_with("0 records read = 0 kept + 0 duplicates removed\n")
    expect read_file("all.ris") == ""
  })
}

test "a guess at the encoding is reported" with scenarios {
  with_tool(() => {
    write_file("old.ris", concat(["TY  - JOUR\r\nTI  - Caf", [0xe9], "\r\nER  - \r\n"]))
    expect run_command("old.ris -o all.ris").stderr
      == "refdedup: old.ris isn't UTF-8, so 1 line had to be read as Windows-1252\n"
    expect read_file("all.ris") == "TY  - JOUR\nTI  - Café\nER  - \n\n"
  })
}

test "the log says what became of each record" with scenarios {
  with_tool(() => {
    with_doi = sleep.replace("ER  -", "DO  - 10.1/a\nER  -")
    write_file(
      "c.ris",
      with_doi + with_doi.replace("1/a", "1/b") + with_doi + diet.replace("Diet", "=Diet"),
    )
    expect run_command("a.ris c.ris -o all.ris --log log.csv").stdout.ends_with("""
      5 records read = 3 kept + 2 duplicates removed
      2 kept records resemble others that weren't merged with them. --log FILE lists them.

      """)

    expect read_file("log.csv")?.replace("\r", "") == """
      \u{feff}search,source,title,entry,outcome,merged with,because,resembles,differs in
      a,a.ris:1,Sleep in shift workers,1,kept,c.ris:1,same title and authors,c.ris:8,
      c,c.ris:1,Sleep in shift workers,1,found earlier,a.ris:1,same title and authors,c.ris:8,identifiers
      c,c.ris:15,Sleep in shift workers,1,repeat in search,c.ris:1,same DOI and title,c.ris:8,identifiers
      c,c.ris:8,Sleep in shift workers,2,kept,,,a.ris:1,
      "c","c.ris:22","'=Diet in old age","3","kept","","","",\"\"

      """
  })
}

test "a folder is one search" with scenarios {
  with_tool(() => { expect run_command("batches").stdout == diet + sleep })
}

test "a damaged or missing export stops the run before anything is written" with scenarios {
  with_tool(() => {
    write_file("cut.ris", "{sleep}TY  - JOUR\nTI  - Die")
    expect run_command("a.ris cut.ris -o all.ris") == refusal(
      1,
      "cut.ris:7: the record that starts here has no ER line, so the export may be cut short",
    )
    expect run_command("a.ris x.ris -o all.ris") == refusal(2, "x.ris: no such file or folder")
    expect read_file("all.ris") is none
    expect run_command("").exit_code == 2
  })
}

test "an export is never overwritten" with scenarios {
  with_tool(() => {
    expect run_command("b.ris a.ris -o ./a.ris")
      == refusal(2, "an output would be written over or into the search a.ris")
    expect run_command("batches -o batches/all.ris")
      == refusal(2, "an output would be written over or into the search batches")
    expect run_command("a.ris --log a.ris")
      == refusal(2, "an output would be written over or into the search a.ris")
    expect run_command("a.ris -o x --log ./x") == refusal(2, "--out and --log are the same file")
    expect read_file("a.ris") == sleep
  })
}

test "an output that can't be written is reported" with scenarios {
  with_tool(() => {
    expect run_command("a.ris -o nowhere/all.ris")
      == refusal(3, "nowhere/all.ris: no such file or folder")
  })
}

test "whatever fails, the bibliography is the old one or the new one" with scenarios {
  with_tool(() => {
    write_file("all.ris", sleep)
    check_all_or_nothing("a.ris b.ris -o all.ris")
  })
}

test "a reader that goes away ends the tool with 141" with scenarios {
  with_tool(() => {
    process = start_command("a.ris")
    process.close_output()
    expect process.wait_for_exit(1m) == 141
  })
}

// The number of each paper that a search found.
type Found = List<Choice> where it.size <= 4

// The papers differ only in their PMIDs.
test "the files and the table account for each record of any searches" (
  paper: Paper,
  searches: [(Format, Found); 3],
) with scenarios {
  with_tool(() => {
    for at, (format, numbers) in searches {
      records = numbers.map(number => Paper { ..paper, pmid: number + 1 }.record(format, shifts))
      write_file("search{at}", records.join("\n\n"))
    }

    read = searches.flat_map(((_, numbers)) => numbers.map(number => "{number + 1}"))
    kept = Set.of(read).keys()
    outcome = run_command("search0 search1 search2 -o all.ris --log log.csv")
    expect outcome.exit_code == 0

    written = read_file("all.ris") else ""
    expect written.lines().filter_map(line => copy try line.strip_prefix("AN  - PMID:")) == kept
    expect written.lines().count(line => line == "ER  - ") == kept.size
    expect read_file("log.csv")?.lines().size == 1 + read.size
    expect not written.contains("Search:")

    sum = outcome.stdout.lines().first_where(line => line.contains(" read = ")) else ""
    expect sum.words().filter_map(word => word.to_int())
      == [read.size, kept.size, read.size - kept.size]
  })
}

test "a verdicts file has to be there, and is never an output" with scenarios {
  with_tool(() => {
    write_file("v.csv", verdicts_csv(""))
    expect run_command("a.ris --verdicts a.ris --verdicts w.csv")
      == refusal(2, "w.csv: no such file or folder")
    expect run_command("a.ris --verdicts v.csv {each("-o", "--log", "--pairs")} ./v.csv")
      == refusal(2, "an output would be written over the verdicts in v.csv")
    expect read_file("v.csv") == verdicts_csv("")
  })
}

test "a file that has a verdict is never replaced, even if it isn't given" with scenarios {
  option = each("-o", "--log", "--pairs")
  with_tool(() => {
    filled = verdicts_csv(",a.ris:1,b.ris:1|same,a.ris:1,b.ris:1")
    write_file("v.csv", filled)
    expect run_command("a.ris b.ris {option} v.csv")
      == refusal(2, "an output would be written over the verdicts in v.csv")
    expect read_file("v.csv") == filled

    write_file("v.csv", verdicts_csv(",a.ris:1,b.ris:1"))
    expect run_command("a.ris b.ris {option} v.csv").exit_code == 0
  })
}

test "the pairs are guarded as the other outputs are" with scenarios {
  with_tool(() => {
    expect run_command("a.ris --pairs a.ris")
      == refusal(2, "an output would be written over or into the search a.ris")
    expect run_command("batches --pairs batches/p.csv")
      == refusal(2, "an output would be written over or into the search batches")
    expect run_command("a.ris -o x --pairs ./x")
      == refusal(2, "--out and --pairs are the same file")
    expect run_command("a.ris --log x --pairs ./x")
      == refusal(2, "--log and --pairs are the same file")
    expect run_command("a.ris -o all.ris --pairs nowhere/p.csv")
      == refusal(3, "nowhere/p.csv: no such file or folder")

    write_file("p.csv", verdicts_csv(",a.ris:1,b.ris:1"))
    check_all_or_nothing("a.ris b.ris --pairs p.csv")
  })
}

const bell = "AU  - Bell, Bo|TI  - Diet and mood in old age|PY  - 2019"
const cox = "AU  - Cox, Cy|TI  - Naps for night nurses|PY  - 2021"

// An article that ends with a mark for each of these searches.
fn marked(lines: Str, names: [Str]) -> Text {
  ris_record(lines + names.map(name => "|DB  - Search: {name}").join(""))
}

fn marked_output(arguments: Str) -> Text {
  outcome = run_command("{arguments} --mark-searches")
  expect outcome.exit_code == 0
  outcome.stdout
}

test "each entry ends by naming the searches that found it, once each" with scenarios {
  ames =
    "AU  - Ames, Ann|TI  - {shifts}|T2  - J Sleep Res|PY  - 2020|VL  - 12|SP  - 1123|EP  - 1129"
      + "|DO  - 10.1000/a"

  with_tool(() => {
    write_file(
      "pubmed.nbib",
      "PMID- 111\nTI  - {shifts}\nFAU - Ames, Ann\nTA  - J Sleep Res\nDP  - 2020\nVI  - 12\n"
        + "PG  - 1123-9\nAID - 10.1000/a [doi]\nSO  - J Sleep Res. 2020;12:1123-9.\n",
    )

    repeated = ris_record("{bell}|DB  - Embase")
    write_file("embase.ris", repeated + ris_record("{ames}|DB  - Embase|KW  - sleep") + repeated)
    write_file(
      "wos.txt",
      "FN Clarivate Analytics Web of Science\nVR 1.0\n"
        + "PT J\nAU Cox, Cy\nTI Naps for night nurses\nPY 2021\nER\n\n"
        + "PT J\nAU Ames, Ann\nTI {shifts}\nPY 2020\nDI 10.1000/a\nER\n\nEF\n",
    )

    expect marked_output("pubmed.nbib embase.ris wos.txt")
      == marked("{ames}|AN  - PMID:111|DB  - Embase|KW  - sleep", ["pubmed", "embase", "wos"])
        + marked("{bell}|DB  - Embase", ["embase"])
        + marked(cox, ["wos"])
  })
}

test "marks have the searches' names in the tables, in the order they were given" with scenarios {
  with_tool(() => {
    write_file("wos/1.ris", ris_record(bell))
    write_file("wos/2.ris", ris_record(cox) + ris_record(bell))
    write_file("none.ris", "")
    write_file("2026/hand.ris", ris_record(cox) + ris_record(bell))
    write_file("2027/hand.ris", ris_record(cox))
    expect run_command("--mark-searches wos none.ris 2027/hand.ris 2026/hand.ris").stdout
      == marked(bell, ["wos", "2026/hand.ris"])
        + marked(cox, ["wos", "2027/hand.ris", "2026/hand.ris"])
    expect marked_output("2027/hand.ris 2027/hand.ris") == marked(cox, ["2027/hand.ris"])
  })
}

test "marks follow the verdicts" with scenarios {
  with_tool(() => {
    write_file("a.ris", ris_record(bell) + ris_record(cox))
    write_file(
      "b.ris",
      ris_record("AU  - Bell, Bo|TI  - Food and mood|PY  - 2019") + ris_record(cox),
    )
    write_file("v.csv", verdicts_csv("same,a.ris:1,b.ris:1|different,a.ris:7,b.ris:7"))
    expect marked_output("a.ris b.ris --verdicts v.csv")
      == marked("{bell}|TT  - Food and mood", ["a", "b"]) + marked(cox, ["a"]) + marked(cox, ["b"])
  })
}

test "after a verdict of different, a copy's mark and authors go to its own paper" with scenarios {
  alone = "AU  - Ames, Ann|TI  - {shifts}"
  with_bell = "AU  - Ames, Ann|AU  - Bell, Bo|TI  - {shifts}|PY  - 2020"
  with_tool(() => {
    write_file("a.ris", ris_record("{alone}|PY  - 2020"))
    write_file("b.ris", ris_record(with_bell))
    write_file("c.ris", ris_record("{with_bell}|KW  - nights"))
    write_file("d.ris", ris_record(alone))
    write_file("v.csv", verdicts_csv("different,a.ris:1,b.ris:1"))
    expect marked_output("a.ris b.ris c.ris d.ris --verdicts v.csv")
      == marked("{alone}|PY  - 2020", ["a", "d"]) + marked("{with_bell}|KW  - nights", ["b", "c"])
  })
}

test "a later run carries the marks along, and adds those that are new" with scenarios {
  dunn = "AU  - Dunn, Di|TI  - Bright light at work|PY  - 2026"
  with_tool(() => {
    write_file("central.ris", ris_record(bell))
    write_file("hand.ris", ris_record(cox) + ris_record(bell))
    expect marked_output("central.ris hand.ris -o all.ris") == """
      Search     Read  Repeats  Found earlier  Kept  Only here
      1 central     1        0              0     1          0
      2 hand        2        0              1     1          1
      Total         3        0              1     2          1

      Found by both  1  2
      1 central      1  1
      2 hand         1  2

      3 records read = 2 kept + 1 duplicate removed

      """

    expect run_command("all.ris").stdout
      == marked(bell, ["central", "hand"]) + marked(cox, ["hand"])

    write_file("update/central.ris", ris_record(dunn) + ris_record(cox) + ris_record(bell))
    expect marked_output("all.ris update/central.ris")
      == marked(bell, ["central", "hand", "all"])
        + marked(cox, ["hand", "all", "central"])
        + marked(dunn, ["central"])
  })
}

test "a line stands in for a mark only if it's the same, letter for letter" with scenarios {
  with_tool(() => {
    lines = "{bell}|DB  - Search: Hand|N1  - Search: hand"
    write_file("hand.ris", ris_record(lines))
    write_file("HAND.ris", ris_record(bell))
    expect marked_output("hand.ris HAND.ris") == marked(lines, ["hand", "HAND"])
  })
}

test "marks change nothing else that's written" with scenarios {
  with_tool(() => {
    write_doubtful_searches()
    write_file("pubmed.ris", by_ames(shifts, "DB  - CINAHL|AN  - 999"))
    command = "a.ris b.ris pubmed.ris -o all.ris --log log.csv --pairs pairs.csv"
    tables = run_command(command).stdout
    (plain, log, to_check) = (read_file("all.ris"), read_file("log.csv"), read_file("pairs.csv"))

    expect marked_output(command) == tables
    expect read_file("log.csv") == log and read_file("pairs.csv") == to_check
    expect read_file("all.ris")?.lines().filter(line => not line.starts_with("DB  - Search: "))
      == plain?.lines()
  })
}
