// These tests run the real main on a simulated machine, and try its command line and its files. The
// main_*.tests files run it in the same way, with the helpers here.
import server/scenarios {
  CommandResult, check_all_or_nothing, read_file, run_command, start_command, write_file,
}
import ./papers { Format, Paper }
import ./samples { Choice, shifts }

const sleep = "TY  - JOUR\nAU  - Ames, Ann\nTI  - Sleep in shift workers\nPY  - 2020\nER  - \n\n"
const diet = "TY  - JOUR\nAU  - Bell, Bo\nTI  - Diet in old age\nPY  - 2021\nER  - \n\n"

pub fn with_tool(scene: fn()) {
  scenarios.run(
    main,
    autostart: false,
    files: [
      ("a.ris", sleep),
      ("b.ris", diet),
      ("batches/1.ris", diet),
      ("batches/2.ris", sleep),
      ("batches/.DS_Store", "junk"),
    ],
    scene,
  )
}

pub fn refusal(exit_code: u8, message: Str) -> CommandResult {
  CommandResult { exit_code, stderr: "refdedup: {message}\n" }
}

// What the tool writes, given each of these exports as a search of its own.
pub fn run_searches(texts: [Text]) -> Text {
  for at, text in texts { write_file("search{at}", text) }
  outcome = run_command(List.filled_by(texts.size, at => "search{at}").join(" "))
  expect outcome.exit_code == 0
  outcome.stdout
}

// A verdicts file, given its rows with | between them.
pub fn verdicts_csv(rows: Str) -> Text {
  "verdict,source,other source,title,other title|{rows}|".replace("|", "\n")
}

// The number of each paper that a search found.
type Found = List<Choice> where it.size <= 4

test "the bibliography goes to standard output or a file" with scenarios {
  with_tool(() => {
    expect run_command("a.ris b.ris").stdout == sleep + diet
    expect run_command("b.ris a.ris -o all.ris").exit_code == 0
    expect read_file("all.ris") == diet + sleep
  })
}

test "duplicates are merged, and the tables go wherever the bibliography doesn't" with scenarios {
  tables = """
    Search     Read  Repeats  Found earlier  Kept  Only here
    1 a           1        0              0     1          0
    2 batches     2        0              1     1          1
    Total         3        0              1     2          1

    Found by both  1  2
    1 a            1  1
    2 batches      1  2

    3 records read = 2 kept + 1 duplicate removed

    """

  with_tool(() => {
    expect run_command("a.ris batches") == CommandResult { stdout: sleep + diet, stderr: tables }
    expect run_command("a.ris batches -o all.ris") == CommandResult { stdout: tables }
    expect read_file("all.ris") == sleep + diet
  })
}

test "a folder is one search" with scenarios {
  with_tool(() => { expect run_command("batches").stdout == diet + sleep })
}

test "a search may find nothing" with scenarios {
  with_tool(() => {
    write_file("none.ris", "")
    expect run_command("none.ris -o all.ris").stdout
      .ends_with("0 records read = 0 kept + 0 duplicates removed\n")
    expect read_file("all.ris") == ""
  })
}

test "a guess at the encoding is reported" with scenarios {
  with_tool(() => {
    write_file("old.ris", concat(["TY  - JOUR\r\nTI  - Caf", [0xe9], "\r\nER  - \r\n"]))
    expect run_command("old.ris -o all.ris").stderr
      == "refdedup: old.ris isn't UTF-8, so 1 line had to be read as Windows-1252\n"
    expect read_file("all.ris") == "TY  - JOUR\nTI  - Café\nER  - \n\n"
  })
}

test "the log says what became of each record" with scenarios {
  with_tool(() => {
    with_doi = sleep.replace("ER  -", "DO  - 10.1/a\nER  -")
    write_file(
      "c.ris",
      with_doi + with_doi.replace("1/a", "1/b") + with_doi + diet.replace("Diet", "=Diet"),
    )
    expect run_command("a.ris c.ris -o all.ris --log log.csv").stdout.ends_with("""
      5 records read = 3 kept + 2 duplicates removed
      2 kept records resemble others that weren't merged with them. --log FILE lists them.

      """)

    expect read_file("log.csv")?.replace("\r", "") == """
      \u{feff}search,source,title,entry,outcome,merged with,because,resembles,differs in
      a,a.ris:1,Sleep in shift workers,1,kept,c.ris:1,same title and authors,c.ris:8,
      c,c.ris:1,Sleep in shift workers,1,found earlier,a.ris:1,same title and authors,c.ris:8,identifiers
      c,c.ris:15,Sleep in shift workers,1,repeat in search,c.ris:1,same DOI and title,c.ris:8,identifiers
      c,c.ris:8,Sleep in shift workers,2,kept,,,a.ris:1,
      "c","c.ris:22","'=Diet in old age","3","kept","","","",\"\"

      """
  })
}

// The papers differ only in their PMIDs.
test "the files and the table account for each record of any searches" (
  paper: Paper,
  searches: [(Format, Found); 3],
) with scenarios {
  with_tool(() => {
    for at, (format, numbers) in searches {
      records = numbers.map(number => Paper { ..paper, pmid: number + 1 }.record(format, shifts))
      write_file("search{at}", records.join("\n\n"))
    }

    read = searches.flat_map(((_, numbers)) => numbers.map(number => "{number + 1}"))
    kept = Set.of(read).keys()
    outcome = run_command("search0 search1 search2 -o all.ris --log log.csv")
    expect outcome.exit_code == 0

    written = read_file("all.ris") else ""
    expect written.lines().filter_map(line => copy try line.strip_prefix("AN  - PMID:")) == kept
    expect written.lines().count(line => line == "ER  - ") == kept.size
    expect read_file("log.csv")?.lines().size == 1 + read.size
    expect not written.contains("Search:")

    sum = outcome.stdout.lines().first_where(line => line.contains(" read = ")) else ""
    expect sum.words().filter_map(word => word.to_int())
      == [read.size, kept.size, read.size - kept.size]
  })
}

test "a damaged or missing export stops the run before anything is written" with scenarios {
  with_tool(() => {
    write_file("cut.ris", "{sleep}TY  - JOUR\nTI  - Die")
    expect run_command("a.ris cut.ris -o all.ris") == refusal(
      1,
      "cut.ris:7: the record that starts here has no ER line, so the export may be cut short",
    )
    expect run_command("a.ris x.ris -o all.ris") == refusal(2, "x.ris: no such file or folder")
    expect read_file("all.ris") is none
    expect run_command("").exit_code == 2
  })
}

test "an export is never overwritten" with scenarios {
  with_tool(() => {
    expect run_command("b.ris a.ris -o ./a.ris")
      == refusal(2, "an output would be written over or into the search a.ris")
    expect run_command("batches -o batches/all.ris")
      == refusal(2, "an output would be written over or into the search batches")
    expect run_command("a.ris --log a.ris")
      == refusal(2, "an output would be written over or into the search a.ris")
    expect run_command("a.ris -o x --log ./x") == refusal(2, "--out and --log are the same file")
    expect read_file("a.ris") == sleep
  })
}

test "a verdicts file has to be there, and is never an output" with scenarios {
  with_tool(() => {
    write_file("v.csv", verdicts_csv(""))
    expect run_command("a.ris --verdicts a.ris --verdicts w.csv")
      == refusal(2, "w.csv: no such file or folder")
    expect run_command("a.ris --verdicts v.csv {each("-o", "--log", "--pairs")} ./v.csv")
      == refusal(2, "an output would be written over the verdicts in v.csv")
    expect read_file("v.csv") == verdicts_csv("")
  })
}

test "a file that has a verdict is never replaced, even if it isn't given" with scenarios {
  option = each("-o", "--log", "--pairs")
  with_tool(() => {
    filled = verdicts_csv(",a.ris:1,b.ris:1|same,a.ris:1,b.ris:1")
    write_file("v.csv", filled)
    expect run_command("a.ris b.ris {option} v.csv")
      == refusal(2, "an output would be written over the verdicts in v.csv")
    expect read_file("v.csv") == filled

    write_file("v.csv", verdicts_csv(",a.ris:1,b.ris:1"))
    expect run_command("a.ris b.ris {option} v.csv").exit_code == 0
  })
}

test "the pairs are guarded as the other outputs are" with scenarios {
  with_tool(() => {
    expect run_command("a.ris --pairs a.ris")
      == refusal(2, "an output would be written over or into the search a.ris")
    expect run_command("batches --pairs batches/p.csv")
      == refusal(2, "an output would be written over or into the search batches")
    expect run_command("a.ris -o x --pairs ./x")
      == refusal(2, "--out and --pairs are the same file")
    expect run_command("a.ris --log x --pairs ./x")
      == refusal(2, "--log and --pairs are the same file")
    expect run_command("a.ris -o all.ris --pairs nowhere/p.csv")
      == refusal(3, "nowhere/p.csv: no such file or folder")

    write_file("p.csv", verdicts_csv(",a.ris:1,b.ris:1"))
    check_all_or_nothing("a.ris b.ris --pairs p.csv")
  })
}

test "an output that can't be written is reported" with scenarios {
  with_tool(() => {
    expect run_command("a.ris -o nowhere/all.ris")
      == refusal(3, "nowhere/all.ris: no such file or folder")
  })
}

test "whatever fails, the bibliography is the old one or the new one" with scenarios {
  with_tool(() => {
    write_file("all.ris", sleep)
    check_all_or_nothing("a.ris b.ris -o all.ris")
  })
}

test "a reader that goes away ends the tool with 141" with scenarios {
  with_tool(() => {
    process = start_command("a.ris")
    process.close_output()
    expect process.wait_for_exit(1m) == 141
  })
}
