// The command line, and all reading and writing of files.
import cli
import file_details
import io
import system
import ./bibliography { Bibliography }
import ./encoding
import ./exports
import ./marks
import ./merge_log
import ./pairs
import ./ris
import ./search { Hit, Searches }
import ./tagged
import ./tally
import ./verdict_files { Mistake, Row }
import ./verdicts { Verdict }

// There's one way to change a file, and `run` says which files that may be.
claim never uses files except [files.read, io.save_or_print]
claim never uses io.save_or_print except [run]

// Merges the exports of literature searches into one RIS bibliography without duplicates, and
// prints how the searches overlapped.
// Each SEARCH is an export file, or a folder of them if the search was exported in batches.
data Options {
  searches: SearchFiles,
  out: cli.File?,  // where to write the bibliography, in place of standard output
  log: cli.File?,  // where to write a CSV that says what became of each record, and why
  pairs: cli.File?,  // where to write a CSV of the doubtful pairs, with a blank for each verdict
  verdicts: List<cli.File>,  // that CSV, once it says which pairs are the same or different
  mark_searches: Bool,  // end each entry with a DB line for each search that found it
}

type SearchFiles = List<cli.File> where it.size > 0

Options is cli.Cli {
  searches as "SEARCH",
  out as "-o --out FILE",
  log as "--log FILE",
  pairs as "--pairs FILE",
  verdicts as "--verdicts FILE",
  mark_searches as "--mark-searches"
}

table Fault      | exit_code: u8 {
  damaged_export | 1
  bad_verdict    | 1
  bad_argument   | 2
  write_failed   | 3
}

data Failure { fault: Fault, message: Text }

fn read_export(path: Path, name: Str) -> List<Hit> {
  decoded = encoding.decode(io.reader(path).read_all())
  hits = exports.read(name, decoded.text) catch tagged.Damage(damage) {
    fail Failure {
      fault: :damaged_export,
      message: "{name}:{damage.line}: {damage.problem.message}",
    }
  }

  if decoded.guessed_lines > 0 {
    lines = decoded.guessed_lines.with_noun("line", "lines")
    io.print_error("refdedup: {name} isn't UTF-8, so {lines} had to be read as Windows-1252")
  }

  hits
}

fn read_hits(given: cli.File) -> List<Hit> {
  path = given.path()
  if io.stat(path)?.kind != :folder { return read_export(path, given.text()) }

  var hits = List<Hit>()
  for name in io.list_names(path) {
    if name.starts_with(".") { continue }
    hits.append(read_export("{path}/{name}", "{given.text().trim_end_chars("/")}/{name}"))
  }

  hits
}

fn read_searches(given: [cli.File]) -> Searches {
  var searches = Searches()
  for at, name in search.names(given.map(file => "{file}")) {
    searches.add(name, read_hits(given[at]))
  }

  searches
}

// A file that can't be read is reported ahead of a mistake in another.
fn read_verdicts(given: [cli.File]) -> List<Row> {
  contents = given.map(file => io.reader(file.path()).read_all())
  var rows = List<Row>()
  for at, file in given { rows.append(verdict_files.read(file.text(), contents[at])) }
  rows
}

fn check_outputs(options: Options) {
  check_output(options.out, options)
  check_output(options.log, options)
  check_output(options.pairs, options)
  check_apart(options.out, options.log, "--out and --log")
  check_apart(options.out, options.pairs, "--out and --pairs")
  check_apart(options.log, options.pairs, "--log and --pairs")
}

fn check_output(output: cli.File?, options: Options) {
  claim if succeeds and output is some(file) {
    has_verdicts(file.path()) returned false
      and (every given in options.searches {
        io.is_same_file(file.path(), given.path()) returned false
          and io.is_within(file.path(), given.path()) returned false
      })
      and every given in options.verdicts {
        io.is_same_file(file.path(), given.path()) returned false
      }
  }

  file = output else return
  check_inputs_are_spared(file.path(), options)

  // That check takes a link to a missing file for a file of its own, but a save would follow it.
  check_inputs_are_spared(file_details.resolve_link(file.path()), options)

  // The researcher may have filled in verdicts, and then forgotten to give them.
  if has_verdicts(file.path()) { fail over_verdicts(file) }
}

fn check_apart(first: cli.File?, second: cli.File?, names: Str) {
  (some(a), some(b)) = (first, second) else return
  if would_overwrite(file_details.resolve_link(b.path()), file_details.resolve_link(a.path())) {
    fail Failure { fault: :bad_argument, message: "{names} are the same file" }
  }
}

fn would_overwrite(output: Path, other: Path) -> Bool {
  io.is_same_file(output, other) or io.is_within(output, other)
}

// An output inside a search's folder is refused too, since the next run would read it.
fn check_inputs_are_spared(path: Path, options: Options) {
  for given in options.searches {
    if would_overwrite(path, given.path()) {
      fail Failure {
        fault: :bad_argument,
        message: "an output would be written over or into the search {given}",
      }
    }
  }

  for given in options.verdicts {
    if would_overwrite(path, given.path()) { fail over_verdicts(given) }
  }
}

fn over_verdicts(file: cli.File) -> Failure {
  Failure {
    fault: :bad_argument,
    message: "an output would be written over the verdicts in {file}",
  }
}

// How much of an old output is searched for the heading of a verdict column.
const heading_bytes = 65_536

fn has_verdicts(path: Path) -> Bool {
  // A pipe or a terminal has nothing to lose, and reading one would wait.
  stat = io.stat(path) else return false
  if stat.kind != :file or stat.size == 0 { return false }

  start =
    io.open(path).read_exact(0, min(stat.size, heading_bytes)) else fail io.error(path, :changed)
  verdict_files.may_have_verdicts(start) and verdict_files.has_verdicts(io.read(path))
}

fn run(options: Options) {
  // Nothing is written until every export has been read, and none was found damaged.
  claim before write_results(_, _) { check_outputs returned _ and read_searches returned _ }
  claim before io.save_or_print(_, _) { read_searches returned _ and exports.read never failed }

  // A file is written only once the system has said that it isn't a search, or inside one.
  claim before io.save_or_print(output, _) {
    if output is some(path) {
      every given in options.searches {
        io.is_same_file(path, given.path()) returned false
          and io.is_within(path, given.path()) returned false
      }
    }
  }

  // Nor is it one of the verdicts files, and no verdict was found in it.
  claim before io.save_or_print(output, _) {
    if output is some(path) {
      has_verdicts(path) returned false
        and every given in options.verdicts { io.is_same_file(path, given.path()) returned false }
    }
  }

  // Nothing is written if a verdict was refused.
  claim before io.save_or_print(_, _) { read_verdicts returned _ and merge returned _ }

  // Marks are added before anything is written if they were asked for, and otherwise never.
  claim before io.save_or_print(_, _) {
    if options.mark_searches { marks.add_to_all called }
  }

  claim if not options.mark_searches { marks.add_to_all never called }

  review = {
    check_outputs(options)
    rows = read_verdicts(options.verdicts)
    merge(read_searches(options.searches), rows, options.mark_searches)
  } catch e {
    fail match e {
      Failure(failure) => failure
      io.Error(error) => Failure { fault: :bad_argument, message: error.unquoted() }
      Mistake(mistake) => {
        Failure { fault: :bad_verdict, message: "{mistake.place.label()}: {mistake.message}" }
      }
    }
  }

  write_results(options, review) catch e {
    fail Failure { fault: :write_failed, message: e.unquoted() }
  }
}

// All that was read, and what was made of it.
data Review { searches: Searches, rows: List<Row>, verdicts: List<Verdict>, merged: Bibliography }

fn merge(take searches: Searches, take rows: List<Row>, should_mark: Bool) -> Review {
  verdicts = verdict_files.to_verdicts(rows, searches)
  var merged = bibliography.build(
    searches.records, searches.search_of, searches.names.size, verdicts,
  ) catch clash {
    fail verdict_files.explain(clash, searches)
  }

  if should_mark {
    marks.add_to_all(edit merged.entries, merged.findings.groups, searches)
  }

  Review { searches, rows, verdicts, merged }
}

fn write_results(options: Options, review: Review) {
  Review { searches, rows, verdicts, merged } = review
  io.save_or_print(options.out?.path(), add => {
    for entry in merged.entries { add(ris.write(entry)) }
  })

  if options.log is some(log) {
    io.save_or_print(log.path(), add => add(merge_log.as_csv(searches, merged.findings)))
  }

  var report =
    tally.report(searches.names, merged.tally, merged.overlap) + merge_log.advice(merged.findings)
  if not options.verdicts.is_empty() { report.add(verdict_files.summary(rows)) }

  if options.pairs is some(file) {
    to_check = pairs.to_check(searches.records, merged, verdicts)
    io.save_or_print(file.path(), add => pairs.write_csv(searches, to_check, add))
    report.add("Pairs to check: {to_check.size}\n")
  }

  // The tables mustn't end up inside the bibliography.
  if options.out is none { io.print_error(report.trim_end()) } else { io.write_stdout(report) }
}

fn main() -> u8 {
  options = cli.read<Options>("refdedup") catch e { return cli.report(e) }
  run(options) catch failure {
    return io.report(failure.fault.exit_code, "refdedup: {system.unquoted_line(failure.message)}")
  }

  0
}
