// The command line, and all reading and writing of files.
import cli
import file_details
import io
import system
import ./bibliography { Bibliography }
import ./decisions
import ./encoding
import ./exports
import ./ris
import ./search { Hit, Searches }
import ./tagged
import ./tally
import ./verdict_files { Mistake, Row }

// There's one way to change a file, and `run` says which files that may be.
claim never uses files except [files.read, io.save_or_print]
claim never uses io.save_or_print except [run]

// Merges the exports of literature searches into one RIS bibliography without duplicates, and
// prints how the searches overlapped.
// Each SEARCH is an export file, or a folder of them if the search was exported in batches.
data Options {
  searches: SearchFiles,
  out: cli.File?,            // where to write the bibliography, in place of standard output
  log: cli.File?,            // where to write a CSV that says what became of each record, and why
  verdicts: List<cli.File>,  // a CSV that says which pairs of records are the same, or different
}

type SearchFiles = List<cli.File> where it.size > 0

Options is cli.Cli {
  searches as "SEARCH", out as "-o --out FILE", log as "--log FILE", verdicts as "--verdicts FILE"
}

table Fault      | exit_code: u8 {
  damaged_export | 1
  bad_verdict    | 1
  bad_argument   | 2
  write_failed   | 3
}

data Failure { fault: Fault, message: Text }

fn read_export(path: Path, name: Str) -> List<Hit> {
  decoded = encoding.decode(io.reader(path).read_all())
  hits = exports.read(name, decoded.text) catch tagged.Damage(damage) {
    fail Failure {
      fault: :damaged_export,
      message: "{name}:{damage.line}: {damage.problem.message}",
    }
  }

  if decoded.guessed_lines > 0 {
    lines = decoded.guessed_lines.with_noun("line", "lines")
    io.print_error("refdedup: {name} isn't UTF-8, so {lines} had to be read as Windows-1252")
  }

  hits
}

fn read_hits(given: cli.File) -> List<Hit> {
  path = given.path()
  if io.stat(path)?.kind != :folder { return read_export(path, given.text()) }

  var hits = List<Hit>()
  for name in io.list_names(path) {
    if name.starts_with(".") { continue }
    hits.append(read_export("{path}/{name}", "{given.text().trim_end_chars("/")}/{name}"))
  }

  hits
}

fn read_searches(given: [cli.File]) -> Searches {
  var searches = Searches()
  for at, name in search.names(given.map(file => "{file}")) {
    searches.add(name, read_hits(given[at]))
  }

  searches
}

// A file that can't be read is reported ahead of a mistake in another.
fn read_verdicts(given: [cli.File]) -> List<Row> {
  contents = given.map(file => io.reader(file.path()).read_all())
  var rows = List<Row>()
  for at, file in given { rows.append(verdict_files.read(file.text(), contents[at])) }
  rows
}

fn check_outputs(options: Options) {
  check_output(options.out?.path(), options)
  check_output(options.log?.path(), options)

  // Those checks take a link to a missing file for a file of its own, but a save would follow it.
  out = options.out.map(file => file_details.resolve_link(file.path()))
  log = options.log.map(file => file_details.resolve_link(file.path()))
  check_output(out, options)
  check_output(log, options)
  if out is some(out_path) and log is some(log_path) and would_overwrite(log_path, out_path) {
    fail Failure { fault: :bad_argument, message: "--out and --log are the same file" }
  }

  if options.out is some(file) { check_for_verdicts(file) }
  if options.log is some(file) { check_for_verdicts(file) }
}

fn would_overwrite(output: Path, other: Path) -> Bool {
  io.is_same_file(output, other) or io.is_within(output, other)
}

// An output inside a search's folder is refused too, since the next run would read it.
fn check_output(output: Path?, options: Options) {
  path = output else return
  for given in options.searches {
    if would_overwrite(path, given.path()) {
      fail Failure {
        fault: :bad_argument,
        message: "an output would be written over or into the search {given}",
      }
    }
  }

  for given in options.verdicts {
    if would_overwrite(path, given.path()) {
      fail Failure {
        fault: :bad_argument,
        message: "an output would be written over the verdicts in {given}",
      }
    }
  }
}

// The researcher may have filled in verdicts, and then forgotten to give them.
fn check_for_verdicts(output: cli.File) {
  if has_verdicts(output.path()) {
    fail Failure {
      fault: :bad_argument,
      message: "an output would be written over the verdicts in {output}",
    }
  }
}

// How much of an old output is searched for the heading of a verdict column.
const heading_bytes = 65_536

fn has_verdicts(path: Path) -> Bool {
  // A pipe or a terminal has nothing to lose, and reading one would wait.
  stat = io.stat(path) else return false
  if stat.kind != :file or stat.size == 0 { return false }

  start =
    io.open(path).read_exact(0, min(stat.size, heading_bytes)) else fail io.error(path, :changed)
  verdict_files.may_have_verdicts(start) and verdict_files.has_verdicts(io.read(path))
}

fn run(options: Options) {
  // Nothing is written until every export has been read, and none was found damaged.
  claim before write_results(_, _, _, _) { check_outputs returned _ and read_searches returned _ }
  claim before io.save_or_print(_, _) { read_searches returned _ and exports.read never failed }

  // A file is written only once the system has said that it isn't a search, or inside one.
  claim before io.save_or_print(output, _) {
    if output is some(path) {
      every given in options.searches {
        io.is_same_file(path, given.path()) returned false
          and io.is_within(path, given.path()) returned false
      }
    }
  }

  (rows, searches, merged) = {
    check_outputs(options)
    given = read_verdicts(options.verdicts)
    found = read_searches(options.searches)
    (given, found, merge(found, given))
  } catch e {
    fail match e {
      Failure(failure) => failure
      io.Error(error) => Failure { fault: :bad_argument, message: error.unquoted() }
      Mistake(mistake) => {
        Failure { fault: :bad_verdict, message: "{mistake.place.label()}: {mistake.message}" }
      }
    }
  }

  write_results(options, searches, rows, merged) catch e {
    fail Failure { fault: :write_failed, message: e.unquoted() }
  }
}

fn merge(searches: Searches, rows: [Row]) -> Bibliography {
  given = verdict_files.to_verdicts(rows, searches)
  bibliography.build(searches.records, searches.search_of, searches.names.size, given) catch clash {
    fail verdict_files.explain(clash, searches)
  }
}

fn write_results(options: Options, searches: Searches, rows: [Row], merged: Bibliography) {
  io.save_or_print(options.out?.path(), add => {
    for entry in merged.entries { add(ris.write(entry)) }
  })

  if options.log is some(log) {
    io.save_or_print(log.path(), add => add(decisions.as_csv(searches, merged.findings)))
  }

  var report =
    tally.report(searches.names, merged.tally, merged.overlap) + decisions.advice(merged.findings)
  if not options.verdicts.is_empty() { report.add(verdict_files.summary(rows)) }

  // The tables mustn't end up inside the bibliography.
  if options.out is none { io.print_error(report.trim_end()) } else { io.write_stdout(report) }
}

fn main() -> u8 {
  options = cli.read<Options>("refdedup") catch e { return cli.report(e) }
  run(options) catch failure {
    return io.report(failure.fault.exit_code, "refdedup: {system.unquoted_line(failure.message)}")
  }

  0
}
