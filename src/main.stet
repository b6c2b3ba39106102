// The command line, and all reading and writing of files.
import cli
import io
import system
import ./exports
import ./ris
import ./search { Hit, Search }
import ./tagged

// Merges the exports of literature searches into one RIS bibliography, without duplicates.
// Each SEARCH is an export file, or a folder of them if the search was exported in batches.
data Options {
  searches: Searches,
  out: cli.File?,  // where to write the bibliography, in place of standard output
}

type Searches = List<cli.File> where it.size > 0

Options is cli.Cli { searches as "SEARCH", out as "-o --out FILE" }

table Fault      | exit_code: u8 {
  damaged_export | 1
  bad_argument   | 2
  write_failed   | 3
}

data Failure { fault: Fault, message: Text }

fn read_export(path: Path, name: Str) -> List<Hit> {
  exports.read(name, io.reader(path).read_all()) catch tagged.Damage(damage) {
    fail Failure {
      fault: :damaged_export,
      message: "{name}:{damage.line}: {damage.problem.message}",
    }
  }
}

fn read_hits(given: cli.File) -> List<Hit> {
  path = given.path()
  if io.stat(path)?.kind != :folder { return read_export(path, given.text()) }

  var hits = List<Hit>()
  for name in io.list_names(path) {
    if name.starts_with(".") { continue }
    hits.append(read_export("{path}/{name}", "{given.text().trim_end_chars("/")}/{name}"))
  }

  hits
}

fn read_searches(given: [cli.File]) -> List<Search> {
  var searches = List<Search>()
  for at, name in search.names(given.map(file => "{file}")) {
    searches.push(Search { name, hits: read_hits(given[at]) })
  }

  searches
}

// An output inside a search's folder is refused too, since the next run would read it.
fn check_output(output: Path?, searches: [cli.File]) {
  path = output else return
  for given in searches {
    if io.is_same_file(path, given.path()) or io.is_within(path, given.path()) {
      fail Failure {
        fault: :bad_argument,
        message: "an output would be written over or into the search {given}",
      }
    }
  }
}

fn run(options: Options) {
  searches = {
    check_output(options.out?.path(), options.searches)
    read_searches(options.searches)
  } catch io.Error(e) {
    fail Failure { fault: :bad_argument, message: e.unquoted() }
  }

  io.save_or_print(options.out?.path(), add => {
    for each_search in searches {
      for hit in each_search.hits { add(ris.write(hit.reference)) }
    }
  }) catch e {
    fail Failure { fault: :write_failed, message: e.unquoted() }
  }
}

fn main() -> u8 {
  options = cli.read<Options>("refdedup") catch e { return cli.report(e) }
  run(options) catch failure {
    return io.report(failure.fault.exit_code, "refdedup: {system.unquoted_line(failure.message)}")
  }

  0
}
