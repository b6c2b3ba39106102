// Counts what each search contributed, and lays that out as tables.
import unicode
import ./groups { is_partition }

// What became of a record. The first copy of a publication to be read counts as the one kept.
pub type Fate = kept | repeat_in_search | found_earlier

// `group` has a publication's records in the order they were read, so search by search.
pub fn fate(group: [Size], at: Size, search_of: [Size]) -> Fate {
  if at == 0 { return :kept }
  if search_of[group[at - 1]] == search_of[group[at]] { :repeat_in_search } else { :found_earlier }
}

pub data Counts { read: Int = 0, kept: Int = 0, repeats: Int = 0, found_earlier: Int = 0 }

pub fn Counts.removed(self) -> Int { @repeats + @found_earlier }

pub spec fn is_balanced(counts: Counts) -> Bool {
  counts.kept + counts.repeats + counts.found_earlier == counts.read
}

fn Counts.add(edit self, outcome: Fate) {
  @read += 1
  match outcome {
    :kept => @kept += 1
    :repeat_in_search => @repeats += 1
    :found_earlier => @found_earlier += 1
  }
}

pub data Tally { by_search: List<Counts>, total: Counts }

// `search_of` says which search each record came from.
pub fn count(publications: [List<Size>], search_of: [Size], search_count: Size) -> Tally {
  proved require is_partition(publications, search_of.size)
  claim result.total.read == search_of.size and result.total.kept == publications.size
  claim is_balanced(result.total) and every counts in result.by_search { is_balanced(counts) }
  claim result.by_search.sum(counts => counts.read) == result.total.read
  claim result.by_search.sum(counts => counts.kept) == result.total.kept

  var by_search = List.filled(search_count, Counts {}), total = Counts {}
  for done, group in publications {
    invariant total.read == publications[..done].sum(records => records.size) and total.kept == done

    for at, record in group {
      invariant total.read == publications[..done].sum(records => records.size) + at
      invariant total.kept == done + min(at, 1)

      outcome = fate(group, at, search_of)
      by_search[search_of[record]].add(outcome)
      total.add(outcome)
    }
  }

  Tally { by_search, total }
}

// Counts of publications. `both[a][a]` is all that search a found.
pub data Overlap { both: List<List<Int>>, only: List<Int> }

pub fn overlap(publications: [List<Size>], search_of: [Size], search_count: Size) -> Overlap {
  var both = List.filled(search_count, List.filled(search_count, 0))
  var only = List.filled(search_count, 0)
  for group in publications {
    finders = Set.of(group.map(record => search_of[record]))
    for a in finders {
      if finders.size == 1 { only[a] += 1 }
      for b in finders { both[a][b] += 1 }
    }
  }

  Overlap { both, only }
}

pub fn report(names: [Text], tally: Tally, shared: Overlap) -> Text {
  labels = List.filled_by(names.size, at => "{at + 1} {names[at]}")
  var contributions: List<List<Text>> = [
    ["Search", "Read", "Repeats", "Found earlier", "Kept", "Only here"],
  ]
  var pairs: List<List<Text>> = [["Found by both"] + List.filled_by(names.size, at => "{at + 1}")]
  for at, label in labels {
    contributions.push(contribution_row(label, tally.by_search[at], shared.only[at]))
    pairs.push(row(label, shared.both[at]))
  }

  total = tally.total
  contributions.push(contribution_row("Total", total, shared.only.sum()))
  "{lay_out(contributions)}\n{lay_out(pairs)}\n"
    + "{counted(total.read, "record")} read = {total.kept} kept + "
    + "{counted(total.removed(), "duplicate")} removed\n"
}

// Unlike `with_noun`, this has no thousands separators, so the number reads as it does in the
// tables.
fn counted(number: Int, noun: Str) -> Text { "{number} {noun}{if number == 1 { "" } else { "s" }}" }

fn contribution_row(label: Str, counts: Counts, only_here: Int) -> List<Text> {
  row(label, [counts.read, counts.repeats, counts.found_earlier, counts.kept, only_here])
}

fn row(label: Str, numbers: [Int]) -> List<Text> {
  [copy label] + numbers.map(number => "{number}")
}

fn lay_out(rows: [List<Text>]) -> Text {
  unicode.format_table(rows, List.filled_by(rows[0].size, at => if at == 0 {
    unicode.Align.left
  } else {
    :right
  }))
}
