// What the researcher has decided by hand about pairs of records.
import ./search { Source }

pub type Answer = same | different

// The records are given by position. `row` is where the verdict was read.
pub data Verdict { answer: Answer, record: Size, other: Size, row: Source } where record != other

// A `same` that can't be obeyed, and the two records that it mustn't put into one entry.
pub data Clash { verdict: Verdict, record: Size, other: Size, obstacle: Obstacle }

pub table Obstacle      | text: Str {
  different_identifiers | "have different identifiers"
  called_different      | "are called different"
}

// Every verdict is obeyed, for claims: a group that has one of a verdict's records has the other
// just if they're called the same.
pub spec fn obeys(groups: [List<Size>], verdicts: [Verdict]) -> Bool {
  every verdict in verdicts {
    every group in groups {
      if group.has(verdict.record) { group.has(verdict.other) == (verdict.answer == :same) }
    }
  }
}
