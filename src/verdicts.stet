// What the researcher has decided by hand about pairs of records.
import ./search { Source }

pub type Answer = same | different

// The records are given by position. `row` is where the verdict was read.
pub data Verdict { answer: Answer, record: Size, other: Size, row: Source } where record != other
