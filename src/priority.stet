// The custodians' preferences, and which term they put first.
import ./family { Sex }
import ./kinship { TermId }

pub type Aim =
  // The paths with the fewest links.
  | closest
  // The paths with the fewest parent or child links whose parent isn't entered as this sex.
  | line(Sex)
  // This term, by any path that gives it.
  | term(TermId)

// It looks only at paths of up to `within` links.
pub data Preference { aim: Aim, within: Size? = none }
