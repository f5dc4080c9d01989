// What's wrong with an input, and where.

// `place` is a file's name, with a line number if there is one, as in "latin.sheet:12".
pub data Problem { place: Text, message: Text }

pub fn Problem.text(self) -> Text { "{@place}: {@message}" }

// The input can't be used. It has all the problems that were found, so one run shows them all.
pub data Rejected { problems: List<Problem> }

pub fn rejected(place: Str, message: Str) -> Rejected {
  Rejected { problems: [Problem { place, message }] }
}
