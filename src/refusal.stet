// The reasons why a scheme may refuse a request.
import ./rules { Clash, Pick }
import ./scheme { Choice }

// How far a code could be read, and the choices that could have come next. There are none if the
// code should have ended there.
pub data DeadEnd { before: List<Pick>, rest: Text, expected: List<Choice> }

// Two combinations that have the same code.
pub data Ambiguity { first: List<Pick>, second: List<Pick> }

pub type Problem = unreadable(DeadEnd) | ambiguous(Ambiguity) | banned(Clash)

pub data Refusal { problems: List<Problem> }
