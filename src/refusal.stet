// The reasons why a scheme may refuse a request.
import ./rules { Clash, Pick, meets, names_clash }
import ./scheme { Choice, Label, Scheme }

// How far a code could be read, and the choices that could have come next, in the order of their
// segments. There's more than one segment where a choice that adds nothing lets one be skipped.
pub data DeadEnd { done: Text, rest: Text, expected: List<Choice>, could_end: Bool }

// Two combinations that have the same code.
pub data Ambiguity { first: List<Pick>, second: List<Pick> }

pub fn Ambiguity.agrees_at(self, position: Size) -> Bool { @first[position] == @second[position] }

// A choice that isn't offered with these earlier choices, which are in the scheme's order.
pub data Mismatch { label: Label, clashing: List<Label>, offered: List<Text> }

// The old desk and the new one that a code could stand for, given by the choices that only one of
// them has. A choice whose description changed is in both lists.
pub data RivalDesks { code: Text, only_old: List<Choice>, only_new: List<Choice> }

pub type Problem =
  | unreadable(DeadEnd)
  | ambiguous(Ambiguity)
  | banned(Clash)
  | unknown(Label)      // The scheme has no such choice anywhere.
  | both(Label, Label)  // One segment was given two choices.
  | not_offered(Mismatch)
  | undecided(segment: Text, offered: List<Text>)  // It has no default, and no choice was named.
  | discontinued(Label)  // The revised scheme doesn't have this choice at all.
  | discontinued_with(Mismatch)  // It has it only with other earlier choices.
  | in_old_scheme(Problem)  // The code to convert was never a good one.
  | in_new_scheme(Problem)  // Nor is it a good one in the revised scheme.
  | old_or_new(RivalDesks)

// `defaults` are the choices that nobody named, so that a clash with one of them can say so.
pub data Refusal { problems: List<Problem>, defaults: List<Label> = [] }

// Whether the problems name the choices that break each ban that's broken, and say nothing else.
pub spec fn names_broken_bans(problems: [Problem], scheme: Scheme, picks: [Pick]) -> Bool {
  (every ban in scheme.bans {
    if meets(picks, ban.conditions) {
      any problem in problems { problem is :banned(clash) and names_clash(clash, ban, picks) }
    }
  })
    and every problem in problems {
      problem is :banned(clash) and any ban in scheme.bans {
        meets(picks, ban.conditions) and names_clash(clash, ban, picks)
      }
    }
}
