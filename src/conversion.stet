// Carries a code over to a revised scheme. Choices are matched by their labels and never by their
// codes, since a revision may give an old code to a different size or finish.
import ./building { Part, build }
import ./decoding { decode, is_only_reading }
import ./refusal { Problem, Refusal }
import ./rules { Pick, chosen, is_allowed }
import ./scheme { Choice, Label, Scheme }
import ./selection { includes, select }

// The user's instruction to put other choices, or none, in place of an old one.
pub data Replacement { outgoing: Label, incoming: List<Label> }

// A way in which the new desk differs from the old one.
pub type Change =
  | replaced(Replacement)
  | added(Choice)  // This is a default, for a segment that had no choice to carry over.
  | redescribed(was: Choice, now: Choice)

pub data Conversion { part: Part, changes: List<Change> }

// Reads `OLD:NEW`, where NEW is any number of labels with commas between them.
pub fn Replacement.parse(text: Str) -> Replacement? {
  (before, some(after)) = text.cut(':') else return none
  var incoming = List<Label>()
  if not after.is_empty() {
    for each in after.split(',') { incoming.push(try Label.parse(each)) }
  }

  Replacement { outgoing: try Label.parse(before), incoming }
}

pub fn convert(
  old_scheme: Scheme,
  new_scheme: Scheme,
  replacements: [Replacement],
  code: Str,
) -> Conversion {
  claim if succeeds {
    is_allowed(new_scheme, result.part.picks)
      and is_only_reading(new_scheme, result.part.code, result.part.picks)
  }

  // Each old choice is kept, unless the user asked to replace it and is told that it was.
  claim if succeeds {
    every was in chosen(decode(old_scheme, code)) {
      includes(result.part.picks, was.label) or any replacement in replacements {
        replacement.outgoing == was.label and result.changes.has(:replaced(replacement))
      }
    }
  }

  // Nothing is changed or added without being reported.
  claim if succeeds {
    every now in chosen(result.part.picks) {
      is_accounted_for(now, chosen(decode(old_scheme, code)), result.changes)
    }
  }

  // Each choice that the new scheme doesn't have is listed, and no code is issued.
  claim if decode(old_scheme, code) returns picks {
    every was in chosen(picks) {
      if not new_scheme.lists(was.label)
          and every each in replacements { each.outgoing != was.label } {
        fails Refusal { problems, .. } and problems.has(:discontinued(was.label))
      }
    }
  }

  old_choices = chosen(decode(old_scheme, code)) catch refusal {
    fail Refusal { problems: refusal.problems.map(problem => :in_old_scheme(problem)) }
  }

  old_labels = old_choices.map(choice => choice.label)
  used = replacements.filter(replacement => old_labels.has(replacement.outgoing))
  kept = old_labels.filter(label => not used.any(replacement => replacement.outgoing == label))
  incoming = used.flat_map(replacement => replacement.incoming)
  part = rebuild(new_scheme, old_labels, kept, incoming)
  wanted = kept + incoming
  replaced: List<Change> = used.map(replacement => :replaced(replacement))
  others = chosen(part.picks).flat_map(now => changes_in(now, old_choices, wanted))
  Conversion { part, changes: replaced + others }
}

fn rebuild(scheme: Scheme, old_labels: [Label], kept: [Label], incoming: [Label]) -> Part {
  claim if succeeds {
    is_allowed(scheme, result.picks) and is_only_reading(scheme, result.code, result.picks)
  }

  claim if succeeds {
    every label in kept + incoming { includes(result.picks, label) }
  }

  claim every label in kept {
    if not scheme.lists(label) {
      fails Refusal { problems, .. } and problems.has(:discontinued(label))
    }
  }

  build(scheme, kept + incoming) catch refusal {
    unreplaced = select(scheme, old_labels).problems
    fail Refusal {
      ..refusal,
      problems: refusal.problems.map(problem => as_discontinued(problem, kept, unreplaced)),
    }
  }
}

// Whether the old desk had this very choice, or the changes say how it came to be there.
spec fn is_accounted_for(now: Choice, old_choices: [Choice], changes: [Change]) -> Bool {
  changes.has(:added(now))
    or (any change in changes {
      change is :replaced(replacement) and replacement.incoming.has(now.label)
    })
    or any was in old_choices {
      was.label == now.label
        and (was.description == now.description or changes.has(:redescribed(was, now)))
    }
}

// A choice that isn't wanted is a default, even if the old desk had it before it was dropped.
fn changes_in(now: Choice, old_choices: [Choice], wanted: [Label]) -> List<Change> {
  var changes = List<Change>()
  if not wanted.has(now.label) { changes.push(:added(now)) }
  if old_choices.first_where(choice => choice.label == now.label) is some(was)
      and was.description != now.description {
    changes.push(:redescribed(was, now))
  }

  changes
}

// A choice that's kept from the old code was once on offer, so if it's not now, it's discontinued.
// But it may never have been offered with a replacement, so a mismatch only counts if it's among
// the problems that the code has with nothing replaced.
fn as_discontinued(problem: Problem, kept: [Label], unreplaced: [Problem]) -> Problem {
  match problem {
    :unknown(label) if kept.has(label) => :discontinued(label)
    :not_offered(mismatch) if kept.has(mismatch.label) and unreplaced.has(problem) =>
      :discontinued_with(mismatch)
    else => problem
  }
}
