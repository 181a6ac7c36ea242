// Carries a code over to a revised scheme. Choices are matched by their labels and never by their
// codes, since a revision may give an old code to a different size or finish.
import ./building { Part, build }
import ./decoding { decode, is_only_reading }
import ./refusal { Problem, Refusal }
import ./rules { Pick, chosen, is_allowed }
import ./scheme { Choice, Label, Scheme }

// A way in which the new desk differs from the old one.
pub type Change =
  | added(Choice)  // This is a default, for a segment that the old code had no choice in.
  | redescribed(was: Choice, now: Choice)

pub data Conversion { part: Part, changes: List<Change> }

pub fn convert(old_scheme: Scheme, new_scheme: Scheme, code: Str) -> Conversion {
  claim if succeeds {
    is_allowed(new_scheme, result.part.picks)
      and is_only_reading(new_scheme, result.part.code, result.part.picks)
  }

  // Nothing is lost, and nothing is changed or added without being reported.
  claim if succeeds {
    every was in chosen(decode(old_scheme, code)) {
      any now in chosen(result.part.picks) { now.label == was.label }
    }
  }

  claim if succeeds {
    every now in chosen(result.part.picks) {
      is_accounted_for(now, chosen(decode(old_scheme, code)), result.changes)
    }
  }

  // Each choice that the new scheme doesn't have is listed, and no code is issued.
  claim if decode(old_scheme, code) returns picks {
    every was in chosen(picks) {
      if not new_scheme.lists(was.label) {
        fails Refusal { problems, .. } and problems.has(:discontinued(was.label))
      }
    }
  }

  old_choices = chosen(decode(old_scheme, code)) catch refusal {
    fail Refusal { problems: refusal.problems.map(problem => :in_old_scheme(problem)) }
  }

  kept = old_choices.map(choice => choice.label)
  part = build(new_scheme, kept) catch refusal {
    fail Refusal {
      ..refusal,
      problems: refusal.problems.map(problem => as_discontinued(problem, kept)),
    }
  }

  Conversion { part, changes: chosen(part.picks).filter_map(now => change_in(now, old_choices)) }
}

// Whether the old desk had this very choice, or the changes say how it differs.
spec fn is_accounted_for(now: Choice, old_choices: [Choice], changes: [Change]) -> Bool {
  changes.has(:added(now)) or any was in old_choices {
    was.label == now.label
      and (was.description == now.description or changes.has(:redescribed(was, now)))
  }
}

fn change_in(now: Choice, old_choices: [Choice]) -> Change? {
  was = old_choices.first_where(choice => choice.label == now.label) else return :added(now)
  if was.description == now.description { none } else { :redescribed(was, now) }
}

// A choice that's kept from the old code was once on offer, so if it's not now, it's discontinued.
fn as_discontinued(problem: Problem, kept: [Label]) -> Problem {
  match problem {
    :unknown(label) if kept.has(label) => :discontinued(label)
    :not_offered(mismatch) if kept.has(mismatch.label) => :discontinued_with(mismatch)
    else => problem
  }
}
