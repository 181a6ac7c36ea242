// Carries a code over to a revised scheme. Choices are matched by their labels and never by their
// codes, since a revision may give an old code to a different size or finish.
part proofs/conversion

import ./blame { is_blame_enough }
import ./building { Part, build, can_be_issued }
import ./decoding { decode }
import ./plan { Plan, Replacement, is_preferred, is_used, leave_alone }
import ./refusal { Mismatch, Problem, Refusal, names_broken_bans }
import ./rules {
  Pick, chosen, includes, is_allowed, is_combination, is_default, is_only_reading, is_same_desk,
  is_within, meets,
}
import ./scheme { Choice, Label, Scheme, Segment, has_clear_names }
import ./selection { fulfills }

// The two schemes, and what the user wants done differently on the way from one to the other.
pub data Revision { old_scheme: Scheme, new_scheme: Scheme, plan: Plan }

// A way in which the new desk differs from the old one.
pub type Change =
  | replaced(Replacement)
  | added(Choice)           // This is a default, for a segment that had no choice to carry over.
  | added_as_asked(Choice)  // The plan chose this in place of any default.
  | redescribed(was: Choice, now: Choice)

pub data Conversion { part: Part, changes: List<Change> }

spec fn is_kept(label: Label, old_picks: [Pick], plan: Plan) -> Bool {
  includes(old_picks, label) and leave_alone(plan.replacements, label, old_picks)
}

// Whether the new desk is meant to have this choice: it's kept, or it replaces one of the old
// desk's.
spec fn is_carried(label: Label, old_picks: [Pick], plan: Plan) -> Bool {
  is_kept(label, old_picks, plan) or any each in plan.replacements {
    is_used(each, old_picks, plan.replacements) and each.incoming.has(label)
  }
}

// Whether it's what the plan chooses for the segment, or it chooses nothing and this is the
// default.
spec fn fills(
  label: Label,
  old_picks: [Pick],
  plan: Plan,
  segment: Segment,
  before: [Pick],
) -> Bool {
  (every other: Label {
    if other.segment == segment.name and is_preferred(other, old_picks, plan.preferences) {
      other == label
    }
  }) and (is_preferred(label, old_picks, plan.preferences) or is_default(segment, before, label))
}

// Whether the new desk has every choice that it's meant to have, and otherwise only what fills a
// gap.
spec fn is_successor(old_picks: [Pick], plan: Plan, new_scheme: Scheme, new_picks: [Pick]) -> Bool {
  is_combination(new_scheme, new_picks)
    and (every label: Label {
      if is_carried(label, old_picks, plan) { includes(new_picks, label) }
    })
    and every at in 0..new_picks.size {
      if new_picks[at] is some(now) {
        is_carried(now.label, old_picks, plan)
          or fills(now.label, old_picks, plan, new_scheme.segments[at], new_picks[..at])
      }
    }
}

// Whether what a change says about the two desks is so.
spec fn is_true(
  change: Change,
  old_picks: [Pick],
  plan: Plan,
  new_scheme: Scheme,
  new_picks: [Pick],
) -> Bool {
  match change {
    :replaced(replacement) => is_used(replacement, old_picks, plan.replacements)
      and every label in replacement.incoming { includes(new_picks, label) }
    :added(now) => not is_carried(now.label, old_picks, plan)
      and not is_preferred(now.label, old_picks, plan.preferences)
      and any at in 0..min(new_picks.size, new_scheme.segments.size) {
        new_picks[at] == now and is_default(new_scheme.segments[at], new_picks[..at], now.label)
      }
    :added_as_asked(now) => not is_carried(now.label, old_picks, plan)
      and is_preferred(now.label, old_picks, plan.preferences)
      and new_picks.has(now)
    :redescribed(was, now) => is_redescribed(was, now, old_picks, new_picks)
  }
}

spec fn is_redescribed(was: Choice, now: Choice, old_picks: [Pick], new_picks: [Pick]) -> Bool {
  old_picks.has(was)
    and new_picks.has(now)
    and was.label == now.label
    and was.description != now.description
}

// Whether the old desk had this choice with the same description, or the changes show both.
spec fn is_compared(now: Choice, old_picks: [Pick], changes: [Change]) -> Bool {
  any pick in old_picks {
    pick is some(was)
      and was.label == now.label
      and (was.description == now.description or changes.has(:redescribed(was, now)))
  }
}

// Whether the changes say that the new desk was given this choice.
spec fn announces(changes: [Change], now: Choice) -> Bool {
  changes.has(:added(now)) or changes.has(:added_as_asked(now)) or any change in changes {
    change is :replaced(replacement) and replacement.incoming.has(now.label)
  }
}

// Whether the old desk had the refused choice together with each one that's blamed for it.
spec fn went_together(mismatch: Mismatch, old_picks: [Pick], plan: Plan) -> Bool {
  is_kept(mismatch.label, old_picks, plan)
    and every label in mismatch.clashing { includes(old_picks, label) }
}

spec fn about_old_scheme(problems: [Problem]) -> [Problem] {
  problems.filter_map(problem => if problem is :in_old_scheme(inner) { inner } else { none })
}

pub fn Revision.convert(self, code: Str) -> Conversion {
  claim if succeeds {
    is_allowed(@new_scheme, result.part.picks)
      and is_only_reading(@new_scheme, result.part.code, result.part.picks)
  }

  claim if succeeds {
    is_successor(decode(@old_scheme, code), @plan, @new_scheme, result.part.picks)
  }

  // A good code is converted if the new scheme can issue its successor. If that's banned, the code
  // is refused with the choices that clash.
  claim if decode(@old_scheme, code) returns old_picks {
    every picks: List<Pick> {
      if has_clear_names(@new_scheme.segments)
          and is_successor(old_picks, @plan, @new_scheme, picks) {
        (if can_be_issued(@new_scheme, picks) { succeeds and result.part.picks == picks })
          and if not is_allowed(@new_scheme, picks) {
            fails Refusal { problems, .. } and names_broken_bans(problems, @new_scheme, picks)
          }
      }
    }
  }

  // A refusal always gives a reason.
  claim if fails Refusal { problems, .. } { not problems.is_empty() }

  // A code that was never good is refused, and only for what's wrong in the old scheme.
  claim if decode(@old_scheme, code) fails {
    fails Refusal { problems, .. } and every problem in problems { problem is :in_old_scheme(_) }
  }

  // A code that the old scheme bans is refused with the choices that clash there.
  claim every picks: List<Pick> {
    if is_only_reading(@old_scheme, code, picks) and not is_allowed(@old_scheme, picks) {
      fails Refusal { problems, .. }
        and names_broken_bans(about_old_scheme(problems), @old_scheme, picks)
    }
  }

  // Each old choice is kept, unless the user asked to replace it on such a desk, and is told.
  claim if succeeds {
    every was in chosen(decode(@old_scheme, code)) {
      includes(result.part.picks, was.label) or any replacement in @plan.replacements {
        replacement.outgoing == was.label
          and meets(decode(@old_scheme, code), replacement.conditions)
          and result.changes.has(:replaced(replacement))
      }
    }
  }

  // The first replacement that applies to each of the old desk's choices is reported.
  claim if succeeds {
    every replacement in @plan.replacements {
      if is_used(replacement, decode(@old_scheme, code), @plan.replacements) {
        result.changes.has(:replaced(replacement))
      }
    }
  }

  // Nothing is added, or described differently, without being reported.
  claim if succeeds {
    every now in chosen(result.part.picks) {
      if includes(decode(@old_scheme, code), now.label) {
        is_compared(now, decode(@old_scheme, code), result.changes)
      } else {
        announces(result.changes, now)
      }
    }
  }

  // All that's reported is true.
  claim if succeeds {
    every change in result.changes {
      is_true(change, decode(@old_scheme, code), @plan, @new_scheme, result.part.picks)
    }
  }

  // Nobody is left believing that a choice has gone, while the new desk has it.
  claim if succeeds {
    every change in result.changes {
      every now in chosen(result.part.picks) {
        if change is :replaced(replacement) and replacement.outgoing == now.label {
          announces(result.changes, now)
        }
      }
    }
  }

  // Each choice that the new scheme doesn't have is listed, and no code is issued.
  claim if decode(@old_scheme, code) returns picks {
    every was in chosen(picks) {
      if not @new_scheme.lists(was.label) and leave_alone(@plan.replacements, was.label, picks) {
        fails Refusal { problems, .. } and problems.has(:discontinued(was.label))
      }
    }
  }

  // A choice is only called discontinued if it's the old desk's, and wasn't replaced. If that's
  // said without naming other choices, the new scheme doesn't have it at all. Where other choices
  // rule it out, it's called discontinued with them just if the old desk had them too.
  claim if decode(@old_scheme, code) returns picks and fails Refusal { problems, .. } {
    every problem in problems {
      match problem {
        :discontinued(label) => is_kept(label, picks, @plan) and not @new_scheme.lists(label)
        :discontinued_with(mismatch) => went_together(mismatch, picks, @plan)
        :not_offered(mismatch) => not went_together(mismatch, picks, @plan)
        else => true
      }
    }
  }

  // Those other choices are enough to rule it out.
  claim if has_clear_names(@new_scheme.segments) and fails Refusal { problems, .. } {
    is_blame_enough(problems, @new_scheme)
  }

  old_picks = decode(@old_scheme, code) catch refusal {
    fail Refusal { problems: refusal.problems.map(problem => :in_old_scheme(problem)) }
  }

  request = Request(old_picks, @plan)
  prove every picks: List<Pick> {
    if is_successor(old_picks, @plan, @new_scheme, picks) {
      fulfills(@new_scheme, request.wanted, request.preferred, picks)
    }
  }

  prove every was in chosen(old_picks) { request.old_labels.has(was.label) }

  part = rebuild(@new_scheme, request)
  Conversion { changes: report(request, old_picks, part.picks), part }
}

// What to ask the new scheme for. `wanted` has the kept choices, and then the incoming ones.
type Request {
  old_labels: List<Label>,
  used: List<Replacement>,
  kept: List<Label>,
  wanted: List<Label>,
  preferred: List<Label>,
}

fn Request.new(old_picks: [Pick], plan: Plan) -> Request {
  claim every label: Label { result.old_labels.has(label) == includes(old_picks, label) }
  claim every each: Replacement {
    result.used.has(each) == is_used(each, old_picks, plan.replacements)
  }

  claim every label: Label { result.kept.has(label) == is_kept(label, old_picks, plan) }

  claim every label: Label {
    result.wanted.has(label) == is_carried(label, old_picks, plan)
  }

  claim every label: Label {
    result.preferred.has(label) == is_preferred(label, old_picks, plan.preferences)
  }

  claim every label in result.old_labels {
    result.wanted.has(label) or any each in plan.replacements {
      each.outgoing == label and meets(old_picks, each.conditions) and result.used.has(each)
    }
  }

  old_labels = chosen(old_picks).map(choice => choice.label)
  used = plan.replacements_for(old_picks)
  prove every each in used { plan.replacements.has(each) }
  kept = old_labels.filter(label => not used.any(replacement => replacement.outgoing == label))
  wanted = kept + used.flat_map(replacement => replacement.incoming)
  prove every label in wanted {
    kept.has(label) or any each in used { each.incoming.has(label) }
  }

  prove every label in kept { is_kept(label, old_picks, plan) }
  prove every label in wanted { is_carried(label, old_picks, plan) }
  Request { old_labels, used, kept, wanted, preferred: plan.preferred_for(old_picks) }
}

fn rebuild(scheme: Scheme, request: Request) -> Part {
  claim if succeeds {
    is_allowed(scheme, result.picks) and is_only_reading(scheme, result.code, result.picks)
  }

  claim if succeeds {
    fulfills(scheme, request.wanted, request.preferred, result.picks)
  }

  claim every picks: List<Pick> {
    if has_clear_names(scheme.segments)
        and fulfills(scheme, request.wanted, request.preferred, picks) {
      (if can_be_issued(scheme, picks) { succeeds and result.picks == picks })
        and if not is_allowed(scheme, picks) {
          fails Refusal { problems, .. } and names_broken_bans(problems, scheme, picks)
        }
    }
  }

  claim every label in request.kept {
    if request.wanted.has(label) and not scheme.lists(label) {
      fails Refusal { problems, .. } and problems.has(:discontinued(label))
    }
  }

  claim if fails Refusal { problems, .. } {
    every problem in problems {
      match problem {
        :discontinued(label) => request.kept.has(label) and not scheme.lists(label)
        :discontinued_with(mismatch) => request.had_all(mismatch)
        :not_offered(mismatch) => not request.had_all(mismatch)
        else => true
      }
    }
  }

  claim if has_clear_names(scheme.segments) and fails Refusal { problems, .. } {
    is_blame_enough(problems, scheme)
  }

  build(scheme, request.wanted, request.preferred) catch refusal {
    fail Refusal {
      ..refusal,
      problems: refusal.problems.map(problem => as_discontinued(problem, request)),
    }
  }
}

fn report(request: Request, old_picks: [Pick], new_picks: [Pick]) -> List<Change> {
  claim every each: Replacement { result.has(:replaced(each)) == request.used.has(each) }
  claim every now: Choice {
    result.has(:added(now))
      == (new_picks.has(now)
        and not request.wanted.has(now.label)
        and not request.preferred.has(now.label))
  }

  claim every now: Choice {
    result.has(:added_as_asked(now))
      == (new_picks.has(now)
        and not request.wanted.has(now.label)
        and request.preferred.has(now.label))
  }

  claim every change in result {
    if change is :redescribed(was, now) { is_redescribed(was, now, old_picks, new_picks) }
  }

  claim every now in chosen(new_picks) {
    if includes(old_picks, now.label) { is_compared(now, old_picks, result) }
  }

  old_choices = chosen(old_picks)
  replaced: List<Change> = request.used.map(replacement => :replaced(replacement))
  replaced + chosen(new_picks).flat_map(now => changes_in(now, old_choices, request))
}

// A choice that isn't wanted was added, even if the old desk had it before it was dropped.
fn changes_in(now: Choice, old_choices: [Choice], request: Request) -> List<Change> {
  claim every choice: Choice {
    result.has(:added(choice))
      == (choice == now
        and not request.wanted.has(now.label)
        and not request.preferred.has(now.label))
  }

  claim every choice: Choice {
    result.has(:added_as_asked(choice))
      == (choice == now and not request.wanted.has(now.label) and request.preferred.has(now.label))
  }

  claim if old_choices.any(was => was.label == now.label) {
    any was in old_choices {
      was.label == now.label
        and (was.description == now.description or result.has(:redescribed(was, now)))
    }
  }

  var changes = List<Change>()
  if not request.wanted.has(now.label) {
    changes.push(if request.preferred.has(now.label) { :added_as_asked(now) } else { :added(now) })
  }

  if old_choices.first_where(choice => choice.label == now.label) is some(was)
      and was.description != now.description {
    changes.push(:redescribed(was, now))
  }

  changes
}

// A choice that's kept from the old code was once on offer, so if it's not now, it's discontinued.
// But it may never have been offered with a replacement, or with a new segment's default.
fn as_discontinued(problem: Problem, request: Request) -> Problem {
  match problem {
    :unknown(label) if request.kept.has(label) => :discontinued(label)
    :not_offered(mismatch) if request.had_all(mismatch) => :discontinued_with(mismatch)
    else => problem
  }
}

// Whether the refused choice is kept, and the old desk had each one that's blamed for it.
fn Request.had_all(self, mismatch: Mismatch) -> Bool {
  @kept.has(mismatch.label) and mismatch.clashing.all(label => @old_labels.has(label))
}
