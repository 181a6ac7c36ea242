// Turns named choices into a pick for each segment, filling in the defaults. It knows nothing of
// bans.
part proofs/selection

import ./blame { is_blame_enough, is_ruled_out, is_stuck }
import ./draft { Draft, is_consistent }
import ./refusal { Problem }
import ./rules { Pick, includes, is_beginning, is_combination, is_default, is_offered }
import ./scheme { Label, Scheme, Segment, are_named_for, has_clear_names }

// A segment that has a problem, or depends on one that has, is none in `picks`.
pub data Selection { picks: List<Pick>, problems: List<Problem> }

// Whether the segment takes this choice when none is named: it's the one that's preferred there, or
// none is and it's the default.
pub spec fn is_fallback(
  segment: Segment,
  before: [Pick],
  preferred: [Label],
  label: Label,
) -> Bool {
  (every each in preferred {
    if each.segment == segment.name { each == label }
  }) and (preferred.has(label) or is_default(segment, before, label))
}

// Whether the combination has every choice that's wanted, and otherwise only fallbacks.
pub spec fn fulfills(scheme: Scheme, wanted: [Label], preferred: [Label], picks: [Pick]) -> Bool {
  is_combination(scheme, picks)
    and (every label in wanted { includes(picks, label) })
    and adds_only_fallbacks(scheme, wanted, preferred, picks)
}

spec fn adds_only_fallbacks(
  scheme: Scheme,
  wanted: [Label],
  preferred: [Label],
  picks: [Pick],
) -> Bool {
  picks.size <= scheme.segments.size and every at in 0..picks.size {
    if picks[at] is some(choice) {
      wanted.has(choice.label)
        or is_fallback(scheme.segments[at], picks[..at], preferred, choice.label)
    }
  }
}

// Whether it's a problem with the choices that were named, and refuses none but those.
pub spec fn is_about_request(
  scheme: Scheme,
  wanted: [Label],
  preferred: [Label],
  problem: Problem,
) -> Bool {
  match problem {
    :unknown(label) => wanted.has(label) and not scheme.lists(label)
    :both(a, b) => ((wanted.has(a) and wanted.has(b)) or (preferred.has(a) and preferred.has(b)))
      and a != b
      and a.segment == b.segment
    :not_offered(mismatch) => wanted.has(mismatch.label) or preferred.has(mismatch.label)
    :undecided(segment, _) => every label in wanted + preferred { label.segment != segment }
    else => false
  }
}

// A preferred choice counts as named if the desk has its segment, and nothing is wanted there.
// It goes on past a problem, so that one refusal can list them all.
pub fn select(scheme: Scheme, wanted: [Label], preferred: [Label] = []) -> Selection {
  claim if result.problems.is_empty() { fulfills(scheme, wanted, preferred, result.picks) }
  claim every label in wanted {
    if not scheme.lists(label) { result.problems.has(:unknown(label)) }
  }

  claim every problem in result.problems { is_about_request(scheme, wanted, preferred, problem) }

  claim if has_clear_names(scheme.segments) { is_blame_enough(result.problems, scheme) }

  // Only choices that this desk has are blamed.
  claim every problem in result.problems {
    if problem is :not_offered(refused) {
      every label in refused.clashing { includes(result.picks, label) }
    }
  }

  // If some combination fulfills the request, it's the one that's selected.
  claim every whole: List<Pick> {
    if has_clear_names(scheme.segments) and fulfills(scheme, wanted, preferred, whole) {
      result.problems.is_empty() and result.picks == whole
    }
  }

  prove every whole: List<Pick> {
    if has_clear_names(scheme.segments) and fulfills(scheme, wanted, preferred, whole) {
      every label in wanted { scheme.lists(label) }
    }
  }

  var draft = Draft {}
  var problems: List<Problem> =
    wanted.filter(label => not scheme.lists(label)).map(label => :unknown(label))
  for position, segment in scheme.segments {
    invariant draft.picks.size == position
    invariant if has_clear_names(scheme.segments) {
      is_consistent(scheme, draft) and is_blame_enough(problems, scheme)
    }

    invariant every problem in problems {
      if problem is :not_offered(refused) {
        every label in refused.clashing { includes(draft.picks, label) }
      }
    }

    invariant if problems.is_empty() {
      draft.unsettled.is_empty()
        and is_beginning(scheme, draft.picks)
        and adds_only_fallbacks(scheme, wanted, preferred, draft.picks)
        and every label in wanted {
          if scheme.segments[..position].any(done => done.name == label.segment) {
            includes(draft.picks, label)
          }
        }
    }

    invariant every whole: List<Pick> {
      if has_clear_names(scheme.segments) and fulfills(scheme, wanted, preferred, whole) {
        problems.is_empty() and draft.picks == whole[..position]
      }
    }

    asked = asked_of(segment, wanted, preferred, draft.picks)
    prove every whole: List<Pick> {
      if has_clear_names(scheme.segments) and fulfills(scheme, wanted, preferred, whole) {
        answers(segment, asked, draft.picks, whole[position])
      }
    } by {
      each_pick_answers(scheme, wanted, preferred, whole, position, asked)
    }

    if asked.any(label => not scheme.lists(label) and wanted.has(label))
        or draft.is_in_doubt(segment) {
      draft.leave_unsettled()
      continue
    }

    pick = pick_for(scheme, segment, asked, draft) catch problem {
      problems.push(problem)
      draft.leave_unsettled()
      continue
    }

    draft.picks.push(pick)
  }

  Selection { picks: draft.picks, problems }
}

spec fn is_asked(
  label: Label,
  segment: Segment,
  wanted: [Label],
  preferred: [Label],
  before: [Pick],
) -> Bool {
  label.segment == segment.name
    and (wanted.has(label)
      or (preferred.has(label)
        and not is_offered(segment, before, none)
        and every other in wanted { other.segment != segment.name }))
}

fn asked_of(segment: Segment, wanted: [Label], preferred: [Label], before: [Pick]) -> List<Label> {
  claim every label: Label {
    result.has(label) == is_asked(label, segment, wanted, preferred, before)
  }

  named = wanted.filter(label => label.segment == segment.name)
  if not named.is_empty() or rules.menu_for(segment, before) is none { return named }
  preferred.filter(label => label.segment == segment.name)
}

// Whether the pick is on offer, and is what's asked of its segment, or else the default.
spec fn answers(segment: Segment, asked: [Label], before: [Pick], pick: Pick) -> Bool {
  is_offered(segment, before, pick)
    and (every label in asked { pick is some(choice) and choice.label == label })
    and if pick is some(choice) {
      asked.has(choice.label) or is_default(segment, before, choice.label)
    }
}

fn pick_for(scheme: Scheme, segment: Segment, asked: [Label], draft: Draft) -> Pick {
  claim if succeeds { answers(segment, asked, draft.picks, result) }
  claim every pick: Pick {
    if answers(segment, asked, draft.picks, pick)
        and every menu in segment.menus { are_named_for(segment.name, menu.choices) } {
      succeeds and result == pick
    }
  }

  claim if fails Problem(:not_offered(refused)) {
    (every blamed in refused.clashing { includes(draft.picks, blamed) })
      and if is_stuck(scheme, segment, refused.label, draft) { is_ruled_out(scheme, refused) }
  }

  claim if fails Problem(problem) {
    match problem {
      :both(a, b) => asked.has(a) and asked.has(b) and a != b
      :not_offered(refused) => asked.has(refused.label)
      :undecided(name, _) => name == segment.name and asked.is_empty()
      else => false
    }
  }

  menu = rules.menu_for(segment, draft.picks)
  if asked.first() is some(label) {
    if asked.first_where(other => other != label) is some(other) { fail Problem.both(label, other) }
    if menu is some(offered) and offered.find(label) is some(choice) { return choice }
    fail Problem.not_offered(blame.mismatch(scheme, segment, label, draft))
  }

  offered = try menu
  label = offered.default else fail Problem.undecided(segment.name, offered.names())
  offered.find(label) else panic("a menu lists its default")
}
