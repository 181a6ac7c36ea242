// Works out which earlier choices to blame when a segment doesn't offer the one that's asked for.
part proofs/blame

import ./draft { Draft, is_consistent }
import ./refusal { Mismatch, Problem }
import ./rules { Pick, includes, is_combination, is_offered, meets }
import ./scheme { Choice, Label, Menu, Scheme, Segment, has_clear_names }

// Whether no desk has the refused choice together with all the ones that are blamed for it.
pub spec fn is_ruled_out(scheme: Scheme, mismatch: Mismatch) -> Bool {
  every whole: List<Pick> {
    if is_combination(scheme, whole)
        and every label in mismatch.clashing { includes(whole, label) } {
      not includes(whole, mismatch.label)
    }
  }
}

// Whether each choice that's refused for other choices is ruled out by the ones that are named.
pub spec fn is_blame_enough(problems: [Problem], scheme: Scheme) -> Bool {
  every problem in problems {
    match problem {
      :not_offered(mismatch) | :discontinued_with(mismatch) => is_ruled_out(scheme, mismatch)
      else => true
    }
  }
}

// Whether the segment comes next, and is sure not to offer this choice.
pub spec fn is_stuck(scheme: Scheme, segment: Segment, label: Label, draft: Draft) -> Bool {
  has_clear_names(scheme.segments)
    and is_consistent(scheme, draft)
    and scheme.segments.get(draft.picks.size) == segment
    and label.segment == segment.name
    and not draft.is_in_doubt(segment)
    and every choice: Choice {
      if is_offered(segment, draft.picks, choice) { choice.label != label }
    }
}

// Finds the earlier choices that rule a label out. Each menu that lists it either has a condition
// that isn't met, or loses to a menu above it.
pub fn mismatch(scheme: Scheme, segment: Segment, label: Label, draft: Draft) -> Mismatch {
  claim result.label == label
  claim every blamed in result.clashing { includes(draft.picks, blamed) }
  claim if is_stuck(scheme, segment, label, draft) { is_ruled_out(scheme, result) }

  applying = rules.menu_for(segment, draft.picks)
  var direct = Set<Size>()
  for index, menu in segment.menus {
    invariant if is_stuck(scheme, segment, label, draft) {
      are_settled(direct, draft)
        and every done in 0..index { is_barred(segment, done, label, draft.picks, direct) }
    }

    if menu.find(label) is none { continue }
    var causes = draft.unmet(menu)
    if causes.is_empty() and applying is some(winner) { causes = winner.conditions }
    direct.extend(causes.map(cause => cause.position))
  }

  positions = with_causes(scheme, direct, draft)
  found = Mismatch {
    label,
    clashing: positions.keys().sorted().filter_map(position => draft.picks[position]?.label),
    offered: if applying is some(menu) { menu.names() } else { [] },
  }

  prove if is_stuck(scheme, segment, label, draft) { is_ruled_out(scheme, found) } by {
    rules_out(scheme, segment, found, draft.picks, positions)
  }

  found
}

// Adds the positions of the segments that leave out any of these, however far back they are.
fn with_causes(scheme: Scheme, take positions: Set<Size>, draft: Draft) -> Set<Size> {
  spec is_sound = is_consistent(scheme, draft) and are_settled(old positions, draft)
  claim every at in old positions { result.has(at) }
  claim if is_sound { are_gaps_explained(scheme, draft.picks, result, 0) }

  for at in reverse 0..draft.picks.size {
    invariant if is_sound {
      are_settled(positions, draft) and are_gaps_explained(scheme, draft.picks, positions, at)
    }

    if not positions.has(at) or draft.picks[at] is not none { continue }
    causes = scheme.segments[at].menus.flat_map(menu => draft.unmet(menu))
    positions.extend(causes.map(cause => cause.position).filter(position => position < at))
  }

  positions
}
