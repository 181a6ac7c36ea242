// Why the choices that a refusal blames are enough to rule the refused one out.
//
// A desk that has them all agrees with the request in each blamed segment, even one that's left out
// (`agrees`). So on that desk too, no menu that lists the refused choice applies (`rules_out`).
part of blame

spec fn are_settled(positions: Set<Size>, draft: Draft) -> Bool {
  every at in positions {
    not draft.unsettled.has(at) or draft.picks.get(at) is some(some(_))
  }
}

// Whether the picks at these positions are enough to keep the menu from applying at `at`.
spec fn is_blocked_by(menu: Menu, at: Int, picks: [Pick], positions: Set<Size>) -> Bool {
  any condition in menu.conditions {
    condition.position >= at
      or (positions.has(condition.position) and not rules.holds(condition, picks))
  }
}

// Whether each of the positions from `start` on has a choice, or is left out by the others.
spec fn are_gaps_explained(
  scheme: Scheme,
  picks: [Pick],
  positions: Set<Size>,
  start: Int,
) -> Bool {
  picks.size <= scheme.segments.size and every at in 0..picks.size {
    if at >= start and positions.has(at) and picks[at] is none {
      every menu in scheme.segments[at].menus { is_blocked_by(menu, at, picks, positions) }
    }
  }
}

// Whether the picks at these positions are enough to keep this menu from offering the choice.
spec fn is_barred(
  segment: Segment,
  index: Int,
  label: Label,
  before: [Pick],
  positions: Set<Size>,
) -> Bool {
  0 <= index < segment.menus.size
    and ((every choice in segment.menus[index].choices { choice.label != label })
      or is_blocked_by(segment.menus[index], before.size, before, positions)
      or any above in 0..index {
        meets(before, segment.menus[above].conditions)
          and every condition in segment.menus[above].conditions {
            positions.has(condition.position)
          }
      })
}

spec fn has_blamed(whole: [Pick], scheme: Scheme, before: [Pick], positions: Set<Size>) -> Bool {
  before.size <= scheme.segments.size and every at, pick in before {
    if positions.has(at) and pick is some(choice) {
      choice.label.segment == scheme.segments[at].name and includes(whole, choice.label)
    }
  }
}

proof fn agrees(scheme: Scheme, before: [Pick], positions: Set<Size>, whole: [Pick], size: Int) {
  require has_clear_names(scheme.segments), is_combination(scheme, whole), 0 <= size <= before.size
  require are_gaps_explained(scheme, before, positions, 0),
    has_blamed(whole, scheme, before, positions)
  claim every at in 0..size {
    if positions.has(at) { whole[at]?.label == before[at]?.label }
  }

  if size > 0 { agrees(scheme, before, positions, whole, size - 1) }
}

proof fn rules_out(
  scheme: Scheme,
  segment: Segment,
  found: Mismatch,
  before: [Pick],
  positions: Set<Size>,
) {
  require has_clear_names(scheme.segments), scheme.segments.get(before.size) == segment
  require found.label.segment == segment.name, are_gaps_explained(scheme, before, positions, 0)
  require every index in 0..segment.menus.size {
    is_barred(segment, index, found.label, before, positions)
  }

  require every at, pick in before {
    if positions.has(at) and pick is some(choice) {
      choice.label.segment == scheme.segments[at].name and found.clashing.has(choice.label)
    }
  }

  claim is_ruled_out(scheme, found)

  prove every whole: List<Pick> {
    if is_combination(scheme, whole) and every label in found.clashing { includes(whole, label) } {
      not includes(whole, found.label)
    }
  } by {
    agrees(scheme, before, positions, whole, before.size)
  }
}
