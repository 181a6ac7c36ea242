// The picks that have been made so far for a request, which may already have had problems.
import ./rules { Pick }
import ./scheme { Condition, Menu, Scheme, Segment }

// A segment is unsettled if it has a problem, or depends on one that has. Its pick is none, just as
// if it were left out, but a condition on it is neither met nor known to fail.
pub data Draft { picks: List<Pick> = [], unsettled: List<Size> = [] }

// Whether each pick is a choice of its own segment, or is unsettled, or is rightly left out.
pub spec fn is_consistent(scheme: Scheme, draft: Draft) -> Bool {
  draft.picks.size <= scheme.segments.size
    and (every at in draft.unsettled { at < draft.picks.size })
    and every at, pick in draft.picks {
      match pick {
        some(choice) => choice.label.segment == scheme.segments[at].name
        none => draft.unsettled.has(at)
          or every menu in scheme.segments[at].menus { cannot_apply(menu, at, draft) }
      }
    }
}

// Whether one of the menu's conditions is known not to hold, or is on no earlier segment.
spec fn cannot_apply(menu: Menu, at: Int, draft: Draft) -> Bool {
  any condition in menu.conditions {
    condition.position >= at
      or (not draft.unsettled.has(condition.position) and not rules.holds(condition, draft.picks))
  }
}

// Goes on past the next segment, without a pick for it.
pub fn Draft.leave_unsettled(edit self) {
  @unsettled.push(@picks.size)
  @picks.push(none)
}

// Whether the menu that applies could depend on a segment that's unsettled.
pub fn Draft.is_in_doubt(self, segment: Segment) -> Bool {
  claim if @unsettled.is_empty() { not result }

  possible = segment.menus.first_where(menu => @unmet(menu).is_empty()) else return false
  possible.conditions.any(condition => @unsettled.has(condition.position))
}

// Returns the menu's conditions that are known not to hold.
pub fn Draft.unmet(self, menu: Menu) -> List<Condition> {
  menu.conditions.filter(condition => {
    not @unsettled.has(condition.position) and not rules.holds(condition, @picks)
  })
}
