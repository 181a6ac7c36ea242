// What the user wants done differently in a conversion. Every condition is about the old desk.
import ./rules { Pick, all_hold, includes, meets }
import ./scheme { Condition, Label }

// The user's instruction to put other choices, or none, in place of an old one.
pub data Replacement { outgoing: Label, incoming: List<Label>, conditions: List<Condition> = [] }

// A `choose` line, whose choice takes the place of its segment's default.
pub data Preference { label: Label, conditions: List<Condition> }

// An instruction outranks those that come after it.
pub data Plan { replacements: List<Replacement> = [], preferences: List<Preference> = [] }

// Reads `OLD:NEW`, where NEW is any number of labels with commas between them.
pub fn Replacement.parse(text: Str) -> Replacement? {
  (before, some(after)) = text.cut(':') else return none
  var incoming = List<Label>()
  if not after.is_empty() {
    for each in after.split(',') { incoming.push(try Label.parse(each)) }
  }

  Replacement { outgoing: try Label.parse(before), incoming }
}

// Whether none of the replacements for this choice has conditions that the old desk meets.
pub spec fn leave_alone(replacements: [Replacement], label: Label, old_picks: [Pick]) -> Bool {
  every each in replacements {
    each.outgoing != label or not meets(old_picks, each.conditions)
  }
}

// Whether it's the first replacement, for one of the old desk's choices, whose conditions are met.
pub spec fn is_used(each: Replacement, old_picks: [Pick], replacements: [Replacement]) -> Bool {
  includes(old_picks, each.outgoing)
    and meets(old_picks, each.conditions)
    and any at in 0..replacements.size {
      replacements[at] == each and leave_alone(replacements[..at], each.outgoing, old_picks)
    }
}

// Returns the replacements that are used on this desk, in the plan's order.
pub fn Plan.replacements_for(self, old_picks: [Pick]) -> List<Replacement> {
  claim every each: Replacement { result.has(each) == is_used(each, old_picks, @replacements) }

  // If any replacement applies to a choice, one of them is used.
  claim every label: Label {
    result.any(each => each.outgoing == label)
      == (includes(old_picks, label) and not leave_alone(@replacements, label, old_picks))
  }

  var used = List<Replacement>()
  for at, each in @replacements {
    invariant every label: Label {
      used.any(other => other.outgoing == label)
        == (includes(old_picks, label) and not leave_alone(@replacements[..at], label, old_picks))
    }

    if old_picks.any(pick => pick is some(choice) and choice.label == each.outgoing)
        and all_hold(each.conditions, old_picks)
        and not used.any(above => above.outgoing == each.outgoing) {
      used.push(each)
    }
  }

  used
}

// Whether it's the choice of the first `choose` for its segment whose conditions the old desk
// meets.
pub spec fn is_preferred(label: Label, old_picks: [Pick], preferences: [Preference]) -> Bool {
  any at in 0..preferences.size {
    preferences[at].label == label
      and meets(old_picks, preferences[at].conditions)
      and every above in preferences[..at] {
        above.label.segment != label.segment or not meets(old_picks, above.conditions)
      }
  }
}

// Returns at most one choice for each segment, whether or not the new desk will need it.
pub fn Plan.preferred_for(self, old_picks: [Pick]) -> List<Label> {
  claim every label: Label {
    result.has(label) == is_preferred(label, old_picks, @preferences)
  }

  var preferred = List<Label>()
  for at, each in @preferences {
    invariant every label: Label {
      preferred.has(label) == is_preferred(label, old_picks, @preferences[..at])
    }

    invariant every above in @preferences[..at] {
      if meets(old_picks, above.conditions) {
        any label in preferred { label.segment == above.label.segment }
      }
    }

    if all_hold(each.conditions, old_picks)
        and not preferred.any(above => above.segment == each.label.segment) {
      preferred.push(each.label)
    }
  }

  preferred
}
