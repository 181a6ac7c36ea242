// Which combinations a scheme allows, and how they're spelled. The spec functions are the terms in
// which every module's claims speak of combinations and codes. A term for what one module does with
// them, such as `selection.fulfills`, is in that module.
import ./scheme { Ban, Choice, Condition, Label, Menu, Scheme, Segment }

// What a combination has in one segment, which is none if the segment is left out. A combination
// is a list of these, in the order of the scheme's segments.
pub type Pick = Choice?

// The choices that break a ban.
pub data Clash { labels: List<Label>, reason: Text }

pub spec fn includes(picks: [Pick], label: Label) -> Bool {
  any pick in picks { pick is some(choice) and choice.label == label }
}

// Whether each of the first desk's choices is on the second, with the same description.
pub spec fn is_within(picks: [Pick], others: [Pick]) -> Bool {
  every choice: Choice {
    if picks.has(choice) {
      any other in others {
        other is some(twin)
          and twin.label == choice.label
          and twin.description == choice.description
      }
    }
  }
}

// Whether they have the same choices and descriptions.
pub spec fn is_same_desk(a: [Pick], b: [Pick]) -> Bool { is_within(a, b) and is_within(b, a) }

pub spec fn meets(picks: [Pick], conditions: [Condition]) -> Bool {
  every condition in conditions {
    picks.get(condition.position) is some(some(choice)) and condition.labels.has(choice.label)
  }
}

// Whether this is the first of the segment's menus whose conditions the earlier picks meet.
pub spec fn applies(segment: Segment, index: Int, before: [Pick]) -> Bool {
  0 <= index < segment.menus.size
    and meets(before, segment.menus[index].conditions)
    and every above in 0..index { not meets(before, segment.menus[above].conditions) }
}

pub spec fn is_offered(segment: Segment, before: [Pick], pick: Pick) -> Bool {
  match pick {
    none => every menu in segment.menus { not meets(before, menu.conditions) }
    some(choice) => any index in 0..segment.menus.size {
      applies(segment, index, before) and segment.menus[index].choices.has(choice)
    }
  }
}

pub spec fn is_default(segment: Segment, before: [Pick], label: Label) -> Bool {
  any index in 0..segment.menus.size {
    applies(segment, index, before) and segment.menus[index].default == label
  }
}

// Whether the picks cover the first segments, and each is offered after the ones before it.
pub spec fn is_beginning(scheme: Scheme, picks: [Pick]) -> Bool {
  picks.size <= scheme.segments.size
    and every at in 0..picks.size { is_offered(scheme.segments[at], picks[..at], picks[at]) }
}

pub spec fn is_combination(scheme: Scheme, picks: [Pick]) -> Bool {
  picks.size == scheme.segments.size and is_beginning(scheme, picks)
}

pub spec fn is_allowed(scheme: Scheme, picks: [Pick]) -> Bool {
  is_combination(scheme, picks) and every ban in scheme.bans { not meets(picks, ban.conditions) }
}

pub spec fn piece(pick: Pick) -> [u8] {
  if pick is some(choice) { choice.code.bytes } else { [] }
}

pub spec fn spelling(picks: [Pick]) -> [u8] {
  last = picks.last() else return []
  spelling(picks[..picks.size - 1]) + piece(last)
}

pub spec fn is_reading(scheme: Scheme, code: [u8], picks: [Pick]) -> Bool {
  is_combination(scheme, picks) and spelling(picks) == code
}

pub spec fn is_only_reading(scheme: Scheme, code: [u8], picks: [Pick]) -> Bool {
  is_reading(scheme, code, picks) and every other: List<Pick> {
    if is_reading(scheme, code, other) { other == picks }
  }
}

// A code begins with the spelling of its first picks, and goes on with the next pick's piece.
pub proof fn next_piece(picks: [Pick], at: Int) {
  claim if 0 <= at < picks.size {
    spelling(picks).starts_with(spelling(picks[..at]) + piece(picks[at]))
  }

  if 0 <= at < picks.size - 1 { next_piece(picks[..picks.size - 1], at) }
}

// Whether the clash gives the ban's reason, and the choice made for each of its conditions.
pub spec fn names_clash(clash: Clash, ban: Ban, picks: [Pick]) -> Bool {
  clash.reason == ban.reason
    and clash.labels.size == ban.conditions.size
    and every index, condition in ban.conditions {
      picks.get(condition.position) is some(some(choice)) and clash.labels[index] == choice.label
    }
}

pub fn holds(condition: Condition, picks: [Pick]) -> Bool {
  picks.get(condition.position) is some(some(choice)) and condition.labels.has(choice.label)
}

pub fn all_hold(conditions: [Condition], picks: [Pick]) -> Bool {
  claim result == meets(picks, conditions)

  conditions.all(condition => holds(condition, picks))
}

// Returns none if the segment is left out after these picks.
pub fn menu_for(segment: Segment, before: [Pick]) -> read Menu? {
  from segment

  claim (result is none) == is_offered(segment, before, none)
  claim if result is some(menu) {
    any index in 0..segment.menus.size {
      applies(segment, index, before) and segment.menus[index] == menu
    }
  }

  claim if result is some(menu) {
    every choice: Choice {
      menu.choices.has(choice) == is_offered(segment, before, choice)
    }
  }

  segment.menus[try find_menu(segment, before)]
}

// Returns the index of the menu that applies after these picks.
pub fn find_menu(segment: Segment, before: [Pick]) -> Size? {
  segment.menus.find_where(menu => all_hold(menu.conditions, before))
}

pub fn clashes(scheme: Scheme, picks: [Pick]) -> List<Clash> {
  // Every ban that's broken is named, and nothing else is.
  claim every ban in scheme.bans {
    if meets(picks, ban.conditions) {
      any clash in result { names_clash(clash, ban, picks) }
    }
  }

  claim every clash in result {
    any ban in scheme.bans {
      meets(picks, ban.conditions) and names_clash(clash, ban, picks)
    }
  }

  scheme.bans.filter_map(ban => clash_with(ban, picks))
}

fn clash_with(ban: Ban, picks: [Pick]) -> Clash? {
  claim (result is not none) == meets(picks, ban.conditions)
  claim if result is some(clash) { names_clash(clash, ban, picks) }

  if not all_hold(ban.conditions, picks) { return none }
  labels = ban.conditions.map(condition => {
    some(choice) = picks[condition.position] else panic("a condition that holds has a choice")
    choice.label
  })

  Clash { labels, reason: ban.reason }
}

pub fn spell(picks: [Pick]) -> Text {
  claim result.bytes == spelling(picks)

  var code = ""
  for pick in picks {
    if pick is some(choice) { code.add(choice.code) }
  }

  code
}

// Returns the choices, without the segments that are left out.
pub fn chosen(picks: [Pick]) -> List<Choice> {
  claim every choice: Choice { result.has(choice) == picks.has(choice) }

  picks.filter_map(pick => pick)
}
