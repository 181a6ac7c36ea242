// What a part number scheme is.

// Names a choice, as `finish=walnut` does. A choice keeps its label when its code is revised.
pub data Label { segment: Text, choice: Text }

pub Label is Shown {
  fn text(self) -> Text { "{@segment}={@choice}" }
}

pub data Choice { label: Label, code: Text, description: Text }

// Holds if the segment at this position has one of these choices.
pub data Condition { position: Size, labels: List<Label> }

// The choices that a segment offers when all of the conditions hold.
pub type Menu {
  pub conditions: List<Condition>,
  pub readonly choices: List<Choice>,
  pub default: Label? = none,
  by_code: Map<List<u8>, List<Size>>,  // These are indexes in `choices`.
  code_sizes: List<Size>,
}
  claim every code, indexes in @by_code {
    every at in indexes { at < @choices.size and @choices[at].code.bytes == code }
  }

  claim every at, choice in @choices {
    @code_sizes.has(choice.code.size)
      and @by_code.get(choice.code.bytes) is some(indexes)
      and indexes.has(at)
  }

// The first menu whose conditions hold is the one that applies. If none does, the segment is left
// out of the part number.
pub data Segment { name: Text, menus: List<Menu> }

// A combination that meets all of the conditions can't be built.
pub data Ban { conditions: List<Condition>, reason: Text }

pub data Scheme { segments: List<Segment>, bans: List<Ban> }

// Whether a label names just one segment, and just one choice in any menu. Without that, the same
// request could stand for two desks.
pub spec fn has_clear_names(segments: [Segment]) -> Bool {
  every at, segment in segments {
    (every above in 0..at { segments[above].name != segment.name })
      and every menu in segment.menus { are_named_for(segment.name, menu.choices) }
  }
}

// Whether each choice is labeled with this segment, and no two have the same label.
pub spec fn are_named_for(segment: Str, choices: [Choice]) -> Bool {
  every at, choice in choices {
    choice.label.segment == segment
      and every above in 0..at { choices[above].label != choice.label }
  }
}

// Reads `segment=choice`, whether or not any scheme has it.
pub fn Label.parse(text: Str) -> Label? {
  (segment, some(choice)) = text.cut('=') else return none
  if segment.is_empty() or choice.is_empty() { return none }
  Label { segment, choice }
}

// An empty code is written `""`, both in a scheme and as a whole part number.
pub fn shown_code(code: Str) -> Str {
  if code.is_empty() { `""` } else { code }
}

pub fn read_code(written: Str) -> Str {
  if written == `""` { "" } else { written }
}

// A person may type a part number in small letters, or with spaces around it.
pub fn typed_code(typed: [u8]) -> Text { read_code(typed.trim().utf8_lossy()).upper_ascii() }

pub fn Menu.new(take conditions: List<Condition>, take choices: List<Choice>) -> Menu {
  claim result.conditions == old conditions and result.choices == old choices

  var by_code = Map<List<u8>, List<Size>>(), code_sizes = List<Size>()
  for at, choice in choices {
    by_code.get_or_insert(choice.code.bytes, []).push(at)
    code_sizes.push_unique(choice.code.size)
  }

  Menu { conditions, choices, by_code, code_sizes }
}

// Returns the indexes of the choices whose codes the text begins with, in the menu's order.
pub fn Menu.starting(self, text: [u8]) -> List<Size> {
  claim every at in result { at < @choices.size and text.starts_with(@choices[at].code) }
  claim every at, choice in @choices {
    if text.starts_with(choice.code) { result.has(at) }
  }

  var found = List<Size>()
  for tried, size in @code_sizes {
    invariant every at, choice in @choices {
      if text.starts_with(choice.code) and @code_sizes[..tried].has(choice.code.size) {
        found.has(at)
      }
    }

    if size <= text.size and @by_code.get(text[..size]) is some(indexes) { found.extend(indexes) }
  }

  found.sort()
  found
}

pub fn Menu.find(self, label: Label) -> read Choice? {
  @choices.first_where(choice => choice.label == label)
}

pub fn Menu.names(self) -> List<Text> { @choices.map(choice => choice.label.choice) }

// Whether any menu has this choice, under any conditions.
pub fn Segment.lists(self, label: Label) -> Bool {
  @menus.any(menu => menu.choices.any(choice => choice.label == label))
}

pub fn Scheme.lists(self, label: Label) -> Bool {
  // The claims about discontinued choices rest on this.
  claim result == any segment in @segments {
    segment.name == label.segment and any menu in segment.menus {
      any choice in menu.choices { choice.label == label }
    }
  }

  @segments.any(segment => segment.name == label.segment and segment.lists(label))
}
