// Random schemes, and what they mean, worked out by listing every combination. This shares no
// code with the program, which only sees a scheme's text.
import random

// A label is text here, such as "s0=a". A condition holds if the desk has one of its labels.
pub type Conditions = List<List<Text>>
type Option { label: Text, code: Text, description: Text }
type Menu { conditions: Conditions, options: List<Option>, default: Text? }

pub type Sketch { segments: List<List<Menu>>, bans: List<Conditions> }

pub data Desk {
  code: Text = "",
  labels: List<Text> = [],
  pieces: List<Text> = [],  // These are the codes of the labels.
  defaults: List<Text> = [],
  descriptions: Map<Text, Text> = Map(),
}

// The codes overlap in every way, so that many schemes are ambiguous and many only nearly so.
const codes: List<Text> = ["", "A", "B", "C", "AA", "AB", "BA", "BC", "CA", "ABC", "CAB"]

const descriptions: List<Text> = ["", "Plain", "Extra wide"]

// How many segments a scheme may have, and the names and codes that its choices may have. With up
// to ten segments, their names sort in the order of their positions, which tests rely on.
pub data Shape { segments: Size, names: List<Text>, codes: List<Text> } where 1 <= segments <= 10

const small = Shape { segments: 4, names: ["a", "b", "c"], codes }

pub fn segment_name(position: Int) -> Text { "s{position}" }

pub fn label_at(position: Int, choice: Str) -> Text { "{segment_name(position)}={choice}" }

pub fn segment_of(label: Str) -> Str { label.cut('=').0 }

fn choice_of(label: Str) -> Str { label.cut('=').1 else panic("a label has an =") }

pub fn position_of(label: Str) -> Int {
  segment_of(label).trim_prefix("s").to_int() else panic("a segment is named for its position")
}

pub fn sketch(seed: u32, shape: Shape = small) -> Sketch {
  var rng = random.new(seed), segments = List<List<Menu>>()
  for position in 0..=rng.below(shape.segments) {
    var menus = List<Menu>()
    loop {
      conditions = some_conditions(edit rng, segments)
      var options = List<Option>()
      for name in shape.names {
        if rng.below(3) == 0 and not (name == shape.names.last() and options.is_empty()) {
          continue
        }

        options.push(some_option(edit rng, label_at(position, name), shape))
      }

      menus.push(Menu { conditions, options, default: options.get(rng.below(3))?.label })
      if conditions.is_empty() or rng.below(3) == 0 { break }
    }

    segments.push(menus)
  }

  Sketch { bans: some_bans(edit rng, segments), segments }
}

// Returns a scheme with the same choices, but other codes, descriptions, defaults and bans.
pub fn Sketch.revised(self, seed: u32) -> Sketch {
  var rng = random.new(seed), segments = @segments
  for edit menus in segments {
    for edit menu in menus {
      for edit option in menu.options { option = some_option(edit rng, copy option.label, small) }
      menu.default = menu.options.get(rng.below(3))?.label
    }
  }

  Sketch { bans: some_bans(edit rng, segments), segments }
}

pub fn Sketch.without_bans(self) -> Sketch { Sketch { ..self, bans: [] } }

fn some_option(edit rng: random.Rng, label: Str, shape: Shape) -> Option {
  code = shape.codes[rng.below(shape.codes.size)]
  Option { label, code, description: descriptions[rng.below(descriptions.size)] }
}

fn some_bans(edit rng: random.Rng, segments: [List<Menu>]) -> List<Conditions> {
  var bans = List<Conditions>()
  for _ in 0..rng.below(3) { bans.push(some_conditions(edit rng, segments)) }
  bans.filter(ban => not ban.is_empty())
}

fn some_conditions(edit rng: random.Rng, segments: [List<Menu>]) -> Conditions {
  var conditions = Conditions()
  for menus in segments {
    // A condition on each of many segments would almost never hold.
    if segments.size > 4 and rng.below(segments.size) >= 2 { continue }
    var labels = List<Text>()
    for menu in menus {
      for option in menu.options {
        if rng.below(3) == 0 { labels.push_unique(option.label) }
      }
    }

    if not labels.is_empty() { conditions.push(labels) }
  }

  conditions
}

pub fn Sketch.some_conditions(self, edit rng: random.Rng) -> Conditions {
  some_conditions(edit rng, @segments)
}

pub fn Sketch.text(self) -> Text {
  var text = ""
  for position, menus in @segments {
    for menu in menus {
      text.add("segment {segment_name(position)}{when(menu.conditions)}\n")
      for option in menu.options {
        code = if option.code.is_empty() { `""` } else { option.code }
        text.add("{code} {choice_of(option.label)} {option.description}\n")
      }

      if menu.default is some(label) { text.add("default {choice_of(label)}\n") }
    }
  }

  for ban in @bans { text.add("forbid {written(ban)}\n") }
  text
}

pub fn when(conditions: Conditions) -> Text {
  if conditions.is_empty() { "" } else { " when {written(conditions)}" }
}

fn written(conditions: Conditions) -> Text {
  conditions
    .map(labels => "{segment_of(labels[0])}={labels.map(label => choice_of(label)).join(",")}")
    .join(" ")
}

// Returns every label that's in a menu, even one that never applies.
pub fn Sketch.labels(self) -> List<Text> {
  @segments.flat_map(menus => menus.flat_map(menu => menu.options.map(option => option.label)))
}

// Returns every combination, including the banned ones.
pub fn Sketch.desks(self) -> List<Desk> {
  var desks: List<Desk> = [Desk {}]
  for menus in @segments {
    var longer = List<Desk>()
    for desk in desks {
      menu = menus.first_where(each => desk.meets(each.conditions)) else {
        longer.push(desk)
        continue
      }

      for option in menu.options {
        var next = copy desk
        next.code.add(option.code)
        next.labels.push(option.label)
        next.pieces.push(option.code)
        next.descriptions[option.label] = option.description
        if menu.default == option.label { next.defaults.push(option.label) }
        longer.push(next)
      }
    }

    desks = longer
  }

  desks
}

pub fn Desk.meets(self, conditions: Conditions) -> Bool {
  conditions.all(labels => labels.any(label => @labels.has(label)))
}

// Returns the desk's choices that break each ban.
pub fn Sketch.clashes(self, desk: Desk) -> List<List<Text>> {
  broken = @bans.filter(ban => desk.meets(ban))
  broken.map(ban => desk.labels.filter(label => ban.any(labels => labels.has(label))))
}

pub data Blame { labels: List<Text>, is_indirect: Bool }

// Returns the desk's earlier choices that rule this one out, or none if it's on offer after them.
pub fn Sketch.blamed_for(self, label: Str, desk: Desk) -> Blame? {
  menus = @segments[position_of(label)]
  applying = menus.first_where(menu => desk.meets(menu.conditions))
  if applying is some(menu) and menu.lists(label) { return none }
  causes = menus.filter(menu => menu.lists(label)).flat_map(menu => {
    if applying is some(winner) and desk.meets(menu.conditions) { return winner.conditions }
    desk.unmet(menu)
  })

  labels = causes.flat_map(condition => @deciding(condition, desk))
  Blame {
    labels: desk.labels.filter(each => labels.has(each)),
    is_indirect: causes.any(condition => desk.choice_in(condition) is none),
  }
}

// Returns the desk's choice in the condition's segment, or else the ones that leave that out.
fn Sketch.deciding(self, condition: [Text], desk: Desk) -> List<Text> {
  if desk.choice_in(condition) is some(label) { return [label] }
  unmet = @segments[position_of(condition[0])].flat_map(menu => desk.unmet(menu))
  unmet.flat_map(earlier => @deciding(earlier, desk))
}

fn Menu.lists(self, label: Str) -> Bool { @options.any(option => option.label == label) }

fn Desk.choice_in(self, condition: [Text]) -> Text? {
  @labels.first_where(label => segment_of(label) == segment_of(condition[0]))
}

fn Desk.unmet(self, menu: Menu) -> Conditions {
  menu.conditions.filter(labels => not labels.any(label => @labels.has(label)))
}

// Returns the desk that has this code, if there's just one and it can be built.
pub fn Sketch.desk_with(self, code: Str) -> Desk? {
  [desk] = @desks().filter(each => each.code == code) else return none
  if @bans.any(ban => desk.meets(ban)) { none } else { desk }
}

// Returns the desk that someone gets by naming these choices, if they get one. A segment that they
// don't name has to have the first of its choices in `chosen`, or its default if there's none.
pub fn Sketch.desk_for(self, wanted: [Text], chosen: [Text] = []) -> Desk? {
  desk = try @desks().first_where(each => {
    wanted.all(label => each.labels.has(label))
      and each.labels.all(label => wanted.has(label) or each.falls_back_on(label, chosen))
  })

  @desk_with(desk.code)
}

fn Desk.falls_back_on(self, label: Str, chosen: [Text]) -> Bool {
  first = chosen.first_where(each => segment_of(each) == segment_of(label))
    else return @defaults.has(label)
  first == label
}
