// Reads the text that the design team writes. README.md describes the format.
import ./scheme {
  Ban, Choice, Condition, Label, Menu, Scheme, Segment, are_named_for, has_clear_names, read_code,
}
import ./syntax { Line, Mistake, first_word, parse_conditions }

// A `segment` or `forbid` line, and the lines below it as far as the next one.
type Block { heading: Line, body: List<Line> }

pub fn parse(text: Str) -> Scheme {
  claim if succeeds { has_clear_names(result.segments) }

  var scheme = Scheme { segments: [], bans: [] }
  for block in blocks(text) {
    if first_word(block.heading.text).0 == "segment" {
      add_menu(edit scheme.segments, block)
    } else {
      scheme.bans.push(parse_ban(scheme.segments, block))
    }
  }

  if scheme.segments.is_empty() {
    fail Mistake { line: 1, message: "the scheme has no segments" }
  }

  scheme
}

fn blocks(text: Str) -> List<Block> {
  var found = List<Block>()
  for line in syntax.lines(text) {
    if line.is_skipped() { continue }
    if first_word(line.text).0 is "segment" | "forbid" {
      found.push(Block { heading: line, body: [] })
    } else {
      edit block = found.last() else fail line.mistake("expected `segment NAME`")
      block.body.push(line)
    }
  }

  found
}

// Adds `segment NAME [when CONDITION...]`, as a new segment or as another menu of the last one.
fn add_menu(edit segments: List<Segment>, block: Block) {
  claim if succeeds and has_clear_names(old segments) { has_clear_names(segments) }

  line = block.heading
  (name, rest) = first_word(first_word(line.text).1)
  check_name(name, line)
  (keyword, tests) = first_word(rest)
  if not rest.is_empty() and (keyword != "when" or tests.is_empty()) {
    fail line.mistake("expected `segment {name}` or `segment {name} when SEGMENT=CHOICE`")
  }

  position = segments.find_where(segment => segment.name == name) else segments.size
  if position < segments.size - 1 {
    fail line.mistake("this has to come straight after the other `segment {name}`")
  }

  menu = parse_menu(name, parse_conditions(segments[..position], :lines_above, tests, line), block)
  if position == segments.size { segments.push(Segment { name, menus: [] }) }
  if segments[position].menus.any(above => above.conditions.is_empty()) {
    fail line.mistake("this never applies, since a `segment {name}` above it has no `when`")
  }

  segments[position].menus.push(menu)
}

fn parse_menu(segment: Str, take conditions: List<Condition>, block: Block) -> Menu {
  claim if succeeds { are_named_for(segment, result.choices) }

  var choices = List<Choice>(), names = Set<Text>(), defaults = List<Line>()
  for line in block.body {
    invariant every choice in choices { names.has(choice.label.choice) }

    if first_word(line.text).0 == "default" {
      defaults.push(line)
      continue
    }

    choice = parse_choice(segment, line)
    if names.has(choice.label.choice) { fail line.mistake("{choice.label} is listed twice") }
    names.add(choice.label.choice)
    choices.push(choice)
  }

  if choices.is_empty() { fail block.heading.mistake("{segment} has no choices") }
  var menu = Menu(conditions, choices)
  for line in defaults {
    if menu.default is not none { fail line.mistake("{segment} already has a default") }
    label = Label { segment, choice: first_word(line.text).1 }
    if menu.find(label) is none { fail line.mistake("the default, {label}, isn't listed here") }
    menu.default = label
  }

  menu
}

// Reads `CODE NAME [DESCRIPTION]`.
fn parse_choice(segment: Str, line: Line) -> Choice {
  (written, rest) = first_word(line.text)
  (name, description) = first_word(rest)
  code = read_code(written)
  if not code.bytes.all(c => c is 'A'..='Z' | '0'..='9' | '-' | '.' | '/') {
    fail line.mistake("`{code}` isn't a code, which has only capitals, digits and - . /")
  }

  check_name(name, line)
  Choice { label: Label { segment, choice: name }, code, description }
}

// Reads `forbid CONDITION... [: REASON]`.
fn parse_ban(segments: [Segment], block: Block) -> Ban {
  line = block.heading
  (tests, reason) = first_word(line.text).1.cut(':')
  conditions = parse_conditions(segments, :lines_above, tests, line)
  if conditions.is_empty() { fail line.mistake("expected `forbid SEGMENT=CHOICE`") }
  if block.body.first() is some(stray) { fail stray.mistake("expected `segment` or `forbid`") }
  Ban { conditions, reason: (reason else "").trim() }
}

fn check_name(name: Str, line: Line) {
  if name.is_empty() { fail line.mistake("a name is missing") }
  if name.starts_with("-")
      or not name.bytes.all(c => c is 'a'..='z' | '0'..='9' | '-' | '.' | '_') {
    fail line.mistake(
      "`{name}` isn't a name, which has only small letters, digits and - . _, and no - at first"
    )
  }
}
