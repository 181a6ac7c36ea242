// Puts the other modules' answers into words, as lines for a person to read.
import unicode
import ./conversion { Change }
import ./refusal { Ambiguity, DeadEnd, Mismatch, Problem, Refusal, RivalDesks }
import ./rules { Pick, chosen, spell }
import ./scheme { Choice, Label, shown_code }

// Returns a line for each segment of the code, with its choice and description.
pub fn explanation(picks: [Pick]) -> List<Text> {
  rows = chosen(picks).map(choice => {
    row: List<Text> = [shown_code(choice.code), "{choice.label}", choice.description]
    row
  })

  unicode.format_table(rows, [:left, :left, :left]).lines().map(line => copy line.trim_end())
}

pub fn reasons(refusal: Refusal) -> List<Text> {
  refusal.problems.map(problem => reason(problem, refusal.defaults))
}

fn reason(problem: Problem, defaults: [Label]) -> Text {
  match problem {
    :unreadable(dead_end) => unreadable(dead_end)
    :ambiguous(both) => ambiguity(both)
    :banned(clash) => {
      why = if clash.reason.is_empty() { "" } else { ": {clash.reason}" }
      "{marked(clash.labels, defaults).join(" with ")} can't be built{why}"
    }
    :unknown(label) => "{label} isn't in this scheme"
    :both(first, second) => "{first} and {second} can't both be chosen"
    :not_offered(mismatch) =>
      "{mismatch.label} isn't offered with {circumstances(mismatch, defaults)}"
    :undecided(segment, offered) => "{segment} has no default: choose from {offered.join(", ")}"
    :discontinued(label) => "{label} is discontinued"
    :discontinued_with(mismatch) =>
      "{mismatch.label} is discontinued with {circumstances(mismatch, defaults)}"
    :in_old_scheme(inner) => "in the old scheme, {reason(inner, defaults)}"
    :in_new_scheme(inner) => "in the new scheme, {reason(inner, defaults)}"
    :old_or_new(rivals) => old_or_new(rivals)
  }
}

pub fn change(change: Change) -> Text {
  match change {
    :replaced(replacement) => {
      incoming = replacement.incoming.map(label => "{label}").join(" and ")
      if incoming.is_empty() {
        "dropped {replacement.outgoing}, as asked"
      } else {
        "replaced {replacement.outgoing} with {incoming}, as asked"
      }
    }
    :added(choice) => "added {described(choice)}, the new scheme's default"
    :added_as_asked(choice) => "added {described(choice)}, as asked"
    :redescribed(was, now) =>
      "{now.label} was \"{was.description}\" and is now \"{now.description}\""
  }
}

fn described(choice: Choice) -> Text {
  if choice.description.is_empty() { return "{choice.label}" }
  "{choice.label} ({choice.description})"
}

pub fn ambiguity(both: Ambiguity) -> Text {
  "{shown_code(spell(both.first))} can be read two ways: "
    + "{split_code(both.first, both.second)} or {split_code(both.second, both.first)}"
}

// Shows where this reading splits the code, and the choices that the other reading doesn't have.
fn split_code(picks: [Pick], other: [Pick]) -> Text {
  choices = chosen(picks)
  pieces = choices.filter(choice => not choice.code.is_empty()).map(choice => choice.code)
  own = choices.filter(choice => not other.has(choice)).map(choice => "{choice.label}")
  "{shown_code(pieces.join("|"))} ({own.join(" ")})"
}

fn old_or_new(rivals: RivalDesks) -> Text {
  var differences = List<Text>()
  for (age, choices) in [("old", rivals.only_old), ("new", rivals.only_new)] {
    if choices.is_empty() { continue }
    differences.push("only the {age} desk has {choices.map(described).join(" and ")}")
  }

  "{shown_code(rivals.code)} could be old or new: {differences.join(", and ")}"
}

fn unreadable(dead_end: DeadEnd) -> Text {
  place = if dead_end.done.is_empty() { "at the start" } else { "after {dead_end.done}" }
  found = if dead_end.rest.is_empty() { "the code ends" } else { "found {dead_end.rest}" }
  var expected = List<Text>()
  for segment, choices in dead_end.expected.group_by(choice => choice.label.segment) {
    codes = Set.of(choices.map(choice => choice.code))
    expected.push("{segment} ({codes.keys().join(", ")})")
  }

  if dead_end.could_end { expected.push("the end") }
  "{place}, expected {expected.join(" or ")}, but {found}"
}

// Says what rules a choice out, and what could be chosen instead.
fn circumstances(mismatch: Mismatch, defaults: [Label]) -> Text {
  instead = if mismatch.offered.is_empty() {
    "there's no {mismatch.label.segment} to choose"
  } else {
    "choose from {mismatch.offered.join(", ")}"
  }

  "{marked(mismatch.clashing, defaults).join(" and ")}: {instead}"
}

fn marked(labels: [Label], defaults: [Label]) -> List<Text> {
  labels.map(label => if defaults.has(label) { "{label} (the default)" } else { "{label}" })
}
