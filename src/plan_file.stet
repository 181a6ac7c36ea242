// Reads a plan's text, and the `--replace` options that go with it. README.md describes both.
import ./plan { Plan, Preference, Replacement }
import ./scheme { Label, Scheme }
import ./syntax { Line }

// Unlike a Mistake, this has no line number, since an option isn't on a line.
pub data BadInstruction { message: Text }

pub fn parse(old_scheme: Scheme, new_scheme: Scheme, text: Str) -> Plan {
  var plan = Plan {}
  for line in syntax.lines(text) {
    if not line.is_skipped() { add_line(edit plan, old_scheme, new_scheme, line) }
  }

  plan
}

fn add_line(edit plan: Plan, old_scheme: Scheme, new_scheme: Scheme, line: Line) {
  (words, tests) = cut_at_when(line)
  conditions = syntax.parse_conditions(old_scheme.segments, :old_scheme, tests, line)
  match words {
    ["replace", word, "with", _, ..] => {
      outgoing = parse_label(word, old_scheme, "old", line)
      incoming = words[3..].map(each => parse_label(each, new_scheme, "new", line))
      plan.replacements.push(Replacement { outgoing, incoming, conditions })
    }
    ["drop", word] => {
      outgoing = parse_label(word, old_scheme, "old", line)
      plan.replacements.push(Replacement { outgoing, incoming: [], conditions })
    }
    ["choose", word] => {
      label = parse_label(word, new_scheme, "new", line)
      plan.preferences.push(Preference { label, conditions })
    }
    ["replace", ..] => fail line.mistake("expected `replace SEGMENT=CHOICE with SEGMENT=CHOICE`")
    ["drop", ..] => fail line.mistake("expected `drop SEGMENT=CHOICE`")
    ["choose", ..] => fail line.mistake("expected `choose SEGMENT=CHOICE`")
    else => fail line.mistake("expected `replace`, `drop` or `choose`")
  }
}

// Returns the words before `when`, and the text after it.
fn cut_at_when(line: Line) -> (List<Str>, Text) {
  words = line.text.words().list()
  at = words.find("when") else return (words, "")
  if at == words.size - 1 { fail line.mistake("expected SEGMENT=CHOICE after `when`") }
  (copy words[..at], words[at + 1..].join(" "))
}

fn parse_label(word: Str, scheme: Scheme, which: Str, line: Line) -> Label {
  label = Label.parse(word) else fail line.mistake("expected SEGMENT=CHOICE, but found `{word}`")
  check_listed(label, scheme, which) catch e { fail line.mistake(e.message) }
  label
}

// Reads the value of each `--replace`.
pub fn parse_replacements(
  old_scheme: Scheme,
  new_scheme: Scheme,
  texts: [Text],
) -> List<Replacement> {
  var replacements = List<Replacement>()
  for text in texts {
    replacement = Replacement.parse(text) else fail BadInstruction {
      message: "expected SEGMENT=CHOICE:SEGMENT=CHOICE, but found `{text}`",
    }

    check_listed(replacement.outgoing, old_scheme, "old")
    if replacements.any(other => other.outgoing == replacement.outgoing) {
      fail BadInstruction { message: "{replacement.outgoing} is replaced twice" }
    }

    for label in replacement.incoming { check_listed(label, new_scheme, "new") }
    replacements.push(replacement)
  }

  replacements
}

// An instruction with a mistyped name might otherwise never be used or noticed.
fn check_listed(label: Label, scheme: Scheme, which: Str) {
  if not scheme.lists(label) {
    fail BadInstruction { message: "{label} isn't in the {which} scheme" }
  }
}
