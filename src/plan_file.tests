import ./label_helpers { as_label, as_labels }
import ./scheme { Condition }
import ./scheme_file

const old_text = "segment top\nL laminate\nG glass\nsegment legs\nC crank\nsegment when\nN now"
const new_text = "segment legs\nE electric\nsegment handset\nM memory"

fn parsed(text: Str) -> Plan {
  parse(scheme_file.parse(old_text), scheme_file.parse(new_text), text)
}

fn mistake_in(text: Str) -> Text {
  _ = parsed(text) catch e { return "{e.line}: {e.message}" }
  "no mistake"
}

const sample = """
  \u{feff}# A comment
  \treplace  legs=crank\twith legs=electric handset=memory

    # Another
  drop top=glass when when=now top=glass,laminate
  choose handset=memory when legs=crank
  """

test "reads each kind of line, with a condition on any old segment" {
  plan = parsed(sample.replace("\n", each("\n", "\r\n")))
  expect plan.replacements.map(each => each.outgoing) == as_labels(["legs=crank", "top=glass"])
  expect plan.replacements.map(each => each.incoming)
    == [as_labels(["legs=electric", "handset=memory"]), []]
  expect plan.replacements[0].conditions.is_empty()
  expect plan.replacements[1].conditions == [
    Condition { position: 2, labels: as_labels(["when=now"]) },
    Condition { position: 0, labels: as_labels(["top=glass", "top=laminate"]) },
  ]

  cranked = Condition { position: 1, labels: as_labels(["legs=crank"]) }
  expect plan.preferences
    == [Preference { label: as_label("handset=memory"), conditions: [cranked] }]
}

expect parsed("") == Plan {}

test "a mistake is reported with its line" {
  replace_form = "expected `replace SEGMENT=CHOICE with SEGMENT=CHOICE`"
  for (line, expected) in [
    ("swap legs=crank", "expected `replace`, `drop` or `choose`"),
    ("when top=glass", "expected `replace`, `drop` or `choose`"),
    ("replace legs=crank", replace_form),
    ("replace legs=crank with when top=glass", replace_form),
    ("replace legs=crank top=glass with legs=electric", replace_form),
    ("replace legs=crank with electric", "expected SEGMENT=CHOICE, but found `electric`"),
    ("replace legs=crank with legs=electric # why", "expected SEGMENT=CHOICE, but found `#`"),
    ("replace legs=electric with legs=electric", "legs=electric isn't in the old scheme"),
    ("replace legs=crank with legs=electric top=glass", "top=glass isn't in the new scheme"),
    ("drop", "expected `drop SEGMENT=CHOICE`"),
    ("drop legs=crank top=glass", "expected `drop SEGMENT=CHOICE`"),
    ("drop top=glass,laminate", "top=glass,laminate isn't in the old scheme"),
    ("drop top=glass when", "expected SEGMENT=CHOICE after `when`"),
    ("drop top=glass when legs", "expected SEGMENT=CHOICE, but found `legs`"),
    ("drop top=glass when handset=memory", "`handset` isn't a segment of the old scheme"),
    ("drop top=glass when legs=crank,electric", "legs=electric isn't in the old scheme"),
    (
      "drop top=glass when top=glass top=glass",
      "top is named twice: to mean either, write top=A,B",
    ),
    ("choose when top=glass", "expected `choose SEGMENT=CHOICE`"),
    ("choose legs=electric handset=memory", "expected `choose SEGMENT=CHOICE`"),
    ("choose legs=crank", "legs=crank isn't in the new scheme"),
    ("choose handset=memory when legs=electric", "legs=electric isn't in the old scheme"),
    ("# Hidden\rdrop top=glass", "this has a line break in it that isn't LF or CR LF"),
  ] {
    expect mistake_in("drop legs=crank\n\n{line}\nanother\rmistake") == "3: {expected}"
  }
}

test "a damaged plan is read or refused, without a crash" (position: u8, new_byte: u8?) {
  var input = copy sample.bytes
  index = Int(position) % input.size
  if new_byte is some(byte) { input[index] = byte } else { input.truncate(index) }
  _ = mistake_in(input.utf8_lossy())
}
