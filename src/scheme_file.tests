import ./model

const desks: [u8] = embed "../examples/desks-2026.scheme"

fn mistake_in(text: Str) -> Text {
  _ = parse(text) catch e { return "{e.line}: {e.message}" }
  "no mistake"
}

test "reads menus, defaults and bans, with Windows line endings too" {
  text = """
    \u{feff}# A comment
    segment top
    \tdefault glass
      G  glass  Glass, #2 grade
      "" bare
    segment tint when top=glass,bare
      -B blue
    forbid top=bare tint=blue: no: never
    """
  glass = Label { segment: "top", choice: "glass" }
  bare = Label { segment: "top", choice: "bare" }
  blue = Label { segment: "tint", choice: "blue" }
  var tops = Menu(
    [],
    [
      Choice { label: glass, code: "G", description: "Glass, #2 grade" },
      Choice { label: bare, code: "", description: "" },
    ],
  )
  tops.default = glass

  tints = Menu(
    [Condition { position: 0, labels: [glass, bare] }],
    [Choice { label: blue, code: "-B", description: "" }],
  )

  ban = Ban {
    conditions: [
      Condition { position: 0, labels: [bare] },
      Condition { position: 1, labels: [blue] },
    ],
    reason: "no: never",
  }

  expect parse(text.replace("\n", each("\n", "\r\n"))) == Scheme {
    segments: [Segment { name: "top", menus: [tops] }, Segment { name: "tint", menus: [tints] }],
    bans: [ban],
  }
}

test "however a line is ended, the scheme means the same or is refused" (seed: u32) {
  lines = ("# A comment\n" + model.sketch(seed).text()).lines().map(line => copy line)
  expected = parse(lines.join("\n"))

  // These are all of Unicode's mandatory line breaks.
  for ending in ["\n", "\r\n", "\r", "\u{b}", "\u{c}", "\u{85}", "\u{2028}", "\u{2029}"] {
    for count in 1..lines.size {
      scheme = parse(lines[..count].join("\n") + ending + lines[count..].join("\n")) catch mistake {
        expect not ending.ends_with("\n") and mistake.line == count
        continue
      }

      expect scheme == expected
    }
  }
}

test "a mistake is reported with its line" {
  expect mistake_in("# nothing") == "1: the scheme has no segments"
  expect mistake_in("\nA a") == "2: expected `segment NAME`"
  for (rest, expected) in [
    ("segment", "3: a name is missing"),
    ("B", "3: a name is missing"),
    ("segment b", "3: b has no choices"),
    ("segment b when", "3: expected `segment b` or `segment b when SEGMENT=CHOICE`"),
    ("segment b if a=x", "3: expected `segment b` or `segment b when SEGMENT=CHOICE`"),
    ("segment b when a", "3: expected SEGMENT=CHOICE, but found `a`"),
    ("segment b when a=y", "3: a=y isn't a choice above this line"),
    ("segment a when a=x", "3: `a` isn't an earlier segment"),
    ("segment a\nY y", "3: this never applies, since a `segment a` above it has no `when`"),
    ("segment b\nY y\nsegment a", "5: this has to come straight after the other `segment a`"),
    ("Y x", "3: a=x is listed twice"),
    ("defualt x", "3: `defualt` isn't a code, which has only capitals, digits and - . /"),
    ("default y", "3: the default, a=y, isn't listed here"),
    ("default x\ndefault x", "4: a already has a default"),
    ("forbid : why", "3: expected `forbid SEGMENT=CHOICE`"),
    ("forbid a=x a=x", "3: a is named twice: to mean either, write a=A,B"),
    ("forbid a=x\nY y", "4: expected `segment` or `forbid`"),
  ] {
    expect mistake_in("segment a\nX x\n{rest}") == expected
  }

  expect mistake_in("segment a\nX {each("Oak", "-x", "a=b", "a,b", "a:b")}")
    .contains("isn't a name")
}

test "a damaged scheme is read or refused, without a crash" (position: u16, new_byte: u8?) {
  var input = copy desks
  index = Int(position) % input.size
  if new_byte is some(byte) { input[index] = byte } else { input.truncate(index) }
  _ = mistake_in(input.utf8_lossy())
}
