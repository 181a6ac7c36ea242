import ./label_helpers { as_label }
import ./refusal { Mismatch }
import ./scheme_file

const text = """
  segment top
    L laminate
    V veneer
    G glass
    default laminate
  segment finish when top=laminate
    WH white
    WN walnut
    default white
  segment finish when top=laminate,veneer
    OK oak
    W  walnut
  segment coat when finish=oak
    M matte
  segment legs
    F fixed
    E electric
    default fixed
  """

fn selected(words: Str) -> Selection {
  select(scheme_file.parse(text), words.words().map(as_label))
}

test "a choice's code and a segment's default depend on the earlier choices" {
  for (words, code) in [
    ("", "LWHF"),
    ("legs=electric finish=walnut", "LWNE"),
    ("finish=walnut top=veneer top=veneer", "VWF"),
    ("top=glass", "GF"),
  ] {
    expect selected(words).problems.is_empty() and rules.spell(selected(words).picks) == code
  }
}

test "a choice that isn't offered is refused with what rules it out" {
  // The menu with oak would apply, but it loses to laminate's own.
  expect selected("finish=oak").problems == [
    :not_offered(Mismatch {
      label: as_label("finish=oak"),
      clashing: [as_label("top=laminate")],
      offered: ["white", "walnut"],
    }),
  ]
  expect selected("top=glass finish=oak").problems == [
    :not_offered(Mismatch {
      label: as_label("finish=oak"),
      clashing: [as_label("top=glass")],
      offered: [],
    }),
  ]
  expect selected("top=glass coat=matte").problems == [
    :not_offered(Mismatch {
      label: as_label("coat=matte"),
      clashing: [as_label("top=glass")],
      offered: [],
    }),
  ]
}

test "separate problems are all listed, but not the ones that only follow from them" {
  expect selected("top=veneer legs=fixed legs=electric size=big").problems == [
    :unknown(as_label("size=big")),
    :undecided("finish", ["oak", "walnut"]),
    :both(as_label("legs=fixed"), as_label("legs=electric")),
  ]
  expect selected("top=vener finish=oak coat=matte").problems == [:unknown(as_label("top=vener"))]
}
