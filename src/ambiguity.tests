import ./model
import ./scheme_file

fn ambiguous_codes(text: Str) -> List<Text> {
  find(scheme_file.parse(text)).map(example => rules.spell(example.first))
}

test "a code that begins with another is fine unless what follows makes up the difference" {
  legs = "segment legs\nE one\nE2 two\n"
  expect ambiguous_codes(legs).is_empty()
  expect ambiguous_codes(legs + "segment power\n2 dual\n3 triple").is_empty()
  expect ambiguous_codes(legs + "segment power\n2 dual\n\"\" none") == ["E2"]
  expect ambiguous_codes(legs + "segment power when legs=one\n2 dual") == ["E2"]
  expect ambiguous_codes(legs + "segment power when legs=two\n2 dual\n\"\" none").is_empty()
}

test "two readings may differ for several segments before they meet" {
  expect ambiguous_codes("segment a\n1 x\n12 y\nsegment b\n23 x\n34 y\nsegment c\n45 x\n5 y")
    == ["12345"]
}

test "two choices with one code are found, unless their menu can never apply" {
  top = "segment top\nL laminate\nG glass\nsegment finish when top=laminate\nW white\n"
  expect ambiguous_codes(top + "segment finish when top=glass\nC clear\nC cloudy") == ["GC"]
  expect ambiguous_codes(top + "segment finish when top=laminate\nC clear\nC cloudy").is_empty()
}

fn labels(picks: [Pick]) -> List<Text> { rules.chosen(picks).map(choice => "{choice.label}") }

// Returns the name of the first segment in which two desks differ.
fn first_difference(a: [Text], b: [Text]) -> Text {
  label = a.first_where(each => not b.has(each)) else panic("the desks differ")
  copy label.cut('=').0
}

// Returns whether the scheme is ambiguous.
fn compare_with_model(seed: u32) -> Bool {
  sketch = model.sketch(seed)
  desks = sketch.desks()
  var expected = List<Text>()
  for index, desk in desks {
    for other in desks[..index] {
      if other.code == desk.code {
        expected.push_unique(first_difference(desk.labels, other.labels))
      }
    }
  }

  found = find(scheme_file.parse(sketch.text()))
  expect found.map(each => first_difference(labels(each.first), labels(each.second)))
    == expected.sorted()
  for example in found {
    code = rules.spell(example.first)
    expect desks.any(desk => desk.code == code and desk.labels == labels(example.first))
    expect desks.any(desk => desk.code == code and desk.labels == labels(example.second))
  }

  not found.is_empty()
}

test "finds just the segments that listing every combination does" (seed: u32) {
  _ = compare_with_model(seed)
}

test "the random schemes include plenty of both kinds" {
  var ambiguous = 0
  for seed in 0..3000 {
    if compare_with_model(u32(seed)) { ambiguous += 1 }
  }

  expect 500 < ambiguous < 2500
}
