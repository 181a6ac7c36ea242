import random
import ./label_helpers { label_texts }
import ./model { Shape, Sketch, segment_of }
import ./scheme_file

fn ambiguous_codes(text: Str) -> List<Text> {
  find(scheme_file.parse(text)).map(example => rules.spell(example.first))
}

test "a code that begins with another is fine unless what follows makes up the difference" {
  legs = "segment legs\nE one\nE2 two\n"
  expect ambiguous_codes(legs).is_empty()
  expect ambiguous_codes(legs + "segment power\n2 dual\n3 triple").is_empty()
  expect ambiguous_codes(legs + "segment power\n2 dual\n\"\" none") == ["E2"]
  expect ambiguous_codes(legs + "segment power when legs=one\n2 dual") == ["E2"]
  expect ambiguous_codes(legs + "segment power when legs=two\n2 dual\n\"\" none").is_empty()
}

test "two readings may differ for several segments before they meet" {
  expect ambiguous_codes("segment a\n1 x\n12 y\nsegment b\n23 x\n34 y\nsegment c\n45 x\n5 y")
    == ["12345"]
}

test "two choices with one code are found, unless their menu can never apply" {
  top = "segment top\nL laminate\nG glass\nsegment finish when top=laminate\nW white\n"
  expect ambiguous_codes(top + "segment finish when top=glass\nC clear\nC cloudy") == ["GC"]
  expect ambiguous_codes(top + "segment finish when top=laminate\nC clear\nC cloudy").is_empty()
}

// Returns the name of the first segment in which two desks differ.
fn first_difference(a: [Text], b: [Text]) -> Text {
  label = a.first_where(each => not b.has(each)) else panic("the desks differ")
  copy segment_of(label)
}

// Returns whether the scheme is ambiguous.
fn compare_with_model(sketch: Sketch) -> Bool {
  desks = sketch.desks()
  var expected = List<Text>()
  for _, alike in desks.group_by(desk => desk.code) {
    for index, desk in alike {
      for other in alike[..index] {
        expected.push_unique(first_difference(desk.labels, other.labels))
      }
    }
  }

  found = find(scheme_file.parse(sketch.text()))
  expect found.map(each => first_difference(label_texts(each.first), label_texts(each.second)))
    == expected.sorted()
  for example in found {
    code = rules.spell(example.first)
    expect desks.any(desk => desk.code == code and desk.labels == label_texts(example.first))
    expect desks.any(desk => desk.code == code and desk.labels == label_texts(example.second))
  }

  not found.is_empty()
}

test "finds just the segments that listing every combination does" (seed: u32) {
  _ = compare_with_model(model.sketch(seed))
}

test "the random schemes include plenty of both kinds" {
  var ambiguous = 0
  for seed in 0..3000 {
    if compare_with_model(model.sketch(u32(seed))) { ambiguous += 1 }
  }

  expect 500 < ambiguous < 2500
}

// Returns every code of As and Bs, from one letter up to this many.
fn codes_up_to(letters: Size) -> List<Text> {
  var codes = List<Text>()
  for number in 2..2 << letters {
    codes.push(number.to_radix(2, 1)[1..].replace("0", "A").replace("1", "B"))
  }

  codes
}

// One has many segments, and the other has many choices in a menu.
fn large_shapes() -> List<Shape> {
  [
    Shape { segments: 10, names: ["a", "b", "c"], codes: codes_up_to(3) },
    Shape {
      segments: 4,
      names: ["a", "b", "c", "d", "e", "f", "g", "h", "i", "j"],
      codes: codes_up_to(5),
    },
  ]
}

test "finds the same segments in long schemes, and in wide ones" (seed: u32) {
  for shape in large_shapes() { _ = compare_with_model(model.sketch(seed, shape)) }
}

// `find` only guesses where there are many outlooks, which these schemes seldom have.
test "guessing finds the very example that a search of every outlook does" {
  for seed in 0..300 {
    for shape in large_shapes() {
      scheme = scheme_file.parse(model.sketch(u32(seed), shape).text())
      for position in 0..scheme.segments.size {
        expect fork_by_guessing(scheme, position)
          == fork_at(scheme, position, every_beginning(scheme, position))
      }
    }
  }
}

// Whether the readings cut the code in different places, as opposed to two choices sharing a code.
fn is_split_differently(example: Ambiguity) -> Bool {
  example.first.map(pick => pick?.code) != example.second.map(pick => pick?.code)
}

test "the large random schemes include plenty of both kinds" {
  for shape in large_shapes() {
    var ambiguous = 0, at_a_boundary = 0
    for seed in 0..300 {
      sketch = model.sketch(u32(seed), shape)
      if compare_with_model(sketch) { ambiguous += 1 }
      if find(scheme_file.parse(sketch.text())).any(is_split_differently) { at_a_boundary += 1 }
    }

    expect 50 < ambiguous < 250 and at_a_boundary > 30
  }
}

test "two readings may stay apart for fifty segments, and meet only if the last one lets them" {
  var text = "segment first\nA short\nAB long\n"
  for position in 0..50 { text.add("segment s{position}\nBA x\nAB y\n") }
  expect ambiguous_codes(text + "segment last\nBC x\nC y") == ["A" + "BA".repeat(50) + "BC"]
  expect ambiguous_codes(text + "segment last when first=long\nBC x\nC y").is_empty()
}

test "a slip is found promptly in any menu, though 2^30 different things can follow" (seed: u32) {
  // An accessory may need an earlier one, and each has a color further on.
  var rng = random.new(seed), menus = List<Text>()
  for n in 0..30 {
    when = if n > 0 and rng.below(3) == 0 { " when a{rng.below(n)}=yes" } else { "" }
    menus.push("segment a{n}{when}\n\"\" no\n-A{n.zero_pad(2)} yes\n")
  }

  for n in 0..30 {
    if rng.below(2) == 0 {
      menus.push("segment c{n} when a{n}=yes\n-R red\n-B blue\n")
    } else {
      menus.push("segment c{n} when a{n}=no\n-N none\n")
      menus.push("segment c{n}\n-R red\n-B blue\n")
    }
  }

  menus[rng.below(menus.size)].add("-X first\n-X second\n")
  [code] = ambiguous_codes(menus.join("")) else panic("there's just one fault")
  expect code.contains("-X")
}

// Returns twelve parts of four kinds, and a menu of finishes for each kind. The segments in `extra`
// go in order, anywhere among the finishes.
fn catalog(edit rng: random.Rng, extra: [Text]) -> Text {
  var parts = "", later = List<Text>()
  for part in 0..12 {
    parts.add("segment part{part}\nA kind0\nB kind1\nC kind2\nD kind3\n")
    var menus = ""
    for kind in 0..4 {
      menus.add("segment finish{part} when part{part}=kind{kind}\n")
      menus.add("/W{rng.below(4)} white\n/BK black\n")
    }

    later.push(menus)
  }

  var at = 0
  for segment in extra {
    at += if rng.below(2) == 0 { 0 } else { rng.below(later.size - at + 1) }
    later.insert(at, segment)
    at += 1
  }

  parts + later.join("")
}

test "parts that have no bearing on two codes don't slow their check" (seed: u32) {
  var rng = random.new(seed)
  part = "part{rng.below(12)}"
  legs = "segment legs when {part}=kind1\n-E electric\n-E2 electric2\nsegment legs\n-F fixed\n"
  drawers = "2 two\n\"\" none\n"

  // Each of these keeps -E and 2 from spelling what -E2 does.
  later: List<Text> = each(
    ["segment drawers when {part}=kind2\n{drawers}"],
    ["segment drawers when legs=electric2\n{drawers}"],
    ["segment beam when {part}=kind0\n-B steel\n", "segment drawers when beam=steel\n{drawers}"],
    [
      "segment drawers when {part}=kind2\n{drawers}",
      "segment shelves when {part}=kind3\n{drawers}",
    ],
    ["segment drawers\n{drawers}", "segment handset when legs=electric2\n-H basic\n"],
  )
  expect ambiguous_codes(catalog(edit rng, [copy legs] + later)).is_empty()
}

test "the other parts don't slow the search for a fault that only one kind has" (seed: u32) {
  var rng = random.new(seed)
  legs = "segment legs when part0=kind{rng.below(4)}\n-E electric\n-E2 electric2\n"
  drawers = "segment drawers when part{1 + rng.below(11)}=kind{rng.below(4)}\n2 two\n\"\" none\n"
  [code] = ambiguous_codes(catalog(edit rng, [legs + drawers])) else panic("there's just one fault")
  expect code.contains("-E2")
}
