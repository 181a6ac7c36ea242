import ./model { Shape, Sketch }
import ./refusal { Mismatch }
import ./scheme_file

fn parsed(labels: [Text]) -> List<Label> { labels.filter_map(label => Label.parse(label)) }

// Whether some desk has both the refused choice and all that's blamed for it.
fn can_be_had(sketch: Sketch, mismatch: Mismatch) -> Bool {
  sketch.desks().any(desk => {
    labels = parsed(desk.labels)
    labels.has(mismatch.label) and mismatch.clashing.all(label => labels.has(label))
  })
}

fn built(sketch: Sketch, scheme: Scheme, wanted: [Text]) -> Text? {
  part = build(scheme, parsed(wanted)) catch refusal {
    expect not refusal.problems.is_empty()
    for problem in refusal.problems {
      if problem is :not_offered(mismatch) {
        expect mismatch.clashing.size > 0
        expect wanted.has("{mismatch.label}") and not can_be_had(sketch, mismatch)
        for label in mismatch.clashing {
          expect wanted.has("{label}") != refusal.defaults.has(label)
        }
      }
    }

    return none
  }

  expect decoding.decode(scheme, part.code) == part.picks
  part.code
}

test "builds as the model does, with all of a desk's choices, fewer or one more" (seed: u32) {
  sketch = model.sketch(seed)
  scheme = scheme_file.parse(sketch.text())
  for index, desk in sketch.desks() {
    extra = "s{index % 4}={["a", "b", "c"][index % 3]}"
    fewer = desk.labels.filter(label => label[..3] != extra[..3])
    for wanted in [desk.labels, fewer.reversed(), fewer + [extra], desk.labels + [extra], []] {
      expect built(sketch, scheme, wanted) == sketch.desk_for(wanted)?.code
    }
  }
}

// Asks for each choice that isn't offered after the earlier choices of a desk. Returns how many of
// those refusals had to look past a segment that's left out.
fn compare_blame(sketch: Sketch) -> Int {
  scheme = scheme_file.parse(sketch.text())
  var indirect = 0
  for desk in sketch.desks() {
    for label in Set.of(sketch.labels()) {
      blamed = sketch.blamed_for(label, desk) else continue
      wanted = desk.labels.filter(earlier => earlier[..2] < label[..2]) + [label]
      expect build(scheme, parsed(wanted)) fails Refusal {
        problems: [:not_offered(refused), ..],
        ..,
      } and refused.clashing == parsed(blamed.labels)

      if blamed.is_indirect { indirect += 1 }
    }
  }

  indirect
}

const long = Shape { segments: 6, names: ["a", "b"], codes: ["A"] }

test "blames the same choices as the model does" (seed: u32) {
  _ = compare_blame(model.sketch(seed, long))
}

test "plenty of the random refusals look past a segment that's left out" {
  var indirect = 0
  for seed in 0..500 { indirect += compare_blame(model.sketch(u32(seed), long)) }
  expect indirect > 200
}

test "a broken ban is named even if a later choice has some other problem" (seed: u32) {
  sketch = model.sketch(seed)
  scheme = scheme_file.parse(sketch.text())
  for desk in sketch.desks() {
    for labels in sketch.clashes(desk) {
      clashing = parsed(labels)
      for extra in parsed(sketch.labels() + ["size=big"]) {
        if clashing.any(label => label.segment >= extra.segment) { continue }
        expect build(scheme, parsed(desk.labels) + [extra]) fails Refusal { problems, .. }
          and problems.any(problem => problem is :banned(clash) and clash.labels == clashing)
      }
    }
  }
}

fn outcome(scheme: Scheme, wanted: [Label], preferred: [Label]) -> (Part?, Refusal?) {
  part = build(scheme, wanted, preferred) catch refusal { return (none, refusal) }
  (part, none)
}

test "a preferred choice is as good as named, unless its segment is named or left out" (seed: u32) {
  sketch = model.sketch(seed)
  scheme = scheme_file.parse(sketch.text())
  for index, desk in sketch.desks() {
    wanted = parsed(desk.labels)
      .filter(label => label.segment != "s{index % 4}" and label.segment != "s{index % 3}")
    for label in parsed(sketch.labels()) {
      named = outcome(scheme, wanted + [label], [])
      is_left_out = named.1 is some(refusal) and refusal.problems.any(problem => {
        problem is :not_offered(mismatch)
          and mismatch.label == label
          and mismatch.offered.is_empty()
      })

      is_idle = is_left_out or wanted.any(other => other.segment == label.segment)
      expected = if is_idle { outcome(scheme, wanted, []) } else { named }
      expect outcome(scheme, wanted, [label]) == expected
    }
  }
}
