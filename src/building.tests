import ./label_helpers { as_labels }
import ./model { Shape, Sketch, label_at, position_of, segment_name, segment_of }
import ./refusal { Mismatch }
import ./scheme_file

// Whether some desk has both the refused choice and all that's blamed for it.
fn can_be_had(sketch: Sketch, mismatch: Mismatch) -> Bool {
  sketch.desks().any(desk => {
    labels = as_labels(desk.labels)
    labels.has(mismatch.label) and mismatch.clashing.all(label => labels.has(label))
  })
}

fn built(sketch: Sketch, scheme: Scheme, wanted: [Text]) -> Text? {
  part = build(scheme, as_labels(wanted)) catch refusal {
    expect not refusal.problems.is_empty()
    for problem in refusal.problems {
      if problem is :not_offered(mismatch) {
        expect mismatch.clashing.size > 0
        expect wanted.has("{mismatch.label}") and not can_be_had(sketch, mismatch)
        for label in mismatch.clashing {
          expect wanted.has("{label}") != refusal.defaults.has(label)
        }
      }
    }

    return none
  }

  expect decoding.decode(scheme, part.code) == part.picks
  part.code
}

test "builds as the model does, with all of a desk's choices, fewer or one more" (seed: u32) {
  sketch = model.sketch(seed)
  scheme = scheme_file.parse(sketch.text())
  for index, desk in sketch.desks() {
    extra = label_at(index % 4, ["a", "b", "c"][index % 3])
    fewer = desk.labels.filter(label => segment_of(label) != segment_of(extra))
    for wanted in [desk.labels, fewer.reversed(), fewer + [extra], desk.labels + [extra], []] {
      expect built(sketch, scheme, wanted) == sketch.desk_for(wanted)?.code
    }
  }
}

// Asks for each choice that isn't offered after the earlier choices of a desk. Returns how many of
// those refusals had to look past a segment that's left out.
fn compare_blame(sketch: Sketch) -> Int {
  scheme = scheme_file.parse(sketch.text())
  var indirect = 0
  for desk in sketch.desks() {
    for label in Set.of(sketch.labels()) {
      blamed = sketch.blamed_for(label, desk) else continue
      wanted = desk.labels.filter(earlier => position_of(earlier) < position_of(label)) + [label]
      expect build(scheme, as_labels(wanted)) fails Refusal {
        problems: [:not_offered(refused), ..],
        ..,
      } and refused.clashing == as_labels(blamed.labels)

      if blamed.is_indirect { indirect += 1 }
    }
  }

  indirect
}

const long = Shape { segments: 6, names: ["a", "b"], codes: ["A"] }

test "blames the same choices as the model does" (seed: u32) {
  _ = compare_blame(model.sketch(seed, long))
}

test "plenty of the random refusals look past a segment that's left out" {
  var indirect = 0
  for seed in 0..500 { indirect += compare_blame(model.sketch(u32(seed), long)) }
  expect indirect > 200
}

test "a broken ban is named even if a later choice has some other problem" (seed: u32) {
  sketch = model.sketch(seed)
  scheme = scheme_file.parse(sketch.text())
  for desk in sketch.desks() {
    for labels in sketch.clashes(desk) {
      clashing = as_labels(labels)
      for extra in as_labels(sketch.labels() + ["size=big"]) {
        if clashing.any(label => label.segment >= extra.segment) { continue }
        expect build(scheme, as_labels(desk.labels) + [extra]) fails Refusal { problems, .. }
          and problems.any(problem => problem is :banned(clash) and clash.labels == clashing)
      }
    }
  }
}

fn outcome(scheme: Scheme, wanted: [Label], preferred: [Label]) -> (Part?, Refusal?) {
  part = build(scheme, wanted, preferred) catch refusal { return (none, refusal) }
  (part, none)
}

test "a preferred choice is as good as named, unless its segment is named or left out" (seed: u32) {
  sketch = model.sketch(seed)
  scheme = scheme_file.parse(sketch.text())
  for index, desk in sketch.desks() {
    unnamed = [segment_name(index % 4), segment_name(index % 3)]
    wanted = as_labels(desk.labels).filter(label => not unnamed.has(label.segment))
    for label in as_labels(sketch.labels()) {
      named = outcome(scheme, wanted + [label], [])
      is_left_out = named.1 is some(refusal) and refusal.problems.any(problem => {
        problem is :not_offered(mismatch)
          and mismatch.label == label
          and mismatch.offered.is_empty()
      })

      is_idle = is_left_out or wanted.any(other => other.segment == label.segment)
      expected = if is_idle { outcome(scheme, wanted, []) } else { named }
      expect outcome(scheme, wanted, [label]) == expected
    }
  }
}
