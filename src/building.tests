import ./model
import ./scheme_file

fn built(scheme: Scheme, wanted: [Text]) -> Text? {
  part = build(scheme, wanted.filter_map(label => Label.parse(label))) catch refusal {
    expect not refusal.problems.is_empty()
    for problem in refusal.problems {
      if problem is :not_offered(mismatch) {
        expect mismatch.clashing.size + mismatch.lacking.size > 0
      }
    }

    return none
  }

  expect decoding.decode(scheme, part.code) == part.picks
  part.code
}

test "builds as the model does, with all of a desk's choices, fewer or one more" (seed: u32) {
  sketch = model.sketch(seed)
  scheme = scheme_file.parse(sketch.text())
  for index, desk in sketch.desks() {
    extra = "s{index % 4}={["a", "b", "c"][index % 3]}"
    fewer = desk.labels.filter(label => label[..3] != extra[..3])
    for wanted in [desk.labels, fewer.reversed(), fewer + [extra], desk.labels + [extra], []] {
      expect built(scheme, wanted) == sketch.desk_for(wanted)?.code
    }
  }
}
