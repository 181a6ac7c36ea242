import ./model
import ./scheme_file

fn labels(choices: [Choice]) -> List<Text> { choices.map(choice => "{choice.label}") }

// Two random schemes use the same labels with other codes, so one stands for a revision of the
// other.
fn compare_with_model(old_seed: u32, new_seed: u32) -> Int {
  before = model.sketch(old_seed)
  after = model.sketch(new_seed)
  old_scheme = scheme_file.parse(before.text())
  new_scheme = scheme_file.parse(after.text())
  var converted = 0
  for desk in before.desks() {
    expected = if before.desk_with(desk.code) is none { none } else { after.desk_for(desk.labels) }
    new_desk = expected else {
      expect convert(old_scheme, new_scheme, [], desk.code) fails Refusal { .. }
      continue
    }

    conversion = convert(old_scheme, new_scheme, [], desk.code)
    added =
      conversion.changes.filter_map(change => if change is :added(choice) { choice } else { none })
    expect conversion.part.code == new_desk.code
    expect labels(added) == new_desk.labels.filter(label => not desk.labels.has(label))
    expect conversion.changes.size == added.size
    converted += 1
  }

  converted
}

test "converts as the model does" (old_seed: u32, new_seed: u32) {
  _ = compare_with_model(old_seed, new_seed)
}

test "plenty of the random codes can be converted" {
  var converted = 0
  for seed in 0..1000 { converted += compare_with_model(u32(seed), u32(seed + 1)) }
  expect converted > 100
}
