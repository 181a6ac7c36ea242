import ./model
import ./scheme_file

test "decodes as the model does, with codes that are right and slightly wrong" (seed: u32) {
  sketch = model.sketch(seed)
  scheme = scheme_file.parse(sketch.text())
  for desk in sketch.desks() {
    for code in [desk.code, desk.code + "A", "B" + desk.code, desk.code.first_bytes(2)] {
      expected = sketch.desk_with(code) else {
        expect decode(scheme, code) fails Refusal { .. }
        continue
      }

      expect rules.chosen(decode(scheme, code)).map(choice => "{choice.label}") == expected.labels
    }
  }
}
