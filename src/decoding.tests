import ./label_helpers { label_texts }
import ./model { Desk, segment_of }
import ./scheme_file
import ./wording

test "decodes as the model does, with codes that are right and slightly wrong" (seed: u32) {
  sketch = model.sketch(seed)
  scheme = scheme_file.parse(sketch.text())
  for desk in sketch.desks() {
    for code in [desk.code, desk.code + "A", "B" + desk.code, desk.code.first_bytes(2)] {
      expected = sketch.desk_with(code) else {
        expect decode(scheme, code) fails Refusal { .. }
        continue
      }

      expect label_texts(decode(scheme, code)) == expected.labels
    }
  }
}

// Returns the part of the code that the desk's first pieces spell, and what the desk has next.
fn parting(desk: Desk, code: Str) -> (Text, Text) {
  var done = ""
  for index, piece in desk.pieces {
    if not code.starts_with(done + piece) {
      return (done, "{segment_of(desk.labels[index])} {piece}")
    }

    done.add(piece)
  }

  (done, "the end")
}

// Turns "s1 (A, B) or the end" into "s1 A", "s1 B" and "the end".
fn alternatives(words: Str) -> List<Text> {
  var found = List<Text>()
  for alternative in words.split_text(" or ") {
    (segment, some(codes)) = alternative.trim_suffix(")").cut_text(" (") else {
      found.push(alternative)
      continue
    }

    for code in codes.split_text(", ") { found.push("{segment} {code}") }
  }

  found
}

test "an unreadable code is read as far as any desk, and told all that could follow" (seed: u32) {
  sketch = model.sketch(seed)
  scheme = scheme_file.parse(sketch.text())
  desks = sketch.desks()
  for desk in desks {
    for code in [desk.code + "X", "B" + desk.code, desk.code.first_bytes(2), "X"] {
      if desks.any(other => other.code == code) { continue }
      partings = desks.map(other => parting(other, code))
      done = partings.max_by(each => each.0.size)?.0 else panic("there's a desk")
      expected = Set.of(partings.filter(each => each.0 == done).map(each => each.1))

      var said = ""
      _ = decode(scheme, code) catch refusal { said = wording.reasons(refusal).join("\n") }
      (place, some(listed)) = said.cut_text(", but ").0.cut_text(", expected ")
        else panic("{code} isn't called unreadable")

      expect place == if done.is_empty() { "at the start" } else { "after {done}" }
      expect alternatives(listed).sorted() == expected.keys().sorted()
    }
  }
}
