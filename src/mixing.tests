import ./model { Sketch }
import ./plan { Replacement }
import ./scheme_file
import ./wording

// Returns no reasons if the call succeeds.
fn reasons_from(call: fn() fails Refusal) -> List<Text> {
  call() catch refusal { return wording.reasons(refusal) }
  []
}

// Tries every code of both schemes, and counts each kind of answer in `seen`. The model says which
// desk a code stands for in each.
fn compare(before: Sketch, after: Sketch, plan: Plan, edit seen: Map<Text, Int>) {
  old_scheme = scheme_file.parse(before.text())
  new_scheme = scheme_file.parse(after.text())
  for code in Set.of((before.desks() + after.desks()).map(desk => desk.code)) {
    old_desk = before.desk_with(code)
    new_desk = after.desk_with(code)
    var plain: Conversion? = none, outcome: Outcome? = none
    plain_reasons = reasons_from(() => { plain = convert(old_scheme, new_scheme, plan, code) })
    reasons = reasons_from(() => { outcome = update(old_scheme, new_scheme, plan, true, code) })
    if old_desk is none and new_desk is none {
      as_new = reasons_from(() => { _ = decode(new_scheme, code) })
      expect reasons == plain_reasons + as_new.map(reason => "in the new scheme, {reason}")
      seen.increment("neither")
    } else if new_desk is none {
      expect reasons == plain_reasons and outcome == plain.map(each => Outcome.converted(each))
      seen.increment(if plain is none { "old, refused" } else { "old, converted" })
    } else if old_desk is none or old_desk?.descriptions == new_desk?.descriptions {
      expect outcome is some(:current)
      seen.increment(if old_desk is none { "new" } else { "both, the same desk" })
    } else if plain is some(converted) and converted.part.code == code {
      expect outcome == Outcome.converted(converted) and not converted.changes.is_empty()
      seen.increment("both, reported")
    } else {
      expect reasons.size == plain_reasons.size + 1
      expect reasons[..plain_reasons.size] == plain_reasons
      expect reasons[plain_reasons.size].contains("could be old or new: only the ")
      seen.increment(if plain is none { "both, refused anyway" } else { "both, another code" })
    }
  }
}

fn compare_with_model(old_seed: u32, new_seed: u32, edit seen: Map<Text, Int>) {
  before = model.sketch(old_seed)
  drop = Replacement.parse("{before.labels()[0]}:") else panic("it's well formed")
  for after in [model.sketch(new_seed), before.revised(new_seed), before] {
    compare(before, after, Plan {}, edit seen)
    compare(before, after, Plan { replacements: [drop] }, edit seen)
  }
}

test "tells old codes from new ones as the model does" (old_seed: u32, new_seed: u32) {
  var seen = Map<Text, Int>()
  compare_with_model(old_seed, new_seed, edit seen)
}

test "the random codes include plenty of each kind" {
  var seen = Map<Text, Int>()
  for seed in 0..500 { compare_with_model(u32(seed), u32(seed + 1), edit seen) }
  for kind in [
    "neither",
    "old, refused",
    "old, converted",
    "new",
    "both, the same desk",
    "both, reported",
    "both, refused anyway",
    "both, another code",
  ] {
    expect seen[kind] > 20
  }
}
