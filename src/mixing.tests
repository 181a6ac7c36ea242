import ./model { Desk, Sketch }
import ./plan { Plan, Replacement }
import ./scheme
import ./scheme_file
import ./wording

// Returns no reasons if the call succeeds.
fn reasons_from(call: fn() fails Refusal) -> List<Text> {
  call() catch refusal { return wording.reasons(refusal) }
  []
}

// Returns the desk's choices that the other lacks, or describes differently.
fn only_on(desk: Desk, other: Desk) -> Text {
  own = desk.descriptions.filter_map((label, description) => {
    if other.descriptions.get(label) == description { return none }
    if description.is_empty() { "{label}" } else { "{label} ({description})" }
  })

  own.join(" and ")
}

fn old_or_new(old_desk: Desk, new_desk: Desk) -> Text {
  sides = [("old", only_on(old_desk, new_desk)), ("new", only_on(new_desk, old_desk))]
  said = sides.filter(side => side.1 != "").map(side => "only the {side.0} desk has {side.1}")
  "{scheme.shown_code(old_desk.code)} could be old or new: {said.join(", and ")}"
}

// Tries every code of both schemes, and counts each kind of answer in `seen`. The model says which
// desk a code stands for in each.
fn compare(before: Sketch, after: Sketch, plan: Plan, edit seen: Map<Text, Int>) {
  old_scheme = scheme_file.parse(before.text())
  new_scheme = scheme_file.parse(after.text())
  job = Job { revision: Revision { old_scheme, new_scheme, plan }, mixed: true }
  for code in Set.of((before.desks() + after.desks()).map(desk => desk.code)) {
    old_desk = before.desk_with(code)
    new_desk = after.desk_with(code)
    var plain: Conversion? = none, outcome: Outcome? = none
    plain_reasons = reasons_from(() => { plain = job.revision.convert(code) })
    reasons = reasons_from(() => { outcome = job.update(code) })
    desk = new_desk else {
      if old_desk is none {
        as_new = reasons_from(() => { _ = decode(new_scheme, code) })
        expect reasons == plain_reasons + as_new.map(reason => "in the new scheme, {reason}")
        seen.increment("neither")
      } else {
        expect reasons == plain_reasons and outcome == plain.map(each => Outcome.converted(each))
        seen.increment(if plain is none { "old, refused" } else { "old, converted" })
      }

      continue
    }

    readings = before.desks().filter(each => each.code == code)
    kind = match readings.size {
      0 => "new"
      1 => if old_desk is none { "forbidden" } else { "both" }
      else => "two ways"
    }

    other = readings.first_where(each => each.descriptions != desk.descriptions) else {
      expect outcome is some(:current) and readings.size <= 1
      seen.increment("{kind}, current")
      continue
    }

    if plain is some(converted) and converted.part.code == code {
      expect outcome == Outcome.converted(converted) and not converted.changes.is_empty()
      seen.increment("{kind}, reported")
    } else {
      expect reasons == plain_reasons + [old_or_new(other, desk)]
      seen.increment(if plain is none { "{kind}, refused anyway" } else { "{kind}, another code" })
    }
  }
}

fn compare_with_model(old_seed: u32, new_seed: u32, edit seen: Map<Text, Int>) {
  before = model.sketch(old_seed)
  drop = Replacement.parse("{before.labels()[0]}:") else panic("it's well formed")
  for after in [model.sketch(new_seed), before.revised(new_seed), before, before.without_bans()] {
    compare(before, after, Plan {}, edit seen)
    compare(before, after, Plan { replacements: [drop] }, edit seen)
  }
}

test "tells old codes from new ones as the model does" (old_seed: u32, new_seed: u32) {
  var seen = Map<Text, Int>()
  compare_with_model(old_seed, new_seed, edit seen)
}

test "the random codes include plenty of each kind" {
  var seen = Map<Text, Int>()
  for seed in 0..500 { compare_with_model(u32(seed), u32(seed + 1), edit seen) }
  for kind in [
    "neither",
    "old, refused",
    "old, converted",
    "new, current",
    "both, current",
    "both, reported",
    "both, refused anyway",
    "both, another code",
    "forbidden, current",
    "forbidden, refused anyway",
    "two ways, refused anyway",
  ] {
    expect seen[kind] > 20
  }
}
