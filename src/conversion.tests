import random
import ./model { Conditions, Desk, Sketch }
import ./plan_file
import ./scheme_file

// A replacement, in the model's terms.
type Swap { outgoing: Text, incoming: List<Text>, conditions: Conditions = [] }

type Choose { label: Text, conditions: Conditions }

// What the user asks for, by `--replace` and in a plan's lines.
type Wishes { options: List<Swap> = [], lines: List<Swap> = [], chooses: List<Choose> = [] }

fn Swap.text(self) -> Text { "{@outgoing}:{@incoming.join(",")}" }

// Returns up to three replacements, each by up to two choices from any segments. The command
// refuses names that the schemes don't have, and a choice that's replaced twice.
fn some_swaps(edit rng: random.Rng, before: Sketch, after: Sketch) -> List<Swap> {
  old_labels = before.labels()
  new_labels = after.labels()
  var swaps = List<Swap>()
  for _ in 0..=rng.below(3) {
    var swap = Swap { outgoing: old_labels[rng.below(old_labels.size)], incoming: [] }
    for _ in 0..rng.below(3) { swap.incoming.push(new_labels[rng.below(new_labels.size)]) }
    if swaps.all(other => other.outgoing != swap.outgoing) { swaps.push(swap) }
  }

  swaps
}

// A plan's lines may be for the same choice as each other, or as an option.
fn some_wishes(edit rng: random.Rng, before: Sketch, after: Sketch) -> Wishes {
  var wishes = Wishes {}
  if rng.below(2) == 0 { wishes.options = some_swaps(edit rng, before, after) }
  for _ in 0..rng.below(3) { wishes.lines.append(some_swaps(edit rng, before, after)) }
  for edit swap in wishes.lines { swap.conditions = before.some_conditions(edit rng) }
  labels = after.labels()
  for _ in 0..rng.below(4) {
    label = labels[rng.below(labels.size)]
    wishes.chooses.push(Choose { label, conditions: before.some_conditions(edit rng) })
  }

  wishes
}

fn Wishes.plan(self, old_scheme: Scheme, new_scheme: Scheme) -> Plan {
  var text = ""
  for swap in @lines {
    when = model.when(swap.conditions)
    if swap.incoming.is_empty() {
      text.add("drop {swap.outgoing}{when}\n")
    } else {
      text.add("replace {swap.outgoing} with {swap.incoming.join(" ")}{when}\n")
    }
  }

  for each in @chooses {
    text.add("choose {each.label}{model.when(each.conditions)}\n")
  }

  written = plan_file.parse(old_scheme, new_scheme, text)
  options = @options.map(swap => Replacement.parse(swap.text()) else panic("it's well formed"))
  Plan { ..written, replacements: options + written.replacements }
}

// Returns the first replacement that applies to each of the desk's choices.
fn Wishes.used_on(self, desk: Desk) -> List<Swap> {
  swaps = @options + @lines
  positions = desk.labels.filter_map(label => {
    swaps.find_where(swap => swap.outgoing == label and desk.meets(swap.conditions))
  })

  positions.sorted().map(position => swaps[position])
}

// Returns the desk's choices that no replacement is for.
fn kept_by(swaps: [Swap], desk: Desk) -> List<Text> {
  desk.labels.filter(label => swaps.all(swap => swap.outgoing != label))
}

fn expected_report(desk: Desk, new_desk: Desk, used: [Swap], asked: [Text]) -> List<Text> {
  var lines = used.map(swap => "replaced {swap.text()}")
  for label, now in new_desk.descriptions {
    if not kept_by(used, desk).has(label) and used.all(swap => not swap.incoming.has(label)) {
      if asked.has(label) {
        lines.push("chose {label} ({now})")
      } else {
        expect new_desk.defaults.has(label)
        lines.push("added {label} ({now})")
      }
    }

    if desk.descriptions.get(label) is some(was) and was != now {
      lines.push("redescribed {label} ({was}) as {label} ({now})")
    }
  }

  lines
}

fn reported(change: Change) -> Text {
  match change {
    :replaced(replacement) =>
      "replaced {replacement.outgoing}:{replacement.incoming.map(label => "{label}").join(",")}"
    :added(now) => "added {now.label} ({now.description})"
    :added_as_asked(now) => "chose {now.label} ({now.description})"
    :redescribed(was, now) =>
      "redescribed {was.label} ({was.description}) as {now.label} ({now.description})"
  }
}

// Returns the desk that someone would expect from reading the changes, as its labels.
fn as_reported(desk: Desk, changes: [Change]) -> Set<Text> {
  var labels = Set.of(desk.labels), arriving = List<Label>()
  for change in changes {
    match change {
      :replaced(replacement) => {
        labels.retain(label => label != "{replacement.outgoing}")
        arriving.extend(replacement.incoming)
      }
      :added(now) | :added_as_asked(now) => arriving.push(now.label)
      :redescribed(_, _) => {}
    }
  }

  labels.union(Set.of(arriving.map(label => "{label}")))
}

// Converts every code of a random scheme, and counts each kind of answer in `seen`.
fn compare(before: Sketch, after: Sketch, wishes: Wishes, edit seen: Map<Text, Int>) {
  old_scheme = scheme_file.parse(before.text())
  new_scheme = scheme_file.parse(after.text())
  revision = Revision { plan: wishes.plan(old_scheme, new_scheme), old_scheme, new_scheme }
  for desk in before.desks() {
    if before.desk_with(desk.code) is none {
      expect revision.convert(desk.code) fails Refusal { problems: [:in_old_scheme(_), ..], .. }

      continue
    }

    used = wishes.used_on(desk)
    kept = kept_by(used, desk)
    asked = wishes.chooses.filter(each => desk.meets(each.conditions)).map(each => each.label)
    expected = after.desk_for(kept + used.flat_map(swap => swap.incoming), asked)
    conversion = revision.convert(desk.code) catch refusal {
      expect expected is none and not refusal.problems.is_empty()
      discontinued = refusal.problems.filter_map(problem => {
        if problem is :discontinued(label) { "{label}" } else { none }
      })

      expect discontinued == kept.filter(label => not after.labels().has(label))
      for problem in refusal.problems {
        if problem is :not_offered(mismatch) and used.is_empty() and asked.is_empty() {
          expect mismatch.clashing.any(label => refusal.defaults.has(label))
        }

        if problem is :discontinued_with(mismatch) {
          expect kept.has("{mismatch.label}") and after.desk_for(desk.labels) is none
          expect mismatch.clashing.all(label => desk.labels.has("{label}"))
          seen.increment("discontinued with")
        }
      }

      continue
    }

    new_desk = expected else panic("the model refuses {desk.code}")
    report = conversion.changes.map(reported)
    expect conversion.part.code == new_desk.code
    expect report == expected_report(desk, new_desk, used, asked)
    expect as_reported(desk, conversion.changes) == Set.of(new_desk.labels)
    seen.increment("converted")
    for line in report { seen.increment(line.cut(' ').0) }
    for swap in wishes.lines {
      if desk.labels.has(swap.outgoing) and not used.has(swap) {
        seen.increment(if desk.meets(swap.conditions) { "outranked" } else { "condition not met" })
      }
    }

    for swap in used {
      if not swap.conditions.is_empty() { seen.increment("condition met") }
      if swap.incoming.is_empty() { seen.increment("dropped") }
      if swap.incoming.size > 1 { seen.increment("replaced by two") }
      if report.any(line => line.starts_with("added {swap.outgoing} ")) {
        seen.increment("came back")
      }
    }
  }
}

// Any two random schemes use the same labels with other codes, so one can stand for a thorough
// revision of the other. A light revision lets more codes through.
fn compare_with_model(old_seed: u32, new_seed: u32, edit seen: Map<Text, Int>) {
  before = model.sketch(old_seed)
  var rng = random.new(new_seed)
  for after in [model.sketch(new_seed), before.revised(new_seed)] {
    compare(before, after, Wishes {}, edit seen)
    compare(before, after, Wishes { options: some_swaps(edit rng, before, after) }, edit seen)
    compare(before, after, some_wishes(edit rng, before, after), edit seen)
  }
}

test "converts and reports as the model does" (old_seed: u32, new_seed: u32) {
  var seen = Map<Text, Int>()
  compare_with_model(old_seed, new_seed, edit seen)
}

test "the random conversions include plenty of each kind" {
  var seen = Map<Text, Int>()
  for seed in 0..1000 { compare_with_model(u32(seed), u32(seed + 1), edit seen) }
  for kind in [
    "converted",
    "replaced",
    "replaced by two",
    "dropped",
    "came back",
    "added",
    "redescribed",
    "discontinued with",
    "condition met",
    "condition not met",
    "outranked",
    "chose",
  ] {
    expect seen[kind] > 100
  }
}
