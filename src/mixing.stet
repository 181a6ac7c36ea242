// Decides what becomes of a code, where `--mixed` says that it may already be in the new scheme.
import ./conversion { Conversion, convert }
import ./decoding { decode }
import ./plan { Plan }
import ./refusal { Overlap, Problem, Refusal }
import ./rules { Pick, chosen }
import ./scheme { Choice, Scheme }

pub type Outcome = current | converted(Conversion)

// This is the answer of both `convert` and `carry`.
pub fn update(
  old_scheme: Scheme,
  new_scheme: Scheme,
  plan: Plan,
  mixed: Bool,
  code: Str,
) -> Outcome {
  if not mixed {
    return :converted(convert(old_scheme, new_scheme, plan, code))
  }

  new_picks = decode(new_scheme, code) catch as_new {
    return :converted(convert_old(old_scheme, new_scheme, plan, code, as_new.problems))
  }

  old_picks = decode(old_scheme, code) catch _ { return :current }
  overlap = Overlap {
    code,
    only_old: missing_from(new_picks, old_picks),
    only_new: missing_from(old_picks, new_picks),
  }

  if overlap.only_old.is_empty() and overlap.only_new.is_empty() { return :current }
  :converted(convert_in_place(old_scheme, new_scheme, plan, overlap))
}

// Converts a code that isn't a new one. If it isn't an old one either, both schemes say why.
fn convert_old(
  old_scheme: Scheme,
  new_scheme: Scheme,
  plan: Plan,
  code: Str,
  new_problems: [Problem],
) -> Conversion {
  convert(old_scheme, new_scheme, plan, code) catch refusal {
    if is_good(old_scheme, code) { fail refusal }
    more: List<Problem> = new_problems.map(problem => :in_new_scheme(problem))
    fail Refusal { ..refusal, problems: refusal.problems + more }
  }
}

fn is_good(scheme: Scheme, code: Str) -> Bool {
  _ = decode(scheme, code) catch _ { return false }
  true
}

// Nothing says which of the two desks was meant. Passing the code through would silently change an
// old order, and giving it another code would change a new one. That leaves a conversion that keeps
// the code, and reports what differs.
fn convert_in_place(
  old_scheme: Scheme,
  new_scheme: Scheme,
  plan: Plan,
  overlap: Overlap,
) -> Conversion {
  doubt: List<Problem> = [:old_or_new(overlap)]
  converted = convert(old_scheme, new_scheme, plan, overlap.code) catch refusal {
    fail Refusal { ..refusal, problems: refusal.problems + doubt }
  }

  if converted.part.code != overlap.code { fail Refusal { problems: doubt } }
  converted
}

// Returns the other desk's choices that this one lacks, or describes differently.
fn missing_from(picks: [Pick], others: [Pick]) -> List<Choice> {
  chosen(others).filter(other => not picks.any(pick => {
    pick is some(twin) and twin.label == other.label and twin.description == other.description
  }))
}
