// Decides what becomes of a code, where `--mixed` says that it may already be in the new scheme.
import ./conversion { Conversion, Revision }
import ./decoding { decode, desk_with }
import ./refusal { Problem, Refusal, RivalDesks }
import ./rules { Pick, chosen, is_allowed, is_only_reading, is_reading, is_same_desk, is_within }
import ./scheme { Choice, Scheme }

// All that decides the answer for a code, in one run of `convert` or `carry`.
pub data Job { revision: Revision, mixed: Bool }

pub type Outcome = current | converted(Conversion)

// This is the answer of both `convert` and `carry`.
pub fn Job.update(self, code: Str) -> Outcome {
  spec old_scheme = @revision.old_scheme
  spec new_scheme = @revision.new_scheme

  // A code that's called current stands for just one desk in the new scheme, which allows it.
  claim if succeeds and result is :current {
    decode(new_scheme, code) returns picks
      and is_allowed(new_scheme, picks)
      and is_only_reading(new_scheme, code, picks)
  }

  // An old order is never passed as another desk, however the old scheme reads it.
  claim if succeeds and result is :current {
    every old_picks: List<Pick> {
      if is_reading(old_scheme, code, old_picks) {
        is_same_desk(old_picks, decode(new_scheme, code))
      }
    }
  }

  // Whatever the plan, a new code is current, unless the old scheme reads it as another desk, or
  // in two ways.
  claim if decode(new_scheme, code) returns new_picks {
    (succeeds and result is :current)
      == (@mixed and every old_picks: List<Pick> {
        if is_reading(old_scheme, code, old_picks) {
          is_only_reading(old_scheme, code, old_picks) and is_same_desk(old_picks, new_picks)
        }
      })
  }

  // Someone who quoted a new code is never given another.
  claim if @mixed
      and decode(new_scheme, code) returns _
      and succeeds
      and result is :converted(converted) {
    converted.part.code == code
  }

  // All that's claimed of a conversion holds here too.
  claim if succeeds and result is :converted(converted) {
    @revision.convert(code) returns plain and converted == plain
  }

  claim if (not @mixed or decode(new_scheme, code) fails) and @revision.convert(code) returns _ {
    succeeds
  }

  // A code that can only be an old one is refused as `convert` refuses it.
  claim if (not @mixed or (decode(old_scheme, code) returns _ and decode(new_scheme, code) fails))
      and @revision.convert(code) fails Refusal { problems: plain, defaults: marked } {
    fails Refusal { problems, defaults } and problems == plain and defaults == marked
  }

  // No refusal loses a reason, such as a discontinued choice.
  claim if fails Refusal { problems, .. }
      and @revision.convert(code) fails Refusal { problems: plain, .. } {
    every problem in plain { problems.has(problem) }
  }

  claim if fails Refusal { problems, .. } { not problems.is_empty() }

  // A code that's good in neither scheme gets the old one's reasons, and then the new one's.
  claim if @mixed
      and (decode(old_scheme, code) fails)
      and @revision.convert(code) fails Refusal { problems: as_old, .. }
      and decode(new_scheme, code) fails Refusal { problems: as_new, .. } {
    fails Refusal { problems, .. }
      and problems == as_old + as_new.map(problem => Problem.in_new_scheme(problem))
  }

  if not @mixed { return :converted(@revision.convert(code)) }

  new_picks = desk_with(@revision.new_scheme, code)
    else return :converted(convert_or_give_both_reasons(@revision, code))

  rivals = rival_desks(@revision.old_scheme, code, new_picks) else return :current
  :converted(convert_if_code_is_kept(@revision, rivals))
}

// Returns none if the code can't have stood for another desk. The old scheme's bans play no part,
// since an order may have been taken before its desk was banned.
fn rival_desks(old_scheme: Scheme, code: Str, new_picks: [Pick]) -> RivalDesks? {
  claim (result is none) == every old_picks: List<Pick> {
    if is_reading(old_scheme, code, old_picks) {
      is_only_reading(old_scheme, code, old_picks) and is_same_desk(old_picks, new_picks)
    }
  }

  readings = decoding.search(old_scheme, code).readings
  rivals = differences_between(code, try readings.first(), new_picks)
  if not (rivals.only_old.is_empty() and rivals.only_new.is_empty()) { return rivals }
  differences_between(code, try readings.get(1), new_picks)
}

fn differences_between(code: Str, old_picks: [Pick], new_picks: [Pick]) -> RivalDesks {
  RivalDesks {
    code,
    only_old: missing_from(new_picks, old_picks),
    only_new: missing_from(old_picks, new_picks),
  }
}

// Converts a code that isn't a new one. If it isn't an old one either, both schemes say why.
fn convert_or_give_both_reasons(revision: Revision, code: Str) -> Conversion {
  revision.convert(code) catch refusal {
    if desk_with(revision.old_scheme, code) is not none { fail refusal }
    more: List<Problem> =
      problems_with(revision.new_scheme, code).map(problem => :in_new_scheme(problem))
    fail Refusal { ..refusal, problems: refusal.problems + more }
  }
}

fn problems_with(scheme: Scheme, code: Str) -> List<Problem> {
  _ = decode(scheme, code) catch refusal { return refusal.problems }
  []
}

// Nothing says which of the two desks was meant. Passing the code through would silently change an
// old order, and giving it another code would change a new one. That leaves a conversion that keeps
// the code, and reports what differs.
fn convert_if_code_is_kept(revision: Revision, rivals: RivalDesks) -> Conversion {
  doubt: List<Problem> = [:old_or_new(rivals)]
  converted = revision.convert(rivals.code) catch refusal {
    fail Refusal { ..refusal, problems: refusal.problems + doubt }
  }

  if converted.part.code != rivals.code { fail Refusal { problems: doubt } }
  converted
}

// Returns the other desk's choices that this one lacks, or describes differently.
fn missing_from(picks: [Pick], others: [Pick]) -> List<Choice> {
  claim result.is_empty() == is_within(others, picks)

  chosen(others).filter(other => not picks.any(pick => {
    pick is some(twin) and twin.label == other.label and twin.description == other.description
  }))
}
