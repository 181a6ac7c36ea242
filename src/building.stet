// Issues codes. Every code that the program hands out comes from `build`.
import ./blame { is_blame_enough }
import ./decoding
import ./refusal { Problem, Refusal, names_broken_bans }
import ./rules { Pick, is_allowed, is_only_reading, meets, names_clash, spelling }
import ./scheme { Label, Scheme, has_clear_names }
import ./selection { fulfills, is_about_request, select }

pub data Part { code: Text, picks: List<Pick> }

pub spec fn can_be_issued(scheme: Scheme, picks: [Pick]) -> Bool {
  is_allowed(scheme, picks) and is_only_reading(scheme, spelling(picks), picks)
}

// A preferred choice takes the place of its segment's default.
pub fn build(scheme: Scheme, wanted: [Label], preferred: [Label] = []) -> Part {
  claim if succeeds {
    is_allowed(scheme, result.picks) and fulfills(scheme, wanted, preferred, result.picks)
  }

  // No other desk has this code.
  claim if succeeds { is_only_reading(scheme, result.code, result.picks) }

  // Any desk that's allowed, and has a code of its own, can be had by asking for it.
  claim every picks: List<Pick> {
    if has_clear_names(scheme.segments)
        and fulfills(scheme, wanted, preferred, picks)
        and can_be_issued(scheme, picks) {
      succeeds and result.picks == picks
    }
  }

  // A request for a banned desk is refused with the choices that clash.
  claim every picks: List<Pick> {
    if has_clear_names(scheme.segments)
        and fulfills(scheme, wanted, preferred, picks)
        and not is_allowed(scheme, picks) {
      fails Refusal { problems, .. } and names_broken_bans(problems, scheme, picks)
    }
  }

  // Whatever else is wrong, a refusal names the bans that the settled segments break, and each
  // choice that the scheme doesn't have.
  claim every ban in scheme.bans {
    if meets(select(scheme, wanted, preferred).picks, ban.conditions) {
      fails Refusal { problems, .. } and any problem in problems {
        problem is :banned(clash)
          and names_clash(clash, ban, select(scheme, wanted, preferred).picks)
      }
    }
  }

  claim every label in wanted {
    if not scheme.lists(label) {
      fails Refusal { problems, .. } and problems.has(:unknown(label))
    }
  }

  // A refusal always gives a reason. Unless that's a ban or a second reading, it's about what was
  // named.
  claim if fails Refusal { problems, .. } {
    not problems.is_empty() and every problem in problems {
      problem is :banned(_) | :ambiguous(_) or is_about_request(scheme, wanted, preferred, problem)
    }
  }

  // A refusal names the choices that rule mine out.
  claim if has_clear_names(scheme.segments) and fails Refusal { problems, .. } {
    is_blame_enough(problems, scheme)
  }

  selection = select(scheme, wanted, preferred)
  picks = selection.picks
  banned: List<Problem> = rules.clashes(scheme, picks).map(clash => :banned(clash))
  problems = selection.problems + banned
  if not problems.is_empty() {
    labels = rules.chosen(picks).map(choice => choice.label)
    defaults = labels.filter(label => not wanted.has(label) and not preferred.has(label))
    fail Refusal { problems, defaults }
  }

  code = rules.spell(picks)
  _ = decoding.only_reading(scheme, code)  // This fails if another combination has the same code.
  Part { code, picks }
}

pub proof fn decoding_undoes_building(scheme: Scheme, wanted: [Label], preferred: [Label]) {
  claim if build(scheme, wanted, preferred) returns part {
    not (decoding.decode(scheme, part.code) fails)
  }

  claim if build(scheme, wanted, preferred) returns part {
    if decoding.decode(scheme, part.code) returns picks { picks == part.picks }
  }
}
