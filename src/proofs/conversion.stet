// Why a conversion that reports nothing has kept the very same desk.
part of conversion

pub proof fn no_report_means_no_change(revision: Revision, code: Str) {
  claim if has_clear_names(revision.old_scheme.segments)
      and revision.convert(code) returns converted
      and converted.changes.is_empty() {
    is_same_desk(converted.part.picks, decode(revision.old_scheme, code))
  }

  if has_clear_names(revision.old_scheme.segments)
      and revision.convert(code) returns converted
      and converted.changes.is_empty() {
    within_both_ways(revision.old_scheme, decode(revision.old_scheme, code), converted.part.picks)
  }
}

// A desk has no label twice, so a label that's kept can only have been compared with itself.
proof fn within_both_ways(scheme: Scheme, old_picks: [Pick], new_picks: [Pick]) {
  require has_clear_names(scheme.segments), is_combination(scheme, old_picks)
  require is_within(new_picks, old_picks)
  require every was: Choice {
    if old_picks.has(was) { includes(new_picks, was.label) }
  }

  claim is_within(old_picks, new_picks)

  prove every pick in new_picks {
    if pick is some(now) {
      new_picks.has(now) and any twin: Choice {
        old_picks.has(twin) and twin.label == now.label and twin.description == now.description
      }
    }
  }
}
