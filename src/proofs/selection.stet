// Why `select` finds any combination that fulfills a request: each of its picks answers what's
// asked of that segment.
part of selection

proof fn each_pick_answers(
  scheme: Scheme,
  wanted: [Label],
  preferred: [Label],
  whole: [Pick],
  at: Int,
  asked: [Label],
) {
  require has_clear_names(scheme.segments),
    fulfills(scheme, wanted, preferred, whole),
    0 <= at < whole.size
  require every label: Label {
    asked.has(label) == is_asked(label, scheme.segments[at], wanted, preferred, whole[..at])
  }

  claim answers(scheme.segments[at], asked, whole[..at], whole[at])
}
