// Why the search for an ambiguous code misses nothing.
//
// Two readings of one code first differ at some segment, so the picks before it `can_fork`. The
// search takes three shortcuts, and none of them can hide that:
// - It keeps one beginning for each outlook, and those can all end in the same ways (`alike_end`).
// - It skips the pairs that it has visited (`skips_nothing`).
// - It tries schemes with fewer conditions, which can spell all that this one can (`loose_end`).
part of ambiguity

spec fn are_in_order(choices: [Choice]) -> Bool {
  every at, choice in choices {
    every above in 0..at { choices[above].code <= choice.code }
  }
}

// Whether each of the first choices can meet no later one whose code begins with its own.
spec fn stay_apart(scheme: Scheme, before: [Pick], sorted: [Choice], count: Int) -> Bool {
  every index, short in sorted {
    every later in index + 1..sorted.size {
      if index < count and sorted[later] != short and sorted[later].code.starts_with(short.code) {
        not can_meet(scheme, before, short, sorted[later])
      }
    }
  }
}

// Whether the segments after these picks can spell the tail.
spec fn can_end(scheme: Scheme, picks: [Pick], tail: [u8]) -> Bool {
  decreases scheme.segments.size - picks.size

  if picks.size >= scheme.segments.size {
    return picks.size == scheme.segments.size and tail.is_empty()
  }

  any pick: Pick {
    is_offered(scheme.segments[picks.size], picks, pick)
      and tail.starts_with(piece(pick))
      and can_end(scheme, picks + [pick], tail[piece(pick).size..])
  }
}

spec fn can_rejoin(scheme: Scheme, pair: Pair) -> Bool {
  any tail: List<u8> {
    can_end(scheme, pair.ahead, tail) and can_end(scheme, pair.behind, pair.overhang + tail)
  }
}

// Whether the segments after the pick can finish a tail that begins with its piece.
spec fn can_end_by(scheme: Scheme, before: [Pick], pick: Pick, tail: [u8]) -> Bool {
  tail.starts_with(piece(pick)) and can_end(scheme, before + [pick], tail[piece(pick).size..])
}

// Whether the pair can rejoin if the reading that's behind takes this pick next.
spec fn can_rejoin_by(scheme: Scheme, pair: Pair, pick: Pick) -> Bool {
  any tail: List<u8> {
    can_end(scheme, pair.ahead, tail)
      and can_end_by(scheme, pair.behind, pick, pair.overhang + tail)
  }
}

proof fn has_next_pick(scheme: Scheme, pair: Pair) {
  require can_rejoin(scheme, pair), pair.behind.size < scheme.segments.size
  claim any pick: Pick {
    is_offered(scheme.segments[pair.behind.size], pair.behind, pick)
      and can_rejoin_by(scheme, pair, pick)
  }
}

// Whether none of the menu's conditions on these picks fails.
spec fn is_open(menu: Menu, picks: [Pick]) -> Bool {
  every condition in menu.conditions {
    condition.position >= picks.size
      or (picks[condition.position] is some(choice) and condition.labels.has(choice.label))
  }
}

spec fn open_menus(segments: [Segment], picks: [Pick]) -> [Bool] {
  segments.flat_map(segment => segment.menus.map(menu => is_open(menu, picks)))
}

spec fn describes(scheme: Scheme, outlook: Outlook, picks: [Pick]) -> Bool {
  outlook.size == picks.size
    and picks.size <= scheme.segments.size
    and outlook.open == open_menus(scheme.segments[picks.size..], picks)
}

spec fn look_alike(scheme: Scheme, a: [Pick], b: [Pick]) -> Bool {
  a.size == b.size and every at in a.size..scheme.segments.size {
    every menu in scheme.segments[at].menus { is_open(menu, a) == is_open(menu, b) }
  }
}

proof fn same_open_menus(segments: [Segment], a: [Pick], b: [Pick]) {
  claim if open_menus(segments, a) == open_menus(segments, b) {
    every segment in segments {
      every menu in segment.menus { is_open(menu, a) == is_open(menu, b) }
    }
  }

  if segments.size > 0 and open_menus(segments, a) == open_menus(segments, b) {
    same_open_menus(segments[1..], a, b)
  }
}

proof fn same_outlook(scheme: Scheme, outlook: Outlook, a: [Pick], b: [Pick]) {
  require describes(scheme, outlook, a), describes(scheme, outlook, b)
  claim look_alike(scheme, a, b)

  same_open_menus(scheme.segments[a.size..], a, b)
}

proof fn alike_step(scheme: Scheme, a: [Pick], b: [Pick], pick: Pick) {
  require look_alike(scheme, a, b), a.size < scheme.segments.size
  claim is_offered(scheme.segments[a.size], a, pick) == is_offered(scheme.segments[a.size], b, pick)
  claim look_alike(scheme, a + [pick], b + [pick])
}

// Beginnings that look alike can be finished in the same ways.
proof fn alike_end(scheme: Scheme, a: [Pick], b: [Pick], tail: [u8]) {
  require look_alike(scheme, a, b)
  claim if can_end(scheme, a, tail) { can_end(scheme, b, tail) }
  decreases scheme.segments.size - a.size

  if a.size < scheme.segments.size {
    prove every pick: Pick {
      if is_offered(scheme.segments[a.size], a, pick)
          and tail.starts_with(piece(pick))
          and can_end(scheme, a + [pick], tail[piece(pick).size..]) {
        can_end(scheme, b, tail)
      }
    } by {
      alike_end(scheme, a + [pick], b + [pick], tail[piece(pick).size..])
    }
  }
}

spec fn is_key_of(scheme: Scheme, key: PairKey, pair: Pair) -> Bool {
  describes(scheme, key.0, pair.behind)
    and describes(scheme, key.1, pair.ahead)
    and key.2 == pair.overhang
}

spec fn is_live(scheme: Scheme, key: PairKey) -> Bool {
  opaque
  any pair: Pair { is_key_of(scheme, key, pair) and can_rejoin(scheme, pair) }
}

// Pairs with the same key can all rejoin, or none of them can.
proof fn key_decides(scheme: Scheme, key: PairKey, pair: Pair) {
  require is_key_of(scheme, key, pair)
  claim is_live(scheme, key) == can_rejoin(scheme, pair)

  prove every other: Pair {
    every tail: List<u8> {
      if is_key_of(scheme, key, other)
          and can_end(scheme, other.ahead, tail)
          and can_end(scheme, other.behind, other.overhang + tail) {
        can_end(scheme, pair.ahead, tail) and can_end(scheme, pair.behind, pair.overhang + tail)
      }
    }
  } by {
    same_outlook(scheme, key.0, other.behind, pair.behind)
    alike_end(scheme, other.ahead, pair.ahead, tail)
  }
}

spec fn are_dead_ends(scheme: Scheme, visited: Visited) -> Bool {
  every key in visited { not is_live(scheme, key) }
}

// Each step adds a pick, or else swaps the readings because the one behind is finished.
spec fn steps_left(scheme: Scheme, behind: Int, ahead: Int) -> Int {
  size = scheme.segments.size
  2 * (size - behind) + 2 * (size - ahead) + if behind == size { 1 } else { 0 }
}

// Whether one of the pairs can rejoin, and has fewer steps left than this.
spec fn has_hope(scheme: Scheme, pairs: [Pair], steps: Int) -> Bool {
  any pair in pairs {
    can_rejoin(scheme, pair) and steps_left(scheme, pair.behind.size, pair.ahead.size) < steps
  }
}

// A visited pair is safe to skip: if it can rejoin, so can a waiting one that's further on.
spec fn skips_nothing(scheme: Scheme, visited: Visited, waiting: [Pair]) -> Bool {
  every key in visited {
    if is_live(scheme, key) {
      has_hope(scheme, waiting, steps_left(scheme, key.0.size, key.1.size))
    }
  }
}

// Whether the picks can go on with either of two choices, and end up with the same code.
spec fn can_meet(scheme: Scheme, before: [Pick], a: Choice, b: Choice) -> Bool {
  any tail: List<u8> {
    can_end_by(scheme, before, a, tail) and can_end_by(scheme, before, b, tail)
  }
}

spec fn can_fork_in(scheme: Scheme, before: [Pick], menu: Menu) -> Bool {
  any a in menu.choices {
    any b in menu.choices { a != b and can_meet(scheme, before, a, b) }
  }
}

// Two choices can only meet if one's code begins with the other's, and that one is sorted later.
proof fn later_is_longer(scheme: Scheme, before: [Pick], short: Choice, long: Choice) {
  require short.code <= long.code
  claim if can_meet(scheme, before, short, long) { long.code.starts_with(short.code) }

  prove if short.code.starts_with(long.code) { long.code <= short.code }
}

proof fn none_meet(scheme: Scheme, before: [Pick], menu: Menu, sorted: [Choice]) {
  require every choice in menu.choices { sorted.has(choice) }
  require are_in_order(sorted), stay_apart(scheme, before, sorted, sorted.size)
  claim not can_fork_in(scheme, before, menu)

  prove every index, short in sorted {
    every later in index + 1..sorted.size {
      if short != sorted[later] {
        not can_meet(scheme, before, short, sorted[later])
          and not can_meet(scheme, before, sorted[later], short)
      }
    }
  } by {
    later_is_longer(scheme, before, short, sorted[later])
  }
}

// Whether two readings of one code can both begin with these picks, and differ in the next.
spec fn can_fork(scheme: Scheme, before: [Pick]) -> Bool {
  before.size < scheme.segments.size and any a: Choice {
    any b: Choice {
      a != b
        and is_offered(scheme.segments[before.size], before, a)
        and is_offered(scheme.segments[before.size], before, b)
        and can_meet(scheme, before, a, b)
    }
  }
}

spec fn has_alike(scheme: Scheme, beginnings: [List<Pick>], picks: [Pick]) -> Bool {
  any other in beginnings { look_alike(scheme, picks, other) }
}

// Whether every beginning of this size looks like one of these.
spec fn cover(scheme: Scheme, size: Int, beginnings: [List<Pick>]) -> Bool {
  every picks: List<Pick> {
    if picks.size == size and is_beginning(scheme, picks) { has_alike(scheme, beginnings, picks) }
  }
}

spec fn stand_for(scheme: Scheme, beginnings: [List<Pick>], outlooks: Set<Outlook>) -> Bool {
  every outlook in outlooks {
    any picks in beginnings { describes(scheme, outlook, picks) }
  }
}

spec fn has_each_extension(scheme: Scheme, longer: [List<Pick>], before: [Pick]) -> Bool {
  before.size < scheme.segments.size and every pick: Pick {
    if is_offered(scheme.segments[before.size], before, pick) {
      has_alike(scheme, longer, before + [pick])
    }
  }
}

proof fn extensions_cover(
  scheme: Scheme,
  size: Size,
  beginnings: [List<Pick>],
  longer: [List<Pick>],
) {
  require every before in beginnings { has_each_extension(scheme, longer, before) }
  claim if cover(scheme, size, beginnings) { cover(scheme, size + 1, longer) }

  prove every picks: List<Pick> {
    if cover(scheme, size, beginnings) and picks.size == size + 1 and is_beginning(scheme, picks) {
      has_alike(scheme, longer, picks)
    }
  } by {
    if beginnings.first_where(other => look_alike(scheme, picks[..size], other)) is some(other) {
      alike_step(scheme, picks[..size], other, picks[size])
      prove has_alike(scheme, longer, other + [picks[size]])
    }
  }
}

spec fn never_forks_at(scheme: Scheme, position: Int) -> Bool {
  every before: List<Pick> {
    if before.size == position and is_beginning(scheme, before) { not can_fork(scheme, before) }
  }
}

proof fn alike_fork(scheme: Scheme, a: [Pick], b: [Pick]) {
  require look_alike(scheme, a, b), a.size < scheme.segments.size
  claim if can_fork(scheme, a) { can_fork(scheme, b) }

  prove every choice: Choice {
    is_offered(scheme.segments[a.size], a, choice) == is_offered(scheme.segments[a.size], b, choice)
  }

  prove every choice: Choice {
    every tail: List<u8> {
      if can_end_by(scheme, a, choice, tail) { can_end_by(scheme, b, choice, tail) }
    }
  } by {
    alike_end(scheme, a + [some(choice)], b + [some(choice)], tail[choice.code.size..])
  }
}

proof fn none_forks(scheme: Scheme, position: Size, beginnings: [List<Pick>]) {
  require position < scheme.segments.size, cover(scheme, position, beginnings)
  require every before in beginnings { not can_fork(scheme, before) }
  claim never_forks_at(scheme, position)

  prove every before: List<Pick> {
    every other in beginnings {
      if before.size == position and look_alike(scheme, before, other) {
        not can_fork(scheme, before)
      }
    }
  } by {
    alike_fork(scheme, before, other)
  }
}

spec fn has_codes(codes: Set<Text>, menus: [Menu]) -> Bool {
  every menu in menus {
    every choice in menu.choices { codes.has(choice.code) }
  }
}

// Whether `loose` always offers each code that the segment could spell.
spec fn has_every_code(loose: Segment, segment: Segment) -> Bool {
  loose.menus.size == 1
    and loose.menus[0].conditions.is_empty()
    and (every menu in segment.menus {
      every choice in menu.choices {
        any other in loose.menus[0].choices { other.code == choice.code }
      }
    })
    and if every menu in segment.menus { not menu.conditions.is_empty() } {
      any other in loose.menus[0].choices { other.code.is_empty() }
    }
}

// Whether the segments at these positions, from `start` on, depend on no others.
spec fn is_self_contained(scheme: Scheme, positions: Set<Size>, start: Int) -> Bool {
  every at, segment in scheme.segments {
    if at >= start and positions.has(at) {
      every menu in segment.menus {
        every each in menu.conditions { each.position >= at or positions.has(each.position) }
      }
    }
  }
}

spec fn is_looser(loose: Scheme, scheme: Scheme, exact: Set<Size>) -> Bool {
  loose.segments.size == scheme.segments.size and every at, segment in scheme.segments {
    if exact.has(at) {
      loose.segments[at] == segment
    } else {
      has_every_code(loose.segments[at], segment)
    }
  }
}

// Whether the loose scheme's picks are the same as these in each exact segment.
spec fn stand_in(others: [Pick], picks: [Pick], exact: Set<Size>) -> Bool {
  others.size == picks.size and every at, pick in picks {
    if exact.has(at) { others[at] == pick }
  }
}

// The loose scheme's pick that's spelled as this one is.
spec fn twin(loose: Scheme, exact: Set<Size>, at: Size, pick: Pick) -> Pick {
  if exact.has(at) { return pick }
  menu = try loose.segments.get(at)?.menus.first()
  menu.choices.first_where(other => other.code.bytes == piece(pick))
}

proof fn loose_step(
  scheme: Scheme,
  loose: Scheme,
  exact: Set<Size>,
  picks: [Pick],
  others: [Pick],
  pick: Pick,
) {
  require is_looser(loose, scheme, exact), is_self_contained(scheme, exact, 0)
  require stand_in(others, picks, exact), picks.size < scheme.segments.size
  require is_offered(scheme.segments[picks.size], picks, pick)
  claim is_offered(loose.segments[picks.size], others, twin(loose, exact, picks.size, pick))
  claim piece(twin(loose, exact, picks.size, pick)) == piece(pick)
  claim stand_in(others + [twin(loose, exact, picks.size, pick)], picks + [pick], exact)
}

// Whatever the scheme can spell after some picks, the loose one can after any that stand in for
// them.
proof fn loose_end(
  scheme: Scheme,
  loose: Scheme,
  exact: Set<Size>,
  picks: [Pick],
  others: [Pick],
  tail: [u8],
) {
  require is_looser(loose, scheme, exact), is_self_contained(scheme, exact, 0)
  require stand_in(others, picks, exact)
  claim if can_end(scheme, picks, tail) { can_end(loose, others, tail) }
  decreases scheme.segments.size - picks.size

  if picks.size < scheme.segments.size {
    prove every pick: Pick {
      if is_offered(scheme.segments[picks.size], picks, pick)
          and can_end_by(scheme, picks, pick, tail) {
        can_end(loose, others, tail)
      }
    } by {
      other = twin(loose, exact, picks.size, pick)
      loose_step(scheme, loose, exact, picks, others, pick)
      loose_end(scheme, loose, exact, picks + [pick], others + [other], tail[piece(pick).size..])
    }
  }
}

// Each beginning has one in the loose scheme that stands in for it.
proof fn loose_beginning(scheme: Scheme, loose: Scheme, exact: Set<Size>, picks: [Pick]) {
  require is_looser(loose, scheme, exact),
    is_self_contained(scheme, exact, 0),
    is_beginning(scheme, picks)
  claim is_beginning(loose, twins(loose, exact, picks))
  claim stand_in(twins(loose, exact, picks), picks, exact)

  if picks.last() is some(last) {
    before = picks[..picks.size - 1]
    loose_beginning(scheme, loose, exact, before)
    loose_step(scheme, loose, exact, before, twins(loose, exact, before), last)
  }
}

spec fn twins(loose: Scheme, exact: Set<Size>, picks: [Pick]) -> [Pick] {
  last = picks.last() else return []
  twins(loose, exact, picks[..picks.size - 1]) + [twin(loose, exact, picks.size - 1, last)]
}

proof fn loose_fork(
  scheme: Scheme,
  loose: Scheme,
  exact: Set<Size>,
  before: [Pick],
  others: [Pick],
) {
  require is_looser(loose, scheme, exact), is_self_contained(scheme, exact, 0)
  require stand_in(others, before, exact),
    before.size < scheme.segments.size,
    exact.has(before.size)
  claim if can_fork(scheme, before) { can_fork(loose, others) }

  prove every choice: Choice {
    if is_offered(scheme.segments[before.size], before, choice) {
      is_offered(loose.segments[before.size], others, choice)
    }
  }

  prove every choice: Choice {
    every tail: List<u8> {
      if can_end_by(scheme, before, choice, tail) { can_end_by(loose, others, choice, tail) }
    }
  } by {
    rest = tail[choice.code.size..]
    loose_end(scheme, loose, exact, before + [some(choice)], others + [some(choice)], rest)
  }
}

proof fn no_exact_fork(scheme: Scheme, loose: Scheme, exact: Set<Size>, position: Size) {
  require is_looser(loose, scheme, exact), is_self_contained(scheme, exact, 0)
  require position < scheme.segments.size, exact.has(position), never_forks_at(loose, position)
  claim never_forks_at(scheme, position)

  prove every before: List<Pick> {
    if before.size == position and is_beginning(scheme, before) { not can_fork(scheme, before) }
  } by {
    loose_beginning(scheme, loose, exact, before)
    loose_fork(scheme, loose, exact, before, twins(loose, exact, before))
  }
}

proof fn no_loose_fork(scheme: Scheme, loose: Scheme, others: [Pick]) {
  require is_looser(loose, scheme, Set()), others.size < scheme.segments.size
  require every menu in scheme.segments[others.size].menus { not can_fork_in(loose, others, menu) }
  claim never_forks_at(scheme, others.size)

  prove every before: List<Pick> {
    if before.size == others.size { not can_fork(scheme, before) }
  } by {
    prove every choice: Choice {
      every tail: List<u8> {
        if can_end_by(scheme, before, choice, tail) { can_end_by(loose, others, choice, tail) }
      }
    } by {
      loose_end(
        scheme,
        loose,
        Set(),
        before + [some(choice)],
        others + [some(choice)],
        tail[choice.code.size..],
      )
    }
  }
}

// The rest of a reading spells the rest of its code.
proof fn reading_ends(scheme: Scheme, code: [u8], picks: [Pick], at: Int) {
  require is_reading(scheme, code, picks), 0 <= at <= picks.size
  claim code.starts_with(spelling(picks[..at]))
  claim can_end(scheme, picks[..at], code[spelling(picks[..at]).size..])
  claim if at < picks.size {
    can_end_by(scheme, picks[..at], picks[at], code[spelling(picks[..at]).size..])
  }

  decreases picks.size - at

  if at < picks.size { reading_ends(scheme, code, picks, at + 1) }
}

proof fn readings_agree(
  scheme: Scheme,
  code: List<u8>,
  first: List<Pick>,
  second: List<Pick>,
  at: Int,
) {
  require every position in 0..scheme.segments.size { never_forks_at(scheme, position) }
  require is_reading(scheme, code, first), is_reading(scheme, code, second), 0 <= at <= first.size
  claim first[..at] == second[..at]

  if at > 0 {
    readings_agree(scheme, code, first, second, at - 1)
    reading_ends(scheme, code, first, at - 1)
    reading_ends(scheme, code, second, at - 1)
    before = first[..at - 1]
    if first[at - 1] is some(a) and second[at - 1] is some(b) {
      prove can_meet(scheme, before, a, b)
    }
  }
}

proof fn one_reading_each(scheme: Scheme) {
  require every position in 0..scheme.segments.size { never_forks_at(scheme, position) }
  claim is_unambiguous(scheme)

  prove every code: List<u8> {
    every first: List<Pick> {
      every second: List<Pick> {
        if is_reading(scheme, code, first) and is_reading(scheme, code, second) { first == second }
      }
    }
  } by {
    readings_agree(scheme, code, first, second, first.size)
  }
}
