// Looks for a code that a scheme lets you read two ways, without listing every combination.
//
// Two readings of one code agree up to some segment, and there take two choices from one menu,
// where one's code begins with the other's. That's only a fault if the later segments can make up
// the difference, so E and E2 are fine unless something after E can begin with 2.
//
// Two such readings are a fork, and the picks that they share are its beginning. `fork_at` looks
// for a fork at one segment, after each beginning that it's given. There are far too many
// beginnings to give it them all, so `find` takes each segment through these searches, until one
// settles it:
//
// 1. `segments_at_risk` clears the segments that couldn't fork even if all later conditions were
//    ignored.
// 2. `quick_fork` tries the few `ways_to_reach` the segment's menus. It may find a fork, but it
//    can't show that there's none.
// 3. `thorough_fork` tries one beginning for each outlook, if there are only `few_outlooks`.
// 4. Otherwise `fork_by_guessing` finds what the third would, by way of simpler schemes.
//
// The third would be right by itself, with no limit on the outlooks, and the others are there only
// for speed. They change nothing that's found, except that the second may show another example of
// the same fault.
part proofs/ambiguity

import ./refusal { Ambiguity }
import ./rules { Pick, is_beginning, is_combination, is_offered, is_reading, piece, spelling }
import ./scheme { Choice, Label, Menu, Scheme, Segment }

// The beginnings of two readings, where `ahead` spells what `behind` does and then the overhang.
type Pair { behind: List<Pick>, ahead: List<Pick>, overhang: List<u8> }

// All that matters about some picks for what can follow them: how many there are, and which of the
// later menus they leave open. The search visits just one beginning for each outlook.
type Outlook { size: Size, open: List<Bool> }

// The outlooks of a pair's two readings, and its overhang.
type PairKey = (Outlook, Outlook, List<u8>)

type Visited = Set<PairKey>

// One beginning for each outlook after this many segments. It's kept from one segment's search to
// the next, and only extended when it's needed.
type Frontier { size: Size, beginnings: List<List<Pick>> }

// With up to this many, it's quickest to search them all. No answer depends on it.
const few_outlooks = 256

spec fn is_real(scheme: Scheme, example: Ambiguity) -> Bool {
  is_combination(scheme, example.first)
    and is_combination(scheme, example.second)
    and spelling(example.first) == spelling(example.second)
    and example.first != example.second
}

// Whether no code can be read two ways, even if bans are ignored.
pub spec fn is_unambiguous(scheme: Scheme) -> Bool {
  every code: List<u8> {
    every first: List<Pick> {
      every second: List<Pick> {
        if is_reading(scheme, code, first) and is_reading(scheme, code, second) { first == second }
      }
    }
  }
}

// Returns an example for each segment at which two readings of a code can first differ.
pub fn find(scheme: Scheme) -> List<Ambiguity> {
  claim every example in result { is_real(scheme, example) }
  claim if result.is_empty() { is_unambiguous(scheme) }

  at_risk = segments_at_risk(scheme)
  var found = List<Ambiguity>(), frontier = Frontier { size: 0, beginnings: [[]] }
  for position in 0..scheme.segments.size {
    // The frontier may lag behind, but it never lacks an outlook of its own size.
    invariant frontier.size <= position and is_complete(scheme, frontier)
    invariant if found.is_empty() {
      every done in 0..position { never_forks_at(scheme, done) }
    }

    if not at_risk.has(position) { continue }
    outcome = quick_fork(scheme, position) else thorough_fork(scheme, position, edit frontier)
    if outcome is some(example) { found.push(example) }
  }

  prove if found.is_empty() { is_unambiguous(scheme) } by { one_reading_each(scheme) }
  found
}

// Returns the positions of the segments that have to be searched. This rules out the forks that
// couldn't rejoin even if every later choice were always on offer. In most schemes that's all of
// them.
fn segments_at_risk(scheme: Scheme) -> Set<Size> {
  claim every position in 0..scheme.segments.size {
    result.has(position) or never_forks_at(scheme, position)
  }

  loose = loosened(scheme, Set())
  var at_risk = Set<Size>(), visited = Visited()
  for position in reverse 0..scheme.segments.size {
    before = List<Pick>.filled(position, none)
    if any_forks(loose, before, scheme.segments[position].menus, edit visited) {
      at_risk.add(position)
      visited = Visited()  // Not all that a successful search visits is a dead end.
    } else {
      proof no_loose_fork(scheme, loose, before)
    }
  }

  at_risk
}

fn any_forks(scheme: Scheme, before: [Pick], menus: [Menu], edit visited: Visited) -> Bool {
  proved require are_dead_ends(scheme, visited)
  claim if not result {
    are_dead_ends(scheme, visited) and every menu in menus { not can_fork_in(scheme, before, menu) }
  }

  for menu in menus {
    if fork_in(scheme, before, menu, edit visited) is not none { return true }
  }

  false
}

// Most faults show however their menu is reached, so there's seldom a need for every outlook.
fn quick_fork(scheme: Scheme, position: Size) -> Ambiguity? {
  proved require position < scheme.segments.size
  claim if result is some(example) { is_real(scheme, example) }

  fork_at(scheme, position, ways_to_reach(scheme, position))
}

// Returns enough beginnings to reach each of the segment's menus that can apply. They take the
// first choice wherever it has no bearing on that.
fn ways_to_reach(scheme: Scheme, position: Size) -> List<List<Pick>> {
  proved require position < scheme.segments.size
  claim are_beginnings(scheme, position, result)

  deciding = with_dependencies(scheme, Set.of([position]))
  var beginnings: List<List<Pick>> = [[]]
  for at in 0..position {
    beginnings = if deciding.has(at) {
      extended(scheme, at, beginnings)
    } else {
      beginnings.map(before => with_pick(before, offers(scheme.segments[at], before)[0]))
    }
  }

  beginnings
}

// Returns none only if there's no fork at this segment.
fn thorough_fork(scheme: Scheme, position: Size, edit frontier: Frontier) -> Ambiguity? {
  proved require frontier.size <= position < scheme.segments.size and is_complete(scheme, frontier)
  claim frontier.size <= position and is_complete(scheme, frontier)
  claim if result is some(example) { is_real(scheme, example) }
  claim if result is none { never_forks_at(scheme, position) }

  while frontier.size < position and frontier.beginnings.size <= few_outlooks {
    frontier.beginnings = extended(scheme, frontier.size, frontier.beginnings)
    frontier.size += 1
  }

  if frontier.size < position { return fork_by_guessing(scheme, position) }
  if fork_at(scheme, position, frontier.beginnings) is some(example) { return example }
  proof none_forks(scheme, position, frontier.beginnings)
  none
}

// Finds what a search of every outlook would. Each segment that has conditions can multiply the
// outlooks, so this ignores all that it can, and heeds one more whenever it finds a false example.
fn fork_by_guessing(scheme: Scheme, position: Size) -> Ambiguity? {
  proved require position < scheme.segments.size
  claim if result is some(example) { is_real(scheme, example) }
  claim if result is none { never_forks_at(scheme, position) }

  // These are the positions of the segments that keep their conditions. Each other segment is
  // loosened to offer all of its codes on every desk, so a fork that's found is only a guess.
  var exact = Set.of([position])
  loop {
    invariant exact.has(position)

    exact = with_dependencies(scheme, exact)
    loose = loosened(scheme, exact)
    beginnings = every_beginning(loose, position)
    guess = fork_at(loose, position, beginnings) else {
      proof none_forks(loose, position, beginnings)
      proof no_exact_fork(scheme, loose, exact, position)
      return none
    }

    before = beginning_like(scheme, position, guess.first)
    if fork_at(scheme, position, [before]) is some(example) { return example }
    exact.add(suspect(scheme, position, exact, guess))
  }
}

// A segment whose conditions a false guess ignored. Suspects are compared field by field, with
// false before true, and the least is the likeliest to rule the guess out.
type Suspect {
  has_same_pick: Bool,    // If the two readings differ here, the guess may rely on this segment.
  has_same_causes: Bool,  // If they differ in a segment that it depends on, their menus may too.
  position: Size,         // Of those that are left, the nearest to the fork comes first.
}

Suspect is Ordered

// Returns the position of the next segment to make exact. The choice affects only the speed.
fn suspect(scheme: Scheme, position: Size, exact: Set<Size>, guess: Ambiguity) -> Size {
  var suspects = List<Suspect>()
  for at in position + 1..scheme.segments.size {
    conditions = scheme.segments[at].menus.flat_map(menu => menu.conditions)
    if exact.has(at) or conditions.is_empty() { continue }
    suspects.push(Suspect {
      has_same_pick: guess.agrees_at(at),
      has_same_causes: conditions.all(condition => guess.agrees_at(condition.position)),
      position: at,
    })
  }

  suspects.min()?.position else panic("a guess that ignores no later condition is real")
}

// Returns a beginning of this size for each outlook.
fn every_beginning(scheme: Scheme, size: Size) -> List<List<Pick>> {
  proved require size < scheme.segments.size
  claim are_beginnings(scheme, size, result) and cover(scheme, size, result)

  var beginnings: List<List<Pick>> = [[]]
  for at in 0..size { beginnings = extended(scheme, at, beginnings) }

  beginnings
}

// Returns a beginning that has these picks where they're on offer, and the first choice elsewhere.
fn beginning_like(scheme: Scheme, size: Size, picks: [Pick]) -> List<Pick> {
  proved require size < scheme.segments.size
  claim result.size == size and is_beginning(scheme, result)

  var before = List<Pick>()
  for at in 0..size {
    offered = offers(scheme.segments[at], before)
    before.push(if offered.has(picks[at]) { picks[at] } else { offered[0] })
  }

  before
}

// Adds the positions of the segments that these depend on, directly or through others.
fn with_dependencies(scheme: Scheme, take positions: Set<Size>) -> Set<Size> {
  claim every at in old positions { result.has(at) }
  claim is_self_contained(scheme, result, 0)

  for at in reverse 0..scheme.segments.size {
    invariant is_self_contained(scheme, positions, at)

    if not positions.has(at) { continue }
    conditions = scheme.segments[at].menus.flat_map(menu => menu.conditions)
    positions.extend(conditions.map(each => each.position).filter(position => position < at))
  }

  positions
}

// Returns a scheme that can spell all that this one can, and has conditions only at the `exact`
// positions.
fn loosened(scheme: Scheme, exact: Set<Size>) -> Scheme {
  claim is_looser(result, scheme, exact)

  var segments = List<Segment>()
  for at, segment in scheme.segments {
    segments.push(if exact.has(at) { segment } else { without_conditions(segment) })
  }

  Scheme { segments, bans: [] }
}

// Returns a segment with one menu, which has every code that this one could ever spell.
fn without_conditions(segment: Segment) -> Segment {
  claim has_every_code(result, segment)

  var codes = Set<Text>()
  for index, menu in segment.menus {
    for choice in menu.choices {
      invariant has_codes(codes, segment.menus[..index])

      codes.add(choice.code)
    }
  }

  // It may be left out.
  if segment.menus.all(menu => not menu.conditions.is_empty()) { codes.add("") }
  label = Label { segment: segment.name, choice: "" }
  choices = codes.map(code => Choice { label, code, description: "" })
  Segment { name: segment.name, menus: [Menu([], choices)] }
}

fn fork_at(scheme: Scheme, position: Size, beginnings: [List<Pick>]) -> Ambiguity? {
  proved require position < scheme.segments.size and are_beginnings(scheme, position, beginnings)
  claim if result is some(example) { is_real(scheme, example) }
  claim if result is none {
    every before in beginnings { not can_fork(scheme, before) }
  }

  var visited = Visited()
  for index, before in beginnings {
    // The searches can share `visited`, since each one so far has found nothing.
    invariant are_dead_ends(scheme, visited)
    invariant every done in beginnings[..index] { not can_fork(scheme, done) }

    menu = rules.menu_for(scheme.segments[position], before) else continue
    if fork_in(scheme, before, menu, edit visited) is some(example) { return example }
  }

  none
}

// Looks for two readings that begin with `before`, and then take different choices from the menu.
fn fork_in(scheme: Scheme, before: [Pick], menu: Menu, edit visited: Visited) -> Ambiguity? {
  spec is_reached = is_beginning(scheme, before)
    and before.size < scheme.segments.size
    and every choice in menu.choices { is_offered(scheme.segments[before.size], before, choice) }
  claim if is_reached and result is some(example) { is_real(scheme, example) }

  spec is_fresh = are_dead_ends(scheme, old visited)
  claim if is_fresh and result is none {
    not can_fork_in(scheme, before, menu) and are_dead_ends(scheme, visited)
  }

  sorted = menu.choices.sorted_by(choice => choice.code[..])
  for index, short in sorted {
    invariant if is_fresh {
      are_dead_ends(scheme, visited) and stay_apart(scheme, before, sorted, index)
    }

    longer = choices_extending(sorted, index)
    for tried, long in longer {
      invariant if is_fresh {
        are_dead_ends(scheme, visited)
          and every done in longer[..tried] { not can_meet(scheme, before, short, done) }
      }

      both = rejoin(scheme, fork(before, short, long), edit visited) else continue
      if both.first[before.size] == short { return both }
      return Ambiguity { first: both.second, second: both.first }
    }
  }

  prove if is_fresh { not can_fork_in(scheme, before, menu) } by {
    none_meet(scheme, before, menu, sorted)
  }

  none
}

// Returns the later choices whose codes begin with this one's.
fn choices_extending(sorted: [Choice], index: Size) -> List<Choice> {
  proved require index < sorted.size and are_in_order(sorted)
  claim result.size <= sorted.size
  claim every long: Choice {
    result.has(long)
      == (sorted[index + 1..].has(long)
        and long != sorted[index]
        and long.code.starts_with(sorted[index].code))
  }

  short = sorted[index]
  var longer = List<Choice>()
  for long in sorted[index + 1..] {
    if not long.code.starts_with(short.code) { break }
    if long != short { longer.push(long) }
  }

  longer
}

fn fork(before: [Pick], short: Choice, long: Choice) -> Pair {
  Pair {
    behind: with_pick(before, short),
    ahead: with_pick(before, long),
    overhang: copy long.code.bytes[short.code.size..],
  }
}

// Looks for a way to finish both readings with the same code.
fn rejoin(scheme: Scheme, start: Pair, edit visited: Visited) -> Ambiguity? {
  spec is_true_fork = is_fork(scheme, start)
  claim if is_true_fork and result is some(example) { is_real(scheme, example) }

  // It only gives up if there's no way, and then later searches can skip all that it visited.
  spec is_fresh = are_dead_ends(scheme, old visited)
  claim if is_fresh and result is none {
    not can_rejoin(scheme, start) and are_dead_ends(scheme, visited)
  }

  var waiting: List<Pair> = [start]
  while waiting.pop() is some(pair) {
    invariant if is_true_fork {
      every each in waiting { is_fork(scheme, each) }
    }

    invariant if is_fresh { skips_nothing(scheme, visited, waiting) }
    invariant if is_fresh and can_rejoin(scheme, start) {
      any each in waiting { can_rejoin(scheme, each) }
    }

    key = (outlook(scheme, pair.behind), outlook(scheme, pair.ahead), copy pair.overhang)
    proof key_decides(scheme, key, pair)
    if visited.has(key) { continue }
    visited.add(key)

    if pair.is_joined(scheme) { return Ambiguity { first: pair.behind, second: pair.ahead } }
    waiting.append(next_pairs(scheme, pair))
  }

  none
}

fn Pair.is_joined(self, scheme: Scheme) -> Bool {
  @behind.size == scheme.segments.size and @ahead.size == @behind.size and @overhang.is_empty()
}

// Returns each way to take the pair one step further.
fn next_pairs(scheme: Scheme, pair: Pair) -> List<Pair> {
  claim if is_fork(scheme, pair) {
    every next in result { is_fork(scheme, next) }
  }

  claim if can_rejoin(scheme, pair) and not pair.is_joined(scheme) {
    has_hope(scheme, result, steps_left(scheme, pair.behind.size, pair.ahead.size))
  }

  segment = scheme.segments.get(pair.behind.size) else {
    if not pair.overhang.is_empty() { return [] }
    return [Pair { behind: pair.ahead, ahead: pair.behind, overhang: [] }]
  }

  // The last one in is tried first, and examples are plainest with a menu's first choices.
  picks = offers(segment, pair.behind)
  prove if can_rejoin(scheme, pair) {
    any pick in picks { can_rejoin_by(scheme, pair, pick) }
  } by {
    has_next_pick(scheme, pair)
  }

  var pairs = picks.filter_map(pick => pair.advanced(pick))
  prove every pick in picks {
    if can_rejoin_by(scheme, pair, pick) {
      has_hope(scheme, pairs, steps_left(scheme, pair.behind.size, pair.ahead.size))
    }
  }

  pairs.reverse()
  pairs
}

// Adds a pick to the reading that's behind, or returns none if their codes would then differ.
fn Pair.advanced(self, pick: Pick) -> Pair? {
  claim every scheme: Scheme {
    if can_rejoin_by(scheme, self, pick) { result is some(next) and can_rejoin(scheme, next) }
  }

  code = (pick?.code[..] else "").bytes
  if @overhang.strip_prefix(code) is some(rest) {
    return Pair { behind: with_pick(@behind, pick), ahead: @ahead, overhang: copy rest }
  }

  rest = try code.strip_prefix(@overhang)
  Pair { behind: @ahead, ahead: with_pick(@behind, pick), overhang: copy rest }
}

// Returns a beginning for each outlook that's possible after one more segment.
fn extended(scheme: Scheme, position: Size, beginnings: [List<Pick>]) -> List<List<Pick>> {
  proved require position < scheme.segments.size and are_beginnings(scheme, position, beginnings)
  claim are_beginnings(scheme, position + 1, result)
  claim if cover(scheme, position, beginnings) { cover(scheme, position + 1, result) }

  var longer = List<List<Pick>>(), seen = Set<Outlook>()
  for before in beginnings {
    invariant stand_for(scheme, longer, seen)

    offered = offers(scheme.segments[position], before)
    for tried, pick in offered {
      invariant stand_for(scheme, longer, seen)
      invariant every done in offered[..tried] { has_alike(scheme, longer, before + [done]) }

      picks = with_pick(before, pick)
      key = outlook(scheme, picks)
      prove every other in longer {
        if describes(scheme, key, other) { look_alike(scheme, picks, other) }
      } by {
        same_outlook(scheme, key, picks, other)
      }

      if seen.has(key) { continue }
      seen.add(key)
      longer.push(picks)
    }
  }

  proof extensions_cover(scheme, position, beginnings, longer)
  longer
}

fn outlook(scheme: Scheme, picks: [Pick]) -> Outlook {
  claim describes(scheme, result, picks)

  var open = List<Bool>()
  for segment in scheme.segments[picks.size..] {
    for menu in segment.menus {
      open.push(
        menu.conditions.all(each => each.position >= picks.size or rules.holds(each, picks))
      )
    }
  }

  Outlook { size: picks.size, open }
}

fn offers(segment: Segment, before: [Pick]) -> List<Pick> {
  claim every pick: Pick { result.has(pick) == is_offered(segment, before, pick) }

  menu = rules.menu_for(segment, before) else return [none]
  menu.choices.map(choice => some(choice))
}

fn with_pick(before: [Pick], pick: Pick) -> List<Pick> {
  var picks = copy before
  picks.push(pick)
  picks
}

spec fn are_beginnings(scheme: Scheme, size: Int, beginnings: [List<Pick>]) -> Bool {
  every picks in beginnings { picks.size == size and is_beginning(scheme, picks) }
}

// Whether every beginning of the frontier's size has the outlook of one that it keeps.
spec fn is_complete(scheme: Scheme, frontier: Frontier) -> Bool {
  are_beginnings(scheme, frontier.size, frontier.beginnings)
    and cover(scheme, frontier.size, frontier.beginnings)
}

spec fn is_fork(scheme: Scheme, pair: Pair) -> Bool {
  is_beginning(scheme, pair.behind)
    and is_beginning(scheme, pair.ahead)
    and spelling(pair.ahead) == spelling(pair.behind) + pair.overhang
    and any at in 0..min(pair.behind.size, pair.ahead.size) { pair.behind[at] != pair.ahead[at] }
}
