// Finds the choices that a code stands for. It doesn't assume that the scheme passed its check,
// since an old scheme's codes still have to be converted.
import ./refusal { Ambiguity, DeadEnd, Problem, Refusal, names_broken_bans }
import ./rules { Pick, is_allowed, is_beginning, is_only_reading, is_reading, spelling }
import ./scheme { Scheme }

// Whether a code that's called unreadable has no reading, and one that's called ambiguous has the
// two that are shown.
spec fn is_true_of(scheme: Scheme, code: [u8], problem: Problem) -> Bool {
  match problem {
    :unreadable(_) => every picks: List<Pick> { not is_reading(scheme, code, picks) }
    :ambiguous(both) => both.first != both.second
      and is_reading(scheme, code, both.first)
      and is_reading(scheme, code, both.second)
    else => true
  }
}

pub fn decode(scheme: Scheme, code: Str) -> List<Pick> {
  claim if succeeds {
    is_allowed(scheme, result) and is_only_reading(scheme, code, result)
  }

  claim every picks: List<Pick> {
    if is_allowed(scheme, picks) and is_only_reading(scheme, code, picks) {
      succeeds and result == picks
    }
  }

  // The code of a banned desk is refused with the choices that clash.
  claim every picks: List<Pick> {
    if is_only_reading(scheme, code, picks) and not is_allowed(scheme, picks) {
      fails Refusal { problems, .. } and names_broken_bans(problems, scheme, picks)
    }
  }

  claim if fails Refusal { problems, .. } {
    not problems.is_empty() and every problem in problems { is_true_of(scheme, code, problem) }
  }

  picks = only_reading(scheme, code)
  clashes = rules.clashes(scheme, picks)
  if not clashes.is_empty() {
    fail Refusal { problems: clashes.map(clash => :banned(clash)) }
  }

  picks
}

// Returns what `decode` would, without the cost of saying what's wrong with a bad code.
pub fn desk_with(scheme: Scheme, code: Str) -> List<Pick>? {
  claim if decode(scheme, code) returns picks { result == picks }
  claim if decode(scheme, code) fails { result is none }

  [picks] = search(scheme, code).readings else return none
  if rules.clashes(scheme, picks).is_empty() { picks } else { none }
}

// Bans play no part here: a code that reads two ways is refused even if one of them is banned.
pub fn only_reading(scheme: Scheme, code: Str) -> List<Pick> {
  claim if succeeds { is_only_reading(scheme, code, result) }
  claim every picks: List<Pick> {
    if is_only_reading(scheme, code, picks) { succeeds }
  }

  claim if fails Refusal { problems, .. } {
    not problems.is_empty() and every problem in problems { is_true_of(scheme, code, problem) }
  }

  Findings { readings, furthest } = take search(scheme, code)
  match readings {
    [] => fail Refusal { problems: [:unreadable(furthest.dead_end(scheme, code))] }
    [only] => only
    [first, second, ..] => fail Refusal { problems: [:ambiguous(Ambiguity { first, second })] }
  }
}

pub type Findings {
  pub readings: List<List<Pick>>,  // These may be banned, and are the first two if there are more.
  furthest: Furthest,              // This says where the code goes wrong, if it has no reading.
}

// The most bytes of the code that any picks spell, and what could follow them.
type Furthest { at: Size = 0, menus: Set<MenuPlace> = Set(), could_end: Bool = false }

// A menu is kept as its place in the scheme, since it may be long and is seldom shown.
type MenuPlace { segment: Size, menu: Size }

pub fn search(scheme: Scheme, code: Str) -> Findings {
  claim are_readings(scheme, code, result.readings)
  claim result.readings.size >= 2 or every picks: List<Pick> {
    if is_reading(scheme, code, picks) { result.readings.has(picks) }
  }

  var picks = List<Pick>(), readings = List<List<Pick>>(), furthest = Furthest {}
  search_from(scheme, code, 0, edit picks, edit readings, edit furthest)
  Findings { readings, furthest }
}

// Tries each way to go on from the picks, which spell the code's first `at` bytes, until two
// readings are known.
fn search_from(
  scheme: Scheme,
  code: [u8],
  at: Size,
  edit picks: List<Pick>,
  edit readings: List<List<Pick>>,
  edit furthest: Furthest,
) {
  proved require at <= code.size and is_beginning(scheme, picks) and spelling(picks) == code[..at]
  proved require are_readings(scheme, code, readings)
  claim picks == old picks
  claim are_readings(scheme, code, readings)
  claim readings.size >= (old readings).size and every known in old readings { readings.has(known) }
  claim readings.size >= 2 or every whole: List<Pick> {
    if completes(scheme, code, picks, whole) { readings.has(whole) }
  }

  if readings.size >= 2 { return }
  segment = scheme.segments.get(picks.size) else {
    if at == code.size { readings.push_unique(picks) } else { furthest.note_end(at) }
    return
  }

  menu_index = rules.find_menu(segment, picks) else {
    picks.push(none)
    search_from(scheme, code, at, edit picks, edit readings, edit furthest)
    _ = picks.pop()
    return
  }

  menu = segment.menus[menu_index]
  matches = menu.starting(code[at..])

  // No reading is lost by skipping the choices whose codes don't come next.
  prove every whole: List<Pick> {
    if completes(scheme, code, picks, whole) {
      any index in matches { whole[picks.size] == menu.choices[index] }
    }
  } by {
    rules.next_piece(whole, picks.size)
  }

  for tried, index in matches {
    invariant picks == old picks and are_readings(scheme, code, readings)
    invariant readings.size >= 2 or every whole: List<Pick> {
      every done in matches[..tried] {
        if completes(scheme, code, picks, whole) and whole[picks.size] == menu.choices[done] {
          readings.has(whole)
        }
      }
    }

    choice = menu.choices[index]
    picks.push(choice)
    search_from(scheme, code, at + choice.code.size, edit picks, edit readings, edit furthest)
    _ = picks.pop()
  }

  if readings.is_empty() {
    furthest.note_menu(at, MenuPlace { segment: picks.size, menu: menu_index })
  }
}

// Whether `whole` is a reading that begins with the picks.
spec fn completes(scheme: Scheme, code: [u8], picks: [Pick], whole: [Pick]) -> Bool {
  is_reading(scheme, code, whole) and picks.size <= whole.size and whole[..picks.size] == picks
}

// Whether each is a reading, and no two are the same.
pub spec fn are_readings(scheme: Scheme, code: [u8], readings: [List<Pick>]) -> Bool {
  every index, picks in readings {
    is_reading(scheme, code, picks) and every above in 0..index { readings[above] != picks }
  }
}

fn Furthest.note_end(edit self, at: Size) {
  if at > @at { self = Furthest { at } }
  if at == @at { @could_end = true }
}

fn Furthest.note_menu(edit self, at: Size, place: MenuPlace) {
  if at > @at { self = Furthest { at } }
  if at == @at { @menus.add(place) }
}

fn Furthest.dead_end(self, scheme: Scheme, code: Str) -> DeadEnd {
  expected = @menus.keys().sorted_by(place => place.segment).flat_map(place => {
    scheme.segments[place.segment].menus[place.menu].choices.filter(
      choice => not choice.code.is_empty()
    )
  })

  DeadEnd { done: code[..@at], rest: code[@at..], expected, could_end: @could_end }
}
