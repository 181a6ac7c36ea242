// Why the search for an ambiguous code misses nothing.
part of ambiguity

// In a sorted list, the codes that begin with one code come straight after it.
proof fn prefix_between(short: [u8], middle: [u8], long: [u8]) {
  claim if long.starts_with(short) and not middle.less(short) and not long.less(middle) {
    middle.starts_with(short)
  }

  if short.size > 0 and long.size > 0 and middle.size > 0 {
    less_past(middle, short, 0)
    less_past(long, middle, 0)
    if middle[0] == short[0] and long[0] == short[0] {
      less_past(middle, short, 1)
      less_past(long, middle, 1)
      prefix_between(short[1..], middle[1..], long[1..])
    }
  }
}

proof fn prefix_comes_first(short: [u8], long: [u8]) {
  claim if long.starts_with(short) { not long.less(short) }

  if long.starts_with(short) { less_past(long, short, short.size) }
}

// Whether each of the first choices is paired with every later one whose code begins with its own.
spec fn lists_overlaps(pairs: [(Choice, Choice)], sorted: [Choice], count: Int) -> Bool {
  every index, short in sorted {
    every later in index + 1..sorted.size {
      if index < count and sorted[later] != short and sorted[later].code.starts_with(short.code) {
        pairs.has((short, sorted[later]))
      }
    }
  }
}
