// Reads and writes an order book as CSV. The csv library takes only UTF-8, and a cell here has to
// keep whatever bytes it has.
import ./syntax { Mistake }

const byte_order_mark = "\u{feff}"

pub type Cell = List<u8>
pub type Row = List<Cell>

// `column` is the position of the codes in each row.
pub data Sheet { has_mark: Bool, headings: Row, column: Size, rows: List<Row> }

spec fn doubled(cell: [u8]) -> [u8] {
  cell.flat_map(byte => if byte == '"' { ['"', '"'] } else { [byte] })
}

spec fn quoted(cell: [u8]) -> [u8] { ['"'] + doubled(cell) + ['"'] }

// Whether the text is a way to write the cell.
spec fn spells_cell(text: [u8], cell: [u8]) -> Bool {
  if text.first() == '"' { return text == quoted(cell) }
  text == cell and not cell.has(',') and not cell.has('\r') and not cell.has('\n')
}

// Whether the input from `start` to `end` is the row's cells, with a comma between each two.
spec fn spells_row(input: [u8], start: Int, end: Int, row: [Cell]) -> Bool {
  last = row.last() else return false
  0 <= start <= end <= input.size and any at in start..=end {
    spells_cell(input[at..end], last)
      and if row.size == 1 {
        at == start
      } else {
        input.get(at - 1) == ',' and spells_row(input, start, at - 1, row[..row.size - 1])
      }
  }
}

// Whether the input from `start` to `end` has only LF and CR LF.
spec fn is_gap(input: [u8], start: Int, end: Int) -> Bool {
  start <= end and every at in start..end {
    input.get(at) == '\n' or (input.get(at) == '\r' and input.get(at + 1) == '\n')
  }
}

spec fn splits_line_end(input: [u8], at: Int) -> Bool {
  input.get(at - 1) == '\r' and input.get(at) == '\n'
}

// Whether it's the row, and then line ends, which only the input's last row may lack.
spec fn spells_line(input: [u8], start: Int, end: Int, row: [Cell]) -> Bool {
  any at in start + 1..=end {
    spells_row(input, start, at, row)
      and not splits_line_end(input, at)
      and is_gap(input, at, end)
      and (at < end or end == input.size)
  }
}

spec fn spells_lines(input: [u8], start: Int, end: Int, headings: [Cell], rows: [Row]) -> Bool {
  last = rows.last() else return spells_line(input, start, end, headings)
  any at in start..end {
    spells_lines(input, start, at, headings, rows[..rows.size - 1])
      and spells_line(input, at, end, last)
  }
}

// `heading` is the one that the codes are under.
pub fn parse(input: [u8], heading: [u8]) -> Sheet {
  // The whole input is accounted for: each row is read once, in order, with its cells' bytes.
  claim if succeeds {
    any first in 0..input.size {
      is_gap(input, if result.has_mark { 3 } else { 0 }, first)
        and spells_lines(input, first, input.size, result.headings, result.rows)
    }
  }

  claim if succeeds {
    result.has_mark == input.starts_with("\u{feff}")
      and (every row in result.rows { row.size == result.headings.size })
      and result.column < result.headings.size
      and every index, cell in result.headings { (cell == heading) == (index == result.column) }
  }

  name = heading.utf8_lossy()
  has_mark = input.starts_with(byte_order_mark)
  start = skip_line_ends(input, if has_mark { byte_order_mark.size } else { 0 })
  if start == input.size {
    fail Mistake { line: 1, message: "there's no heading `{name}`" }
  }

  (headings, headings_end) = read_row(input, start)
  column = headings.find_where(cell => cell == heading)
    else fail mistake_at(input, start, "there's no heading `{name}`")

  if headings[column + 1..].any(cell => cell == heading) {
    fail mistake_at(input, start, "the heading `{name}` is repeated")
  }

  var rows = List<Row>(), at = skip_line_ends(input, headings_end)
  while at < input.size {
    invariant start < at <= input.size and line_end_size(input, at) == 0
    invariant spells_lines(input, start, at, headings, rows)

    (row, end) = read_row(input, at)
    if row.size != headings.size {
      expected = headings.size.with_noun("cell", "cells")
      fail mistake_at(input, at, "expected {expected}, as in the headings, but found {row.size}")
    }

    rows.push(row)
    at = skip_line_ends(input, end)
  }

  Sheet { has_mark, headings, column, rows }
}

// Returns the cells, and where the last one ends.
fn read_row(input: [u8], start: Size) -> (Row, Size) {
  proved require start <= input.size and not splits_line_end(input, start)
  claim if succeeds {
    spells_row(input, start, result.1, result.0)
      and start <= result.1 <= input.size
      and not splits_line_end(input, result.1)
      and (result.1 == input.size or line_end_size(input, result.1) > 0)
  }

  var row = Row(), at = start
  loop {
    invariant if row.is_empty() {
      at == start
    } else {
      input.get(at - 1) == ',' and spells_row(input, start, at - 1, row)
    }

    (cell, end) = read_cell(input, at) else fail mistake_at(input, start, "a quote isn't closed")
    row.push(cell)
    if end == input.size or line_end_size(input, end) > 0 { return (row, end) }
    if input[end] == '\r' {
      fail mistake_at(input, start, "there's a CR with no LF after it, outside quotes")
    }

    if input[end] != ',' {
      fail mistake_at(input, start, "there's text after a closing quote")
    }

    at = end + 1
  }
}

// Returns the cell and where it ends, or none if its quote is never closed.
fn read_cell(input: [u8], start: Size) -> (Cell, Size)? {
  claim if result is some((cell, end)) {
    start <= end <= input.size
      and spells_cell(input[start..end], cell)
      and (end == start or not splits_line_end(input, end))
  }

  if input.get(start) == '"' { return read_quoted(input, start) }
  var end = start
  while end < input.size and input[end] is not ',' | '\r' | '\n' { end += 1 }
  (copy input[start..end], end)
}

fn read_quoted(input: [u8], start: Size) -> (Cell, Size)? {
  require input.get(start) == '"'
  claim if result is some((cell, end)) {
    start <= end <= input.size and input[start..end] == quoted(cell)
  }

  var cell = Cell(), at = start + 1
  loop {
    invariant start < at <= input.size and input[start + 1..at] == doubled(cell)

    byte = try input.get(at)
    if byte == '"' and input.get(at + 1) != '"' { return (cell, at + 1) }
    cell.push(byte)
    at += if byte == '"' { 2 } else { 1 }
  }
}

// Returns 0 if no line ends here.
fn line_end_size(input: [u8], at: Size) -> Size {
  match input[at..] {
    ['\n', ..] => 1
    ['\r', '\n', ..] => 2
    else => 0
  }
}

fn skip_line_ends(input: [u8], start: Size) -> Size {
  claim is_gap(input, start, result) and result <= input.size and line_end_size(input, result) == 0

  var at = start
  while line_end_size(input, at) > 0 { at += line_end_size(input, at) }

  at
}

fn mistake_at(input: [u8], at: Size, message: Str) -> Mistake {
  Mistake { line: 1 + input[..at].count(byte => byte == '\n'), message }
}

spec fn written_cell(cell: [u8]) -> [u8] {
  if cell.has(',') or cell.has('"') or cell.has('\r') or cell.has('\n') {
    quoted(cell)
  } else {
    cell
  }
}

spec fn written_row(row: [Cell]) -> [u8] {
  last = row.last() else return []
  if row.size == 1 { return written_cell(last) }
  written_row(row[..row.size - 1]) + [','] + written_cell(last)
}

pub fn Sheet.csv(self) -> List<u8> {
  claim result
    == (if @has_mark { "\u{feff}".bytes } else { [] })
      + written_row(@headings)
      + ['\n']
      + @rows.flat_map(row => written_row(row) + ['\n'])

  var out = List<u8>()
  if @has_mark { out.extend(byte_order_mark) }
  write_row(edit out, @headings)
  for row in @rows { write_row(edit out, row) }
  out
}

fn write_row(edit out: List<u8>, row: [Cell]) {
  claim out == old out + written_row(row) + ['\n']

  for index, cell in row {
    if index > 0 { out.push(',') }
    write_cell(edit out, cell)
  }

  out.push('\n')
}

fn write_cell(edit out: List<u8>, cell: [u8]) {
  claim out == old out + written_cell(cell)

  if not cell.any(byte => byte is ',' | '"' | '\r' | '\n') {
    out.extend(cell)
    return
  }

  out.push('"')
  for byte in cell {
    if byte == '"' { out.push('"') }
    out.push(byte)
  }

  out.push('"')
}
