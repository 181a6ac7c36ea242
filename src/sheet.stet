// Reads and writes an order book as CSV. The csv library takes only UTF-8, and a cell here has to
// keep whatever bytes it has.
import ./syntax { Mistake }

const byte_order_mark = "\u{feff}"

pub type Cell = List<u8>
pub type Row = List<Cell>

// `column` is the position of the codes in each row.
pub data Sheet { has_mark: Bool, headings: Row, column: Size, rows: List<Row> }

// `heading` is the one that the codes are under.
pub fn parse(input: [u8], heading: [u8]) -> Sheet {
  name = heading.utf8_lossy()
  has_mark = input.starts_with(byte_order_mark)
  start = skip_line_ends(input, if has_mark { byte_order_mark.size } else { 0 })
  if start == input.size {
    fail Mistake { line: 1, message: "there's no heading `{name}`" }
  }

  (headings, headings_end) = read_row(input, start)
  column = headings.find_where(cell => cell == heading)
    else fail mistake_at(input, start, "there's no heading `{name}`")

  if headings[column + 1..].any(cell => cell == heading) {
    fail mistake_at(input, start, "the heading `{name}` is repeated")
  }

  var rows = List<Row>(), at = skip_line_ends(input, headings_end)
  while at < input.size {
    (row, end) = read_row(input, at)
    if row.size != headings.size {
      expected = headings.size.with_noun("cell", "cells")
      fail mistake_at(input, at, "expected {expected}, as in the headings, but found {row.size}")
    }

    rows.push(row)
    at = skip_line_ends(input, end)
  }

  Sheet { has_mark, headings, column, rows }
}

// Returns the cells, and where the last one ends.
fn read_row(input: [u8], start: Size) -> (Row, Size) {
  var row = Row(), at = start
  loop {
    (cell, end) = read_cell(input, at) else fail mistake_at(input, start, "a quote isn't closed")
    row.push(cell)
    if end == input.size or line_end_size(input, end) > 0 { return (row, end) }
    if input[end] != ',' {
      fail mistake_at(input, start, "there's text after a closing quote")
    }

    at = end + 1
  }
}

// Returns the cell and where it ends, or none if its quote is never closed.
fn read_cell(input: [u8], start: Size) -> (Cell, Size)? {
  if input.get(start) == '"' { return read_quoted(input, start) }
  var end = start
  while end < input.size and input[end] != ',' and line_end_size(input, end) == 0 { end += 1 }
  (copy input[start..end], end)
}

fn read_quoted(input: [u8], start: Size) -> (Cell, Size)? {
  var cell = Cell(), at = start + 1
  loop {
    byte = try input.get(at)
    if byte == '"' and input.get(at + 1) != '"' { return (cell, at + 1) }
    cell.push(byte)
    at += if byte == '"' { 2 } else { 1 }
  }
}

// Returns 0 if no line ends here.
fn line_end_size(input: [u8], at: Size) -> Size {
  match input[at..] {
    ['\n', ..] => 1
    ['\r', '\n', ..] => 2
    else => 0
  }
}

fn skip_line_ends(input: [u8], start: Size) -> Size {
  var at = start
  while line_end_size(input, at) > 0 { at += line_end_size(input, at) }
  at
}

fn mistake_at(input: [u8], at: Size, message: Str) -> Mistake {
  Mistake { line: 1 + input[..at].count(byte => byte == '\n'), message }
}

pub fn Sheet.csv(self) -> List<u8> {
  var out = List<u8>()
  if @has_mark { out.extend(byte_order_mark) }
  write_row(edit out, @headings)
  for row in @rows { write_row(edit out, row) }
  out
}

fn write_row(edit out: List<u8>, row: [Cell]) {
  for index, cell in row {
    if index > 0 { out.push(',') }
    write_cell(edit out, cell)
  }

  out.push('\n')
}

fn write_cell(edit out: List<u8>, cell: [u8]) {
  if not cell.any(byte => byte is ',' | '"' | '\r' | '\n') {
    out.extend(cell)
    return
  }

  out.push('"')
  for byte in cell {
    if byte == '"' { out.push('"') }
    out.push(byte)
  }

  out.push('"')
}
