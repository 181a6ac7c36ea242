import random

// Returns the sheet as it's written out again, or its mistake.
fn rewritten(input: [u8]) -> Text {
  sheet = parse(input, "part") catch e { return "{e.line}: {e.message}" }
  sheet.csv().utf8_lossy()
}

test "a cell is quoted only if it has to be, and rows end in LF" {
  for (input, expected) in [
    ("part", "part\n"),
    ("\u{feff}\r\n\n\"part\"\r\n\r\nA\r\n\n", "\u{feff}part\nA\n"),
    ("part,,\n\"A\", a\tb ,\"\"\n,,", "part,,\nA, a\tb ,\n,,\n"),
    ("part\n60\" desk\n \"a\"", "part\n\"60\"\" desk\"\n\" \"\"a\"\"\"\n"),
    ("part\n\"a,b\"\n\"a\n\nb\"\n\"\"\"\"", "part\n\"a,b\"\n\"a\n\nb\"\n\"\"\"\"\n"),
    ("part\n\"a\rb\"\n\"\r\"\r\n\"c\r\"", "part\n\"a\rb\"\n\"\r\"\n\"c\r\"\n"),
    ("part\n\u{feff}A", "part\n\u{feff}A\n"),
  ] {
    expect rewritten(input) == expected
  }
}

test "the first mistake is reported, with the line where its row begins" {
  for (input, expected) in [
    ("", "1: there's no heading `part`"),
    ("\u{feff}\n\r\n", "1: there's no heading `part`"),
    ("\n\r\nPart, part,parts\n\"", "3: there's no heading `part`"),
    ("part,qty,\"part\"\nA", "1: the heading `part` is repeated"),
    ("part\n\"a\nb\"\n\n\"c\nd\",e\n\"", "5: expected 1 cell, as in the headings, but found 2"),
    ("part,qty\r\n \r\n", "2: expected 2 cells, as in the headings, but found 1"),
    ("part,qty\n\"\"\n", "2: expected 2 cells, as in the headings, but found 1"),
    ("part,qty\n\"a\nb\",\"c\"\"\n", "2: a quote isn't closed"),
    ("part\n\"a\nb\" \n", "2: there's text after a closing quote"),
  ] {
    expect rewritten(input) == expected
  }
}

test "outside quotes, a CR with no LF after it is a mistake in its row" {
  for (input, line) in [
    ("\rpart", 1),
    ("\"part\"\r", 1),
    ("part\na\rb\n\r\r\nc\r", 2),
    ("part\r\n\r\n\r\r\n", 3),
    ("part\nA\n\r", 3),
    ("part\n\"a\rb\"\nc\r", 3),
    ("part,qty\n\"a\nb\",\r1\n", 2),
    ("part,qty\nA\r,1\n", 2),
  ] {
    expect rewritten(input) == "{line}: there's a CR with no LF after it, outside quotes"
  }
}

// The bytes that mean something in CSV, and some that don't. The last isn't UTF-8.
const alphabet: List<u8> = [',', '"', '\r', '\n', ' ', 'a', 0, 0xff]

fn some_row(edit rng: random.Rng, width: Int) -> Row {
  List.filled_by(width, _ => List.filled_by(rng.below(5), _ => alphabet[rng.below(alphabet.size)]))
}

fn add_line_ends(edit out: List<u8>, edit rng: random.Rng, count: Int) {
  for _ in 0..count {
    out.extend(if rng.below(2) == 0 { "\n" } else { "\r\n" })
  }
}

// Writes the sheet in any way that `parse` should accept: with either line end, with empty lines,
// and with or without quotes where a cell doesn't need them.
fn some_spelling(edit rng: random.Rng, sheet: Sheet) -> List<u8> {
  var out: List<u8> = if sheet.has_mark { [0xef, 0xbb, 0xbf] } else { [] }
  for number, row in [sheet.headings] + sheet.rows {
    add_line_ends(edit out, edit rng, min(number, 1) + rng.below(2))
    for index, cell in row {
      if index > 0 { out.push(',') }
      must_quote = cell.has(',')
        or cell.has('\r')
        or cell.has('\n')
        or cell.starts_with("\"")
        or (row.size == 1 and cell.is_empty())
      if must_quote or rng.below(3) == 0 {
        out.extend(concat(["\"", cell.replace("\"", "\"\""), "\""]))
      } else {
        out.extend(cell)
      }
    }
  }

  add_line_ends(edit out, edit rng, rng.below(3))
  out
}

test "every cell keeps its bytes, however the sheet was written" (seed: u32) {
  var rng = random.new(seed)
  for _ in 0..20 {
    width = 1 + rng.below(4)
    var sheet = Sheet {
      has_mark: rng.below(2) == 0,
      headings: some_row(edit rng, width),
      column: rng.below(width),
      rows: List.filled_by(rng.below(5), _ => some_row(edit rng, width)),
    }

    sheet.headings[sheet.column] = copy "part".bytes
    expect parse(some_spelling(edit rng, sheet), "part") == sheet

    // What `carry` writes has at least four columns, so it never has a row that's an empty line.
    if width > 1 { expect parse(sheet.csv(), "part") == sheet }
  }
}

test "any input is read or refused, without a crash" (draws: List<u8>) {
  _ = rewritten(concat(["part,", draws.map(draw => alphabet[Int(draw) % alphabet.size])]))
}
