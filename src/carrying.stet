// Converts the code in each row of an order book.
import printf
import ./conversion { convert }
import ./plan { Plan }
import ./scheme { Scheme, shown_code, typed_code }
import ./sheet { Cell, Row, Sheet }
import ./wording

pub type Status = same | changed | refused | blank

// What's said of one row. The code and the notes are as `convert` prints them.
pub data Answer { status: Status, code: Text = "", notes: List<Text> = [] }

// Returns an answer for each row. An order book repeats its codes, so each is converted only once.
pub fn carry(old_scheme: Scheme, new_scheme: Scheme, plan: Plan, sheet: Sheet) -> List<Answer> {
  var answers = List<Answer>(), known = Map<Cell, Answer>()
  for row in sheet.rows {
    cell = row[sheet.column]
    if not known.has(cell) { known[cell] = answer_for(old_scheme, new_scheme, plan, cell) }
    answers.push(known[cell])
  }

  answers
}

fn answer_for(old_scheme: Scheme, new_scheme: Scheme, plan: Plan, cell: [u8]) -> Answer {
  if cell.trim().is_empty() { return Answer { status: :blank } }
  converted = convert(old_scheme, new_scheme, plan, typed_code(cell)) catch refusal {
    return Answer { status: :refused, notes: as_notes(wording.reasons(refusal)) }
  }

  Answer {
    status: if converted.changes.is_empty() { :same } else { :changed },
    code: shown_code(converted.part.code),
    notes: as_notes(converted.changes.map(wording.change)),
  }
}

fn as_notes(lines: [Text]) -> List<Text> {
  lines.map(line => copy printf.replace_control_chars(line).trim())
}

// Adds the three columns.
pub fn with_answers(take sheet: Sheet, answers: [Answer]) -> Sheet {
  require answers.size == sheet.rows.size

  sheet.headings.append(cells(["new_part", "status", "notes"]))
  for at, answer in answers { sheet.rows[at].append(answer.cells()) }
  sheet
}

fn Answer.cells(self) -> Row { cells([@code, @status.name, @notes.join("; ")]) }

fn cells(texts: [Str]) -> Row { texts.map(text => copy text.bytes) }

// Counts the rows of each status, and then those with each reason for refusal.
pub fn summary(answers: [Answer]) -> Text {
  var text = "rows {answers.size}"
  for status in Status.all {
    text.add(", {status.name} {answers.count(answer => answer.status == status)}")
  }

  text.add("\n")
  var rows_with = Map<Text, Int>()
  for answer in answers {
    if answer.status is not :refused { continue }

    // Two bans can give one row the same reason.
    for reason in Set.of(answer.notes) { rows_with.increment(reason) }
  }

  // The sort is stable, so ties stay in their order of first appearance.
  for entry in rows_with.entry_list().sorted_by(each => -each.value) {
    text.add("{entry.value} {entry.key}\n")
  }

  text
}
