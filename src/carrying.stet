// Converts the code in each row of an order book.
import printf
import ./conversion
import ./decoding { decode }
import ./mixing { Job }
import ./rules { is_same_desk }
import ./scheme { has_clear_names, shown_code, typed_code }
import ./sheet { Cell, Row, Sheet }
import ./wording

pub type Status = same | changed | refused | blank | current

// What's said of one row. The code and the notes are as `convert` prints them.
pub data Answer { status: Status, code: Text = "", notes: List<Text> = [] }

// Returns an answer for each row. An order book repeats its codes, so each is converted only once.
pub fn carry(job: Job, sheet: Sheet) -> List<Answer> {
  claim result.size == sheet.rows.size
  claim every at, row in sheet.rows { result[at] == answer_for(job, code_cell(sheet, row)) }

  var answers = List<Answer>(), known = Map<Cell, Answer>()
  for row in sheet.rows {
    invariant every key, answer in known { answer == answer_for(job, key) }

    cell = code_cell(sheet, row)
    if not known.has(cell) { known[cell] = answer_for(job, cell) }
    answers.push(known[cell])
  }

  answers
}

// Spaces around a code don't change its answer, so rows that differ only in those share one.
fn code_cell(sheet: Sheet, row: Row) -> [u8] {
  claim result.trim().is_empty() == row[sheet.column].trim().is_empty()
  claim typed_code(result) == typed_code(row[sheet.column])

  row[sheet.column].trim()
}

fn answer_for(job: Job, cell: [u8]) -> Answer {
  claim (result.status is :blank) == cell.trim().is_empty()
  claim if result.status is :blank | :refused { result.code.is_empty() }
  claim (result.status is :blank | :same | :current) == result.notes.is_empty()
  claim if result.status is not :blank {
    (result.status is :refused) == (job.update(typed_code(cell)) fails)
  }

  claim if result.status is not :blank and job.update(typed_code(cell)) returns outcome {
    match outcome {
      :current => result.status is :current and result.code == shown_code(typed_code(cell))
      :converted(converted) => result.status is :same | :changed
        and result.code == shown_code(converted.part.code)
        and result.notes.size == converted.changes.size
    }
  }

  // A row that's marked `same` has exactly its old choices and descriptions.
  claim if result.status is :same
      and has_clear_names(job.revision.old_scheme.segments)
      and job.update(typed_code(cell)) returns :converted(converted) {
    is_same_desk(converted.part.picks, decode(job.revision.old_scheme, typed_code(cell)))
  }

  // A row that's marked `current` has the very code that was typed, and that's a good new one.
  claim if result.status is :current {
    job.mixed
      and result.code == shown_code(typed_code(cell))
      and decode(job.revision.new_scheme, typed_code(cell)) returns _
  }

  proof conversion.no_report_means_no_change(job.revision, typed_code(cell))
  if cell.trim().is_empty() { return Answer { status: :blank } }
  code = typed_code(cell)
  outcome = job.update(code) catch refusal {
    return Answer { status: :refused, notes: as_notes(wording.reasons(refusal)) }
  }

  :converted(converted) = outcome else return Answer { status: :current, code: shown_code(code) }
  Answer {
    status: if converted.changes.is_empty() { :same } else { :changed },
    code: shown_code(converted.part.code),
    notes: as_notes(converted.changes.map(wording.change)),
  }
}

fn as_notes(lines: [Text]) -> List<Text> {
  lines.map(line => copy printf.replace_control_chars(line).trim())
}

// Adds the three columns.
pub fn with_answers(take sheet: Sheet, answers: [Answer]) -> Sheet {
  require answers.size == sheet.rows.size
  claim result.rows.size == answers.size and result.has_mark == (old sheet).has_mark
  claim every at, row in (old sheet).rows { result.rows[at] == row + answers[at].cells() }

  sheet.headings.append(cells(["new_part", "status", "notes"]))
  for at, answer in answers { sheet.rows[at].append(answer.cells()) }
  sheet
}

fn Answer.cells(self) -> Row { cells([@code, @status.name, @notes.join("; ")]) }

fn cells(texts: [Str]) -> Row { texts.map(text => copy text.bytes) }

// How many rows have each status, and each reason for refusal, in order of first appearance.
pub type Summary { rows: Size, with_status: Map<Status, Int>, with_reason: Map<Text, Int> }

// A reason can list a whole menu, so each answer is counted and dropped before the next is made.
pub fn summarize(job: Job, sheet: Sheet) -> Summary {
  var with_cell = Map<Cell, Int>()
  for row in sheet.rows { with_cell.increment(code_cell(sheet, row)) }

  var summary = Summary { rows: sheet.rows.size, with_status: Map(), with_reason: Map() }
  for cell, rows in with_cell {
    answer = answer_for(job, cell)
    summary.with_status.get_or_insert(answer.status, 0) += rows
    if answer.status is not :refused { continue }

    // Two bans can give one row the same reason.
    for reason in Set.of(answer.notes) { summary.with_reason.get_or_insert(reason, 0) += rows }
  }

  summary
}

// Returns each status that some row has.
pub fn Summary.statuses(self) -> List<Status> { @with_status.keys() }

pub fn Summary.report(self, mixed: Bool) -> Text {
  var text = "rows {@rows}"
  for status in Status.all {
    if status is :current and not mixed { continue }
    text.add(", {status.name} {@with_status.get(status) else 0}")
  }

  text.add("\n")

  // The sort is stable, so ties stay in their order of first appearance.
  for entry in @with_reason.entry_list().sorted_by(each => -each.value) {
    text.add("{entry.value} {entry.key}\n")
  }

  text
}
