// Lines, comments and conditions, which are the same in a scheme and in a plan.
import ./scheme { Condition, Label, Segment }

const spaces = ascii_set_where(c => c.is_space())

// An editor may start a new line at any of these, so a rule that follows one would look as if it
// applied, while it was being read as part of a comment, a description or a reason.
const other_line_breaks: List<Text> = ["\r", "\u{b}", "\u{c}", "\u{85}", "\u{2028}", "\u{2029}"]

pub data Mistake { line: Int, message: Text }

pub data Line { number: Int, text: Str }

// What a condition may name, and what's said of a name that's outside that.
pub table Scope | lacks_segment: Str                  | lacks_choice: Str {
  lines_above   | "isn't an earlier segment"          | "isn't a choice above this line"
  old_scheme    | "isn't a segment of the old scheme" | "isn't in the old scheme"
}

// Returns every line, trimmed.
pub fn lines(text: Str) -> List<Line> {
  var found = List<Line>()
  for index, raw in text.trim_prefix("\u{feff}").lines() {
    found.push(Line { number: index + 1, text: raw.trim() })
  }

  found
}

// Whether the line is blank or a comment. Fails if another line could be hiding in it.
pub fn Line.is_skipped(self) -> Bool {
  if other_line_breaks.any(each => @text.contains(each)) {
    fail @mistake("this has a line break in it that isn't LF or CR LF")
  }

  @text.is_empty() or @text.starts_with("#")
}

// Reads words such as `top=glass legs=crank,electric`, which can name only these segments.
pub fn parse_conditions(
  segments: [Segment],
  scope: Scope,
  text: Str,
  line: Line,
) -> List<Condition> {
  var conditions = List<Condition>()
  for word in text.words() {
    (segment, some(names)) =
      word.cut('=') else fail line.mistake("expected SEGMENT=CHOICE, but found `{word}`")

    position = segments.find_where(each => each.name == segment)
      else fail line.mistake("`{segment}` {scope.lacks_segment}")

    if conditions.any(condition => condition.position == position) {
      fail line.mistake("{segment} is named twice: to mean either, write {segment}=A,B")
    }

    labels = names.split(',').map(choice => Label { segment, choice })
    if labels.first_where(label => not segments[position].lists(label)) is some(unknown) {
      fail line.mistake("{unknown} {scope.lacks_choice}")
    }

    conditions.push(Condition { position, labels })
  }

  conditions
}

// Splits trimmed text into its first word and the rest.
pub fn first_word(text: Str) -> (Str, Str) {
  end = text.find_in(spaces) else text.size
  (text[..end], text[end..].trim())
}

pub fn Line.mistake(self, message: Str) -> Mistake { Mistake { line: @number, message } }
