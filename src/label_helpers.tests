// Goes between the program's labels and the text, such as "top=glass", that tests write for them.
import ./rules { Pick }
import ./scheme { Label }

pub fn as_label(text: Str) -> Label {
  Label.parse(text) else panic("a test's label is well formed")
}

pub fn as_labels(texts: [Str]) -> List<Label> { texts.map(as_label) }

// Returns the text of each choice's label.
pub fn label_texts(picks: [Pick]) -> List<Text> {
  rules.chosen(picks).map(choice => "{choice.label}")
}
