// Which paragraphs of a redraft have changed. A paragraph is a line that isn't blank.

pub data Line { text: Text, is_changed: Bool }

pub fn compare(text: Str, previous: Str) -> List<Line> {
  claim result.size == text.lines().size
  claim every i in 0..result.size { result[i].text == text.lines()[i] }
  claim every line in result {
    line.is_changed
      == (not line.text.is_blank() and every it in previous.lines() { it != line.text })
  }

  earlier = Set.of(previous.lines().map(line => Text(line)))
  text.lines()
    .map(line => Line { text: line, is_changed: not line.is_blank() and not earlier.has(line) })
}

test "a paragraph has changed unless it's exactly one of the earlier ones, wherever that was" {
  lines = compare("Two.\r\n\n \t\nOne.\nOne.\none.\nOne. \nOne", "One.\nTwo.\nThree.")
  expect lines.filter(line => line.is_changed).map(line => line.text) == ["one.", "One. ", "One"]
}

test "nothing has changed in the very same text" (text: Text) {
  expect not compare(text, text).any(line => line.is_changed)
}
