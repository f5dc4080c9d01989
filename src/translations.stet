// Finds the text that a player will see in a translation file.

// `place` says where in its file the text is.
pub data Passage { place: Text, text: Text }

pub fn passages(text: Str) -> List<Passage> {
  var found = List<Passage>()
  for index, line in text.lines() {
    found.push(Passage { place: "line {index + 1}", text: line })
  }

  found
}
