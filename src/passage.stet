// A piece of the text that a player will see.

// `place` says where in its file the text is.
pub data Passage { place: Text, text: Text }

pub fn on_line(index: Int, text: Str) -> Passage { Passage { place: "line {index + 1}", text } }

pub spec fn is_on_line(passage: Passage, index: Int, text: Str) -> Bool {
  passage.place == "line {index + 1}" and passage.text == text
}
