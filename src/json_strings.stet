// Finds the strings in a JSON file.
import json
import scan
import ./passage { Passage }
import ./problem { rejected }

const plain_json = json.Options { allow_duplicates: true }

// Every string counts, apart from the keys.
pub fn passages(file: Str, text: Str) -> List<Passage> {
  claim if json.is_valid_json_for_options(text, plain_json) {
    source = json.text_to_parse(text, plain_json)
    succeeds and texts(result) == strings_at(source, json.top_value_offset(source), 100)
  }

  // Comments are allowed only on a second try, since the parser isn't proved when it allows them.
  document = json.parse_with(text, plain_json) catch _ {
    json.parse_with(text, json.Options { ..plain_json, allow_comments: true }) catch e {
      fail rejected(file, json_mistake(text, e))
    }
  }

  var found = List<Passage>()
  add_strings(edit found, document.root(), "")
  found
}

// At a stray slash, the parser's message says that comments aren't allowed, even when they are. So
// that's worded here like its other syntax errors.
fn json_mistake(text: Str, mistake: json.Error) -> Text {
  offset = mistake.offset else return mistake.public_message()
  if text.get(offset) != '/' { return mistake.public_message() }
  message = "must be JSON, but has a syntax error"
  place = scan.position(text, offset)
  if place.line > 1 {
    return "{message} at line {place.line}, column {place.column}"
  }

  earlier = text[..offset].trim_prefix("\u{feff}")
  "{message} at byte {earlier.size}"
}

fn add_strings(edit found: List<Passage>, node: json.Node, path: Str) {
  claim if node.is_in_fully_parsed_doc() {
    texts(found)
      == texts(old found) + strings_at(node.document_text(), node.offset(), node.depth_left())
  }

  spec source = node.document_text()
  spec depth = node.depth_left() - 1
  match node.value() {
    :text(text) => found.push(Passage { place: path, text })
    :list(items) => for at, item in items.list() {
      invariant if node.is_in_fully_parsed_doc() {
        texts(found)
          == texts(old found) + json.item_offsets(source, node.offset())[..at]
            .flat_map(each => strings_at(source, each, depth))
      }

      add_strings(edit found, item, "{path}[{at}]")
    }
    :object(members) => {
      spec names = json.name_offsets(source, node.offset())
      spec var done = 0
      for member in members {
        invariant if node.is_in_fully_parsed_doc() {
          0 <= done <= names.size
            and _rest.remaining_offsets() == names[done..]
            and texts(found)
              == texts(old found) + names[..done].flat_map(
                name => strings_at(source, json.value_offset_of(source, name), depth)
              )
        }

        add_strings(
          edit found,
          member.value,
          if path.is_empty() { member.name } else { "{path}.{member.name}" },
        )
        spec done += 1
      }
    }
    :null | :bool(_) | :number(_) => {}
    :missing | :raw => panic("the document was parsed whole")
  }
}

// The strings in the JSON value at `at`, in order and without the keys, down to `depth` levels.
spec fn strings_at(text: [u8], at: Int, depth: Int) -> [[u8]] {
  decreases max(depth, 0)

  if json.text_at(text, at) is some(string) { return [string] }
  if depth <= 0 { return [] }
  json.item_offsets(text, at).flat_map(item => strings_at(text, item, depth - 1))
    + json.name_offsets(text, at)
      .flat_map(name => strings_at(text, json.value_offset_of(text, name), depth - 1))
}

spec fn texts(found: [Passage]) -> [[u8]] { found.map(passage => passage.text.bytes) }
