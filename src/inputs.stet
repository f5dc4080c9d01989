// Reads the files that the command line names.
import io
import ./font { Font }
import ./links
import ./problem { rejected }
import ./sheets { Sheets }

const sheet_extension = ".sheet"

pub fn is_sheet_name(name: Str) -> Bool { name.lower_ascii().ends_with(sheet_extension) }

// Reads UTF-8. UTF-16 can pass for UTF-8 that's full of zero bytes. A byte-order mark is left in,
// since splitting the text into lines or parsing it as JSON drops one.
pub fn read_text(path: Path) -> Text {
  contents = io.read(path)
  if contents.utf8() is some(text) and not contents.has(0) { return text }
  fail rejected("{path}", "this isn't UTF-8 text")
}

// A font is one sheet, or a folder of them. A link that leaves that folder is refused.
pub fn sheet_paths(path: Path) -> List<Path> {
  if links.follow_or_refuse(path) != :folder { return [path] }
  var paths = List<Path>()
  for name in io.list_names(path) {
    if not is_sheet_name(name) or name.starts_with(".") { continue }
    if links.follow_sheet_or_refuse(path, name) != :folder { paths.push("{path}/{name}") }
  }

  if paths.is_empty() {
    fail rejected("{path}", "this folder has no {sheet_extension} files")
  }

  paths
}

// Whether the file's text has been passed to the sheets' reader.
spec fn has_been_read(sheet: Path) -> Bool {
  any read_text(from) returned text {
    from == sheet and any Sheets.read(_, _, given) returned _ { given == text }
  }
}

pub fn read_font(path: Path) -> Font {
  // No sheet that's found is passed over.
  claim if succeeds {
    any sheet_paths(from) returned listed {
      from == path and every sheet in listed { has_been_read(sheet) }
    }
  }

  // The font is just as it was compiled, so none of its warnings is lost.
  claim if succeeds {
    any font.compile(_, _) returned compiled { identical(result, compiled) }
  }

  var source = Sheets()
  paths = sheet_paths(path)
  for at, sheet in paths {
    invariant every earlier in paths[..at] { has_been_read(earlier) }

    source.read("{sheet}", read_text(sheet))
  }

  font.compile("{path}", source)
}
