// Refuses to write a file that is a sheet, or leads to one. links.stet finds where it leads.
import io
import ./inputs
import ./links { Chain }
import ./problem { rejected }
import ./sheets

// For the file that `build` saves its description in.
pub fn check_description_file(font_path: Path, out: Path) {
  claim if succeeds { spares_sheets(font_path, out) }

  refuse_sheets(font_path, links.from_argument(out), "--out")
}

// For a .fnt or a page that `export` saves in the folder.
pub fn check_export_file(font_path: Path, folder: Path, name: Str) {
  claim if succeeds { spares_sheets(font_path, links.export_path(folder, name)) }

  chain = links.from_export_or_refuse(folder, name)
  refuse_sheets(font_path, chain, "an exported file")

  // A folder can't be replaced, and the save would find that out only after removing the .fnt.
  if io.stat(chain.start)?.kind == :folder { fail io.error(chain.start, :is_folder) }
}

// `subject` is what the refusal calls the file.
fn refuse_sheets(font_path: Path, chain: Chain, subject: Str) {
  claim if succeeds { spares_sheets(font_path, chain.start) }

  refusal = rejected("{chain.start}", "{subject} can't be a sheet")

  // Another font's sheet is known by its name.
  if chain.names.any(name => inputs.is_sheet_name(name)) { fail refusal }

  // A name that couldn't be read may be a sheet's, so go by what the file holds.
  if not chain.is_whole and holds_sheet(chain.start) { fail refusal }

  // This font's sheets may have any name, as a single sheet or a hard link can.
  own_sheets = inputs.sheet_paths(font_path)
  for at, sheet in own_sheets {
    invariant every earlier in own_sheets[..at] { is_other_file(earlier, chain.start) }

    if io.is_same_file(sheet, chain.start) { fail refusal }
  }
}

// Whether the file has any line of a sheet, even if it has mistakes or isn't UTF-8.
fn holds_sheet(path: Path) -> Bool {
  if io.stat(path)?.kind != :file { return false }
  var has_line = false
  io.reader(path).each_line(line => {
    if sheets.is_statement_or_comment(line.utf8_lossy()) { has_line = true }
  })

  has_line
}

// Whether the font's sheets have been listed, and `out` has been found not to be any of them.
pub spec fn spares_sheets(font_path: Path, out: Path) -> Bool {
  any inputs.sheet_paths(from) returned listed {
    from == font_path and every sheet in listed { is_other_file(sheet, out) }
  }
}

spec fn is_other_file(sheet: Path, out: Path) -> Bool {
  any io.is_same_file(a, b) returned is_same { a == sheet and b == out and not is_same }
}
