// The command line. Each command returns whether all was well, or fails if it couldn't do its job.
import cli
import io
import system
import ./atlas
import ./atlas_files
import ./bmfont
import ./coverage
import ./description
import ./font { Font }
import ./guard
import ./inputs
import ./preview
import ./problem { Problem, Rejected, rejected }
import ./translations

// Compiles a pixel font. FONT is a sheet, or a folder of .sheet files.
type Command =
  | build(font: cli.File, Build)    // write the font description
  | export(font: cli.File, Export)  // write a BMFont atlas, for a game engine
  // draw sentences, or the font's samples
  | preview(font: cli.File, sentences: List<Text>, Preview)
  | missing(font: cli.File, translations: Files)  // list the characters that the font lacks

type Files = List<cli.File> where it.size > 0

data Build {
  out: cli.File?,  // save it in this file, and don't print it
}

data Export {
  out: cli.File?,              // save the .fnt and its pages in this folder, and print nothing
  name: bmfont.Name = "font",  // call the font and its files this
  size: atlas.PageSize?,       // make pages this many pixels a side, and not as small as will do
}

data Preview {
  width: Width = 80,  // break lines at this many pixels
  blocks: Bool,       // draw solid pixels, and not dots and hashes
}

type Width = Int where it >= 1, "has to be at least 1"

Command is cli.Cli
Build is cli.Cli { out as "-o --out FILE" }

Export is cli.Cli {
  out as "-o --out FOLDER", name as "--name NAME", size as "--size N"
}

Preview is cli.Cli { width as "-w --width PIXELS", blocks as "-b --blocks" }

// There are two ways to change a file. Each is taken only when the whole font has compiled, and the
// file has been found not to be one of that font's sheets.
claim never uses files except [files.read, io.save_or_print, atlas_files.save]

claim before io.save_or_print(out, _) {
  any inputs.read_font(font_path) returned _ {
    if out is some(path) { guard.check_description_file(font_path, path) returned _ }
  }
}

claim before atlas_files.save(folder, _, packed, name) {
  any inputs.read_font(font_path) returned _ {
    is_checked(font_path, folder, bmfont.fnt_file(name)) and every page in 0..packed.page_count {
      is_checked(font_path, folder, bmfont.page_file(name, page))
    }
  }
}

spec fn is_checked(font_path: Path, folder: Path, file: Str) -> Bool {
  any guard.check_export_file(from, into, name) returned _ {
    from == font_path and into == folder and name == file
  }
}

// Whether the font has been read, and its tall letters and flawed accents reported. All is well
// only if it has none.
spec fn has_warned(is_clean: Bool) -> Bool {
  any inputs.read_font(_) returned font {
    any report(problems) returned _ {
      font.has_tall_letters_in(problems)
        and (every warning in font.accent_warnings { problems.has(warning) })
        and is_clean == problems.is_empty()
    }
  }
}

fn build(font_path: Path, out: Path?) -> Bool {
  claim if succeeds { has_warned(result) }

  // The font that was read is described, even if it has warnings.
  claim inputs.read_font.calls.size <= 1 and description.write.calls.size <= 1
  claim if succeeds {
    any inputs.read_font(from) returned font {
      from == font_path
        and any description.write(written, _) returned _ { identical(written, font) }
    }
  }

  if out is some(path) { guard.check_description_file(font_path, path) }
  font = inputs.read_font(font_path)
  warnings = font.warnings()
  report(warnings)
  io.save_or_print(out, add => description.write(font, add))
  warnings.is_empty()
}

fn export(font_path: Path, options: Export) -> Bool {
  claim if succeeds { has_warned(result) }

  font = inputs.read_font(font_path)
  packed = atlas.pack(font, options.size)
  out = options.out?.path()
  if out is some(folder) {
    guard.check_export_file(font_path, folder, bmfont.fnt_file(options.name))
    for page in 0..packed.page_count {
      guard.check_export_file(font_path, folder, bmfont.page_file(options.name, page))
    }
  }

  warnings = font.warnings()
  report(warnings)
  if out is some(folder) {
    atlas_files.save(folder, font, packed, options.name)
  } else {
    io.with_stdout(add => bmfont.write(font, packed, options.name, add))
  }

  warnings.is_empty()
}

fn show_preview(font_path: Path, given: [Text], options: Preview) -> Bool {
  claim if succeeds { has_warned(result) }

  font = inputs.read_font(font_path)
  sentences: [Text] = if given.is_empty() { font.samples } else { given }
  if sentences.is_empty() {
    fail rejected("{font_path}", "this font has no samples, so give a sentence")
  }

  style: preview.Style = if options.blocks { :blocks } else { :dots }
  lines = preview.lines_of(sentences)
  io.with_stdout(add => preview.write(font, lines, options.width, style, add))

  warnings = font.warnings() + preview.warnings("{font_path}", font, lines)
  report(warnings)
  warnings.is_empty()
}

// Whether all that was found in the file's text has been looked up in the font.
spec fn has_checked(source: Font, file: cli.File) -> Bool {
  any inputs.read_text(from) returned text {
    from == file.path() and any translations.passages(name, given) returned found {
      name == file.text() and given == text and any coverage.lacking(used, passages) returned _ {
        identical(used, source) and passages == found
      }
    }
  }
}

// Nothing is printed unless every file can be read, so a list is never partial.
fn list_missing(font_path: Path, files: [cli.File]) -> Bool {
  // All is well only if nothing was found to be missing, in any of the files.
  claim if succeeds {
    coverage.lacking.calls.size == files.size
      and result == every coverage.lacking(_, _) returned found { found.is_empty() }
  }

  claim if succeeds {
    any inputs.read_font(from) returned font {
      from == font_path and every file in files { has_checked(font, file) }
    }
  }

  font = inputs.read_font(font_path)
  var listing = "", is_complete = true
  for at, file in files {
    invariant every earlier in files[..at] { has_checked(font, earlier) }

    passages = translations.passages(file.text(), inputs.read_text(file.path()))
    lacking = coverage.lacking(font, passages)
    listing.add(coverage.report(font, file.text(), lacking))
    if not lacking.is_empty() { is_complete = false }
  }

  io.with_stdout(add => add(listing))
  is_complete
}

fn report(problems: [Problem]) {
  claim every each_problem in problems {
    any Log.line(line) returned _ { line == system.unquoted_line(each_problem.text()) }
  }

  for each_problem in problems { Log.line("{system.unquoted_line(each_problem.text())}") }
}

fn run(command: Command) -> Bool {
  claim if succeeds and command is not :missing(_, _) { has_warned(result) }
  claim if succeeds and command is :missing(_, _) {
    any list_missing(_, _) returned is_complete { result == is_complete }
  }

  match command {
    :build(font, options) => build(font.path(), options.out?.path())
    :export(font, options) => export(font.path(), options)
    :preview(font, sentences, options) => show_preview(font.path(), sentences, options)
    :missing(font, files) => list_missing(font.path(), files)
  }
}

fn main() -> u8 {
  // The exit code says how the command ended.
  claim if run returned true { result == 0 }
  claim if run returned false { result == 1 }
  claim if run failed _ { result == 2 }

  command = cli.read<Command>("pixelfont") catch e { return cli.report(e) }
  is_clean = run(command) catch e {
    match e {
      Rejected(input) => report(input.problems)
      io.Error(reason) => Log.line("{system.unquoted_line(reason.unquoted())}")
    }

    return 2
  }

  if is_clean { 0 } else { 1 }
}
