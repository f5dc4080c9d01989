// The command line. Each command returns whether all was well, or fails if it couldn't do its job.
import cli
import io
import system
import ./description
import ./inputs
import ./problem { Problem, Rejected }

// Compiles a pixel font. FONT is a sheet, or a folder of .sheet files.
type Command =
  | build(font: cli.File, Build)  // write the font description

data Build {
  out: cli.File?,  // save it in this file, and don't print it
}

Command is cli.Cli
Build is cli.Cli { out as "-o --out FILE" }

fn build(font_path: Path, out: Path?) -> Bool {
  if out is some(path) { refuse_to_overwrite_sheets(font_path, path) }
  font = inputs.read_font(font_path)
  warnings = font.warnings()
  report(warnings)
  io.save_or_print(out, add => description.write(font, add))
  warnings.is_empty()
}

fn refuse_to_overwrite_sheets(font_path: Path, out: Path) {
  name: Text = "{out}"
  if name.ends_with(inputs.sheet_extension)
      or inputs.sheet_paths(font_path).any(sheet => io.is_same_file(sheet, out)) {
    fail Rejected { problems: [Problem { place: name, message: "--out can't be a sheet" }] }
  }
}

fn report(problems: [Problem]) {
  for each_problem in problems { Log.line("{system.unquoted_line(each_problem.text())}") }
}

fn run(command: Command) -> Bool {
  match command {
    :build(font, options) => build(font.path(), options.out?.path())
  }
}

fn main() -> u8 {
  command = cli.read<Command>("pixelfont") catch e { return cli.report(e) }
  is_clean = run(command) catch e {
    match e {
      Rejected(rejected) => report(rejected.problems)
      io.Error(reason) => Log.line("{system.unquoted_line(reason.unquoted())}")
    }

    return 2
  }

  if is_clean { 0 } else { 1 }
}
