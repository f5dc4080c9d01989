// The simulated machine on which the tests in commands/ run the real main, and what they share.
import file_details
import server/scenarios { CommandResult, run_command, write_file }

pub const sheet = """
  ascent 4
  descent 1
  letters T   . space
          ### . .
          .#. . .
          .#. . .
          .#. # . <
  """

// What `build` makes of `sheet`.
pub const described = """
  \{"line_height":5,"ascent":4,"descent":1,"glyphs":[
  \{"char":" ","code":32,"advance":2,"top":0,"rows":[],"kerning":\{}},
  \{"char":".","code":46,"advance":2,"top":1,"rows":["#"],"kerning":\{"T":-1}},
  \{"char":"T","code":84,"advance":4,"top":4,"rows":["###",".#.",".#.",".#."],"kerning":\{".":-1}}
  ]}

  """

// The scene starts with `sheet` in font/a.sheet.
pub fn with_tool(scene: fn()) {
  scenarios.run(main, autostart: false, files: [("font/a.sheet", sheet)], scene)
}

pub fn refused(message: Str) -> CommandResult {
  CommandResult { exit_code: 2, stderr: "{message}\n" }
}

// A sheet that draws each of these letters as one pixel.
pub fn sheet_of(letters: Str) -> Text {
  "ascent 1\ndescent 0\nletters {letters}\n{"# ".repeat(letters.words().count())}<\n"
}

// Its W needs a page of 7 pixels.
pub const wide_sheet = "ascent 3\ndescent 0\nletters i W\n# #...#\n# #.#.#\n# .#.#. <\n"

// The first line of every .fnt.
pub fn info(face: Str, size: Int) -> Text {
  "info face=\"{face}\" size={size} bold=0 italic=0 charset=\"\" unicode=1 stretchH=100 smooth=0 "
    + "aa=1 padding=0,0,0,0 spacing=1,1\n"
}

// With `--size 5`, each of its letters has a page.
pub const two_page_sheet = "ascent 3\ndescent 0\nletters i L\n## #.\n## #.\n## ## <\n"

pub const exported_files: List<Text> = ["font.fnt", "font_0.png", "font_1.png"]

pub fn export_two_pages() -> CommandResult { run_command("export game/a.txt -o game --size 5") }

// The scene starts with a good export, so that a later one has something to harm.
pub fn with_export(scene: fn()) {
  with_tool(() => {
    write_file("game/a.txt", two_page_sheet)
    expect export_two_pages() == CommandResult {}
    scene()
  })
}

// Each entry of the folder, with its bytes if it leads to a file, and whether it's a link.
pub fn contents_of(folder: Str) -> Map<Text, (List<u8>?, Bool)> {
  Map.of(io.list(system.any_path(folder)), entry => {
    path = system.any_path("{folder}/{entry.name}")
    bytes: List<u8>? = if io.stat(path)?.kind == :file { io.read(path) } else { none }
    (entry.name, (bytes, io.stat_no_follow(path)?.kind == :link))
  })
}

// Makes each name in the folder a link to the next.
pub fn make_chain(folder: Str, names: [Text]) {
  for at in 1..names.size {
    path = system.any_path("{folder}/{names[at - 1]}")
    io.remove(path)
    file_details.make_symlink(system.any_path(names[at]), path)
  }
}
