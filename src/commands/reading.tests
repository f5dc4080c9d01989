// Finding a font's sheets and reading them, which every command starts with.
import server/scenarios { CommandResult, read_file, run_command, write_file }
import ../main { described, make_chain, refused, sheet, sheet_of, with_tool }

test "a folder's sheets make one font, and its other files are left out" with scenarios {
  with_tool(() => {
    write_file("font/b.sheet", "\u{feff}gap 2\ntuck 0\nletters \"\n#.# <\n")
    write_file("font/._b.sheet", "junk")
    write_file("font/notes.txt", "junk")
    result = run_command("build font")
    expect result.exit_code == 0
    expect result.stdout.contains(`{"char":"\"","code":34,"advance":5,"top":1,"rows":["#.#"],`)
    expect result.stdout.count(`"kerning":{}`) == 4
  })
}

test "a subfolder is left out, even if it's named like a sheet" with scenarios {
  with_tool(() => {
    write_file("font/old.sheet/a.sheet", sheet)
    expect run_command("build font") == CommandResult { stdout: described }
  })
}

test "a folder's sheet is read though its ending is in capitals" with scenarios {
  with_tool(() => {
    write_file("f/a.sheet", sheet_of("a"))
    write_file("f/B.SHEET", "letters x\n# <\n")
    expect run_command("preview f ax") == CommandResult { stdout: "ax\n#.# <\n\n" }
  })
}

type EntryKind = file | folder | link_to_file | link_to_folder | broken_link

test "just a folder's visible .sheet files are read, and none is passed over" with scenarios {
  ending = each(".sheet", ".SHEET", ".Sheet", ".sHeeT")
  name: Text = each("b{ending}", ".b{ending}", "b{ending}~", "b")
  kind = each(EntryKind.all)
  with_tool(() => {
    extra = "letters x\n# <"
    write_file("font/parts/x", extra)
    match kind {
      :file => write_file("font/{name}", extra)
      :folder => write_file("font/{name}/x.sheet", extra)
      :link_to_file => make_chain("font", [name, "parts/x"])
      :link_to_folder => make_chain("font", [name, "parts"])
      :broken_link => make_chain("font", [name, "parts/gone"])
    }

    result = run_command("build font")
    if name != "b{ending}" or kind is :folder | :link_to_folder {
      expect result == CommandResult { stdout: described }
    } else if kind == :broken_link {
      expect result == refused("font/{name}: no such file or folder")
    } else {
      expect result.exit_code == 0 and result.stdout.contains(`"char":"x"`)
    }
  })
}

test "a font that can't be read is refused" with scenarios {
  with_tool(() => {
    write_file("other/short", "ascent 5")
    write_file("other/latin1", [0xe9])
    write_file("other/utf16", ['a', 0])
    expect run_command("build none") == refused("none: no such file or folder")
    expect run_command("build other") == refused("other: this folder has no .sheet files")
    expect run_command("build other/short")
      == refused("other/short: no sheet gives the font's descent")
    expect run_command("build other/latin1") == refused("other/latin1: this isn't UTF-8 text")
    expect run_command("build other/utf16") == refused("other/utf16: this isn't UTF-8 text")
  })
}

type Row = Int where 0 <= it < 4
type Slip = bad_symbol | extra_cell | extra_drawing | extra_pins

test "a slip in any row of a strip is reported on its line" (row: Row, slip: Slip) with scenarios {
  with_tool(() => {
    var lines = sheet.lines().map(line => "{line}")
    lines[3 + row] = match slip {
      :bad_symbol => lines[3 + row].replace("#", "x")
      :extra_cell => "#" + lines[3 + row].trim()
      :extra_drawing => "# " + lines[3 + row]
      :extra_pins => "+*+" + lines[3 + row].trim()[3..]
    }

    write_file("font/a.sheet", lines.join("\n"))
    write_file("font.json", "old")
    result = run_command("build font -o font.json")

    // Widths are compared with the first row's, so a slip there shows in the second.
    line_number = if slip == :extra_cell and row == 0 { 5 } else { 4 + row }
    expect result.exit_code == 2 and result.stderr.starts_with("font/a.sheet:{line_number}: ")
    expect read_file("font.json") == "old" and read_file("font/a.sheet") == lines.join("\n")
  })
}
