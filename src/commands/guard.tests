// The guard that keeps `build -o` and `export` from writing over a sheet, by its name or by links.
// The limits in package.stet apply only to the built program, so test/links.sh has more.
import file_details
import io
import system
import server/scenarios { CommandResult, read_file, read_file_bytes, run_command, write_file }
import ../main {
  contents_of, described, export_two_pages, exported_files, make_chain, refused, sheet, sheet_of,
  two_page_sheet, with_export, with_tool,
}

fn link_names(count: Size) -> List<Text> { List.filled_by(count, at => "link{at}") }

test "the description never replaces a sheet" with scenarios {
  with_tool(() => {
    write_file("a.txt", sheet)
    expect run_command("build a.txt -o ./a.txt") == refused("./a.txt: --out can't be a sheet")
    expect run_command("build a.txt -o font/a.sheet")
      == refused("font/a.sheet: --out can't be a sheet")
    expect read_file("a.txt") == sheet and read_file("font/a.sheet") == sheet
  })
}

test "a build doesn't create a file that's named like a sheet" with scenarios {
  with_tool(() => {
    write_file("f.sheet", sheet_of("a"))
    earlier = contents_of(".")
    expect run_command("build f.sheet -o New.SHEET") == refused("New.SHEET: --out can't be a sheet")
    expect contents_of(".") == earlier
  })
}

test "the description doesn't replace another font's sheet through a link" with scenarios {
  with_tool(() => {
    write_file("bold.sheet", sheet)
    make_chain(".", ["font.json", "bold.sheet"])
    result = run_command("build font -o font.json")
    expect read_file("bold.sheet") == sheet
    expect result == refused("font.json: --out can't be a sheet")
  })
}

test "the description doesn't replace a sheet that's a link itself" with scenarios {
  with_tool(() => {
    write_file("other/latin.v2", sheet)
    make_chain("other", ["latin.sheet", "latin.v2"])
    make_chain(".", ["font.json", "other/latin.sheet"])
    result = run_command("build font -o font.json")
    expect read_file("other/latin.v2") == sheet
    expect result == refused("font.json: --out can't be a sheet")
  })
}

// The font that's built is in a.txt. On some disks, a.SHEET is another name for a.sheet.
table Target  | path: Str      | is_sheet: Bool {
  own_sheet   | "a.txt"        | true
  other_sheet | "font/b.sheet" | true
  in_capitals | "font/B.SHEET" | true
  plain       | "font/b.json"  | false
  looks_alike | "b.sheet.json" | false
}

test "however --out leads to a file, it's written unless it's a sheet" with scenarios {
  target = each(Target.all)
  is_there = target == :own_sheet or each(true, false)
  links = each(0..=2)
  with_tool(() => {
    write_file("a.txt", sheet)
    if is_there { write_file(target.path, sheet) }
    names = link_names(links) + ["{target.path}"]
    make_chain(".", names)
    out = names[0]

    earlier = read_file(target.path)
    result = run_command("build a.txt -o {out}")

    // A second link can't be read, so it might lead on through a sheet's name.
    if target.is_sheet or (is_there and links == 2) {
      expect read_file(target.path) == earlier
      expect result == refused("{out}: --out can't be a sheet")
    } else {
      expect read_file(target.path) == described and result == CommandResult {}
    }
  })
}

test "a build is refused wherever a sheet is in a chain of links, and only then" with scenarios {
  var names = link_names(each(1..=5))
  ending = each(".sheet", ".SHEET", ".sheet.json")
  names[each(0..names.size)] += ending
  is_sheet = ending != ".sheet.json"
  earlier: Text = if is_sheet { sheet } else { each("old", "", described.replace("T", "Y")) }
  with_tool(() => {
    end = "other/{names[names.size - 1]}"
    write_file(end, earlier)
    make_chain("other", names)
    result = run_command("build font -o other/{names[0]}")
    if is_sheet {
      expect read_file(end) == earlier
      expect result == refused("other/{names[0]}: --out can't be a sheet")
    } else {
      expect read_file(end) == described and result == CommandResult {}
    }
  })
}

test "behind links that can't be read, even a part of a sheet or a damaged one is safe"
    with scenarios {
  line = each("letters x\n# <", "\u{feff}gap 2", "ascnt 4\r\n  compose é", "// To be drawn.")
  contents = concat([line, "\n", each([u8('#')], [u8(0xe9)])])
  with_tool(() => {
    write_file("other/v2", contents)
    make_chain("other", ["font.json", "current", "latin.sheet", "v2"])
    expect run_command("build font -o other/font.json")
      == refused("other/font.json: --out can't be a sheet")
    expect read_file_bytes("other/v2") == contents
  })
}

test "a sheet that has an exported file's name is safe" with scenarios {
  file = each(exported_files)
  with_export(() => {
    write_file("game/{file}", two_page_sheet)
    earlier = contents_of("game")
    expect run_command("export game/{file} -o ./game --size 5")
      == refused("./game/{file}: an exported file can't be a sheet")
    expect contents_of("game") == earlier
  })
}

test "an export is refused if any of its files leads to a sheet" with scenarios {
  file = each(exported_files)
  with_export(() => {
    write_file("game/bold.sheet", sheet)
    write_file("game/BOLD.SHEET", sheet)
    links = each(0..=2)
    if links == 0 {
      io.remove(system.any_path("game/{file}"))
      file_details.make_hard_link("game/a.txt", system.any_path("game/{file}"))
    } else {
      target: Text = each("a.txt", "bold.sheet", "BOLD.SHEET", "new.sheet")
      make_chain("game", [file] + link_names(links - 1) + [target])
    }

    earlier = contents_of("game")
    expect export_two_pages() == refused("game/{file}: an exported file can't be a sheet")
    expect contents_of("game") == earlier
  })
}

test "an export is refused wherever a sheet is in a chain of links, and only then" with scenarios {
  file = each(exported_files)
  var names = link_names(each(1..=4))
  ending = each(".sheet", ".SHEET", ".sheet.png")
  names[each(0..names.size)] += ending
  with_export(() => {
    exported = contents_of("game")[file]
    write_file("game/{names[names.size - 1]}", sheet)
    make_chain("game", [file] + names)
    var expected = contents_of("game")
    if ending == ".sheet.png" {
      expected[file] = exported
      expect export_two_pages() == CommandResult {}
    } else {
      expect export_two_pages() == refused("game/{file}: an exported file can't be a sheet")
    }

    expect contents_of("game") == expected
  })
}

test "an export is refused if a folder has the name of one of its files" with scenarios {
  file = each(exported_files)
  with_export(() => {
    io.remove(system.any_path("game/{file}"))
    io.make_folders(system.any_path("game/{file}"))
    earlier = contents_of("game")
    expect export_two_pages() == refused("game/{file}: it's a folder")
    expect contents_of("game") == earlier
  })
}

test "a first export writes no .fnt if a folder is in the place of its page" with scenarios {
  with_tool(() => {
    write_file("f.sheet", sheet_of("a"))
    write_file("game/font_0.png/keep.txt", "x\n")
    earlier = [".", "game", "game/font_0.png"].map(folder => contents_of(folder))
    expect run_command("export f.sheet -o game") == refused("game/font_0.png: it's a folder")
    expect [".", "game", "game/font_0.png"].map(folder => contents_of(folder)) == earlier
  })
}

test "links that form a loop are refused" with scenarios {
  with_export(() => {
    make_chain("game", ["font_0.png", "round", "font_0.png"])
    expect export_two_pages() == refused("game/font_0.png: the path or the operation is invalid")
    make_chain("font", ["b.sheet", "round", "b.sheet"])
    expect run_command("build font")
      == refused("font/b.sheet: the path or the operation is invalid")
  })
}

test "an export replaces a link that leads to no sheet, even one to another of its files"
    with scenarios {
  (file, target) = (each(exported_files), each(exported_files + ["notes.txt", "gone"]))
  if file == target { return }
  with_export(() => {
    write_file("game/notes.txt", "notes")
    expected = contents_of("game")
    make_chain("game", [file, target])
    expect export_two_pages() == CommandResult {}
    expect contents_of("game") == expected
  })
}
