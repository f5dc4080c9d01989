// What an export leaves in its folder when it's repeated, refused, interrupted or run twice at
// once.
import server/scenarios { CommandResult, read_file, read_file_bytes, run_command, write_file }
import ../main {
  contents_of, export_two_pages, refused, two_page_sheet, wide_sheet, with_export, with_tool,
}

test "exporting again replaces the .fnt and its pages, and nothing else" with scenarios {
  with_tool(() => {
    write_file("f.sheet", two_page_sheet)
    write_file("game/notes.txt", "notes")
    expect run_command("export f.sheet -o game --size 5") == CommandResult {}
    expect run_command("export f.sheet -o game --size 5 --name bold") == CommandResult {}
    expect run_command("export font -o fresh") == CommandResult {}
    var expected = contents_of("game")
    expect expected.size == 7
    for name, entry in contents_of("fresh") { expected[name] = entry }

    expect run_command("export font -o game") == CommandResult {}
    expect contents_of("game") == expected
  })
}

test "an export that's refused creates and changes nothing" with scenarios {
  arguments = each("wide --size 6", "slip", "gone", "font --name ../font", "font --size 3")
  with_tool(() => {
    write_file("wide", wide_sheet)
    write_file("slip", wide_sheet + "letters x")
    expect run_command("export font -o game") == CommandResult {}
    earlier = (contents_of("."), contents_of("game"))
    result = run_command("export {arguments} -o {each("game", "new/fonts")}")
    expect result.exit_code == 2 and result.stdout == "" and result.stderr != ""
    expect (contents_of("."), contents_of("game")) == earlier
  })
}

test "an export that can't lock its folder changes nothing" with scenarios {
  with_export(() => {
    expected = contents_of("game")
    scenarios.main_host().edit_disk(disk => { disk.has_flock = false })
    expect export_two_pages() == refused("game: the disk or system doesn't support that")
    expect contents_of("game") == expected
  })
}

// Its pages have the same size as those of two_page_sheet, but other pictures.
const three_page_sheet =
  "ascent 3\ndescent 0\nletters H O T\n#.# ### ###\n### #.# .#.\n#.# ### .#. <\n"

// What an engine would load from the folder: the .fnt, and each page that it names.
fn loaded(folder: Str) -> (Text, List<List<u8>?>)? {
  fnt = try read_file("{folder}/font.fnt")
  files =
    fnt.lines().filter(line => line.starts_with("page ")).filter_map(line => line.split('"').get(1))

  pages = files.map(file => read_file_bytes("{folder}/{file}"))
  (fnt, pages)
}

test "whatever fails, a .fnt is never left with the wrong pages" with scenarios {
  with_export(() => {
    write_file("new.sheet", three_page_sheet)
    expect run_command("export new.sheet -o fresh --size 5") == CommandResult {}
    (earlier, wanted) = (loaded("game"), loaded("fresh"))
    result = simulate(() => run_command("export new.sheet -o game --size 5"))
    if each(false, true) { scenarios.power_loss() }

    found = loaded("game")
    expect found == wanted or (result.exit_code != 0 and (found is none or found == earlier))
    expect read_file("game/a.txt") == two_page_sheet and read_file("new.sheet") == three_page_sheet

    expect run_command("export new.sheet -o game --size 5") == CommandResult {}
    expect loaded("game") == wanted
  })
}

test "two exports to one folder don't mix their files" with scenarios {
  with_tool(() => {
    write_file("two.sheet", two_page_sheet)
    write_file("three.sheet", three_page_sheet)
    if each(false, true) {
      expect run_command("export font -o game") == CommandResult {}
    }

    scenarios.check_concurrent(
      "export two.sheet -o game --size 5",
      "export three.sheet -o game --size 5",
    )
  })
}
