// Saves an export's .fnt and pages, so that no failure leaves a .fnt with the wrong pages.
import io
import ./atlas { Atlas }
import ./bmfont
import ./font { Font }
import ./png

// The .fnt is removed first and saved last, and each step is durable before the next begins. So
// whenever there's a .fnt, its pages are there too.
pub fn save(out: Path, source: Font, packed: Atlas, name: bmfont.Name) {
  claim never uses files except [
    files.read,
    io.Folder.open_or_create,
    io.Folder.lock,
    io.Folder.remove,
    io.Folder.save,
    io.Folder.save_with,
  ]
  claim before io.Folder.open_or_create(path) { path == out }
  claim before io.Folder.remove(_, file, _) {
    io.Folder.lock returned _
      and (file == bmfont.fnt_file(name) or is_page_file(file, packed, name))
  }

  // No page changes while there's a .fnt.
  claim before io.Folder.save(_, file, _, _, _) {
    is_page_file(file, packed, name)
      and not io.Folder.save_with called
      and any io.Folder.remove(_, removed, durable) returned _ {
        durable and removed == bmfont.fnt_file(name)
      }
  }

  claim before io.Folder.save_with(_, file, _, _, _) {
    file == bmfont.fnt_file(name)
      and every page in 0..packed.page_count { has_saved_page(packed, name, page) }
  }

  folder = io.Folder.open_or_create(out)
  _lock = folder.lock()
  folder.remove(bmfont.fnt_file(name))
  for page in 0..packed.page_count {
    // A link is replaced and not followed, since it could lead to another page.
    file = bmfont.page_file(name, page)
    if folder.stat(file)?.kind == :link { folder.remove(file) }
    folder.save(file, png.encode(packed.pixels(page)))
  }

  folder.save_with(bmfont.fnt_file(name), add => bmfont.write(source, packed, name, add))
}

spec fn is_page_file(file: Str, packed: Atlas, name: bmfont.Name) -> Bool {
  any page in 0..packed.page_count { file == bmfont.page_file(name, page) }
}

// Whether the page's picture has been saved durably, under the name that the .fnt gives it.
spec fn has_saved_page(packed: Atlas, name: bmfont.Name, page: Int) -> Bool {
  any io.Folder.save(_, file, bytes, _, durable) returned _ {
    durable and file == bmfont.page_file(name, page) and any png.encode(grid) returned encoded {
      bytes == encoded
        and any Atlas.pixels(from, number) returned drawn {
          identical(from, packed) and number == page and grid == drawn
        }
    }
  }
}
