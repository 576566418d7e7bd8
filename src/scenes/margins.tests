// Margins and tiles, and starting with another margin.
import file_details
import io
import server/scenarios {
  CommandResult, main_host, read_file_bytes, remove_file, run_command, wait, write_file,
}
import ../geometry { Extent }
import ../layout { Layout }
import ../main { in_empty_studio, in_studio }
import ../model { check_cells }
import ../studio {
  Picture, Place, acknowledge, flat, half_saved, latest_map, save, save_file, with_margin,
}
import ./helpers { Name, Side, cell_of, drawing, output_file, start_watcher, stripes }

with scenarios

test "a margin copies an image's nearest edge, and a tile's opposite one" {
  in_empty_studio(() => {
    (name, samples) = each<(Str, List<u8>)>(
      ("a", [10, 10, 20, 20, 10, 10, 20, 20, 30, 30, 40, 40, 30, 30, 40, 40]),
      ("a.tile", [40, 30, 40, 30, 20, 10, 20, 10, 40, 30, 40, 30, 20, 10, 20, 10]),
    )
    save(name, Picture { width: 2, height: 2, samples: [10, 20, 30, 40] })
    _ = start_watcher("--size 4 --margin 1")
    expect output_file("map.json").contains(`"margin":1`)
    expect latest_map().images.values() == [Place { x: 1, y: 1, width: 2, height: 2 }]
    expect cell_of(name) == Picture { width: 4, height: 4, samples }
  })
}

test "each hard link is a tile or not by its own name" {
  in_empty_studio(() => {
    save("a", stripes([10, 20, 30], 1))
    main_host().run_function(() => {
      io.make_folders("art/x.tile")
      file_details.make_hard_link("art/a.pgm", "art/b.TILE.pgm")
      file_details.make_hard_link("art/a.pgm", "art/x.tile/tile.pgm")
    })

    _ = start_watcher("--size 32 --margin 2")
    expect cell_of("b.TILE") == stripes([20, 30, 10, 20, 30, 10, 20, 30], 6)
    for name in ["a", "x.tile/tile"] {
      expect cell_of(name) == stripes([10, 10, 10, 20, 30, 30, 30, 30], 6)
    }
  })
}

test "each block that an image touches, and the eight around it, has only its color and alpha" {
  in_empty_studio(() => {
    save("a", flat(0, 5, 7))
    save("b", flat(255, 9, 3))
    header = "P7\nWIDTH 1\nHEIGHT 1\nDEPTH 4\nMAXVAL 255\nENDHDR\n"
    write_file("art/c.pam", concat([header, [200, 100, 50, 7]]))
    _ = start_watcher("--size 64 --margin 4")

    (name, cell_size, color) = each<(Str, (Int, Int), List<u8>)>(
      ("a.pgm", (16, 16), [0, 0, 0, 255]),
      ("b.pgm", (20, 12), [255, 255, 255, 255]),
      ("c.pam", (12, 12), [200, 100, 50, 7]),
    )
    cell = latest_map().cells()[name]
    Place { x, y, width, height } = latest_map().images[name]
    expect (cell.width, cell.height) == cell_size and x % 4 == 0 and y % 4 == 0

    sheet = output_file("sheet-1.pam")
    for row in y - 4..(y + height).round_up(4) + 4 {
      for column in x - 4..(x + width).round_up(4) + 4 {
        expect sheet[4096 + (row * 64 + column) * 4..][..4] == color
      }
    }
  })
}

test "a whole cell is held for the game, across a restart" {
  in_empty_studio(() => {
    save("a", flat(10, 2, 2))
    killed = start_watcher("--size 8 --margin 1")
    first = latest_map()
    acknowledge(1)
    for level in [u8(20), 30] { save("a", flat(level, 2, 2)) }
    expect latest_map().map == 3
    killed.signal(:kill)

    watcher = start_watcher("")
    for level in [u8(40), 50] { save("a", flat(level, 2, 2)) }
    expect latest_map().map == 4 and cell_of("a") == flat(40, 4, 4)
    expect watcher.stderr().contains("a.pgm: waiting for the game")
    expect first.cell_pictures()["a.pgm"] == flat(10, 4, 4)

    acknowledge(4)
    expect latest_map().map == 5 and latest_map().sheet == "sheet-1.pam"
    expect cell_of("a") == flat(50, 4, 4)
  })
}

test "growing, being too large and waiting for room all go by the cell" {
  in_empty_studio(() => {
    save("a", flat(10, 3, 3))
    watcher = start_watcher("--size 9 --margin 2")
    expect latest_map().images["a.pgm"] == Place { x: 2, y: 2, width: 3, height: 3 }
    acknowledge(1)
    save("a", flat(20, 4, 4))
    expect latest_map().sheet == "sheet-2.pam"
      and latest_map().pictures()["a.pgm"] == flat(20, 4, 4)
    acknowledge(2)

    save("a", flat(30, each(5, 65_536), 4))
    expect watcher.stderr().contains("a.pgm: it's larger than the sheet with its margin")
    save("b", flat(40, 1, 1))
    expect watcher.stderr().contains("b.pgm: there's no room")
    expect latest_map().map == 2 and cell_of("a") == flat(20, 8, 8)

    remove_file("art/a.pgm")
    wait(3s)
    acknowledge(3)
    expect latest_map().images.size == 1 and cell_of("b") == flat(40, 6, 6)
  })
}

test "another margin makes one fresh sheet from the last map's pixels, if they all fit" {
  in_empty_studio(() => {
    save("a", flat(10, 4, 4))
    save("b", flat(20, 4, 4))
    start_watcher("--size 8").signal(:kill)
    acknowledge(1)
    (map, sheet) = (output_file("map.json"), output_file("sheet-1.pam"))
    expect not map.contains("margin")
    save_file("a", half_saved(flat(30, 4, 4), missing: 2))

    expect run_command("art out --margin 2 {each("", "--size 15")}") == CommandResult {
      exit_code: 1,
      stderr: "livesheet: out: the images on its sheet don't fit with that --margin. Try a larger --size\n",
    }

    expect output_file("map.json") == map and output_file("sheet-1.pam") == sheet

    watcher = start_watcher("--margin 2 --size 16")
    expect latest_map().map == 2 and latest_map().sheet == "sheet-2.pam"
    expect cell_of("a") == flat(10, 8, 8) and cell_of("b") == flat(20, 8, 8)
    expect output_file("sheet-1.pam") == sheet
    acknowledge(2)
    expect read_file_bytes("out/sheet-1.pam") is none
    watcher.signal(:kill)

    start_watcher("--margin 2").signal(:kill)
    expect latest_map().map == 2
    _ = start_watcher("--margin 0")
    expect latest_map().map == 3 and latest_map().sheet == "sheet-3.pam" and latest_map().size == 16
    expect not output_file("map.json").contains("margin") and cell_of("a") == flat(10, 4, 4)
  })
}

test "the margin survives a lost map or a lost sheet" {
  in_empty_studio(() => {
    save("b.tile", stripes([10, 20, 30], 1))
    start_watcher("--size 16 --margin 2").signal(:kill)
    is_running = each(false, true)
    if is_running { _ = start_watcher("") }
    acknowledge(1)
    remove_file(each("out/map.json", "out/sheet-1.pam"))
    if not is_running { _ = start_watcher("") }
    wait(6s)
    expect latest_map().map == 2 and latest_map().size == 16 and latest_map().margin == 2
    expect cell_of("b.tile") == stripes([20, 30, 10, 20, 30, 10, 20, 30], 6)
  })
}

test "no loss under a running watcher brings back the margin of a sheet that the game is still on" {
  in_studio(() => {
    start_watcher("--size 16 --margin 1").signal(:kill)
    start_watcher("--margin 2").signal(:kill)
    _ = start_watcher("")
    for name in each("map.json", "sheet-2.pam", "map.json sheet-2.pam").words() {
      remove_file("out/{name}")
    }

    wait(6s)
    expect latest_map().map == 3 and latest_map().size == 16 and latest_map().margin == 2
  })
}

test "any margin goes with any size" {
  in_studio(() => {
    margin = each(0, 1, 2, 4, 8, 16, 32, 64)
    watcher = start_watcher("--size 1 --margin {margin}")
    expect watcher.exit_code() is none
    expect latest_map().margin == margin and latest_map().images.is_empty()
  })
}

type SheetSize = Int where 8 <= it <= 26
type MarginChoice = Int where 0 <= it <= 3

// Packing is a heuristic. It has to manage one row or one column, and to do as well with cells as
// it does with images of their sizes.
fn expect_no_packing(pictures: Map<Text, Picture>, size: Int, margin: Int) {
  var cells = Map<Text, Extent>()
  for name, Picture { width, height, .. } in pictures {
    cells[name] = Extent { width: with_margin(width, margin), height: with_margin(height, margin) }
  }

  expect cells.values().sum(cell => cell.width) > size
  expect cells.values().sum(cell => cell.height) > size
  expect Layout.blank(0, size, 0).repacked(size, 0, cells) is none
}

test "any change of margin and size keeps every image, or is refused and changes nothing" (
  sizes: [(Side, Side); 4],
  starts: [(MarginChoice, SheetSize?); 6],
) {
  in_empty_studio(() => {
    pictures = Map.of(Name.all, name => {
      (width, height) = sizes[Int(name)]
      (name.file(), drawing(name, 0, width, height))
    })

    for file, picture in pictures { write_file("art/{file}", picture.file()) }
    start_watcher("--size 14").signal(:kill)
    for file, _ in pictures { write_file("art/{file}", half_saved()) }

    for (choice, new_size) in starts {
      before = latest_map()
      sheet = output_file(before.sheet)
      (margin, size) = ([0, 1, 2, 4][choice], new_size else before.size)
      watcher = start_watcher("--margin {margin} --size {size}")
      after = latest_map()
      expect output_file(before.sheet) == sheet and after.pictures() == pictures
      check_cells(after)
      if watcher.exit_code() is some(code) {
        expect code == 1 and after == before and (margin > before.margin or size < before.size)
        expect watcher.stderr().contains("--margin") == (margin != before.margin)
        expect_no_packing(pictures, size, margin)
      } else {
        is_change = margin != before.margin or size != before.size
        expect after.margin == margin and after.size == size
        expect after.map == before.map + (if is_change { 1 } else { 0 })
        watcher.signal(:kill)
      }
    }
  })
}

test "whatever fails while the margin changes, every cell that a map points to is complete" {
  in_studio(() => {
    save("d.tile", drawing(:d, 0, 3, 2))
    start_watcher("--size 16 --margin 1").signal(:kill)
    first = latest_map()
    main_host().run_function(() => io.sync_tree("."))
    simulate(() => start_watcher("--margin 2").signal(:kill))
    survivor = latest_map()
    check_cells(first)
    check_cells(survivor)
    expect survivor.pictures() == first.pictures()

    _ = start_watcher("")
    expect latest_map() == survivor
  })
}
