// Other people's files in OUT, and copies of sheets.
import server/scenarios { read_file, read_file_bytes, remove_file, wait, write_file }
import ../main { in_empty_studio, in_studio }
import ../studio { GameMap, acknowledge, flat, latest_map, save }
import ./helpers { Break, Small, interrupt, output_file, sheet_names, start_watcher }

with scenarios

test "the clean-up of old sheets leaves other files alone" {
  in_studio(() => {
    others = ["sheet-0.pam.bak", "sheet-00.pam", "sheet-09.pam", "sheet-old.pam"]
    for name in others { write_file("out/{name}", "mine") }
    _ = start_watcher()
    acknowledge(1)
    expect latest_map().map == 1 and others.all(name => read_file("out/{name}") == "mine")
  })
}

test "an artist's image in OUT is left alone, even if it's named like a sheet" {
  in_studio(() => {
    sprites = "P7\nWIDTH 1\nHEIGHT 1\nDEPTH 4\nMAXVAL 255\nENDHDR\nmine"
    write_file("out/sheet-1.pam", sprites)
    watcher = start_watcher()
    acknowledge(latest_map().map)
    expect read_file("out/sheet-1.pam") == sprites

    watcher.signal(:kill)
    write_file("out/sheet-70.pam", sprites)
    _ = start_watcher()
    expect read_file("out/sheet-70.pam") == sprites
  })
}

test "copies of the sheet that are kept in OUT stay there" {
  in_empty_studio(() => {
    save("a", flat(10, 4, 4))
    watcher = start_watcher()
    acknowledge(1)
    kept = output_file("sheet-1.pam")
    copies = ["out/sheet-0.pam", "out/sheet-20270107.pam"]
    for path in copies { write_file(path, kept) }
    save("a", flat(20, 4, 4))
    expect latest_map().map == 2 and latest_map().sheet == "sheet-2.pam"
    acknowledge(2)
    expect read_file_bytes("out/sheet-1.pam") is none

    watcher.signal(:kill)
    _ = start_watcher()
    expect copies.filter(path => read_file_bytes(path) != kept) == []
  })
}

test "a save that needs a fresh sheet skips the numbers of other people's files and folders" {
  in_empty_studio(() => {
    save("a", flat(10, 4, 4))
    watcher = start_watcher()
    acknowledge(1)
    write_file("out/sheet-2.pam", "mine")
    write_file("out/sheet-3.pam/notes.txt", "mine too")
    save("a", flat(20, 4, 4))
    expect latest_map().map == 4 and latest_map().sheet == "sheet-4.pam"
    expect latest_map().pictures()["a.pgm"] == flat(20, 4, 4)

    acknowledge(4)
    expect watcher.stderr().lines()[1..] == ["map 4: 1 placed, 0 removed, on a fresh sheet"]
    expect read_file_bytes("out/sheet-1.pam") is none and read_file("out/sheet-2.pam") == "mine"
    expect read_file("out/sheet-3.pam/notes.txt") == "mine too"
  })
}

test "a lost map is made again even if someone else's file has the next sheet's name" {
  in_studio(() => {
    _ = start_watcher()
    write_file("out/sheet-2.pam", "mine")
    remove_file(each("out/map.json", "out/sheet-1.pam"))
    wait(6s)
    expect latest_map().sheet == "sheet-3.pam" and read_file("out/sheet-2.pam") == "mine"
  })
}

type SheetNumber = Int where 0 <= it <= 9

// A file that someone else puts in OUT. The larger size is that of a real sheet.
data Stranger { number: SheetNumber, filler: u8, size: Small }
type Upset = fresh_sheet | restart | lose_map

test "whatever others put in OUT is never changed or removed" (rounds: [(Stranger, Upset); 6]) {
  in_studio(() => {
    var watcher = start_watcher(), theirs = Map<Text, List<u8>>()
    for round, (stranger, upset) in rounds {
      name = "out/sheet-{stranger.number}.pam"
      if read_file_bytes(name) is none {
        theirs[name] = List.filled([0, 20, 4096 + 4 * 4 * 4][stranger.size - 1], stranger.filler)
        write_file(name, theirs[name])
      }

      match upset {
        :fresh_sheet => save("a", if round % 2 == 0 { flat('A', 1, 4) } else { flat('A', 4, 1) })
        :restart => {
          watcher.signal(:kill)
          watcher = start_watcher()
        }
        :lose_map => remove_file("out/map.json")
      }

      wait(6s)
      acknowledge(latest_map().map)
      for path, contents in theirs { expect read_file_bytes(path) == contents }
    }
  })
}

test "under whatever numbers sheets are copied, just the watcher's own go, and every save shows" (
  rounds: [(SheetNumber, Break?); 6],
) {
  in_empty_studio(() => {
    save("a", flat(99, 4, 4))
    var watcher = start_watcher(), copies = Map<Text, List<u8>>()
    for round, (number, how) in rounds {
      name = "sheet-{max(latest_map().map + number - 5, 0)}.pam"
      if not sheet_names().has(name) {
        copies[name] = output_file(latest_map().sheet)
        write_file("out/{name}", copies[name])
      }

      if how is some(kind) { watcher = interrupt(watcher, kind) }
      acknowledge(latest_map().map)
      save("a", flat(u8(round), 4, 4))
      expect latest_map().pictures()["a.pgm"] == flat(u8(round), 4, 4)
      acknowledge(latest_map().map)
      expect sheet_names() == Set.of(copies.keys() + [latest_map().sheet])
      expect copies.all((kept, contents) => output_file(kept) == contents)
    }
  })
}

// A sheet as it was written before its header had its name.
fn unnamed(name: Str) -> List<u8> { output_file(name).replace(name, " ".repeat(name.size)) }

test "an OUT whose sheets don't record their names keeps its map and its copies, and is cleaned up" {
  in_empty_studio(() => {
    save("a", flat(10, 2, 2))
    for size in [2, 4] { start_watcher("--size {size}").signal(:kill) }
    second = latest_map()
    for name in sheet_names() { write_file("out/{name}", unnamed(name)) }
    unfinished = output_file("sheet-2.pam").replace("map 2", "     ")
    write_file("out/sheet-3.pam", unfinished)
    copies: List<Text> = ["sheet-0.pam", "sheet-20270107.pam"]
    for name in copies { write_file("out/{name}", output_file("sheet-2.pam")) }

    _ = start_watcher("")
    acknowledge(2)
    expect latest_map() == second and sheet_names() == Set.of(copies + ["sheet-2.pam"])

    // From its next map on, a copy is told from the sheet under any number.
    save("a", flat(20, 2, 2))
    write_file("out/sheet-1.pam", output_file("sheet-2.pam"))
    acknowledge(3)
    expect sheet_names().has("sheet-1.pam")
  })
}

test "a copy of an earlier sheet has no say in the size or the number of a map that's made again" {
  in_studio(() => {
    start_watcher().signal(:kill)
    start_watcher("--size 9 --margin 1").signal(:kill)
    write_file("out/sheet-20270107.pam", output_file("sheet-1.pam"))
    remove_file("out/map.json")
    _ = start_watcher("")
    expect latest_map() is GameMap { map: 3, size: 9, margin: 1, .. }
  })
}
