// Renamed images keep their places.
import file_details
import io
import server/scenarios { main_host, read_file_bytes, remove_file, wait, write_file }
import ../main { in_empty_studio, in_studio, in_studio_with_birth_times }
import ../model { check_cells }
import ../studio { GameMap, acknowledge, flat, half_saved, latest_map, save, save_file }
import ./helpers {
  cell_of, drawing, grays, next_maps, rename, start_watcher, stripes, use_up_the_room,
}

with scenarios

// The map that would follow this one if just these images were renamed, all at once.
fn renamed(map: GameMap, new_names: [(Str, Str)]) -> GameMap {
  var images = copy map.images
  for (from, _) in new_names { _ = images.swap_remove(from) }
  for (from, to) in new_names { images[to] = map.images[from] }
  GameMap { ..map, map: map.map + 1, images }
}

test "a renamed image keeps its place, on a full sheet with a silent game, and after a restart" {
  in_empty_studio(() => {
    save("a", flat(10, 4, 4))
    watcher = start_watcher()
    second = renamed(latest_map(), [("a.pgm", "b.pgm")])
    rename("a.pgm>b.pgm")
    expect next_maps(3s, acknowledges: false) == [second]
    expect second.pictures()["b.pgm"] == flat(10, 4, 4)
    expect watcher.stderr().lines()[1..] == ["map 2: 0 placed, 0 removed, 1 renamed"]

    watcher.signal(:kill)
    _ = start_watcher()
    wait(3s)
    expect latest_map() == second
    rename("b.pgm>a.pgm")
    expect next_maps(3s, acknowledges: false) == [renamed(second, [("b.pgm", "a.pgm")])]
  })
}

const props_to_hall: [(Str, Str); 3] = [
  ("props/a.pgm", "hall/a.pgm"),
  ("props/b.pgm", "hall/b.pgm"),
  ("props/old/c.pgm", "hall/old/c.pgm"),
]

fn save_props() {
  for index, name in ["props/a", "props/b", "props/old/c", "d"] {
    save(name, flat(u8(10 * index + 10), 2, 2))
  }
}

test "a renamed folder's images all change their names in one map" {
  in_empty_studio(() => {
    save_props()
    _ = start_watcher("--size 8 --margin 1")
    acknowledge(1)
    first = latest_map()
    rename(each("props>hall", "props>yard yard>hall"))
    expect next_maps(3s) == [renamed(first, props_to_hall)] and next_maps(6s).is_empty()
    expect cell_of("hall/old/c") == flat(30, 4, 4)
  })
}

test "an image that's renamed twice at once goes straight to its last name" {
  in_empty_studio(() => {
    save("a", flat(10, 4, 4))
    main_host().run_function(() => io.make_folders("art/sub"))
    _ = start_watcher()
    first = latest_map()
    rename("a.pgm>b.pgm b.pgm>sub/c.pgm")
    expect next_maps(3s) == [renamed(first, [("a.pgm", "sub/c.pgm")])] and next_maps(3s).is_empty()
  })
}

test "a save straight after a rename shows at once" {
  in_empty_studio(() => {
    save("a", flat(10, 2, 2))
    _ = start_watcher(each("--size 8", "--size 2"))
    acknowledge(1)
    rename("a.pgm>b.pgm")
    write_file("art/b.pgm", flat(20, 2, 2).file())
    wait(100ms)
    expect latest_map().pictures() == Map.of_pairs([(Text("b.pgm"), flat(20, 2, 2))])
    expect next_maps(3s).is_empty()
  })
}

test "a rename over another image is a save of that one" {
  in_studio(() => {
    _ = start_watcher()
    rename("a.pgm>b.pgm")
    wait(1s)
    expect latest_map().pictures()["b.pgm"] == flat('a', 2, 2)
    wait(2s)
    expect latest_map().images.keys() == ["b.pgm"] and latest_map().view() == "..../..../aa../aa.."
  })
}

test "an image that's moved out of ART, or to a name that's ignored, is removed" {
  in_studio(() => {
    save("c", flat('c', 2, 2))
    _ = start_watcher("--size 8")
    rename("a.pgm>a.txt b.pgm>.b.pgm")
    main_host().run_function(() => io.rename("art/c.pgm", "c.pgm"))
    expect next_maps(1s).is_empty()
    wait(2s)
    expect latest_map().images.is_empty()
  })
}

test "a rename while the watcher is down makes a new image" {
  in_empty_studio(() => {
    save("a", flat(10, 2, 2))
    start_watcher("--size 8").signal(:kill)
    rename("a.pgm>b.pgm")
    _ = start_watcher("--size 8")
    wait(2s)
    expect latest_map().pictures() == Map.of_pairs([(Text("b.pgm"), flat(10, 2, 2))])
  })
}

test "images keep their places in a folder that's too new for the watch to see into" {
  in_studio_with_birth_times(() => {
    save_props()
    _ = start_watcher("--size 8 --margin 1")
    first = latest_map()
    rename("props>hall hall/old>hall/new")
    second = renamed(first, props_to_hall[..2] + [("props/old/c.pgm", "hall/new/c.pgm")])
    expect next_maps(3s) == [second]

    rename("d.pgm>yard/e.pgm")
    expect next_maps(3s) == [renamed(second, [("d.pgm", "yard/e.pgm")])]

    main_host().run_function(() => {
      io.make_folders("art/attic")
      io.rename("art/yard", "art/attic/box")
      io.open_to_write("art/attic/box/e.pgm").write_at(0, flat(50, 2, 2).file())
    })

    expect next_maps(100ms).all(map => map.images.size == 4 and not map.images.has("yard/e.pgm"))
    expect cell_of("attic/box/e") == flat(50, 4, 4)
  })
}

test "an image is still followed after its folder is renamed over an empty one" {
  in_empty_studio(() => {
    save("yard/a", flat(10, 4, 4))
    main_host().run_function(() => io.make_folders("art/loft"))
    _ = start_watcher()
    first = latest_map()
    rename("yard>loft loft/a.pgm>hall/b.pgm")
    expect next_maps(3s) == [renamed(first, [("yard/a.pgm", "hall/b.pgm")])]
  })
}

test "an image takes the name of one that has just gone into a new folder, and both keep their places" {
  in_studio(() => {
    _ = start_watcher()
    first = latest_map()
    rename("a.pgm>old/a.pgm b.pgm>a.pgm")
    expect next_maps(3s) == [renamed(first, [("a.pgm", "old/a.pgm"), ("b.pgm", "a.pgm")])]
  })
}

test "an image that takes a name unreported, just as the map gives it up, calls off no rename" {
  in_empty_studio(() => {
    for name in ["a", "hall/a"] { save(name, flat(10, 2, 4)) }
    _ = start_watcher()
    first = latest_map()
    rename("hall>yard")
    wait(1900ms + 10ms * each(0..12))
    rename("a.pgm>hall/a.pgm")
    wait(3s)
    expect latest_map().images
      == renamed(first, [("hall/a.pgm", "yard/a.pgm"), ("a.pgm", "hall/a.pgm")]).images
  })
}

test "an image isn't taken for a file that had its new name just before" {
  in_studio(() => {
    for name in ["c", "d"] { save_file(name, half_saved()) }
    _ = start_watcher()
    first = latest_map()
    rename("c.pgm>d.pgm a.pgm>c.pgm")
    expect next_maps(3s) == [renamed(first, [("a.pgm", "c.pgm")])]
  })
}

test "hard links each keep their own place, and a new link isn't a rename" {
  in_empty_studio(() => {
    save("props/a", stripes([10, 20], 2))
    _ = start_watcher("--size 8 --margin 1")
    main_host()
      .run_function(() => file_details.make_hard_link("art/props/a.pgm", "art/props/0.tile.pgm"))
    wait(1s)
    linked = latest_map()
    rename("props>new/hall")
    expect next_maps(3s) == [
      renamed(linked, [
        ("props/a.pgm", "new/hall/a.pgm"),
        ("props/0.tile.pgm", "new/hall/0.tile.pgm"),
      ]),
    ]
  })
}

test "when the first name of a chain is being saved, the others count as saves" {
  in_studio(() => {
    _ = start_watcher()
    rename("b.pgm>c.pgm a.pgm>b.pgm")
    write_file("art/a.pgm", half_saved())
    wait(3s)
    pictures =
      latest_map().pictures().map((name, picture) => "{name} {picture.samples.utf8_lossy()}")
    expect pictures.sorted() == ["a.pgm aaaa", "b.pgm aaaa", "c.pgm bbbb"]
  })
}

test "a renamed image that's half saved, too large or waiting keeps its previous version" {
  in_studio(() => {
    watcher = start_watcher()
    use_up_the_room()
    save_file("a", each(half_saved(), flat('3', 9, 1).file(), flat('3', 2, 2).file()))
    before = latest_map()
    logged = watcher.stderr().size
    rename("a.pgm>c.pgm")
    expect next_maps(3s, acknowledges: false) == [renamed(before, [("a.pgm", "c.pgm")])]

    is_waiting = read_file_bytes("art/c.pgm") == flat('3', 2, 2).file()
    acknowledge(4)
    expect latest_map().pictures()["c.pgm"] == flat(if is_waiting { '3' } else { '2' }, 2, 2)
    expect latest_map().images.size == 2 and not watcher.stderr()[logged..].contains("a.pgm")
  })
}

test "with a margin, an image that becomes a tile or stops being one gets another cell" {
  in_empty_studio(() => {
    (from, to) = each(("a.pgm", "a.tile.pgm"), ("a.tile.pgm", "a.pgm"))
    write_file("art/{from}", drawing(:a, 0, 2, 2).file())
    margin = each(0, 1)
    _ = start_watcher("--size 8 --margin {margin}")
    first = latest_map()
    rename("{from}>{to}")
    for map in next_maps(3s, acknowledges: false) { check_cells(map) }
    check_cells(first)
    expect latest_map().images.keys() == [to]
    expect (latest_map().images[to] == first.images[from]) == (margin == 0)
  })
}

test "a rename that isn't in a map yet holds up no other save, and outlasts a fresh sheet" {
  in_studio(() => {
    _ = start_watcher()
    acknowledge(1)
    rename("a.pgm>c.pgm")
    save("b", flat('B', 1, 4))
    fresh = latest_map()
    expect fresh.view() == "Baa./Baa./B.../B..."
    expect next_maps(2s) == [renamed(fresh, [("a.pgm", "c.pgm")])]
  })
}

test "a save of one image of a renamed folder brings the others' new names with it" {
  in_empty_studio(() => {
    save_props()
    _ = start_watcher("--size 8")
    second = renamed(latest_map(), props_to_hall)
    rename("props>hall")
    main_host().run_function(() => io.save("art/hall/a.pgm", flat(50, 2, 2).file()))
    expect next_maps(100ms) is [map] and Set.of(map.images.keys()) == Set.of(second.images.keys())
    expect cell_of("hall/a") == flat(50, 2, 2) and next_maps(3s).is_empty()
  })
}

test "whatever fails during a rename, the game's pixels stay, and the new name shows in the end" {
  in_studio(() => {
    watcher = start_watcher()
    first = latest_map()
    rename("a.pgm>c.pgm")
    main_host().run_function(() => io.sync_tree("."))
    simulate(() => {
      wait(3s)
      watcher.signal(:kill)
    })

    expect first.view() == "aabb/aabb/..../...." and latest_map().view().contains("aa")
    _ = start_watcher()
    wait(2s)
    expect latest_map().pictures()
      == Map.of_pairs([(Text("b.pgm"), flat('b', 2, 2)), (Text("c.pgm"), flat('a', 2, 2))])
  })
}

// Starts with three numbered images, and makes these renames 1.5 seconds apart. Returns map 1.
fn renumber_slowly(renames: Str) -> GameMap {
  for number in 1..=3 { save("{number}", flat(u8(10 * number), 2, 2)) }
  _ = start_watcher()
  acknowledge(1)
  first = latest_map()
  for pair in renames.words() {
    wait(1500ms)
    rename(pair)
  }

  first
}

test "a slow renumbering shows only when it ends" {
  in_empty_studio(() => {
    first = renumber_slowly("3.pgm>4.pgm 2.pgm>3.pgm 1.pgm>2.pgm")
    wait(1500ms)
    expect latest_map() == first
    expect next_maps(1500ms)
      == [renamed(first, [("1.pgm", "2.pgm"), ("2.pgm", "3.pgm"), ("3.pgm", "4.pgm")])]
  })
}

test "a save during a slow renumbering shows at once, with the renames so far" {
  in_empty_studio(() => {
    first = renumber_slowly("3.pgm>4.pgm 2.pgm>3.pgm")
    wait(1s)
    expect latest_map() == first
    write_file("art/4.pgm", flat(31, 2, 2).file())
    _ = next_maps(500ms)
    expect grays() == "1.pgm 10, 3.pgm 20, 4.pgm 31"
  })
}

test "an image that's renamed and removed is gone in time, though its rename waits for another" {
  in_studio(() => {
    _ = start_watcher()
    rename("a.pgm>c.pgm")
    remove_file("art/c.pgm")
    wait(80ms)
    to = each("a.pgm", "d.pgm")
    rename("b.pgm>{to}")
    wait(2200ms)
    expect grays() == "{to} 98"
  })
}
