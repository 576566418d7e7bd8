// Restarts, failures, and maps, sheets and folders that are lost or replaced.
import file_details
import io
import server/scenarios {
  CommandResult, main_host, read_file, remove_file, run_command, set_disk_fault, start_command,
  wait, write_file,
}
import ../main { in_empty_studio, in_studio }
import ../studio { GameMap, acknowledge, flat, half_saved, latest_map, save, save_file }
import ./helpers { digit, grays, output_file, replace_file, start_watcher, use_up_the_room }

with scenarios

test "a restart keeps the positions, the numbering and the held space" {
  in_studio(() => {
    watcher = start_watcher()
    save("a", flat('1', 2, 2))
    watcher.signal(:kill)
    save("a", flat('2', 2, 2))
    save_file("b", half_saved())
    _ = start_watcher("")
    expect latest_map().map == 3 and latest_map().view() == "..bb/..bb/..22/..22"
  })
}

test "a restart with another size moves to a fresh sheet, unless an image would be lost" {
  in_studio(() => {
    start_watcher().signal(:kill)
    first = latest_map()
    expect run_command("art out --size 3") == CommandResult {
      exit_code: 1,
      stderr: "livesheet: out: the images on its sheet don't fit in that --size\n",
    }

    save("c", flat('c', 5, 1))
    _ = start_watcher("--size 5")
    expect latest_map().view() == "aabb./aabb./ccccc/...../....."
    expect first.view() == "aabb/aabb/..../...."
  })
}

test "a full disk only delays a change" {
  in_studio(() => {
    watcher = start_watcher()
    save("a", flat('1', 2, 2))
    write_file("art/b.pgm", flat('B', 2, 2).file())
    set_disk_fault(:full)
    wait(12s)
    expect latest_map().view() == "..bb/..bb/11../11.."
    expect watcher.stderr().contains("trying again in 5s")

    set_disk_fault(:ok)
    wait(6s)
    expect latest_map().map == 3 and latest_map().view() == "..../..../11BB/11BB"
  })
}

test "a map or a sheet that's removed is made again, and the numbering goes on" {
  in_studio(() => {
    watcher = start_watcher()
    save("a", flat('A', 2, 2))
    acknowledge(each(2, 1, 0))  // The game may have read map 2 without saying so yet.
    is_running = each(true, false)
    if not is_running { watcher.signal(:kill) }
    remove_file(each("out/map.json", "out/sheet-1.pam"))
    if not is_running { _ = start_watcher() }
    wait(6s)
    expect latest_map().map == 3 and latest_map().view() == "AAbb/AAbb/..../...."
  })
}

test "a half-saved image stays in the game when the map is removed or emptied" {
  in_empty_studio(() => {
    save("a", flat(10, 2, 2))
    save("b", flat(50, 2, 2))
    watcher = start_watcher("--size 8")
    acknowledge(1)
    save_file("a", half_saved(flat(20, 2, 2), missing: 2))
    if each(true, false) { remove_file("out/map.json") } else { write_file("out/map.json", "") }
    wait(10s)
    expect watcher.exit_code() is none and latest_map().map > 1
    expect latest_map().pictures()
      == Map.of_pairs([(Text("a.pgm"), flat(10, 2, 2)), (Text("b.pgm"), flat(50, 2, 2))])
  })
}

test "a late acknowledgment of a lost map doesn't take the game's sheet away" {
  in_studio(() => {
    watcher = start_watcher()
    use_up_the_room()
    game = latest_map()
    watcher.signal(:kill)
    remove_file("out/map.json")
    _ = start_watcher()
    acknowledge(each(1, 2, 3))
    expect latest_map().map == 4 and game.view() == "..bb/..bb/..22/..22"
  })
}

test "an older map that's put back doesn't take the game's pixels or numbers back" {
  in_studio(() => {
    watcher = start_watcher()
    backup = output_file("map.json")
    for _ in 0..each(1, 2, 3) {
      acknowledge(latest_map().map)
      save("a", flat(digit(latest_map().map), each(2, 4), 2))
    }

    game = latest_map()
    shown = game.view()
    is_running = each(false, true)
    if not is_running { watcher.signal(:kill) }
    replace_file("map.json", backup)
    write_file("art/b.pgm", flat('B', 2, 2).file())
    if not is_running { _ = start_watcher() }
    wait(6s)
    expect game.view() == shown
    expect latest_map().map > game.map and latest_map().view().contains("BB")
  })
}

type Harm = remove | put_back | cut_short | drop_an_image | move_an_image | misname_sheet | renumber
type Setting = calm | art_is_away | disk_is_full | again

fn harm_map(harm: Harm, backup: [u8]) {
  text = read_file("out/map.json") else panic("there's no map")
  match harm {
    :remove => remove_file("out/map.json")
    :put_back => replace_file("map.json", backup)
    :cut_short => write_file("out/map.json", text[..20])

    // These leave a map that's valid.
    :drop_an_image => write_file("out/map.json", text.replace("a.pgm", "x.pgm"))
    :move_an_image => write_file("out/map.json", text.replace(`"y":0`, `"y":4`))
    :misname_sheet => write_file("out/map.json", text.replace("sheet-", "sheep-"))
    :renumber => write_file("out/map.json", text.replace(`{"map":`, `{"map":7`))
  }
}

test "whatever happens to the map of a running watcher, the game keeps every image" {
  in_studio(() => {
    watcher = start_watcher("--size 8")
    backup = output_file("map.json")
    save("a", flat('A', 2, 2))
    game = latest_map()
    shown = game.pictures()

    // None can be shown.
    save_file("a", each(half_saved(), flat('x', 9, 1).file(), flat('x', 8, 8).file()))

    setting = each(Setting.all)
    match setting {
      :calm => {}
      :art_is_away => main_host().run_function(() => io.rename("art", "away"))
      :disk_is_full => {
        write_file("art/c.pgm", flat('c', 1, 1).file())
        set_disk_fault(:full)
        wait(1s)
        set_disk_fault(:ok)
        remove_file("art/c.pgm")
      }
      :again => {
        remove_file("out/map.json")
        wait(6s)
      }
    }

    last = latest_map().map
    harm_map(each(Harm.all), backup)
    wait(10s)
    expect watcher.exit_code() is none and game.pictures() == shown
    expect latest_map().map > last and latest_map().pictures() == shown
  })
}

test "a damaged map with no sheet stops a running watcher, and the next starts from the defaults" {
  in_empty_studio(() => {
    save("a", flat(10, 2, 2))
    watcher = start_watcher()
    acknowledge(1)
    remove_file("out/sheet-1.pam")
    write_file("out/map.json", "[]")
    wait(10s)
    expect watcher.exit_code() == 1 and watcher.stderr().contains("map.json is damaged")
    expect read_file("out/map.json") == "[]"

    remove_file("out/map.json")
    _ = start_watcher("")
    expect latest_map() is GameMap { map: 2, sheet: "sheet-2.pam", size: 4096, margin: 0, .. }
    expect grays() == "a.pgm 10"
  })
}

test "with an older map and no sheet, the numbering goes on from the acknowledgment" {
  in_studio(() => {
    watcher = start_watcher()
    backup = output_file("map.json")
    use_up_the_room()
    acknowledge(3)
    watcher.signal(:kill)
    replace_file("map.json", backup)
    remove_file("out/sheet-1.pam")
    _ = start_watcher()
    expect latest_map().map == 4
  })
}

test "a sheet that's replaced is given up, since the game still has the file that was there" {
  in_studio(() => {
    _ = start_watcher()
    replace_file("sheet-1.pam", output_file("sheet-1.pam"))
    wait(6s)
    expect latest_map().sheet == "sheet-2.pam" and latest_map().view() == "aabb/aabb/..../...."
  })
}

test "no map points into an older copy of its sheet" {
  in_studio(() => {
    watcher = start_watcher()
    backup = output_file("sheet-1.pam")
    save("a", flat('A', 2, 2))
    save_file("a", half_saved())
    is_running = each(false, true)
    if not is_running { watcher.signal(:kill) }
    write_file("out/sheet-1.pam", backup)
    if not is_running { _ = start_watcher() }
    wait(6s)
    expect latest_map().view() == "bb../bb../..../...."
  })
}

test "the numbering goes on if the whole of OUT is removed under a running watcher" {
  in_studio(() => {
    _ = start_watcher()
    use_up_the_room()
    main_host().run_function(() => io.remove_tree("out"))
    wait(6s)
    expect latest_map().map == 4 and latest_map().view() == "22bb/22bb/..../...."
  })
}

fn point_link(link: Str, target: Str) {
  main_host().run_function(() => {
    top = io.Folder.open_to_edit(".")
    top.remove(link)
    file_details.make_symlink_below(top, link, target)
  })
}

test "when ART is a link that's pointed elsewhere, the images there are shown" {
  in_studio(() => {
    write_file("next/a.pgm", flat('A', 2, 2).file())
    point_link("current", "art")
    _ = start_command("current out --size 4")
    wait(1s)
    point_link("current", "next")
    wait(15s)
    expect latest_map().view() == "..../..../AA../AA.."
  })
}

type Switch = point_elsewhere | move_parent | move_folder | remove_folder

test "however ART or OUT comes to name another folder, a save in ART shows in OUT" {
  in_studio(() => {
    for name in ["art", "out"] {
      main_host().run_function(() => {
        io.remove_tree("./{name}")
        io.make_folders("./{name}-parent/folder")
      })

      point_link(name, "{name}-parent/folder")
    }

    _ = start_watcher()
    name = each("art", "out")
    switch = each(Switch.all)
    main_host().run_function(() => {
      match switch {
        :point_elsewhere => io.make_folders("next")
        :move_parent => io.rename("./{name}-parent", "old")
        :move_folder => io.rename("./{name}-parent/folder", "old")
        :remove_folder => io.remove_tree("./{name}-parent/folder")
      }

      io.make_folders("./{name}-parent/folder")
    })

    if switch is :point_elsewhere { point_link(name, "next") }
    main_host().run_function(() => io.save("art/new.pgm", flat('n', 1, 1).file()))
    wait(11s)
    map = main_host().run_function(() => io.read_text("out/map.json"))
    expect map.contains("new.pgm") and not map.starts_with(`{"map":1,`)
  })
}

test "a map that's made again keeps its size, unless --size gives another" {
  in_studio(() => {
    start_watcher().signal(:kill)
    (options, size) = each(("", 4), ("--size 5", 5))
    is_running = each(false, true)
    if is_running { _ = start_watcher(options) }
    remove_file("out/map.json")
    if is_running and each(false, true) { remove_file("out/sheet-1.pam") }
    if not is_running { _ = start_watcher(options) }
    wait(6s)
    expect latest_map().size == size and latest_map().images.size == 2
  })
}

test "whatever fails before the map is lost, its number isn't used again" {
  in_studio(() => {
    start_watcher().signal(:kill)
    write_file("art/a.pgm", flat('A', 2, 2).file())
    main_host().run_function(() => io.sync_tree("."))
    simulate(() => start_watcher().signal(:kill))
    lost = latest_map()
    remove_file("out/map.json")
    _ = start_watcher()
    expect latest_map().map > lost.map and latest_map().view() == "AAbb/AAbb/..../...."
  })
}

// After a crash, the map shows whole versions of the images, and the game's map is untouched.
test "whatever fails while a change is published, no map points to the wrong pixels" {
  in_studio(() => {
    watcher = start_watcher()
    acknowledge(1)
    first = latest_map()
    watcher.signal(:kill)

    // The first goes into free space, and the second needs a fresh sheet.
    (width, height, outcome) = each((2, 2, "..bb/..bb/AA../AA.."), (1, 4, "Abb./Abb./A.../A..."))
    write_file("art/a.pgm", flat('A', width, height).file())
    main_host().run_function(() => io.sync_tree("."))
    simulate(() => start_watcher().signal(:kill))
    expect first.view() == "aabb/aabb/..../...."
    expect latest_map().view() == first.view() or latest_map().view() == outcome

    _ = start_watcher()
    expect latest_map().map == 2 and latest_map().view() == outcome
    acknowledge(2)
    names = main_host().run_function(() => io.list_names("out"))
    expect names == ["ack", "map.json", latest_map().sheet]
  })
}
