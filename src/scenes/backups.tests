// Renaming an image or a folder to a backup, and saving under the old names.
import server/scenarios { HostProcess, wait, write_file }
import ../main { in_empty_studio, in_studio }
import ../studio { acknowledge, flat, half_saved, latest_map, save }
import ./helpers { Pause, copy_in, grays, next_maps, rename, start_watcher }

with scenarios

test "an editor that keeps a backup under an image's name never takes the image out of the game" {
  in_empty_studio(() => {
    save("a", flat(10, 2, 2))
    has_room = each(true, false)
    _ = start_watcher(if has_room { "--size 4" } else { "--size 2" })
    acknowledge(1)
    first = latest_map()
    rename("a.pgm>a.old.pgm")
    var maps = next_maps(each(0s, 1s))
    write_file("art/a.pgm", half_saved())
    pause = each(0s, 500ms, 5s)
    maps.append(next_maps(pause))
    expect latest_map().pictures()["a.pgm"] == flat(10, 2, 2)

    write_file("art/a.pgm", flat(20, 2, 2).file())
    maps.append(next_maps(200ms))
    expect latest_map().pictures()["a.pgm"] == flat(20, 2, 2) and next_maps(3s).is_empty()
    expect maps.all(map => map.images.has("a.pgm"))
    if has_room {
      expect latest_map().pictures()["a.old.pgm"] == flat(10, 2, 2)
    }

    keeps_place = latest_map().images.get("a.old.pgm") == first.images["a.pgm"]
    expect keeps_place == (has_room and pause < 2s)
  })
}

fn start_with_props(options: Str) -> HostProcess {
  save("props/a", flat(10, 4, 1))
  save("props/b", flat(20, 4, 2))
  watcher = start_watcher(options)
  acknowledge(1)
  watcher
}

test "a folder that's exported again beside its backup keeps all its names in every map" {
  in_empty_studio(() => {
    _ = start_with_props("--size 4")
    rename("props>props.old")
    copy_in("props/a.pgm", flat(11, 4, 1).file())
    var maps = next_maps(300ms)
    copy_in("props/b.pgm", flat(21, 4, 2).file())
    maps.append(next_maps(2700ms))
    expect maps.all(map => map.images.has("props/a.pgm") and map.images.has("props/b.pgm"))
    expect grays() == "props.old/a.pgm 10, props/a.pgm 11, props/b.pgm 21"
  })
}

test "an old name that gets no new file has its 2 seconds, and then passes on its rectangle" {
  in_empty_studio(() => {
    _ = start_with_props("--size 8")
    first = latest_map()
    rename("props>props.old")
    copy_in("props/a.pgm", flat(11, 4, 1).file())
    _ = next_maps(each(100ms, 1s, 1980ms))
    expect grays() == "props.old/a.pgm 10, props/a.pgm 11, props/b.pgm 20"
    _ = next_maps(2s)
    expect grays() == "props.old/a.pgm 10, props.old/b.pgm 20, props/a.pgm 11"
    expect latest_map().images["props.old/b.pgm"] == first.images["props/b.pgm"]
  })
}

test "an image whose export comes after its 2 seconds has no room until the backup is hidden" {
  in_empty_studio(() => {
    watcher = start_with_props("--size 4")
    rename("props>props.old")
    copy_in("props/a.pgm", flat(11, 4, 1).file())
    _ = next_maps(3s)
    copy_in("props/b.pgm", flat(21, 4, 2).file())
    _ = next_maps(1s)
    expect watcher.stderr().contains("props/b.pgm: there's no room")
    expect grays() == "props.old/a.pgm 10, props.old/b.pgm 20, props/a.pgm 11"

    rename("props.old>.props.old")
    _ = next_maps(3s)
    expect grays() == "props/a.pgm 11, props/b.pgm 21"
  })
}

test "a save that keeps a backup, soon after a rename, leaves the image under its own name" {
  in_empty_studio(() => {
    save("a", flat(10, 4, 4))
    watcher = start_watcher()
    acknowledge(1)
    rename("a.pgm>b.pgm")
    var maps = next_maps(each(500ms, 0s, 1900ms))
    rename("b.pgm>b.old.pgm")
    maps.append(next_maps(each(0s, 1900ms)))
    write_file("art/b.pgm", flat(20, 4, 4).file())
    maps.append(next_maps(200ms))
    expect maps.all(map => map.images.has("a.pgm") or map.images.has("b.pgm"))
    expect grays() == "b.pgm 20" and next_maps(3s).is_empty()
    expect watcher.stderr().contains("b.old.pgm: there's no room")
  })
}

test "a backup of a save that had no room doesn't take the image" {
  in_empty_studio(() => {
    save("a", flat(10, 4, 2))
    save("b", flat(20, 4, 2))
    watcher = start_watcher()
    acknowledge(1)
    save("a", flat(30, 4, 3))
    expect watcher.stderr().contains("a.pgm: there's no room")
    rename("a.pgm>a.old.pgm")
    var maps = next_maps(300ms)
    write_file("art/a.pgm", flat(40, 4, 2).file())
    maps.append(next_maps(3s))
    expect maps.all(map => map.images.keys().sorted() == ["a.pgm", "b.pgm"])
    expect grays() == "a.pgm 40, b.pgm 20"
  })
}

test "a second backup gives the old name 2 seconds more, and isn't a save under the first one's name" {
  in_empty_studio(() => {
    save("a", flat(10, 4, 4))
    _ = start_watcher()
    acknowledge(1)
    rename("a.pgm>1.pgm")
    (file, pause) = each((flat(20, 4, 4).file(), 0s), (flat(20, 5, 5).file(), 1s))
    copy_in("a.pgm", file)
    wait(pause)
    rename(each("a.pgm>1.pgm", "a.pgm>2.pgm", "1.pgm>2.pgm a.pgm>1.pgm", "a.pgm>a.pgm~"))
    var maps = next_maps(1900ms)
    copy_in("a.pgm", flat(30, 4, 4).file())
    maps.append(next_maps(200ms))
    expect maps.all(map => map.images.has("a.pgm")) and grays() == "a.pgm 30"
  })
}

test "a save whose backup has a name that another image just passed through hurries nothing" {
  in_studio(() => {
    _ = start_watcher()
    rename("b.pgm>old.pgm old.pgm>older.pgm a.pgm>old.pgm")
    write_file("art/a.pgm", flat(1, 2, 2).file())
    _ = next_maps(each(100ms, 1900ms))
    expect grays() == "a.pgm 1, b.pgm 98, older.pgm 98"  // The last is old.pgm's backup.
    _ = next_maps(3s)
    expect grays() == "a.pgm 1, old.pgm 97, older.pgm 98"
  })
}

// What an artist does shortly before she keeps a backup and saves.
type Prelude = nothing | rename_folder | rename_image | save | save_too_much | save_half | back_up
data Export { prelude: Prelude, is_whole_folder: Bool, pauses: [Pause; 4] }

// An artist's three images. Each has its files' names so far, apart from backups.
data Desk { folder: Text = "props", names: List<List<Text>> }

fn Desk.path(self, image: Int) -> Text { @names[image].last() else panic("it has a name") }

fn Desk.expect_in_game_for(self, time: Duration) {
  for map in next_maps(time) {
    expect @names.filter(own => not own.any(name => map.images.has(name))) == []
  }
}

fn Desk.prepare(edit self, prelude: Prelude, round: Int) {
  match prelude {
    :nothing => {}
    :rename_folder => {
      was = replace(edit @folder, "props{round}")
      rename("{was}>{@folder}")
      for image in 0..3 { @names[image].push(@path(image).replace(was, @folder)) }
    }
    :rename_image => {
      rename("{@path(0)}>{@folder}/a{round}.pgm")
      @names[0].push("{@folder}/a{round}.pgm")
    }
    :save => copy_in(@path(0), flat(200, 2, 2).file())
    :save_too_much => copy_in(@path(0), flat(200, latest_map().size, latest_map().size).file())
    :save_half => copy_in(@path(0), half_saved())
    :back_up => {
      rename("{@path(0)}>old{round}-0.pgm")
      copy_in(@path(0), half_saved())
    }
  }
}

test "whatever came before it, a backup takes no name out of the game, and slows no save" (
  has_room: Bool,
  exports: [Export; 4],
) {
  in_empty_studio(() => {
    var desk = Desk { names: [["props/a.pgm"], ["props/b.pgm"], ["props/c.pgm"]] }
    for image in 0..3 { copy_in(desk.path(image), flat(100, 2, 2).file()) }
    _ = start_watcher(if has_room { "--size 6" } else { "--size 4" })
    acknowledge(1)
    for round, Export { prelude, is_whole_folder, pauses } in exports {
      desk.prepare(prelude, round)
      desk.expect_in_game_for([20ms, 40ms, 500ms, 1900ms][pauses[3]])
      if is_whole_folder { rename("{desk.folder}>old{round}") }
      for image in 0..3 {
        if not is_whole_folder { rename("{desk.path(image)}>old{round}-{image}.pgm") }
        desk.expect_in_game_for([0s, 20ms, 100ms, 500ms][pauses[image]])
        picture = flat(u8(round), 2, 2)
        copy_in(desk.path(image), picture.file())
        desk.expect_in_game_for(140ms)
        expect latest_map().pictures().get(desk.path(image)) == picture
      }
    }

    desk.expect_in_game_for(3s)
  })
}
