// These tests run the real main on a simulated machine. So do those in scenes/, which has a file
// for each subject.
import system
import unix
import server/scenarios {
  CommandResult, HostProcess, main_host, read_file, remove_file, run_command, start_command, wait,
  write_file,
}
import ./model { Model }
import ./studio { Picture, acknowledge, flat, half_saved, latest_map, save }
import ./scenes/helpers {
  Artist, Name, Pause, Shade, Side, Small, copy_in, digit, drawing, grays, next_maps, output_file,
  rename, replace_file, sheet_names, start_watcher,
}

with scenarios

// ART begins with a.pgm and b.pgm, which are 2 by 2 in their own letters.
pub fn in_studio(scene: fn()) {
  a = flat('a', 2, 2).file()
  b = flat('b', 2, 2).file()
  scenarios.run(main, autostart: false, files: [("art/a.pgm", a), ("art/b.pgm", b)], scene)
}

pub fn in_empty_studio(scene: fn()) {
  scenarios.run(main, autostart: false, files: [("art/notes.txt", List<u8>())], scene)
}

// The simulated disk keeps no birth times. One will do for every file, so long as none is removed.
data OneBirthTime {}

OneBirthTime is FileInfo {
  fn id_of(self, _file: system.OpenFile) -> FileInfo.id_of {
    :ok(unix.FileIdentity { mount: 1, created: 1 })
  }

  forward stat, stat_of, open_parent, read_folder, read_names, read_link_in, disk_space
  forward get_attribute, read_attributes, check_access, has_writer_in, real_path_of
  forward take_cause, forget_causes, are_new_files_private
}

fn main_with_birth_times() -> u8 {
  with FileInfo = OneBirthTime {} { main() }
}

pub fn in_studio_with_birth_times(scene: fn()) {
  scenarios.run(main_with_birth_times, autostart: false, scene)
}

test "a change goes into free space, and the old map still shows the old image" {
  in_studio(() => {
    watcher = start_watcher()
    first = latest_map()
    expect first.map == 1 and first.view() == "aabb/aabb/..../...."

    save("a", flat('A', 3, 1))
    expect latest_map().map == 2 and latest_map().view() == "..bb/..bb/AAA./...."
    expect first.view() == "aabb/aabb/..../...."
    expect watcher.stderr()
      == "map 1: 2 placed, 0 removed, on a fresh sheet\nmap 2: 1 placed, 0 removed\n"
  })
}

test "it refuses to start where it can't work" {
  in_studio(() => {
    expect run_command("nowhere out")
      == CommandResult { exit_code: 1, stderr: "livesheet: \"nowhere\": no such file or folder\n" }
    expect run_command("art art/out").exit_code == 2
    expect run_command("art out --size 0").exit_code == 2

    write_file("damaged/map.json", "[]")
    expect run_command("art damaged") is CommandResult { exit_code: 1, stderr, .. }
      and stderr.contains("map.json is damaged")
    expect read_file("damaged/map.json") == "[]"

    _ = start_watcher()
    expect run_command("art out")
      == CommandResult { exit_code: 1, stderr: "livesheet: out: another livesheet is using it\n" }
  })
}

test "any other margin is a wrong command line" {
  in_studio(() => {
    expect run_command("art out --margin {each("3", "128", "x", "-1")}").exit_code == 2
    expect not main_host().run_function(() => io.exists("out"))
  })
}

test "an editor that keeps a backup under an image's name never takes the image out of the game" {
  in_empty_studio(() => {
    save("a", flat(10, 2, 2))
    has_room = each(true, false)
    _ = start_watcher(if has_room { "--size 4" } else { "--size 2" })
    acknowledge(1)
    first = latest_map()
    rename("a.pgm>a.old.pgm")
    var maps = next_maps(each(0s, 1s))
    write_file("art/a.pgm", half_saved())
    pause = each(0s, 500ms, 5s)
    maps.append(next_maps(pause))
    expect latest_map().pictures()["a.pgm"] == flat(10, 2, 2)

    write_file("art/a.pgm", flat(20, 2, 2).file())
    maps.append(next_maps(200ms))
    expect latest_map().pictures()["a.pgm"] == flat(20, 2, 2) and next_maps(3s).is_empty()
    expect maps.all(map => map.images.has("a.pgm"))
    if has_room {
      expect latest_map().pictures()["a.old.pgm"] == flat(10, 2, 2)
    }

    keeps_place = latest_map().images.get("a.old.pgm") == first.images["a.pgm"]
    expect keeps_place == (has_room and pause < 2s)
  })
}

// The simulated disk gives the next new file the inode number that this frees.
fn throw_away(path: Str) {
  main_host().run_function(() => {
    top = io.Folder.open_to_edit(".")
    top.rename("art/{path}", "trash")
    top.remove_tree("trash")
  })
}

test "a new image that gets a deleted one's inode doesn't get its pixels" {
  in_empty_studio(() => {
    copy_in("brick/albedo.pgm", flat(10, 2, 2).file())
    save("n", flat(20, 2, 2))
    has_room = each(false, true)
    watcher = start_watcher(if has_room { "--size 8" } else { "--size 4" })
    acknowledge(1)
    wood = flat(99, 4, 4)
    throw_away("brick")
    copy_in("wood/albedo.pgm", if has_room { half_saved(wood, missing: 3) } else { wood.file() })
    expect next_maps(3s).map(map => map.images.keys()) == [["n.pgm"]]
    expect watcher.stderr().contains("wood/albedo.pgm: there's no room") == not has_room

    save("wood/albedo", wood)
    if has_room {
      expect latest_map().pictures()["wood/albedo.pgm"] == flat(99, 4, 4)
    }
  })
}

fn start_with_props(options: Str) -> HostProcess {
  save("props/a", flat(10, 4, 1))
  save("props/b", flat(20, 4, 2))
  watcher = start_watcher(options)
  acknowledge(1)
  watcher
}

test "a folder that's exported again beside its backup keeps all its names in every map" {
  in_empty_studio(() => {
    _ = start_with_props("--size 4")
    rename("props>props.old")
    copy_in("props/a.pgm", flat(11, 4, 1).file())
    var maps = next_maps(300ms)
    copy_in("props/b.pgm", flat(21, 4, 2).file())
    maps.append(next_maps(2700ms))
    expect maps.all(map => map.images.has("props/a.pgm") and map.images.has("props/b.pgm"))
    expect grays() == "props.old/a.pgm 10, props/a.pgm 11, props/b.pgm 21"
  })
}

test "an old name that gets no new file has its 2 seconds, and then passes on its rectangle" {
  in_empty_studio(() => {
    _ = start_with_props("--size 8")
    first = latest_map()
    rename("props>props.old")
    copy_in("props/a.pgm", flat(11, 4, 1).file())
    _ = next_maps(each(100ms, 1s, 1980ms))
    expect grays() == "props.old/a.pgm 10, props/a.pgm 11, props/b.pgm 20"
    _ = next_maps(2s)
    expect grays() == "props.old/a.pgm 10, props.old/b.pgm 20, props/a.pgm 11"
    expect latest_map().images["props.old/b.pgm"] == first.images["props/b.pgm"]
  })
}

test "an image whose export comes after its 2 seconds has no room until the backup is hidden" {
  in_empty_studio(() => {
    watcher = start_with_props("--size 4")
    rename("props>props.old")
    copy_in("props/a.pgm", flat(11, 4, 1).file())
    _ = next_maps(3s)
    copy_in("props/b.pgm", flat(21, 4, 2).file())
    _ = next_maps(1s)
    expect watcher.stderr().contains("props/b.pgm: there's no room")
    expect grays() == "props.old/a.pgm 10, props.old/b.pgm 20, props/a.pgm 11"

    rename("props.old>.props.old")
    _ = next_maps(3s)
    expect grays() == "props/a.pgm 11, props/b.pgm 21"
  })
}

test "a save that keeps a backup, soon after a rename, leaves the image under its own name" {
  in_empty_studio(() => {
    save("a", flat(10, 4, 4))
    watcher = start_watcher()
    acknowledge(1)
    rename("a.pgm>b.pgm")
    var maps = next_maps(each(500ms, 0s, 1900ms))
    rename("b.pgm>b.old.pgm")
    maps.append(next_maps(each(0s, 1900ms)))
    write_file("art/b.pgm", flat(20, 4, 4).file())
    maps.append(next_maps(200ms))
    expect maps.all(map => map.images.has("a.pgm") or map.images.has("b.pgm"))
    expect grays() == "b.pgm 20" and next_maps(3s).is_empty()
    expect watcher.stderr().contains("b.old.pgm: there's no room")
  })
}

test "a backup of a save that had no room doesn't take the image" {
  in_empty_studio(() => {
    save("a", flat(10, 4, 2))
    save("b", flat(20, 4, 2))
    watcher = start_watcher()
    acknowledge(1)
    save("a", flat(30, 4, 3))
    expect watcher.stderr().contains("a.pgm: there's no room")
    rename("a.pgm>a.old.pgm")
    var maps = next_maps(300ms)
    write_file("art/a.pgm", flat(40, 4, 2).file())
    maps.append(next_maps(3s))
    expect maps.all(map => map.images.keys().sorted() == ["a.pgm", "b.pgm"])
    expect grays() == "a.pgm 40, b.pgm 20"
  })
}

test "a second backup gives the old name 2 seconds more, and isn't a save under the first one's name" {
  in_empty_studio(() => {
    save("a", flat(10, 4, 4))
    _ = start_watcher()
    acknowledge(1)
    rename("a.pgm>1.pgm")
    (file, pause) = each((flat(20, 4, 4).file(), 0s), (flat(20, 5, 5).file(), 1s))
    copy_in("a.pgm", file)
    wait(pause)
    rename(each("a.pgm>1.pgm", "a.pgm>2.pgm", "1.pgm>2.pgm a.pgm>1.pgm", "a.pgm>a.pgm~"))
    var maps = next_maps(1900ms)
    copy_in("a.pgm", flat(30, 4, 4).file())
    maps.append(next_maps(200ms))
    expect maps.all(map => map.images.has("a.pgm")) and grays() == "a.pgm 30"
  })
}

test "a save whose backup has a name that another image just passed through hurries nothing" {
  in_studio(() => {
    _ = start_watcher()
    rename("b.pgm>old.pgm old.pgm>older.pgm a.pgm>old.pgm")
    write_file("art/a.pgm", flat(1, 2, 2).file())
    _ = next_maps(each(100ms, 1900ms))
    expect grays() == "a.pgm 1, b.pgm 98, older.pgm 98"  // The last is old.pgm's backup.
    _ = next_maps(3s)
    expect grays() == "a.pgm 1, old.pgm 97, older.pgm 98"
  })
}

// What an artist does shortly before she keeps a backup and saves.
type Prelude = nothing | rename_folder | rename_image | save | save_too_much | save_half | back_up
data Export { prelude: Prelude, is_whole_folder: Bool, pauses: [Pause; 4] }

// An artist's three images. Each has its files' names so far, apart from backups.
data Desk { folder: Text = "props", names: List<List<Text>> }

fn Desk.path(self, image: Int) -> Text { @names[image].last() else panic("it has a name") }

fn Desk.expect_in_game_for(self, time: Duration) {
  for map in next_maps(time) {
    expect @names.filter(own => not own.any(name => map.images.has(name))) == []
  }
}

fn Desk.prepare(edit self, prelude: Prelude, round: Int) {
  match prelude {
    :nothing => {}
    :rename_folder => {
      was = replace(edit @folder, "props{round}")
      rename("{was}>{@folder}")
      for image in 0..3 { @names[image].push(@path(image).replace(was, @folder)) }
    }
    :rename_image => {
      rename("{@path(0)}>{@folder}/a{round}.pgm")
      @names[0].push("{@folder}/a{round}.pgm")
    }
    :save => copy_in(@path(0), flat(200, 2, 2).file())
    :save_too_much => copy_in(@path(0), flat(200, latest_map().size, latest_map().size).file())
    :save_half => copy_in(@path(0), half_saved())
    :back_up => {
      rename("{@path(0)}>old{round}-0.pgm")
      copy_in(@path(0), half_saved())
    }
  }
}

test "whatever came before it, a backup takes no name out of the game, and slows no save" (
  has_room: Bool,
  exports: [Export; 4],
) {
  in_empty_studio(() => {
    var desk = Desk { names: [["props/a.pgm"], ["props/b.pgm"], ["props/c.pgm"]] }
    for image in 0..3 { copy_in(desk.path(image), flat(100, 2, 2).file()) }
    _ = start_watcher(if has_room { "--size 6" } else { "--size 4" })
    acknowledge(1)
    for round, Export { prelude, is_whole_folder, pauses } in exports {
      desk.prepare(prelude, round)
      desk.expect_in_game_for([20ms, 40ms, 500ms, 1900ms][pauses[3]])
      if is_whole_folder { rename("{desk.folder}>old{round}") }
      for image in 0..3 {
        if not is_whole_folder { rename("{desk.path(image)}>old{round}-{image}.pgm") }
        desk.expect_in_game_for([0s, 20ms, 100ms, 500ms][pauses[image]])
        picture = flat(u8(round), 2, 2)
        copy_in(desk.path(image), picture.file())
        desk.expect_in_game_for(140ms)
        expect latest_map().pictures().get(desk.path(image)) == picture
      }
    }

    desk.expect_in_game_for(3s)
  })
}

type Fate = stays | moves | is_thrown_away | goes_with_folder | is_removed

test "however files come and go, a name shows only its own file's pixels" (
  steps: [(Fate, Side, Bool, Pause); 8],
) {
  in_empty_studio(() => {
    // Each folder's name begins with the gray of the only file that's ever in it.
    copy_in("0/albedo.pgm", flat('0', 2, 2).file())
    _ = start_watcher()
    for last, (fate, side, is_whole, pause) in steps {
      match fate {
        :stays => {}
        :moves => rename("{last}>{last}-attic/box")
        :is_thrown_away => throw_away("{last}/albedo.pgm")
        :goes_with_folder => throw_away("{last}")
        :is_removed => remove_file("art/{last}/albedo.pgm")
      }

      picture = flat(digit(last + 1), side, side)
      copy_in(
        "{last + 1}/albedo.pgm",
        if is_whole { picture.file() } else { half_saved(picture, missing: 3) },
      )
      for _ in 0..[0, 1, 5, 110][pause] {
        for map in next_maps(20ms) {
          expect map.pictures().all((name, shown) => shown.samples[0] == name[0])
        }
      }
    }
  })
}

type Deed =
  | save(Shade, Side, Side)
  | repaint(Shade)  // in the size that's showing
  | undo            // back to the pixels that are showing
  | save_half
  | remove
  | rename(Name)

// Most rounds have no trouble, so that saves pile up behind a lagging game.
type Luck = Int where 0 <= it <= 25

// Each of these costs the watcher its map.
type Loss = remove_map | put_back_map | empty_map | replace_sheet
data Trouble { is_killed: Bool = false, loss: Loss? = none }

table trouble(luck: Luck) -> Trouble {
  3 or 4 => Trouble { is_killed: true }
  5      => Trouble { loss: :remove_map }
  6      => Trouble { is_killed: true, loss: :remove_map }
  7      => Trouble { loss: :put_back_map }
  8      => Trouble { is_killed: true, loss: :put_back_map }
  9      => Trouble { loss: :replace_sheet }
  10     => Trouble { loss: :empty_map }
  else   => Trouble {}
}

// `backups` has earlier versions of map.json, oldest first, and `age` chooses one.
fn suffer(loss: Loss, backups: [List<u8>], age: Int) {
  older = backups.filter(backup => backup != output_file("map.json"))
  match loss {
    :put_back_map if older.last_items(age + 1).first() is some(backup) =>
      replace_file("map.json", backup)
    :remove_map | :put_back_map => remove_file("out/map.json")
    :empty_map => write_file("out/map.json", "")
    :replace_sheet => replace_file(latest_map().sheet, output_file(latest_map().sheet))
  }
}

// The deeds of a round are done at the same moment, and while the watcher is down if it's killed.
data Round { first: (Name, Deed), second: (Name, Deed)?, luck: Luck, game_lag: MapsBehind? }
type MapsBehind = Int where 0 <= it <= 3

fn do_deed(
  edit files: Map<Text, Picture?>,
  edit model: Model,
  name: Name,
  deed: Deed,
  is_watched: Bool,
) {
  file = name.file()
  if deed is :rename(other) {
    if other == name { return }
    files[other.file()] = files.swap_remove(file) else return
    rename("{file}>{other.file()}")
    if is_watched { model.rename(file, other.file()) }
    return
  }

  shown = model.shown(file) else drawing(name, 0, 3, 3)
  if deed is :remove {
    if files.swap_remove(file) is not none { remove_file("art/{file}") }
    return
  }

  picture: Picture? = match deed {
    :save(shade, width, height) => drawing(name, shade, width, height)
    :repaint(shade) => drawing(name, shade, shown.width, shown.height)
    :undo => shown
    :save_half | :remove | :rename(_) => none
  }

  write_file("art/{file}", picture?.file() else half_saved(flat('x', 2, 2), missing: 1))
  files[file] = picture
}

// Reads the map each second, since a removal comes later than a save.
fn check_for(seconds: Int, edit model: Model) {
  for _ in 0..seconds {
    wait(1s)
    model.check_map(latest_map())
  }

  model.check_settled(sheet_names().keys())
}

test "the maps agree with a plain model of the rules" (rounds: [Round; 20]) {
  compare_with_model("--size 6", rounds)
}

test "the maps agree with the model when there's a margin" (rounds: [Round; 20], is_wide: Bool) {
  compare_with_model(if is_wide { "--size 15 --margin 2" } else { "--size 10 --margin 1" }, rounds)
}

fn compare_with_model(options: Str, rounds: [Round]) {
  in_studio(() => {
    var watcher = start_watcher(options), model = Model.new(latest_map())
    var files = Map.of(["a.pgm", "b.pgm"], name => (Text(name), model.shown(name)))
    var backups = List<List<u8>>()
    for Round { first, second, luck, game_lag } in rounds {
      Trouble { is_killed, loss } = trouble(luck)
      is_map_lost = loss is not none
      _ = backups.push_unique(output_file("map.json"))
      if is_killed { watcher.signal(:kill) }
      if loss is some(what) { suffer(what, backups, game_lag else 0) }
      is_watched = not is_killed and not is_map_lost
      do_deed(edit files, edit model, first.0, first.1, is_watched)
      if second is some((name, deed)) { do_deed(edit files, edit model, name, deed, is_watched) }
      if is_killed { watcher = start_command("art out") } else if is_map_lost { wait(5s) }
      if not is_watched {
        model.restart(is_map_lost, is_map_lost and (is_killed or loss == :replace_sheet))
      }

      model.look_at(files)
      check_for(3, edit model)

      write_file("out/ack", "{model.acknowledge(game_lag else continue)}")
      check_for(1, edit model)
    }
  })
}

type Room = hall | yard | loft
type Tidying = move_image(Name, Room?, Name) | rename_room(Room, Room)

// Renames the folder, unless it has none of these files or the other has some. Returns their new
// paths.
fn rename_room(paths: List<Text>, from: Room, to: Room) -> List<Text> {
  if paths.any(path => path.starts_with(to.name)) { return paths }
  if not paths.any(path => path.starts_with(from.name)) { return paths }
  rename("{from.name}>{to.name}")
  paths.map(path => path.replace(from.name, to.name))
}

fn path_in(room: Room?, name: Str) -> Text {
  if room is some(folder) { "{folder.name}/{name}.pgm" } else { "{name}.pgm" }
}

// `paths` has each image's file. Nothing is renamed over anything else.
fn tidy(edit paths: List<Text>, tidying: Tidying) {
  match tidying {
    :move_image(image, room, name) => {
      to = path_in(room, name.name)
      if not paths.has(to) { rename("{replace(edit paths[Int(image)], to)}>{to}") }
    }
    :rename_room(from, to) => paths = rename_room(paths, from, to)
  }
}

test "however a full sheet's art is tidied, every map has each image in its place, under one name" (
  steps: [(Tidying, Pause); 12],
) {
  in_empty_studio(() => {
    var paths: List<Text> = ["a.pgm", "hall/a.pgm", "hall/b.pgm", "yard/a.pgm"]
    for image, path in paths { write_file("art/{path}", flat(u8(image), 2, 2).file()) }
    watcher = start_watcher("--size 8 --margin 1")
    first = latest_map()
    places = paths.map(path => first.images[path])
    var names = paths.map(path => Set.of([path]))
    for at, (tidying, pause) in steps {
      tidy(edit paths, tidying)
      for image, path in paths { names[image].add(path) }
      time = if at == steps.size - 1 { 3s } else { [0s, 20ms, 40ms, 1s][pause] }
      for map in next_maps(time, acknowledges: false) {
        expect map.sheet == first.sheet and map.images.size == places.size
        for image, place in places {
          expect names[image].any(name => map.images.get(name) == place)
        }
      }
    }

    for image, path in paths { expect latest_map().images.get(path) == places[image] }
    expect not watcher.stderr().contains("not updating")
  })
}

data Spot { room: Room?, artist: Artist }

fn Spot.path(self) -> Text { path_in(@room, @artist.name) }

type Chore = save(Spot, Small) | remove(Spot) | move(Spot, Spot) | move_room(Room, Room)

fn do_chore(edit files: Map<Text, Picture>, chore: Chore, level: u8) {
  match chore {
    :save(spot, side) => {
      files[spot.path()] = flat(level, side, 1)
      copy_in(spot.path(), files[spot.path()].file())
    }
    :remove(spot) => if files.swap_remove(spot.path()) is not none {
      remove_file("art/{spot.path()}")
    }
    :move(from, to) => {
      files[to.path()] = files.swap_remove(from.path()) else return
      rename("{from.path()}>{to.path()}")
    }
    :move_room(from, to) => {
      paths = rename_room(files.keys(), from, to)
      pictures = files.values()
      files.clear()
      for at, path in paths { files[path] = pictures[at] }
    }
  }
}

test "however renames, saves and removals overlap in time, the game ends up with the files' art" (
  steps: [(Chore, Pause); 24],
) {
  in_empty_studio(() => {
    var files = Map<Text, Picture>()
    for artist in Artist.all {
      do_chore(edit files, :save(Spot { room: none, artist }, 3), u8(100 + Int(artist)))
      do_chore(edit files, :save(Spot { room: :hall, artist }, 3), u8(200 + Int(artist)))
    }

    // There's just room for an image in every spot.
    _ = start_watcher("--size 6")
    for at, (chore, pause) in steps {
      do_chore(edit files, chore, u8(at))
      _ = next_maps([0s, 20ms, 300ms, 1700ms][pause], acknowledges: at % 3 == 0)
    }

    for _ in 0..6 { acknowledge(latest_map().map) }
    expect latest_map().pictures() == files
  })
}
