// These tests run the real main on a simulated machine. So do those in scenes/, which has a file
// for each subject.
import system
import unix
import server/scenarios {
  CommandResult, main_host, read_file, remove_file, run_command, start_command, wait, write_file,
}
import ./model { Model }
import ./studio { Picture, acknowledge, flat, half_saved, latest_map, save }
import ./scenes/helpers {
  Artist, Name, Pause, Shade, Side, Small, copy_in, drawing, next_maps, output_file, rename,
  replace_file, sheet_names, start_watcher,
}

with scenarios

// ART begins with a.pgm and b.pgm, which are 2 by 2 in their own letters.
pub fn in_studio(scene: fn()) {
  a = flat('a', 2, 2).file()
  b = flat('b', 2, 2).file()
  scenarios.run(main, autostart: false, files: [("art/a.pgm", a), ("art/b.pgm", b)], scene)
}

pub fn in_empty_studio(scene: fn()) {
  scenarios.run(main, autostart: false, files: [("art/notes.txt", List<u8>())], scene)
}

// The simulated disk keeps no birth times. One will do for every file, so long as none is removed.
data OneBirthTime {}

OneBirthTime is FileInfo {
  fn id_of(self, _file: system.OpenFile) -> FileInfo.id_of {
    :ok(unix.FileIdentity { mount: 1, created: 1 })
  }

  forward stat, stat_of, open_parent, read_folder, read_names, read_link_in, disk_space
  forward get_attribute, read_attributes, check_access, has_writer_in, real_path_of
  forward take_cause, forget_causes, are_new_files_private
}

fn main_with_birth_times() -> u8 {
  with FileInfo = OneBirthTime {} { main() }
}

pub fn in_studio_with_birth_times(scene: fn()) {
  scenarios.run(main_with_birth_times, autostart: false, scene)
}

test "a change goes into free space, and the old map still shows the old image" {
  in_studio(() => {
    watcher = start_watcher()
    first = latest_map()
    expect first.map == 1 and first.view() == "aabb/aabb/..../...."

    save("a", flat('A', 3, 1))
    expect latest_map().map == 2 and latest_map().view() == "..bb/..bb/AAA./...."
    expect first.view() == "aabb/aabb/..../...."
    expect watcher.stderr()
      == "map 1: 2 placed, 0 removed, on a fresh sheet\nmap 2: 1 placed, 0 removed\n"
  })
}

test "it refuses to start where it can't work" {
  in_studio(() => {
    expect run_command("nowhere out")
      == CommandResult { exit_code: 1, stderr: "livesheet: \"nowhere\": no such file or folder\n" }
    expect run_command("art art/out").exit_code == 2
    expect run_command("art out --size 0").exit_code == 2

    write_file("damaged/map.json", "[]")
    expect run_command("art damaged") is CommandResult { exit_code: 1, stderr, .. }
      and stderr.contains("map.json is damaged")
    expect read_file("damaged/map.json") == "[]"

    _ = start_watcher()
    expect run_command("art out")
      == CommandResult { exit_code: 1, stderr: "livesheet: out: another livesheet is using it\n" }
  })
}

test "any other margin is a wrong command line" {
  in_studio(() => {
    expect run_command("art out --margin {each("3", "128", "x", "-1")}").exit_code == 2
    expect not main_host().run_function(() => io.exists("out"))
  })
}

type Deed =
  | save(Shade, Side, Side)
  | repaint(Shade)  // in the size that's showing
  | undo            // back to the pixels that are showing
  | save_half
  | remove
  | rename(Name)

// Most rounds have no trouble, so that saves pile up behind a lagging game.
type Luck = Int where 0 <= it <= 25

// Each of these costs the watcher its map.
type Loss = remove_map | put_back_map | empty_map | replace_sheet
data Trouble { is_killed: Bool = false, loss: Loss? = none }

table trouble(luck: Luck) -> Trouble {
  3 or 4 => Trouble { is_killed: true }
  5      => Trouble { loss: :remove_map }
  6      => Trouble { is_killed: true, loss: :remove_map }
  7      => Trouble { loss: :put_back_map }
  8      => Trouble { is_killed: true, loss: :put_back_map }
  9      => Trouble { loss: :replace_sheet }
  10     => Trouble { loss: :empty_map }
  else   => Trouble {}
}

// `backups` has earlier versions of map.json, oldest first, and `age` chooses one.
fn suffer(loss: Loss, backups: [List<u8>], age: Int) {
  older = backups.filter(backup => backup != output_file("map.json"))
  match loss {
    :put_back_map if older.last_items(age + 1).first() is some(backup) =>
      replace_file("map.json", backup)
    :remove_map | :put_back_map => remove_file("out/map.json")
    :empty_map => write_file("out/map.json", "")
    :replace_sheet => replace_file(latest_map().sheet, output_file(latest_map().sheet))
  }
}

// The deeds of a round are done at the same moment, and while the watcher is down if it's killed.
data Round { first: (Name, Deed), second: (Name, Deed)?, luck: Luck, game_lag: MapsBehind? }
type MapsBehind = Int where 0 <= it <= 3

fn do_deed(
  edit files: Map<Text, Picture?>,
  edit model: Model,
  name: Name,
  deed: Deed,
  is_watched: Bool,
) {
  file = name.file()
  if deed is :rename(other) {
    if other == name { return }
    files[other.file()] = files.swap_remove(file) else return
    rename("{file}>{other.file()}")
    if is_watched { model.rename(file, other.file()) }
    return
  }

  shown = model.shown(file) else drawing(name, 0, 3, 3)
  if deed is :remove {
    if files.swap_remove(file) is not none { remove_file("art/{file}") }
    return
  }

  picture: Picture? = match deed {
    :save(shade, width, height) => drawing(name, shade, width, height)
    :repaint(shade) => drawing(name, shade, shown.width, shown.height)
    :undo => shown
    :save_half | :remove | :rename(_) => none
  }

  write_file("art/{file}", picture?.file() else half_saved(flat('x', 2, 2), missing: 1))
  files[file] = picture
}

// Reads the map each second, since a removal comes later than a save.
fn check_for(seconds: Int, edit model: Model) {
  for _ in 0..seconds {
    wait(1s)
    model.check_map(latest_map())
  }

  model.check_settled(sheet_names().keys())
}

test "the maps agree with a plain model of the rules" (rounds: [Round; 20]) {
  compare_with_model("--size 6", rounds)
}

test "the maps agree with the model when there's a margin" (rounds: [Round; 20], is_wide: Bool) {
  compare_with_model(if is_wide { "--size 15 --margin 2" } else { "--size 10 --margin 1" }, rounds)
}

fn compare_with_model(options: Str, rounds: [Round]) {
  in_studio(() => {
    var watcher = start_watcher(options), model = Model.new(latest_map())
    var files = Map.of(["a.pgm", "b.pgm"], name => (Text(name), model.shown(name)))
    var backups = List<List<u8>>()
    for Round { first, second, luck, game_lag } in rounds {
      Trouble { is_killed, loss } = trouble(luck)
      is_map_lost = loss is not none
      _ = backups.push_unique(output_file("map.json"))
      if is_killed { watcher.signal(:kill) }
      if loss is some(what) { suffer(what, backups, game_lag else 0) }
      is_watched = not is_killed and not is_map_lost
      do_deed(edit files, edit model, first.0, first.1, is_watched)
      if second is some((name, deed)) { do_deed(edit files, edit model, name, deed, is_watched) }
      if is_killed { watcher = start_command("art out") } else if is_map_lost { wait(5s) }
      if not is_watched {
        model.restart(is_map_lost, is_map_lost and (is_killed or loss == :replace_sheet))
      }

      model.look_at(files)
      check_for(3, edit model)

      write_file("out/ack", "{model.acknowledge(game_lag else continue)}")
      check_for(1, edit model)
    }
  })
}

type Room = hall | yard | loft
type Tidying = move_image(Name, Room?, Name) | rename_room(Room, Room)

// Renames the folder, unless it has none of these files or the other has some. Returns their new
// paths.
fn rename_room(paths: List<Text>, from: Room, to: Room) -> List<Text> {
  if paths.any(path => path.starts_with(to.name)) { return paths }
  if not paths.any(path => path.starts_with(from.name)) { return paths }
  rename("{from.name}>{to.name}")
  paths.map(path => path.replace(from.name, to.name))
}

fn path_in(room: Room?, name: Str) -> Text {
  if room is some(folder) { "{folder.name}/{name}.pgm" } else { "{name}.pgm" }
}

// `paths` has each image's file. Nothing is renamed over anything else.
fn tidy(edit paths: List<Text>, tidying: Tidying) {
  match tidying {
    :move_image(image, room, name) => {
      to = path_in(room, name.name)
      if not paths.has(to) { rename("{replace(edit paths[Int(image)], to)}>{to}") }
    }
    :rename_room(from, to) => paths = rename_room(paths, from, to)
  }
}

test "however a full sheet's art is tidied, every map has each image in its place, under one name" (
  steps: [(Tidying, Pause); 12],
) {
  in_empty_studio(() => {
    var paths: List<Text> = ["a.pgm", "hall/a.pgm", "hall/b.pgm", "yard/a.pgm"]
    for image, path in paths { write_file("art/{path}", flat(u8(image), 2, 2).file()) }
    watcher = start_watcher("--size 8 --margin 1")
    first = latest_map()
    places = paths.map(path => first.images[path])
    var names = paths.map(path => Set.of([path]))
    for at, (tidying, pause) in steps {
      tidy(edit paths, tidying)
      for image, path in paths { names[image].add(path) }
      time = if at == steps.size - 1 { 3s } else { [0s, 20ms, 40ms, 1s][pause] }
      for map in next_maps(time, acknowledges: false) {
        expect map.sheet == first.sheet and map.images.size == places.size
        for image, place in places {
          expect names[image].any(name => map.images.get(name) == place)
        }
      }
    }

    for image, path in paths { expect latest_map().images.get(path) == places[image] }
    expect not watcher.stderr().contains("not updating")
  })
}

data Spot { room: Room?, artist: Artist }

fn Spot.path(self) -> Text { path_in(@room, @artist.name) }

type Chore = save(Spot, Small) | remove(Spot) | move(Spot, Spot) | move_room(Room, Room)

fn do_chore(edit files: Map<Text, Picture>, chore: Chore, level: u8) {
  match chore {
    :save(spot, side) => {
      files[spot.path()] = flat(level, side, 1)
      copy_in(spot.path(), files[spot.path()].file())
    }
    :remove(spot) => if files.swap_remove(spot.path()) is not none {
      remove_file("art/{spot.path()}")
    }
    :move(from, to) => {
      files[to.path()] = files.swap_remove(from.path()) else return
      rename("{from.path()}>{to.path()}")
    }
    :move_room(from, to) => {
      paths = rename_room(files.keys(), from, to)
      pictures = files.values()
      files.clear()
      for at, path in paths { files[path] = pictures[at] }
    }
  }
}

test "however renames, saves and removals overlap in time, the game ends up with the files' art" (
  steps: [(Chore, Pause); 24],
) {
  in_empty_studio(() => {
    var files = Map<Text, Picture>()
    for artist in Artist.all {
      do_chore(edit files, :save(Spot { room: none, artist }, 3), u8(100 + Int(artist)))
      do_chore(edit files, :save(Spot { room: :hall, artist }, 3), u8(200 + Int(artist)))
    }

    // There's just room for an image in every spot.
    _ = start_watcher("--size 6")
    for at, (chore, pause) in steps {
      do_chore(edit files, chore, u8(at))
      _ = next_maps([0s, 20ms, 300ms, 1700ms][pause], acknowledges: at % 3 == 0)
    }

    for _ in 0..6 { acknowledge(latest_map().map) }
    expect latest_map().pictures() == files
  })
}
