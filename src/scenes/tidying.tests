// Drawn runs of renames, by themselves and among saves and removals.
import server/scenarios { remove_file, write_file }
import ../main { in_empty_studio }
import ../studio { Picture, acknowledge, flat, latest_map }
import ./helpers { Artist, Name, Pause, Small, copy_in, next_maps, rename, start_watcher }

with scenarios

type Room = hall | yard | loft
type Tidying = move_image(Name, Room?, Name) | rename_room(Room, Room)

// Renames the folder, unless it has none of these files or the other has some. Returns their new
// paths.
fn rename_room(paths: List<Text>, from: Room, to: Room) -> List<Text> {
  if paths.any(path => path.starts_with(to.name)) { return paths }
  if not paths.any(path => path.starts_with(from.name)) { return paths }
  rename("{from.name}>{to.name}")
  paths.map(path => path.replace(from.name, to.name))
}

fn path_in(room: Room?, name: Str) -> Text {
  if room is some(folder) { "{folder.name}/{name}.pgm" } else { "{name}.pgm" }
}

// `paths` has each image's file. Nothing is renamed over anything else.
fn tidy(edit paths: List<Text>, tidying: Tidying) {
  match tidying {
    :move_image(image, room, name) => {
      to = path_in(room, name.name)
      if not paths.has(to) { rename("{replace(edit paths[Int(image)], to)}>{to}") }
    }
    :rename_room(from, to) => paths = rename_room(paths, from, to)
  }
}

test "however a full sheet's art is tidied, every map has each image in its place, under one name" (
  steps: [(Tidying, Pause); 12],
) {
  in_empty_studio(() => {
    var paths: List<Text> = ["a.pgm", "hall/a.pgm", "hall/b.pgm", "yard/a.pgm"]
    for image, path in paths { write_file("art/{path}", flat(u8(image), 2, 2).file()) }
    watcher = start_watcher("--size 8 --margin 1")
    first = latest_map()
    places = paths.map(path => first.images[path])
    var names = paths.map(path => Set.of([path]))
    for at, (tidying, pause) in steps {
      tidy(edit paths, tidying)
      for image, path in paths { names[image].add(path) }
      time = if at == steps.size - 1 { 3s } else { [0s, 20ms, 40ms, 1s][pause] }
      for map in next_maps(time, acknowledges: false) {
        expect map.sheet == first.sheet and map.images.size == places.size
        for image, place in places {
          expect names[image].any(name => map.images.get(name) == place)
        }
      }
    }

    for image, path in paths { expect latest_map().images.get(path) == places[image] }
    expect not watcher.stderr().contains("not updating")
  })
}

data Spot { room: Room?, artist: Artist }

fn Spot.path(self) -> Text { path_in(@room, @artist.name) }

type Chore = save(Spot, Small) | remove(Spot) | move(Spot, Spot) | move_room(Room, Room)

fn do_chore(edit files: Map<Text, Picture>, chore: Chore, level: u8) {
  match chore {
    :save(spot, side) => {
      files[spot.path()] = flat(level, side, 1)
      copy_in(spot.path(), files[spot.path()].file())
    }
    :remove(spot) => if files.swap_remove(spot.path()) is not none {
      remove_file("art/{spot.path()}")
    }
    :move(from, to) => {
      files[to.path()] = files.swap_remove(from.path()) else return
      rename("{from.path()}>{to.path()}")
    }
    :move_room(from, to) => {
      paths = rename_room(files.keys(), from, to)
      pictures = files.values()
      files.clear()
      for at, path in paths { files[path] = pictures[at] }
    }
  }
}

test "however renames, saves and removals overlap in time, the game ends up with the files' art" (
  steps: [(Chore, Pause); 24],
) {
  in_empty_studio(() => {
    var files = Map<Text, Picture>()
    for artist in Artist.all {
      do_chore(edit files, :save(Spot { room: none, artist }, 3), u8(100 + Int(artist)))
      do_chore(edit files, :save(Spot { room: :hall, artist }, 3), u8(200 + Int(artist)))
    }

    // There's just room for an image in every spot.
    _ = start_watcher("--size 6")
    for at, (chore, pause) in steps {
      do_chore(edit files, chore, u8(at))
      _ = next_maps([0s, 20ms, 300ms, 1700ms][pause], acknowledges: at % 3 == 0)
    }

    for _ in 0..6 { acknowledge(latest_map().map) }
    expect latest_map().pictures() == files
  })
}
