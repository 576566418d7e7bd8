// What the scenes in this folder share. studio.tests has the artist's images and the game.
import io
import server/scenarios {
  HostProcess, main_host, read_file_bytes, remove_file, start_command, wait, write_file,
}
import ../studio { GameMap, Picture, flat, latest_map, save }

// Running the watcher.

pub fn start_watcher(options: Str = "--size 4") -> HostProcess {
  process = start_command("art out {options}")
  wait(1s)
  process
}

pub type Break = restart | resize | start_over | lose_map | lose_map_while_down

// Returns the watcher that's running afterward.
pub fn interrupt(watcher: HostProcess, how: Break) -> HostProcess {
  if how is :restart | :resize | :lose_map_while_down { watcher.signal(:kill) }
  if how is :lose_map | :lose_map_while_down { remove_file("out/map.json") }
  match how {
    :restart | :lose_map_while_down => return start_watcher()
    :resize => return start_watcher("--size 5")
    :start_over => {
      main_host().run_function(() => io.rename("art", "away"))
      wait(1s)
      main_host().run_function(() => io.rename("away", "art"))
      wait(5s)
    }
    :lose_map => wait(6s)
  }

  watcher
}

// What tests draw.

pub type Artist = a | b | c
pub type Small = Int where 1 <= it <= 3

pub type Name = a | b | c | d
pub type Side = Int where 1 <= it <= 4
pub type Shade = Int where 0 <= it <= 3

// Chooses among the four pauses that a test lists.
pub type Pause = Int where 0 <= it <= 3

pub fn Name.file(self) -> Text {
  if self is :d { "d.tile.pgm" } else { "{@name}.pgm" }
}

// Pictures.

pub fn digit(number: Int) -> u8 { u8('0') + u8(number) }

pub fn stripes(row: List<u8>, height: Int) -> Picture {
  Picture { width: row.size, height, samples: List.filled(height, row).join([]) }
}

// No two samples are the same, in any versions of any images, unless the name and the shade are.
pub fn drawing(name: Name, shade: Shade, width: Int, height: Int) -> Picture {
  samples = List.filled_by(width * height, at => u8(Int(name) * 64 + shade * 16 + at))
  Picture { width, height, samples }
}

// What artists do.

// Writes the file in place, as `cp` does, and makes its folder.
pub fn copy_in(path: Str, contents: [u8]) {
  main_host().run_function(() => {
    top = io.Folder.open_to_edit("art")
    if path.cut_last('/') is (folder, some(_)) { top.make_folders(folder) }
    file = top.open_to_write(path)
    file.resize(0)
    file.write_at(0, contents)
  })
}

// Makes renames such as "a.pgm>b.pgm b.pgm>c.pgm", one straight after another, and any folders
// that they need.
pub fn rename(renames: Str) {
  main_host().run_function(() => {
    for pair in renames.words() {
      (from, some(to)) = pair.cut('>') else panic("a rename has two names")
      top = io.Folder.open_to_edit("art")
      if to.cut_last('/') is (folder, some(_)) { top.make_folders(folder) }
      top.rename(from, to)
    }
  })
}

// Fills the sheet with versions of `a` that the game may be on, so that the next save has to wait.
pub fn use_up_the_room() {
  for letter in "12".bytes { save("a", flat(letter, 2, 2)) }
  expect latest_map().map == 3 and latest_map().view() == "..bb/..bb/..22/..22"
}

// OUT, and what the game sees there.

pub fn output_file(name: Str) -> List<u8> {
  read_file_bytes("out/{name}") else panic("{name} is gone")
}

// Puts a new file in its place, as version control or a backup program would.
pub fn replace_file(name: Str, contents: [u8]) {
  main_host().run_function(() => io.Folder.open_to_edit("out").save(name, contents))
}

pub fn sheet_names() -> Set<Text> {
  names = main_host().run_function(() => io.list_names("out"))
  Set.of(names.filter(name => name.starts_with("sheet-")))
}

// The maps that come in that time.
pub fn next_maps(time: Duration, acknowledges: Bool = true) -> List<GameMap> {
  var maps = List<GameMap>(), last = latest_map().map
  for _ in 0..time.ms() / 20 {
    wait(20ms)
    map = latest_map()
    if replace(edit last, map.map) == map.map { continue }
    if acknowledges { write_file("out/ack", "{map.map}") }
    maps.push(map)
  }

  maps
}

pub fn cell_of(name: Str) -> Picture { latest_map().cell_pictures()["{name}.pgm"] }

// Each image's name and first sample, as in "a.pgm 10, b.pgm 20".
pub fn grays() -> Text {
  latest_map().pictures().map((name, picture) => "{name} {picture.samples[0]}").sorted().join(", ")
}
