// The artist and the game of a scene. The game knows only what README.md says about the files.
import json
import server/scenarios { read_file, read_file_bytes, wait, write_file }

pub fn save(name: Str, picture: Picture) { save_file(name, picture.file()) }

pub fn save_file(name: Str, contents: [u8]) {
  write_file("art/{name}.pgm", contents)
  wait(1s)
}

pub fn acknowledge(map: Int) {
  write_file("out/ack", "{map}\n")
  wait(1s)
}

// The width of the cell of an image that's this wide.
pub fn with_margin(length: Int, margin: Int) -> Int {
  var rounded = length
  while margin > 0 and rounded % margin != 0 { rounded += 1 }
  rounded + 2 * margin
}

pub data Place { x: Int, y: Int, width: Int, height: Int }

pub data GameMap {
  map: Int,
  sheet: Text,
  size: Int,
  margin: Int = 0,
  offset: Int,
  images: Map<Text, Place>,
}

GameMap is json.Json

pub fn latest_map() -> GameMap {
  text = read_file("out/map.json") else panic("there's no map")
  json.decode<GameMap>(text) catch e { panic("the map is unreadable: {e}") }
}

// The sheet as a game on this map sees it now, with a slash between rows and a dot where the map
// has no image.
pub fn GameMap.view(self) -> Text {
  sheet = read_file_bytes("out/{@sheet}") else panic("{@sheet} is gone")
  var rows = List.filled(@size, List.filled(@size, u8('.')))
  for _, place in @images {
    for y in place.y..place.y + place.height {
      for x in place.x..place.x + place.width {
        if rows[y][x] != '.' { panic("two images overlap") }
        rows[y][x] = sheet[@offset + (y * @size + x) * 4]
      }
    }
  }

  rows.map(row => row.utf8_lossy()).join("/")
}

// A gray image, as its samples from the top left.
pub data Picture { width: Int, height: Int, samples: List<u8> }

pub fn Picture.file(self) -> List<u8> { concat(["P5 {@width} {@height} 255\n", @samples]) }

// A picture in one gray. If that's a letter, `GameMap.view` shows it as one.
pub fn flat(level: u8, width: Int, height: Int) -> Picture {
  Picture { width, height, samples: List.filled(width * height, level) }
}

// The picture's file without its last bytes. With no arguments, it ends inside its header.
pub fn half_saved(picture: Picture = flat(0, 2, 2), missing: Int = 9) -> List<u8> {
  var file = picture.file()
  file.truncate(file.size - missing)
  file
}

// Each image as a game on this map sees it now.
pub fn GameMap.pictures(self) -> Map<Text, Picture> { @pictures_at(@images) }

pub fn GameMap.cells(self) -> Map<Text, Place> {
  Map.of_pairs(
    @images.map(
      (name, place) => (
        copy name,
        Place {
          x: place.x - @margin,
          y: place.y - @margin,
          width: with_margin(place.width, @margin),
          height: with_margin(place.height, @margin),
        },
      )
    )
  )
}

pub fn GameMap.cell_pictures(self) -> Map<Text, Picture> { @pictures_at(@cells()) }

fn GameMap.pictures_at(self, places: Map<Text, Place>) -> Map<Text, Picture> {
  sheet = read_file_bytes("out/{@sheet}") else panic("{@sheet} is gone")
  var pictures = Map<Text, Picture>()
  for name, Place { x, y, width, height } in places {
    var samples = List<u8>()
    for row in y..y + height {
      for column in x..x + width { samples.push(sheet[@offset + (row * @size + column) * 4]) }
    }

    pictures[name] = Picture { width, height, samples }
  }

  pictures
}
