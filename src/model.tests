// A plain model of the rules in NOTES.md, to compare the whole watcher's maps with. It remembers
// the maps themselves, and knows nothing of held space, gaps or how a sheet is packed.
import ./studio { GameMap, Picture, Place, with_margin }

type Pictures = Map<Text, Picture>

// A map, and what it showed when the game first read it.
data Seen { map: GameMap, pictures: Pictures, cells: Pictures }

fn Seen.new(map: GameMap) -> Seen {
  Seen { map, pictures: map.pictures(), cells: map.cell_pictures() }
}

pub type Model {
  // Each image's last complete save that the watcher can know of.
  wanted: Pictures = Map(),
  // What it has wanted since the last check, which includes saves that were replaced meanwhile.
  was_wanted: Pictures = Map(),
  // The maps that the game may be on, oldest first. It misses one that's replaced at once.
  seen: List<Seen>,
  acknowledged: Int = 0,
  is_map_lost: Bool = false,
  are_pixels_lost: Bool = false,
}

pub fn Model.new(first: GameMap) -> Model {
  pictures = first.pictures()
  Model { wanted: pictures, was_wanted: pictures, seen: [Seen(first)] }
}

fn Model.latest(self) -> Seen { @seen[@seen.size - 1] }

pub fn Model.shown(self, name: Str) -> Picture? { @latest().pictures.get(name) }

// `files` has every file that exists, with none for one that's half saved. A save that was waiting
// for room then waits for that one to end.
pub fn Model.look_at(edit self, files: Map<Text, Picture?>) {
  @wanted.retain((name, _) => files.has(name))
  for name, file in files {
    was_wanted = @wanted.swap_remove(name) is not none
    if file is not none or was_wanted { @wanted[name] = file else @shown(name) else continue }
  }
}

// A restart forgets the saves that were waiting. If it can't go on from the last map's pixels, it
// has only the files to go by.
pub fn Model.restart(edit self, is_map_lost: Bool, are_pixels_lost: Bool) {
  @is_map_lost = is_map_lost
  @are_pixels_lost = are_pixels_lost
  @wanted = if are_pixels_lost { Map() } else { @latest().pictures }
}

// Moves the game on to the map that's `lag` before the latest, unless it's past that one.
pub fn Model.acknowledge(edit self, lag: Int) -> Int {
  @seen.remove_range(0, max(@seen.size - 1 - lag, 0))
  @acknowledged = @seen[0].map.map
  @acknowledged
}

// Rules 1 and 8.
pub fn check_cells(map: GameMap) {
  // This panics at a pixel that's in two cells or off the sheet.
  _ = GameMap { ..map, images: map.cells() }.view()

  cells = map.cell_pictures()
  for name, picture in map.pictures() {
    Place { x, y, .. } = map.images[name]
    expect map.margin == 0 or (x % map.margin == 0 and y % map.margin == 0)
    expect cells[name] == framed(picture, map.margin, name.ends_with(".tile.pgm"))
  }
}

// What the picture's cell has to hold.
fn framed(picture: Picture, margin: Int, is_tile: Bool = false) -> Picture {
  (width, height) = (with_margin(picture.width, margin), with_margin(picture.height, margin))
  samples = List.filled_by(width * height, at => {
    x = step_inside(at % width - margin, picture.width, is_tile)
    y = step_inside(at / width - margin, picture.height, is_tile)
    picture.samples[y * picture.width + x]
  })

  Picture { width, height, samples }
}

fn step_inside(from: Int, length: Int, is_tile: Bool) -> Int {
  stride = if is_tile { length } else { 1 }
  var at = from
  while at < 0 { at += stride }
  while at >= length { at -= stride }
  at
}

// Checks what has to be true at any moment.
pub fn Model.check_map(edit self, map: GameMap) {
  before = @latest()
  now = Seen(map)

  check_cells(map)

  // Rule 2.
  for earlier in @seen { expect Seen(earlier.map) == earlier }

  // Rule 5.
  if map == before.map { return }
  expect map.map > before.map.map and map.margin == before.map.margin

  // Rules 4 and 5: an image is all of one complete save, and never goes back to an older one.
  for name, picture in now.pictures {
    expect [before.pictures, @was_wanted, @wanted].any(source => source.get(name) == picture)
  }

  if replace(edit @is_map_lost, false) {
    expect @seen.all(earlier => earlier.map.sheet != map.sheet)

    // Rule 7.
    expect @are_pixels_lost
      or before.pictures.all((name, _) => now.pictures.has(name) or not @wanted.has(name))
  } else {
    @check_step(before, now)
  }

  @seen.push(now)
}

fn Model.check_step(self, before: Seen, now: Seen) {
  var unshown = List<Picture>()
  for source in [@was_wanted, @wanted] {
    for name, picture in source {
      if before.pictures.get(name) != picture { _ = unshown.push_unique(picture) }
    }
  }

  // Only a change makes a map.
  expect not unshown.is_empty() or before.pictures.any((name, _) => not @wanted.has(name))

  is_same_sheet = now.map.sheet == before.map.sheet
  for name, picture in before.pictures {
    // Rule 6: no image is dropped.
    expect now.pictures.has(name) or not @wanted.has(name)

    // Rule 3.
    if is_same_sheet and @wanted.get(name) == picture and @was_wanted.get(name) == picture {
      expect now.map.images[name] == before.map.images[name]
    }
  }

  // A fresh sheet waits for the game, and is for an image that fits in no gap.
  if is_same_sheet { return }
  expect @acknowledged > 0 and @seen[0].map.sheet == before.map.sheet and not unshown.is_empty()
  if unshown is [only] {
    expect not has_gap(now.map.size, before.map.cells().values(), framed(only, now.map.margin))
  }
}

// Checks what has to be true once the watcher has had time for all that has happened.
pub fn Model.check_settled(edit self, sheets: [Text]) {
  Seen { map, pictures, cells } = @latest()
  expect not @is_map_lost and pictures.all((name, _) => @wanted.has(name))
  if @acknowledged > 0 and @seen[0].map.sheet == map.sheet { expect sheets == [map.sheet] }

  // Rule 6: a save that isn't showing has no room.
  has_every_map = @seen.size == map.map - max(@acknowledged, 1) + 1
  in_use =
    @seen.filter(each => each.map.sheet == map.sheet).flat_map(each => each.map.cells().values())
  for name, picture in @wanted {
    if pictures.get(name) == picture { continue }
    cell = framed(picture, map.margin)
    if has_every_map { expect not has_gap(map.size, in_use, cell) }
    if @acknowledged < map.map { continue }

    // Nor would it have on a fresh sheet, as far as any packing is sure to find.
    expect cells.get(name) is not some(was) or cell.width > was.width or cell.height > was.height
    var together = copy cells
    together[name] = cell
    expect together.values().sum(each => each.width) > map.size
    expect together.values().sum(each => each.height) > map.size
  }

  @was_wanted = @wanted
}

fn has_gap(size: Int, in_use: [Place], picture: Picture) -> Bool {
  for y in 0..=size - picture.height {
    for x in 0..=size - picture.width {
      is_clear = in_use.all(used => {
        used.x >= x + picture.width
          or used.y >= y + picture.height
          or x >= used.x + used.width
          or y >= used.y + used.height
      })

      if is_clear { return true }
    }
  }

  false
}
