// A plain model of the rules in NOTES.md, to compare the whole watcher's maps with. It remembers
// the maps themselves, and knows nothing of held space, gaps or how a sheet is packed.
import ./studio { GameMap, Picture, Place, with_margin }

type Pictures = Map<Text, Picture>

// A map, and what it showed when the game first read it.
data Seen { map: GameMap, pictures: Pictures, cells: Pictures }

fn Seen.new(map: GameMap) -> Seen {
  Seen { map, pictures: map.pictures(), cells: map.cell_pictures() }
}

pub type Model {
  // Each image's last complete save that the watcher can know of.
  wanted: Pictures = Map(),
  // What it has wanted since the last check, which includes saves that were replaced meanwhile.
  was_wanted: Pictures = Map(),
  // The maps that the game may be on, oldest first. It misses one that's replaced at once.
  seen: List<Seen>,
  // The images that have to keep their places, by their new names.
  old_names: Map<Text, Text> = Map(),
  // The versions that may keep theirs, if there's room for what's been saved under their old names.
  backups: Pictures = Map(),
  acknowledged: Int = 0,
  is_map_lost: Bool = false,
  are_pixels_lost: Bool = false,
}

pub fn Model.new(first: GameMap) -> Model {
  pictures = first.pictures()
  Model { wanted: pictures, was_wanted: pictures, seen: [Seen(first)] }
}

fn Model.latest(self) -> Seen { @seen[@seen.size - 1] }

pub fn Model.shown(self, name: Str) -> Picture? {
  if @old_names.get(name) is some(old_name) { return @latest().pictures[old_name] }
  if @old_names.values().has(name) { none } else { @latest().pictures.get(name) }
}

// A rename that the watcher is there to see.
pub fn Model.rename(edit self, from: Str, to: Str) {
  changes_margin = @latest().map.margin > 0 and from.contains(".tile") != to.contains(".tile")
  if @shown(from) is none or @shown(to) is not none or changes_margin { return }
  old_name = @old_names.swap_remove(from) else from
  if old_name != to { @old_names[to] = old_name }
  if @wanted.swap_remove(from) is some(picture) { @wanted[to] = picture }
  if @was_wanted.swap_remove(from) is some(picture) { @was_wanted[to] = picture }
}

// A save under a name that an image has only just left is a save of that image, by rule 10.
fn Model.find_backups(edit self, files: Map<Text, Picture?>) {
  for name, old_name in copy @old_names {
    if not files.has(old_name) or @old_names.has(old_name) { continue }
    _ = @old_names.swap_remove(name)
    @backups[name] = @latest().pictures[old_name]
    @wanted[old_name] = @backups[name]
  }
}

// `files` has every file that exists, with none for one that's half saved. A save that was waiting
// for room then waits for that one to end.
pub fn Model.look_at(edit self, files: Map<Text, Picture?>) {
  @find_backups(files)
  @wanted.retain((name, _) => files.has(name))
  for name, file in files {
    was_wanted = @wanted.swap_remove(name) is not none
    if file is not none or was_wanted { @wanted[name] = file else @shown(name) else continue }
  }
}

// A restart forgets the saves that were waiting. If it can't go on from the last map's pixels, it
// has only the files to go by.
pub fn Model.restart(edit self, is_map_lost: Bool, are_pixels_lost: Bool) {
  @is_map_lost = is_map_lost
  @are_pixels_lost = are_pixels_lost
  @wanted = if are_pixels_lost { Map() } else { @latest().pictures }
}

// Moves the game on to the map that's `lag` before the latest, unless it's past that one.
pub fn Model.acknowledge(edit self, lag: Int) -> Int {
  @seen.remove_range(0, max(@seen.size - 1 - lag, 0))
  @acknowledged = @seen[0].map.map
  @acknowledged
}

// Rules 1 and 8.
pub fn check_cells(map: GameMap) {
  // This panics at a pixel that's in two cells or off the sheet.
  _ = GameMap { ..map, images: map.cells() }.view()

  cells = map.cell_pictures()
  for name, picture in map.pictures() {
    Place { x, y, .. } = map.images[name]
    expect map.margin == 0 or (x % map.margin == 0 and y % map.margin == 0)
    expect cells[name] == framed(picture, map.margin, name.ends_with(".tile.pgm"))
  }
}

// What the picture's cell has to hold.
fn framed(picture: Picture, margin: Int, is_tile: Bool = false) -> Picture {
  (width, height) = (with_margin(picture.width, margin), with_margin(picture.height, margin))
  samples = List.filled_by(width * height, at => {
    x = step_inside(at % width - margin, picture.width, is_tile)
    y = step_inside(at / width - margin, picture.height, is_tile)
    picture.samples[y * picture.width + x]
  })

  Picture { width, height, samples }
}

fn step_inside(from: Int, length: Int, is_tile: Bool) -> Int {
  stride = if is_tile { length } else { 1 }
  var at = from
  while at < 0 { at += stride }
  while at >= length { at -= stride }
  at
}

// Checks what has to be true at any moment.
pub fn Model.check_map(edit self, map: GameMap) {
  var before = @latest()
  now = Seen(map)

  check_cells(map)

  // Rule 2.
  for earlier in @seen { expect Seen(earlier.map) == earlier }

  // Rule 5.
  if map == before.map { return }
  expect map.map > before.map.map and map.margin == before.map.margin

  renames = @follow_renames(edit before, now)

  // Rules 4 and 5: an image is all of one complete save, and never goes back to an older one.
  for name, picture in now.pictures {
    expect [before.pictures, @was_wanted, @wanted].any(source => source.get(name) == picture)
  }

  if replace(edit @is_map_lost, false) {
    expect @seen.all(earlier => earlier.map.sheet != map.sheet)

    // Rule 7.
    expect @are_pixels_lost
      or before.pictures.all((name, _) => now.pictures.has(name) or not @wanted.has(name))
  } else {
    @check_step(before, now, renames)
  }

  @seen.push(now)
}

// Gives the images of `before` the names that they've taken since. Returns how many have.
fn Model.follow_renames(edit self, edit before: Seen, now: Seen) -> Int {
  for name, picture in @backups {
    if now.pictures.get(name) != picture { continue }
    @was_wanted[name] = picture
    _ = @wanted.get_or_insert(name, picture)
  }

  was = copy before
  var taken = Map<Text, Text>()
  while @old_names.keys().first_where(name => {
    not now.pictures.has(@old_names[name]) or taken.has(@old_names[name])
  }) is some(name) {
    old_name = @old_names.swap_remove(name) else panic("it was just found")
    taken[name] = old_name
    _ = before.pictures.swap_remove(old_name)
    _ = before.map.images.swap_remove(old_name)
  }

  for name, old_name in taken {
    before.pictures[name] = was.pictures[old_name]
    before.map.images[name] = was.map.images[old_name]
  }

  // Rule 9: no image has both names. Rule 6 then sees that it has one.
  expect @old_names.all((name, _) => was.pictures.has(name) or not now.pictures.has(name))
  taken.size
}

fn Model.check_step(self, before: Seen, now: Seen, renames: Int) {
  var unshown = List<(Text, Picture)>()
  for source in [@was_wanted, @wanted] {
    for name, picture in source {
      if before.pictures.get(name) != picture { _ = unshown.push_unique((copy name, picture)) }
    }
  }

  // Only a change makes a map.
  expect renames > 0
    or not unshown.is_empty()
    or before.pictures.any((name, _) => not @wanted.has(name))

  is_same_sheet = now.map.sheet == before.map.sheet
  for name, picture in before.pictures {
    // Rule 6: no image is dropped.
    expect now.pictures.has(name) or not @wanted.has(name)

    // Rule 3.
    if is_same_sheet and @wanted.get(name) == picture and @was_wanted.get(name) == picture {
      expect now.map.images[name] == before.map.images[name]
    }
  }

  // A fresh sheet waits for the game, and is for an image that fits in no gap.
  if is_same_sheet { return }
  expect @acknowledged > 0 and @seen[0].map.sheet == before.map.sheet and not unshown.is_empty()
  if unshown is [(_, only)] {
    expect not has_gap(now.map.size, before.map.cells().values(), framed(only, now.map.margin))
  }
}

// Checks what has to be true once the watcher has had time for all that has happened.
pub fn Model.check_settled(edit self, sheets: [Text]) {
  Seen { map, pictures, cells } = @latest()
  expect @old_names.is_empty()
  expect not @is_map_lost and pictures.all((name, _) => @wanted.has(name))
  if @acknowledged > 0 and @seen[0].map.sheet == map.sheet { expect sheets == [map.sheet] }

  // Rule 6: a save that isn't showing has no room, or would delay one that's waiting for the game.
  has_every_map = @seen.size == map.map - max(@acknowledged, 1) + 1
  for name, picture in @wanted {
    if pictures.get(name) == picture { continue }
    cell = framed(picture, map.margin)
    if has_every_map {
      expect free_places(map.size, @in_use(0), cell).all(place => @would_delay_another(name, place))
    }

    if @acknowledged < map.map { continue }

    // Nor would it have on a fresh sheet, as far as any packing is sure to find.
    expect cells.get(name) is not some(was) or cell.width > was.width or cell.height > was.height
    var together = copy cells
    together[name] = cell
    expect together.values().sum(each => each.width) > map.size
    expect together.values().sum(each => each.height) > map.size
  }

  @was_wanted = @wanted
  @backups.clear()
}

// The cells that the game may be showing, once it has moved on by that many maps.
fn Model.in_use(self, moves: Int) -> List<Place> {
  @seen[moves..]
    .filter(each => each.map.sheet == @latest().map.sheet)
    .flat_map(each => each.map.cells().values())
}

// How many maps the game has to move on by for this cell to have a place, beside those `taken`.
fn Model.moves_until_room(self, cell: Picture, taken: List<Place>) -> Int? {
  for moves in 0..@seen.size {
    if has_gap(@latest().map.size, @in_use(moves) + taken, cell) { return moves }
  }

  none
}

// Sharing space among several is a heuristic, so then it's enough that one of them could use it.
fn Model.would_delay_another(self, name: Str, place: Place) -> Bool {
  Seen { map, pictures, .. } = @latest()
  others = @wanted
    .filter((other, picture) => other != name and pictures.get(other) != picture)
    .map((_, picture) => framed(picture, map.margin))
    .filter(cell => @moves_until_room(cell, []) is not none)
  if others.all(cell => @moves_until_room(cell, []) == 0) { return false }
  if others is [only] {
    return @moves_until_room(only, [place]) != @moves_until_room(only, [])
  }

  in_use = map.cells().values()
  others.any(
    cell => free_places(map.size, in_use + [place], cell) != free_places(map.size, in_use, cell)
  )
}

fn has_gap(size: Int, in_use: [Place], picture: Picture) -> Bool {
  not free_places(size, in_use, picture).is_empty()
}

fn free_places(size: Int, in_use: [Place], picture: Picture) -> List<Place> {
  var places = List<Place>()
  for y in 0..=size - picture.height {
    for x in 0..=size - picture.width {
      is_clear = in_use.all(used => {
        used.x >= x + picture.width
          or used.y >= y + picture.height
          or x >= used.x + used.width
          or y >= used.y + used.height
      })

      if is_clear {
        places.push(Place { x, y, width: picture.width, height: picture.height })
      }
    }
  }

  places
}
