// The saves that are waiting, in the order that they began to. One that only needs the game to let
// go of some space is promised a cell there, which no later save may take any of.
import ./cells { cell_extent, grid }
import ./gaps { Gaps }
import ./geometry { Extent, Rect }
import ./layout { Layout, MapNumber, tallest_first }

// Making way is costly, so only this many promises do it, each for this many later saves.
const lookahead = 16

// The cell is free once the game has acknowledged that map.
data Promise { cell: Rect, map: MapNumber }

pub type Queue {
  turns: Map<Text, Int> = Map(),  // Saves that began to wait together share a turn.
  next_turn: Int = 0,
  promises: Map<Text, Promise> = Map(),
}

pub fn Queue.new() -> Queue { Queue {} }

pub fn Queue.has(self, name: Str) -> Bool { @turns.has(name) }

// A save that hasn't waited comes after all that have.
pub fn Queue.turn_of(self, name: Str) -> Int { @turns.get(name) else @next_turn }

pub fn Queue.has_promised(self, name: Str) -> Bool { @promises.has(name) }

// An image that's already waiting keeps its turn, however often it's saved.
pub fn Queue.join(edit self, names: [Text]) {
  for name in names { _ = @turns.get_or_insert(name, @next_turn) }
  @next_turn += 1
}

pub fn Queue.retain(edit self, is_waiting: fn(Str) -> Bool) {
  @turns.retain((name, _) => is_waiting(name))
  @promises.retain((name, _) => is_waiting(name))
}

// Shares out the sheet's space, turn by turn. Returns the cells of the saves that can show now.
pub fn Queue.share_out(
  edit self,
  layout: Layout,
  saved: Map<Text, Extent>,
  acknowledged: MapNumber,
) -> Map<Text, Rect> {
  @promises.retain((name, _) => saved.has(name) and acknowledged < layout.number)
  var granted = Map<Text, Rect>()
  if saved.is_empty() { return granted }

  var now = layout.gaps(acknowledged)
  var later = if acknowledged == layout.number { copy now } else { layout.gaps(layout.number) }
  names = tallest_first(saved, layout.margin).sorted_by(name => @turn_of(name))

  // The turns and sizes of the later saves that have free space, unless it's promised.
  var behind = names
    .filter(name => @turn_of(name) > @turn_of(names[0]))
    .map(name => (@turn_of(name), cell_extent(saved[name], layout.margin)))
    .filter(((_, extent)) => now.has_room_for(extent))
  var promised = 0
  for turn in names.chunks_by(name => @turn_of(name)) {
    var taken = List<Rect>()
    for name in turn {
      extent = cell_extent(saved[name], layout.margin)
      cell = now.allocate(extent, @promises.get(name)?.cell) else continue
      taken.push(cell)
      granted[name] = cell
    }

    // Promises that affect nobody can be left for the plan after this one.
    behind.retain(((number, _)) => number > @turn_of(turn[0]))
    if behind.is_empty() and not granted.is_empty() { break }
    if acknowledged == layout.number { continue }

    for cell in taken { later.cut_out(cell) }
    for name in turn.filter(name => not granted.has(name)) {
      extent = cell_extent(saved[name], layout.margin)
      var promise = renewed(@promises.swap_remove(name), extent, later, layout.number) else continue
      promised += 1
      if promised <= lookahead {
        choices = behind.first_items(lookahead).map(((_, other)) => now.corner_cells(other))
        promise.make_way(choices, later, layout)
      }

      if not behind.is_empty() { now.cut_out(promise.cell) }
      later.cut_out(promise.cell)
      @promises[name] = promise
    }
  }

  granted
}

// A promise stands for as long as it can, since a new one may have to wait for later maps.
fn renewed(earlier: Promise?, extent: Extent, later: Gaps, latest: MapNumber) -> Promise? {
  cell = try later.choose(extent, earlier?.cell)
  if earlier?.cell == cell { earlier } else { Promise { cell, map: latest } }
}

// Moves to a cell that's free in time too, if that leaves room for more of the later saves. Each of
// those needs one of its `choices`.
fn Promise.make_way(edit self, choices: [List<Rect>], later: Gaps, layout: Layout) {
  proved require later.step == grid(layout.margin) and @cell.is_on_grid(later.step)
  claim @cell.is_on_grid(later.step)

  if shut_out(@cell, choices) == 0 { return }
  var in_time = copy later
  for held in layout.held {
    if held.last_map >= @map { in_time.cut_out(held.rect) }
  }

  for cell in in_time.corner_cells(@cell.extent()) {
    if shut_out(cell, choices) < shut_out(@cell, choices) { @cell = cell }
  }
}

fn shut_out(cell: Rect, choices: [List<Rect>]) -> Int {
  choices.count(cells => cells.all(other => other.overlaps(cell)))
}
