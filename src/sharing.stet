// Shares out a sheet's space among saves. One that fits in free space is granted a cell. One that
// only needs the game to let go of some space is promised a cell there, which no later save may
// take any of.
import ./cells { Margin, cell_extent, grid }
import ./gaps { Gaps }
import ./geometry { Extent, Rect }
import ./layout { Layout, MapNumber }

// Making way is costly, so only this many promises do it, each for this many later saves.
const lookahead = 16

// The cell is free once the game has acknowledged that map.
pub type Promise { cell: Rect, map: MapNumber }

pub data Request { name: Str, image: Extent, turn: Int }

// Takes the requests in the order of their turns. Returns the cells of those that can show now.
pub fn share_out(
  layout: Layout,
  requests: [Request],
  acknowledged: MapNumber,
  edit promises: Map<Text, Promise>,
) -> Map<Text, Rect> {
  var granted = Map<Text, Rect>()
  if requests.is_empty() { return granted }
  var free = layout.gaps(acknowledged)

  // A game that has caught up holds no space to promise.
  if acknowledged == layout.number {
    grant_each(requests, layout.margin, promises, edit free, edit granted)
    return granted
  }

  var space = Space(layout, free, requests)
  for together in requests.chunks_by(request => request.turn) {
    grant_each(together, layout.margin, promises, edit space.now, edit granted)
    space.rivals.retain(rival => rival.turn > together[0].turn)

    // For speed, promises that affect nobody are left for the plan after this one.
    if space.rivals.is_empty() and not granted.is_empty() { break }
    space.promise_the_rest(together, granted, edit promises)
  }

  granted
}

fn grant_each(
  requests: [Request],
  margin: Margin,
  promises: Map<Text, Promise>,
  edit free: Gaps,
  edit granted: Map<Text, Rect>,
) {
  proved require free.step == grid(margin)
  proved require every _, cell in granted { cell.is_on_grid(free.step) }
  claim free.step == old free.step and every _, cell in granted { cell.is_on_grid(free.step) }

  for Request { name, image, .. } in requests {
    granted[name] =
      free.allocate(cell_extent(image, margin), promises.get(name)?.cell) else continue
  }
}

// A later save that has free space for its cell, unless that's promised away.
data Rival { turn: Int, cell: Extent }

// What's left to share out while the game is behind.
type Space {
  layout: read Layout,
  now: Gaps,
  later: Gaps,  // Once the game has caught up.
  rivals: List<Rival>,
  promise_count: Int = 0,
}
  claim @now.step == grid(@layout.margin) and @later.step == @now.step

fn Space.new(layout: Layout, take now: Gaps, requests: [Request]) -> Space {
  proved require now.step == grid(layout.margin)

  rivals = requests
    .filter(request => request.turn > requests[0].turn)
    .map(request => Rival { turn: request.turn, cell: cell_extent(request.image, layout.margin) })
    .filter(rival => now.has_room_for(rival.cell))
  Space { layout, now, later: layout.gaps(layout.number), rivals }
}

// Makes what promises it can to those of the requests that weren't granted.
fn Space.promise_the_rest(
  edit self,
  requests: [Request],
  granted: Map<Text, Rect>,
  edit promises: Map<Text, Promise>,
) {
  proved require every _, cell in granted { cell.is_on_grid(@later.step) }

  for request in requests { @later.cut_out(granted.get(request.name) else continue) }
  for Request { name, image, .. } in requests {
    if granted.has(name) { continue }
    earlier = promises.swap_remove(name)
    promises[name] = @promise(image, earlier) else continue
  }
}

fn Space.promise(edit self, image: Extent, earlier: Promise?) -> Promise? {
  var promise = try renewed(earlier, cell_extent(image, @layout.margin), @later, @layout.number)
  @promise_count += 1
  if @promise_count <= lookahead {
    choices = @rivals.first_items(lookahead).map(rival => @now.corner_cells(rival.cell))
    promise.make_way(choices, @later, @layout)
  }

  // For speed, since only a rival could take any of it now.
  if not @rivals.is_empty() { @now.cut_out(promise.cell) }
  @later.cut_out(promise.cell)
  promise
}

// A promise stands for as long as it can, since a new one may have to wait for later maps.
fn renewed(earlier: Promise?, extent: Extent, later: Gaps, latest: MapNumber) -> Promise? {
  cell = try later.choose(extent, earlier?.cell)
  if earlier?.cell == cell { earlier } else { Promise { cell, map: latest } }
}

// Moves to a cell that's free in time too, if that leaves room for more of the later saves. Each of
// those needs one of its `choices`.
fn Promise.make_way(edit self, choices: [List<Rect>], later: Gaps, layout: Layout) {
  proved require later.step == grid(layout.margin) and @cell.is_on_grid(later.step)
  claim @cell.is_on_grid(later.step)

  if shut_out(@cell, choices) == 0 { return }
  var in_time = copy later
  for held in layout.held {
    if held.last_map >= @map { in_time.cut_out(held.rect) }
  }

  for cell in in_time.corner_cells(@cell.extent()) {
    if shut_out(cell, choices) < shut_out(@cell, choices) { @cell = cell }
  }
}

fn shut_out(cell: Rect, choices: [List<Rect>]) -> Int {
  choices.count(cells => cells.all(other => other.overlaps(cell)))
}
