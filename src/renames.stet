// The images that have been renamed in the art folder, but not yet in the map.
import ./cells { Fill, Margin, Slot }
import ./layout { Changes, NewNames }

// The old and the new name of each of the files that have moved at once, as a folder's do.
pub type Move = List<(Text, Text)>

data Rename {
  new_name: Text,
  deadline: MonotonicTime,
  moves: List<Int> = [],  // The numbers of the moves that it was part of.
}

pub type Renames {
  margin: Margin,
  pending: Map<Text, Rename> = Map(),  // By the name in the map.
  old_names: Map<Text, Text> = Map(),  // By the new name.
  move_count: Int = 0,
}

pub fn Renames.new(margin: Margin) -> Renames { Renames { margin } }

// Whether an image is about to give up this name, or to take it.
pub fn Renames.involves(self, name: Str) -> Bool { @pending.has(name) or @old_names.has(name) }

// Where the map shows the image whose file now has this name.
pub fn Renames.slot_of(self, name: Str, shown: Map<Text, Slot>) -> Slot? {
  if @old_names.get(name) is some(old_name) { return shown.get(old_name) }
  if @pending.has(name) { none } else { shown.get(name) }
}

pub fn Renames.deadlines(self) -> List<MonotonicTime> {
  @pending.map((_, rename) => rename.deadline)
}

// Records the images that can keep their places. An image that's moved again keeps its first
// deadline.
pub fn Renames.follow(edit self, move: Move, shown: Map<Text, Slot>, deadline: MonotonicTime) {
  @move_count += 1
  var moved = Map<Text, Rename>()
  for to, from in @sources_that_keep_place(move, shown) {
    old_name = @old_names.swap_remove(from) else from
    was = @pending.swap_remove(old_name) else Rename { new_name: from, deadline }
    moved[old_name] = Rename { ..was, new_name: to, moves: was.moves + [@move_count] }
  }

  for old_name, rename in moved {
    if rename.new_name == old_name { continue }
    @pending[old_name] = rename
    @old_names[rename.new_name] = old_name
  }
}

// The names that those images had before the move, by the names that they have after it.
fn Renames.sources_that_keep_place(self, move: Move, shown: Map<Text, Slot>) -> Map<Text, Text> {
  // A margin that's filled in another way needs another cell, since the game is showing this one.
  able = move.filter(((from, to)) => {
    @slot_of(from, shown) is not none and (@margin == 0 or Fill.for_name(from) == Fill.for_name(to))
  })

  // A move over an image that stays is a save of that one, so the moved image stays too.
  var sources = Map.of(able, ((from, to)) => (copy to, copy from))
  leaving = Set.of(sources.values())
  for (_, to) in able {
    if leaving.has(to) or @slot_of(to, shown) is none { continue }
    var taken = copy to
    while sources.swap_remove(taken) is some(from) { taken = from }
  }

  sources
}

// Takes out the renames for the next map. One is ready at its deadline, or once there's a change
// under either of its names. It brings along those that it shares a name or a move with.
pub fn Renames.take_ready(edit self, changes: Changes, now: MonotonicTime) -> NewNames {
  var queue = List<Text>(), moved_together = Map<Int, List<Text>>()
  for old_name, rename in @pending {
    if rename.deadline <= now or changes.has(old_name) or changes.has(rename.new_name) {
      queue.push(old_name)
    }

    for number in rename.moves { moved_together.get_or_insert(number, []).push(old_name) }
  }

  var ready = NewNames()
  while queue.pop() is some(old_name) {
    Rename { new_name, moves, .. } = @pending.swap_remove(old_name) else continue
    _ = @old_names.swap_remove(new_name)
    ready[old_name] = new_name
    queue.push(new_name)
    if @old_names.get(old_name) is some(successor) { queue.push(successor) }
    for number in moves { queue.append(moved_together.swap_remove(number) else []) }
  }

  ready
}
