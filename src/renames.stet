// The images that have been renamed in the art folder, but not yet in the map.
import ./cells { Fill, Margin, Slot }
import ./layout { Changes, NewNames }

// The old and the new name of each file that one rename moved. A folder's rename moves many.
pub type Move = List<(Text, Text)>

data Rename {
  new_name: Text,
  deadline: MonotonicTime,
  moves: List<Int> = [],  // The numbers of the moves that it was part of.
}

pub type Renames {
  margin: Margin,
  pending: Map<Text, Rename> = Map(),  // By the name in the map.
  old_names: Map<Text, Text> = Map(),  // By the new name.
  move_count: Int = 0,
}

pub fn Renames.new(margin: Margin) -> Renames { Renames { margin } }

// Whether an image is about to give up this name, or to take it.
pub fn Renames.involves(self, name: Str) -> Bool { @pending.has(name) or @old_names.has(name) }

// Where the map shows the image whose file now has this name.
pub fn Renames.slot_of(self, name: Str, shown: Map<Text, Slot>) -> Slot? {
  if @old_names.get(name) is some(old_name) { return shown.get(old_name) }
  if @pending.has(name) { none } else { shown.get(name) }
}

pub fn Renames.deadlines(self) -> List<MonotonicTime> {
  @pending.map((_, rename) => rename.deadline)
}

// Records the images that can keep their places. An image that's moved again keeps its first
// deadline.
pub fn Renames.follow(edit self, move: Move, shown: Map<Text, Slot>, deadline: MonotonicTime) {
  @move_count += 1
  for (from, to) in move {
    if not @keeps_place(from, to, shown) { continue }
    old_name = @old_names.swap_remove(from) else from
    var rename = @pending.swap_remove(old_name) else Rename { new_name: from, deadline }
    if to == old_name { continue }
    rename.new_name = to
    rename.moves.push(@move_count)
    @pending[old_name] = rename
    @old_names[to] = old_name
  }
}

// A move over another image is a save of that one. And a margin that's filled in another way needs
// another cell, since the game is showing this one.
fn Renames.keeps_place(self, from: Str, to: Str, shown: Map<Text, Slot>) -> Bool {
  @slot_of(from, shown) is not none
    and @slot_of(to, shown) is none
    and (@margin == 0 or Fill.for_name(from) == Fill.for_name(to))
}

// Takes out the renames for the next map. One is ready at its deadline, or once there's a change
// under either of its names. It brings along those that it shares a name or a move with.
pub fn Renames.take_ready(edit self, changes: Changes, now: MonotonicTime) -> NewNames {
  var queue = List<Text>(), moved_together = Map<Int, List<Text>>()
  for old_name, rename in @pending {
    if rename.deadline <= now or changes.has(old_name) or changes.has(rename.new_name) {
      queue.push(old_name)
    }

    for number in rename.moves { moved_together.get_or_insert(number, []).push(old_name) }
  }

  var ready = NewNames()
  while queue.pop() is some(old_name) {
    Rename { new_name, moves, .. } = @pending.swap_remove(old_name) else continue
    _ = @old_names.swap_remove(new_name)
    ready[old_name] = new_name
    queue.push(new_name)
    if @old_names.get(old_name) is some(successor) { queue.push(successor) }
    for number in moves { queue.append(moved_together.swap_remove(number) else []) }
  }

  ready
}
