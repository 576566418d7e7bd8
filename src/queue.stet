// The order that the saves began to wait in, and the cells that they've been promised.
import ./geometry { Rect }
import ./layout { Changes, Layout, MapNumber, tallest_first }
import ./sharing { Promise, Request }

// The changes that the next map on this sheet can show, and a cell for each of the saves among
// them.
pub data Grant { changes: Changes, cells: Map<Text, Rect> }

pub type Queue {
  turns: Map<Text, Int> = Map(),  // Saves that began to wait together share a turn.
  next_turn: Int = 0,
  promises: Map<Text, Promise> = Map(),
}

pub fn Queue.new() -> Queue { Queue {} }

pub fn Queue.has(self, name: Str) -> Bool { @turns.has(name) }

// A save that hasn't waited comes after all that have.
pub fn Queue.turn_of(self, name: Str) -> Int { @turns.get(name) else @next_turn }

pub fn Queue.has_promised(self, name: Str) -> Bool { @promises.has(name) }

// An image that's already waiting keeps its turn, however often it's saved.
pub fn Queue.join(edit self, names: [Text]) {
  for name in names { _ = @turns.get_or_insert(name, @next_turn) }
  @next_turn += 1
}

pub fn Queue.retain(edit self, is_waiting: fn(Str) -> Bool) {
  @turns.retain((name, _) => is_waiting(name))
  @promises.retain((name, _) => is_waiting(name))
}

// Shares out the sheet's space, turn by turn. This renews the promises, and changes nobody's turn.
pub fn Queue.share_out(
  edit self,
  layout: Layout,
  changes: Changes,
  acknowledged: MapNumber,
) -> Grant {
  claim identical(result.changes.removed, changes.removed)
  claim every name, extent in result.changes.saved { changes.saved.get(name) == extent }

  @promises.retain((name, _) => changes.saved.has(name) and acknowledged < layout.number)
  names = tallest_first(changes.saved, layout.margin)
  var requests =
    names.map(name => Request { name, image: changes.saved[name], turn: @turn_of(name) })
  requests.sort_by(request => request.turn)
  cells = sharing.share_out(layout, requests, acknowledged, edit @promises)
  saved = changes.saved.filter((name, _) => cells.has(name))
  Grant { changes: Changes { saved, removed: changes.removed }, cells }
}
