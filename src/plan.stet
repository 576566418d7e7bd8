// Decides what to do about the artists' changes: use free space, wait for the game, or start a
// fresh sheet.
import ./cells { cell_extent }
import ./geometry { Extent }
import ./layout { Changes, Layout, MapNumber, Step }
import ./queue { Queue }
import ./trials { Search, Trials }

pub table Delay  | message: LogLine {
  game_is_behind | "waiting for the game to acknowledge the latest map"
  untried        | "it has yet to be tried on a fresh sheet"
  no_room        | "there's no room for it. Remove an image, or restart with a larger --size"
}

pub type Plan = publish(Step) | wait(Map<Text, Delay>)

// `refused` has the images that a fresh sheet was tried for in vain.
pub data Decision { plan: Plan, refused: Set<Text> = Set() }

// Call this again after each step, since a step may leave some of the changes for later, and for as
// long as an image is :untried. It renews the queue's promises, and changes nobody's turn.
pub fn decide(
  layout: Layout,
  changes: Changes,
  acknowledged: MapNumber,
  edit queue: Queue,
  edit trials: Trials,
) -> Decision {
  // Nothing that the game may be showing is painted over, and its space stays held.
  claim if result.plan is :publish(step) { layout.allows(step, acknowledged) }

  // Making room never drops an image.
  claim if result.plan is :publish(step) {
    every name, _ in layout.images { changes.removed.has(name) or step.layout.images.has(name) }
  }

  // A map shows nothing but what was saved, in the size that it was saved with, and the images that
  // were there and haven't been removed.
  claim if result.plan is :publish(step) { layout.shows_only(step, changes) }

  // Within a sheet, an unchanged image stays where it is.
  claim if result.plan is :publish(step) and step.layout.first_map == layout.first_map {
    every name, slot in layout.images {
      changes.saved.has(name) or changes.removed.has(name) or step.layout.images.get(name) == slot
    }
  }

  // A fresh sheet is only started once the game is on the current one, so sheets don't pile up.
  claim if result.plan is :publish(step) and step.layout.first_map != layout.first_map {
    acknowledged >= layout.first_map
  }

  // A removal never waits. Once the game has caught up, nor does a save whose cell hasn't grown.
  claim if result.plan is :wait(_) { changes.removed.is_empty() }
  claim if result.plan is :wait(_) and acknowledged == layout.number {
    every name, extent in changes.saved {
      if layout.images.get(name) is some(was) {
        cell = cell_extent(extent, layout.margin)
        cell.width > was.cell.width or cell.height > was.cell.height
      }
    }
  }

  grant = queue.share_out(layout, changes, acknowledged)
  if layout.is_blank() or not grant.changes.is_empty() {
    return Decision { plan: :publish(layout.next(grant.changes, acknowledged, grant.cells)) }
  }

  // Images that only need the game to catch up are no reason to move all the others.
  is_behind = acknowledged < layout.number
  stuck = changes.saved.keys().filter(name => not (is_behind and queue.has_promised(name)))
  may_start_sheet = acknowledged >= layout.first_map
  (fresh, search) = if may_start_sheet {
    fresh_sheet(layout, changes.saved, stuck, queue, edit trials)
  } else {
    (none, Search {})
  }

  if take fresh is some(step) {
    return Decision { plan: :publish(step), refused: search.refused }
  }

  // If a fresh sheet was found and not taken, it's waiting behind an earlier save.
  delays = Map.of(changes.saved.keys(), name => {
    if not may_start_sheet or queue.has_promised(name) or search.found is not none {
      return (copy name, Delay.game_is_behind)
    }

    (copy name, if search.untried.has(name) { Delay.untried } else { Delay.no_room })
  })

  Decision { plan: :wait(delays), refused: search.refused }
}

// Looks for a fresh sheet that takes at least one of the stuck images. An image that can never fit
// mustn't hold up the rest.
fn fresh_sheet(
  layout: Layout,
  saved: Map<Text, Extent>,
  stuck: [Text],
  queue: Queue,
  edit trials: Trials,
) -> (Step?, Search) {
  claim if result.0 is some(step) { layout.is_carried_over(step, Map()) }
  claim if result.0 is some(step) { layout.shows_only(step, Changes { saved }) }
  claim if any name in stuck {
    saved.get(name) is some(extent) and layout.has_place_for(name, extent)
  } {
    result.0 is not none
  }

  if stuck.is_empty() { return (none, Search {}) }
  if growth(layout, saved) <= spare_area(layout)
      and layout.repacked(layout.side, layout.margin, saved) is some(step) {
    return (step, Search {})
  }

  // Cells that haven't grown can always be taken, if need be where their previous versions are.
  var ungrown = copy saved
  ungrown.retain((name, extent) => layout.has_place_for(name, extent))
  search = search_for_one(layout, saved, stuck, ungrown, queue, edit trials)
  if search.found is some(name)
      and taking_one(layout, ungrown, name, saved[name]) is some(step)
      and taking_earlier_saves(layout, saved, step, queue, queue.turn_of(name)) is some(fair) {
    return (fair, search)
  }

  (taking_ungrown(layout, saved, stuck, ungrown, queue), search)
}

// Looks for a stuck image that's new or has grown, and that a fresh sheet would take.
fn search_for_one(
  layout: Layout,
  saved: Map<Text, Extent>,
  stuck: [Text],
  ungrown: Map<Text, Extent>,
  queue: Queue,
  edit trials: Trials,
) -> Search {
  spare = spare_area(layout) - growth(layout, ungrown)
  hopefuls = stuck
    .filter(name => not ungrown.has(name) and growth_of(layout, name, saved[name]) <= spare)
    .map(name => (copy name, saved[name]))

  queued = hopefuls
    .filter(((name, _)) => queue.has(name))
    .reversed()
    .sorted_by(((name, _)) => queue.turn_of(name))
  trials.search(layout, ungrown, hopefuls, queued, (name, extent) => {
    taking_one(layout, ungrown, name, extent) is not none
  })
}

// A fresh sheet for the `ungrown` saves, unless none of them is stuck.
fn taking_ungrown(
  layout: Layout,
  saved: Map<Text, Extent>,
  stuck: [Text],
  ungrown: Map<Text, Extent>,
  queue: Queue,
) -> Step? {
  proved require every name, extent in ungrown { saved.get(name) == extent }

  // A copy of the sheet leaves every promised cell free.
  turn = try stuck.filter(name => ungrown.has(name)).map(name => queue.turn_of(name)).min()
  if layout.repacked(layout.side, layout.margin, ungrown) is some(step)
      and taking_earlier_saves(layout, saved, step, queue, turn) is some(fair) {
    return fair
  }

  layout.copied(layout.side, layout.margin, ungrown)
}

// Adds the saves from before that turn which are sure of a place as things are, since the fresh
// sheet might leave them none. Returns none if they don't fit.
fn taking_earlier_saves(
  layout: Layout,
  saved: Map<Text, Extent>,
  fresh: Step,
  queue: Queue,
  turn: Int,
) -> Step? {
  proved require layout.is_carried_over(fresh, Map())
    and layout.shows_only(fresh, Changes { saved })
  claim if result is some(step) { layout.is_carried_over(step, Map()) }
  claim if result is some(step) { layout.shows_only(step, Changes { saved }) }

  var chosen = copy saved
  chosen.retain((name, extent) => {
    is_sure = queue.has_promised(name) or layout.has_place_for(name, extent)
    fresh.placed.has(name) or (is_sure and queue.turn_of(name) < turn)
  })

  if chosen.size == fresh.placed.size { return fresh }
  layout.repacked(layout.side, layout.margin, chosen)
}

// A fresh sheet with this image, and if possible the ungrown ones too. Packing is a heuristic, so
// it can fail with smaller images where it works without them.
fn taking_one(layout: Layout, ungrown: Map<Text, Extent>, name: Str, extent: Extent) -> Step? {
  var chosen = copy ungrown
  chosen[name] = extent
  if layout.repacked(layout.side, layout.margin, chosen) is some(step) { return step }
  if growth(layout, ungrown) == 0 { return none }
  layout.repacked(layout.side, layout.margin, Map.of_pairs([(Text(name), extent)]))
}

fn spare_area(layout: Layout) -> Int {
  layout.side * layout.side - layout.images.values().sum(slot => slot.cell.extent().area())
}

// How many more pixels the images' cells would cover in these versions.
fn growth(layout: Layout, saved: Map<Text, Extent>) -> Int {
  saved.map((name, extent) => growth_of(layout, name, extent)).sum()
}

fn growth_of(layout: Layout, name: Str, extent: Extent) -> Int {
  cell_extent(extent, layout.margin).area() - (layout.images.get(name)?.cell.extent().area() else 0)
}
