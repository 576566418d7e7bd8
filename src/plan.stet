// Decides what to do about the artists' changes: use free space, wait for the game, or start a
// fresh sheet.
import ./cells { cell_extent }
import ./geometry { Extent }
import ./layout { Changes, Layout, MapNumber, Step }
import ./trials { Trials }

pub table Delay  | message: LogLine {
  game_is_behind | "waiting for the game to acknowledge the latest map"
  untried        | "it has yet to be tried on a fresh sheet"
  no_room        | "there's no room for it. Remove an image, or restart with a larger --size"
}

pub type Plan = publish(Step) | wait(Map<Text, Delay>)

// Call this again after each step, since a step may leave some of the changes for later, and for as
// long as an image is :untried.
pub fn decide(
  layout: Layout,
  changes: Changes,
  acknowledged: MapNumber,
  edit trials: Trials,
) -> Plan {
  // Nothing that the game may be showing is painted over, and its space stays held.
  claim if result is :publish(step) { layout.allows(step, acknowledged) }

  // Making room never drops an image.
  claim if result is :publish(step) {
    every name, _ in layout.images { changes.removed.has(name) or step.layout.images.has(name) }
  }

  // A map shows nothing but what was saved, in the size that it was saved with, and the images that
  // were there and haven't been removed.
  claim if result is :publish(step) { layout.shows_only(step, changes) }

  // Within a sheet, an unchanged image stays where it is.
  claim if result is :publish(step) and step.layout.first_map == layout.first_map {
    every name, slot in layout.images {
      changes.saved.has(name) or changes.removed.has(name) or step.layout.images.get(name) == slot
    }
  }

  // A fresh sheet is only started once the game is on the current one, so sheets don't pile up.
  claim if result is :publish(step) and step.layout.first_map != layout.first_map {
    acknowledged >= layout.first_map
  }

  // A removal never waits. Once the game has caught up, nor does a save whose cell hasn't grown.
  claim if result is :wait(_) { changes.removed.is_empty() }
  claim if result is :wait(_) and acknowledged == layout.number {
    every name, extent in changes.saved {
      if layout.images.get(name) is some(was) {
        cell = cell_extent(extent, layout.margin)
        cell.width > was.cell.width or cell.height > was.cell.height
      }
    }
  }

  step = layout.next(changes, acknowledged)
  if layout.is_blank() or not step.placed.is_empty() or not changes.removed.is_empty() {
    return :publish(step)
  }

  // Images that only need the game to catch up are no reason to move all the others.
  soon = layout.next(changes, layout.number).placed
  stuck = changes.saved.keys().filter(name => not soon.has(name))
  may_start_sheet = acknowledged >= layout.first_map
  if may_start_sheet and fresh_sheet(layout, changes.saved, stuck, edit trials) is some(fresh) {
    return :publish(fresh)
  }

  :wait(Map.of(changes.saved.keys(), name => {
    if not may_start_sheet or soon.has(name) { return (copy name, Delay.game_is_behind) }
    (copy name, if trials.untried.has(name) { Delay.untried } else { Delay.no_room })
  }))
}

// Looks for a fresh sheet that takes at least one of the stuck images. An image that can never fit
// mustn't hold up the rest.
fn fresh_sheet(
  layout: Layout,
  saved: Map<Text, Extent>,
  stuck: [Text],
  edit trials: Trials,
) -> Step? {
  claim if result is some(step) { layout.is_carried_over(step, Map()) }
  claim if result is some(step) { layout.shows_only(step, Changes { saved }) }
  claim if any name in stuck {
    saved.get(name) is some(extent) and layout.has_place_for(name, extent)
  } {
    result is not none
  }

  if stuck.is_empty() { return none }
  spare = layout.side * layout.side - layout.images.values().sum(slot => slot.cell.extent().area())
  if growth(layout, saved) <= spare
      and layout.repacked(layout.side, layout.margin, saved) is some(step) {
    return step
  }

  // Cells that haven't grown can always be taken, if need be where their previous versions are.
  var ungrown = copy saved
  ungrown.retain((name, extent) => layout.has_place_for(name, extent))
  spare_for_one = spare - growth(layout, ungrown)
  hopefuls = stuck
    .filter(name => not ungrown.has(name) and growth_of(layout, name, saved[name]) <= spare_for_one)
    .map(name => (copy name, saved[name]))

  found = trials.search(layout, ungrown, hopefuls, (name, extent) => {
    taking_one(layout, ungrown, name, extent) is not none
  })

  if found is some(name) and taking_one(layout, ungrown, name, saved[name]) is some(step) {
    return step
  }

  if not stuck.any(name => ungrown.has(name)) { return none }
  layout.repacked(layout.side, layout.margin, ungrown)
    else layout.copied(layout.side, layout.margin, ungrown)
}

// A fresh sheet with this image, and if possible the ungrown ones too. Packing is a heuristic, so
// it can fail with smaller images where it works without them.
fn taking_one(layout: Layout, ungrown: Map<Text, Extent>, name: Str, extent: Extent) -> Step? {
  var chosen = copy ungrown
  chosen[name] = extent
  if layout.repacked(layout.side, layout.margin, chosen) is some(step) { return step }
  if growth(layout, ungrown) == 0 { return none }
  layout.repacked(layout.side, layout.margin, Map.of_pairs([(Text(name), extent)]))
}

// How many more pixels the images' cells would cover in these versions.
fn growth(layout: Layout, saved: Map<Text, Extent>) -> Int {
  saved.map((name, extent) => growth_of(layout, name, extent)).sum()
}

fn growth_of(layout: Layout, name: Str, extent: Extent) -> Int {
  cell_extent(extent, layout.margin).area() - (layout.images.get(name)?.cell.extent().area() else 0)
}
