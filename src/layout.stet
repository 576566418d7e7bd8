// Where each image is, which space the game may still be reading, and how one map leads to the
// next.
import json { Json }
import ./cells { Margin, Slot, cell_extent, grid }
import ./gaps { Gaps }
import ./geometry { Extent, Length, Rect }

// Maps count from 1. An acknowledgment of 0 means that the game hasn't acknowledged any.
pub type MapNumber = Size

// A cell that the current map doesn't use, but that maps up to `last_map` may point to.
pub data Held { rect: Rect, last_map: MapNumber }
pub Held is Json

// What the artists have done since a map was made.
pub data Changes { saved: Map<Text, Extent> = Map(), removed: Set<Text> = Set() }

pub fn Changes.has(self, name: Str) -> Bool { @saved.has(name) or @removed.has(name) }

pub fn Changes.is_empty(self) -> Bool { @saved.is_empty() and @removed.is_empty() }

// The new name of each renamed image, by the name that it has in the map.
pub type NewNames = Map<Text, Text>

fn new_name(name: Text, new_names: NewNames) -> Text { new_names.get(name) else name }

pub type Layout {
  pub readonly number: MapNumber,
  pub readonly first_map: MapNumber,  // The first map on this sheet, which also names the sheet.
  pub readonly side: Length,
  pub readonly margin: Margin,
  pub readonly images: Map<Text, Slot>,
  pub readonly held: List<Held>,
}
  // No cell sticks out of the sheet, overlaps another, or overlaps space that's held for the game.
  claim every _, slot in @images { slot.cell.is_on_sheet(@side) }
  claim are_apart(@images)
  claim every _, slot in @images {
    every each in @held { not slot.cell.overlaps(each.rect) }
  }
  // Each cell is the one that the game works out from the image's rectangle.
  claim every _, slot in @images { slot.has_margin(@margin) }
  claim every each in @held { each.rect.is_on_grid(grid(@margin)) }

spec fn are_apart(images: Map<Text, Slot>) -> Bool {
  every name, slot in images {
    every other_name, other in images { name == other_name or not slot.cell.overlaps(other.cell) }
  }
}

// A new map, and the saved images that it's the first to show. On a fresh sheet, the pixels of the
// others come from the previous sheet.
pub data Step { layout: Layout, placed: Map<Text, Slot> }

// Whether the step's map is the first on its sheet.
pub fn Step.starts_sheet(self) -> Bool { @layout.number == @layout.first_map }

// Whether it starts a fresh sheet in place of that layout's. A blank layout has no sheet to
// replace, and its first step starts the one that it names.
pub fn Step.replaces_sheet_of(self, current: Layout) -> Bool {
  @starts_sheet() and not current.is_blank()
}

// Whether the map is the one that this step planned. On a sheet that replaces another, its number
// may skip.
pub spec fn Step.comes_out_as(self, map: Layout, current: Layout) -> Bool {
  keeps_number = current.is_blank() or @layout.first_map == current.first_map
  if keeps_number {
    identical(map, @layout)
  } else {
    map.number >= @layout.number and identical(map, @layout.starting_at(map.number))
  }
}

// What rule 2 asks of a single step, when the game has acknowledged that map. The step either stays
// on this sheet, or starts one that no map has named yet.
pub spec fn Layout.allows(self, step: Step, acknowledged: MapNumber) -> Bool {
  step.layout.number == @number + 1
    and if step.layout.first_map == @first_map {
      step.layout.side == @side
        and step.layout.margin == @margin
        and @stays_held_in(step.layout, acknowledged)
        and every _, painted in step.placed { @is_free(painted.cell, acknowledged) }
    } else {
      step.layout.first_map == @number + 1
    }
}

// Space that the next map doesn't show under any name is held, and stays held until the game
// acknowledges a later map.
pub spec fn Layout.stays_held_in(self, next: Layout, acknowledged: MapNumber) -> Bool {
  (every _, slot in @images {
    (any _, kept in next.images { kept == slot })
      or next.held.has(Held { rect: slot.cell, last_map: @number })
  }) and every each in @held { each.last_map < acknowledged or next.held.has(each) }
}

// Whether the rectangle avoids what this map shows, and what's held for one that the game may be
// on.
pub spec fn Layout.is_free(self, painted: Rect, acknowledged: MapNumber) -> Bool {
  (every _, slot in @images { not painted.overlaps(slot.cell) }) and every each in @held {
    each.last_map < acknowledged or not painted.overlaps(each.rect)
  }
}

// An empty sheet that no map points to yet. Its first map will follow map number `after`.
pub fn Layout.blank(after: MapNumber, side: Length, margin: Margin) -> Layout {
  Layout { number: after, first_map: after + 1, side, margin, images: Map(), held: [] }
}

pub fn Layout.is_blank(self) -> Bool { @first_map > @number }

// The same images under a later number, for the next map to follow.
pub fn Layout.renumbered(self, number: MapNumber) -> Layout { Layout { ..self, number } }

// The same images, as the first map of a sheet with that number.
pub fn Layout.starting_at(take self, number: MapNumber) -> Layout {
  Layout { ..self, number, first_map: number }
}

// Each image's own rectangle, which is what the game is given.
pub fn Layout.rects(self) -> Map<Text, Rect> {
  claim are_rects_of(result, @images)

  Map.of(@images.entry_list(), entry => (copy entry.key, entry.value.image))
}

spec fn are_rects_of(rects: Map<Text, Rect>, images: Map<Text, Slot>) -> Bool {
  rects.size == images.size and every at in 0..images.size {
    rects.key_at(at) == images.key_at(at) and rects.value_at(at) == images.value_at(at).image
  }
}

// Rebuilds a layout that was saved, from the images' own rectangles. Returns none if the parts
// break a rule.
pub fn Layout.restore(
  number: MapNumber,
  first_map: MapNumber,
  side: Length,
  margin: Margin,
  rects: Map<Text, Rect>,
  take held: List<Held>,
) -> Layout? {
  if not rects.all((_, rect) => cells.has_cell(rect, margin)) { return none }
  if not held.all(each => each.rect.is_on_grid(grid(margin))) { return none }
  images = slots_around(rects, margin)
  is_valid = 1 <= first_map <= number and images.all((name, slot) => {
    slot.cell.is_on_sheet(side)
      and images.all(
        (other_name, other) => not slot.cell.overlaps(other.cell) or name == other_name
      )
      and held.all(each => not slot.cell.overlaps(each.rect))
  })

  if is_valid { Layout { number, first_map, side, margin, images, held } } else { none }
}

fn slots_around(rects: Map<Text, Rect>, margin: Margin) -> Map<Text, Slot> {
  proved require every _, rect in rects { cells.has_cell(rect, margin) }
  claim are_rects_of(rects, result) and every _, slot in result { slot.has_margin(margin) }

  Map.of(rects.entry_list(), entry => (copy entry.key, Slot.around(entry.value, margin)))
}

// The rectangles and the margin are enough to get every cell back.
pub proof fn cells_follow_from_rects(layout: Layout) {
  claim every _, rect in layout.rects() { cells.has_cell(rect, layout.margin) }
  claim identical(slots_around(layout.rects(), layout.margin), layout.images)

  maps_go_by_entries()
  prove identical(
    slots_around(layout.rects(), layout.margin).entry_list(),
    layout.images.entry_list(),
  )
}

// The space that's free when the game has acknowledged that map.
pub fn Layout.gaps(self, acknowledged: MapNumber) -> Gaps {
  claim result.step == grid(@margin)

  Gaps.around(@side, grid(@margin), @cells_in_use(acknowledged))
}

fn Layout.cells_in_use(self, acknowledged: MapNumber) -> List<Rect> {
  held = @held.filter(each => each.last_map >= acknowledged)
  @images.map((_, slot) => slot.cell) + held.map(each => each.rect)
}

// Returns the next map on the same sheet, with as many of the saved images as there's free space
// for. One that doesn't fit isn't in `placed`, and its previous version stays. Each gets its
// `preferred` cell if that's free.
pub fn Layout.next(
  self,
  changes: Changes,
  acknowledged: MapNumber,
  preferred: Map<Text, Rect> = Map(),
) -> Step {
  claim result.layout.number == @number + 1
  claim result.layout.first_map == @first_map and result.layout.side == @side
  claim @allows(result, acknowledged)

  // A placed image has the size that it was saved with.
  claim every name, slot in result.placed {
    result.layout.images.get(name) == slot and changes.saved.get(name) == slot.image.extent()
  }

  // Any other stays exactly where it was, unless it was removed.
  claim every name: Text {
    result.placed.has(name) or result.layout.images.get(name) == @remaining(name, changes)
  }

  var held = @held.filter(each => each.last_map >= acknowledged)
  placed = place(changes.saved, @side, @margin, @cells_in_use(acknowledged), preferred)
  var images = copy placed
  for name, slot in @images {
    invariant every shown_name, shown in images {
      placed.get(shown_name) == shown
        or (@images.get(shown_name) == shown and not _rest.has(shown_name))
    }

    invariant every waiting, shown in @images {
      every each in held { not _rest.has(waiting) or not shown.cell.overlaps(each.rect) }
    }

    // Holding a cell never clashes with one that the next map already has.
    invariant every _, shown in images {
      every each in held { not shown.cell.overlaps(each.rect) }
    }

    if placed.has(name) or changes.removed.has(name) {
      held.push(Held { rect: slot.cell, last_map: @number })
    } else {
      images[name] = slot
    }
  }

  Step { layout: Layout { ..self, number: @number + 1, images, held }, placed }
}

// Like `next`, but the images take their new names first, all at once, and `changes` goes by those.
// Returns none if two images would have the same name.
pub fn Layout.next_renamed(
  self,
  new_names: NewNames,
  changes: Changes,
  acknowledged: MapNumber,
  preferred: Map<Text, Rect> = Map(),
) -> Step? {
  claim if result is some(step) {
    @allows(step, acknowledged) and step.layout.first_map == @first_map
  }

  // It takes no free space and no acknowledgment.
  claim (result is none) == @has_clash(new_names)

  // An image that wasn't saved or removed keeps its rectangle, under its new name and no other.
  claim if result is some(step) {
    every name, slot in @images {
      now = new_name(name, new_names)
      changes.saved.has(now)
        or changes.removed.has(now)
        or every other: Text { (step.layout.images.get(other) == slot) == (other == now) }
    }
  }

  // One that was saved is in the map too, even if there's no room for that save.
  claim if result is some(step) {
    every name, _ in @images {
      now = new_name(name, new_names)
      changes.removed.has(now) or step.layout.images.has(now)
    }
  }

  // The map shows nothing else but what was saved, in the size that it was saved with.
  claim if result is some(step) {
    every now, slot in step.layout.images {
      if step.placed.has(now) {
        step.placed.get(now) == slot and changes.saved.get(now) == slot.image.extent()
      } else {
        not changes.removed.has(now)
          and any name, was in @images { new_name(name, new_names) == now and was == slot }
      }
    }
  }

  (try @renamed(new_names)).next(changes, acknowledged, preferred)
}

spec fn Layout.has_clash(self, new_names: NewNames) -> Bool {
  any name, _ in @images {
    any other, _ in @images {
      name != other and new_name(name, new_names) == new_name(other, new_names)
    }
  }
}

fn Layout.renamed(self, new_names: NewNames) -> Layout? {
  claim (result is none) == @has_clash(new_names)
  claim if result is some(next) { identical(next, Layout { ..self, images: next.images }) }
  claim if result is some(next) {
    every name, slot in @images { next.images.get(new_name(name, new_names)) == slot }
  }

  claim if result is some(next) {
    every now, slot in next.images {
      any name, was in @images { new_name(name, new_names) == now and was == slot }
    }
  }

  var images = Map<Text, Slot>()
  for name, slot in @images {
    invariant are_apart(images)
    invariant every each, was in @images {
      _rest.has(each) or images.get(new_name(each, new_names)) == was
    }

    invariant every taken, shown in images {
      any each, was in @images {
        not _rest.has(each) and new_name(each, new_names) == taken and was == shown
      }
    }

    now = new_name(name, new_names)
    if images.has(now) { return none }
    images[now] = slot
  }

  Layout { ..self, images }
}

// Whether the step starts a fresh sheet that has all of this layout's images, and all the saved
// ones.
pub spec fn Layout.is_carried_over(self, step: Step, saved: Map<Text, Extent>) -> Bool {
  step.layout.number == @number + 1
    and step.layout.first_map == @number + 1
    and (every name, slot in @images {
      step.layout.images.get(name) is some(moved)
        and (step.placed.has(name) or moved.image.extent() == slot.image.extent())
    })
    and every name, extent in saved {
      step.placed.get(name) is some(slot) and slot.image.extent() == extent
    }
}

// Whether each image in the step's map is a saved one, or else one of this layout's that's still
// wanted. Either way its rectangle has the size of the pixels that go there.
pub spec fn Layout.shows_only(self, step: Step, changes: Changes) -> Bool {
  (every name, slot in step.placed {
    step.layout.images.get(name) == slot and changes.saved.get(name) == slot.image.extent()
  })
    and every name, slot in step.layout.images {
      step.placed.has(name)
        or (@remaining(name, changes) is some(was) and was.image.extent() == slot.image.extent())
    }
}

// Packs a fresh sheet with every image, in its saved version if it has one. Returns none unless
// they all fit.
pub fn Layout.repacked(self, side: Length, margin: Margin, saved: Map<Text, Extent>) -> Step? {
  claim if result is some(step) { @is_carried_over(step, saved) and step.layout.side == side }
  claim if result is some(step) { step.layout.margin == margin }
  claim if result is some(step) { @shows_only(step, Changes { saved }) }

  var extents = copy saved
  for name, slot in @images {
    invariant every each, extent in saved { extents.get(each) == extent }
    invariant every each, _ in extents { saved.has(each) or @images.has(each) }
    invariant every each, shown in @images {
      _rest.has(each) or saved.has(each) or extents.get(each) == shown.image.extent()
    }

    if not saved.has(name) { extents[name] = slot.image.extent() }
  }

  images = place(extents, side, margin, [])
  if not extents.all((name, _) => images.has(name)) { return none }
  @fresh_sheet(side, margin, images, saved)
}

// Makes a fresh sheet on which every cell keeps its corner. Packing is a heuristic, and this can
// work where it doesn't. Returns none if a cell is new, has grown or would stick out.
pub fn Layout.copied(self, side: Length, margin: Margin, saved: Map<Text, Extent>) -> Step? {
  claim if result is some(step) { @is_carried_over(step, saved) and step.layout.side == side }
  claim if result is some(step) { step.layout.margin == margin }
  claim if result is some(step) { @shows_only(step, Changes { saved }) }
  claim if side >= @side
      and margin <= @margin
      and every name, extent in saved { @has_place_for(name, extent) } {
    result is not none
  }

  if margin > @margin or not saved.all((name, extent) => @has_place_for(name, extent)) {
    return none
  }

  var images = Map<Text, Slot>()
  for name, slot in @images {
    invariant every each, shown in images {
      shown.cell.is_on_sheet(side)
        and shown.has_margin(margin)
        and @images.get(each) is some(was)
        and was.cell.contains(shown.cell)
        and shown.image.extent() == (saved.get(each) else was.image.extent())
    }

    invariant every each, _ in @images { _rest.has(each) or images.has(each) }

    extent = saved.get(name) else slot.image.extent()
    proof cells.a_smaller_margin_fits_in_the_cell(slot, @margin, margin, extent)
    resized = Slot.within(slot.cell, extent, margin)
    if not resized.cell.is_on_sheet(side) { return none }
    images[name] = resized
  }

  @fresh_sheet(side, margin, images, saved)
}

// Whether the cell for an image of this size would fit in that of its previous version.
pub fn Layout.has_place_for(self, name: Str, extent: Extent) -> Bool {
  @images.get(name) is some(slot) and cells.cell_fits_in(extent, @margin, slot.cell.extent())
}

fn Layout.fresh_sheet(
  self,
  side: Length,
  margin: Margin,
  images: Map<Text, Slot>,
  saved: Map<Text, Extent>,
) -> Step {
  proved require are_apart(images) and every _, slot in images { slot.cell.is_on_sheet(side) }
  proved require every _, slot in images { slot.has_margin(margin) }
  claim identical(result.layout.images, images)
  claim result.layout.side == side and result.layout.margin == margin
  claim result.layout.number == @number + 1 and result.layout.first_map == @number + 1
  claim every name, slot in images { not saved.has(name) or result.placed.get(name) == slot }
  claim every name, slot in result.placed { saved.has(name) and images.get(name) == slot }

  var placed = copy images
  placed.retain((name, _) => saved.has(name))
  Step {
    layout: Layout { number: @number + 1, first_map: @number + 1, side, margin, images, held: [] },
    placed,
  }
}

// Finds places for as many of the images as fit around the cells that are in use.
fn place(
  extents: Map<Text, Extent>,
  side: Length,
  margin: Margin,
  used: [Rect],
  preferred: Map<Text, Rect> = Map(),
) -> Map<Text, Slot> {
  proved require every rect in used { rect.is_on_grid(grid(margin)) }
  claim are_apart(result)
  claim every _, slot in result { slot.has_margin(margin) }
  claim every name, slot in result {
    extents.get(name) == slot.image.extent() and slot.cell.is_on_sheet(side)
  }

  claim every _, slot in result {
    every other in used { not slot.cell.overlaps(other) }
  }

  var gaps = Gaps.around(side, grid(margin), used), placed = Map<Text, Slot>()
  for name in tallest_first(extents, margin) {
    invariant gaps.side == side and every other in used { gaps.avoids(other) }
    invariant every _, slot in placed { gaps.avoids(slot.cell) }

    extent = extents[name]
    cell = gaps.allocate(cell_extent(extent, margin), preferred.get(name)) else continue
    placed[name] = Slot.within(cell, extent, margin)
  }

  placed
}

spec fn Layout.remaining(self, name: Text, changes: Changes) -> Slot? {
  if changes.removed.has(name) { none } else { @images.get(name) }
}

// This order packs tightly, and doesn't depend on the order that the files were read in.
pub fn tallest_first(extents: Map<Text, Extent>, margin: Margin) -> List<Text> {
  extents
    .map((name, extent) => (name[..], cell_extent(extent, margin)))
    .sorted_by(((name, cell)) => (-cell.height, -cell.width, name))
    .map(((name, _)) => Text(name))
}
