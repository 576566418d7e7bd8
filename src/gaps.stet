// The free space of a sheet, as the list of all its largest empty rectangles (the MaxRects method).
// Gaps overlap each other, so an image that fits anywhere fits in a single gap.
import ./geometry { Extent, Length, Rect }

// All that's cut out is on a grid with lines `step` apart, so every gap begins on it too.
pub type Gaps { pub readonly side: Length, pub readonly step: Length, free: List<Rect> }
  claim every gap in @free { gap.is_on_sheet(@side) and gap.begins_on_grid(@step) }

// Whether none of the rectangle's pixels can be given out.
pub spec fn Gaps.avoids(self, rect: Rect) -> Bool {
  every gap in @free { not gap.overlaps(rect) }
}

// The space that's left on a square sheet around the rectangles that are in use.
pub fn Gaps.around(side: Length, step: Length, used: [Rect]) -> Gaps {
  proved require every rect in used { rect.is_on_grid(step) }
  claim result.side == side and result.step == step
  claim every rect in used { result.avoids(rect) }

  var gaps = Gaps { side, step, free: [Rect { x: 0, y: 0, width: side, height: side }] }

  // This works down from the top, and sets aside the gaps that it has passed, since no later
  // rectangle can touch them. Otherwise a scattered sheet would take quadratic time.
  var passed = List<Rect>()
  ordered = used.sorted_by(rect => rect.y)
  for done, rect in ordered {
    invariant every earlier in ordered[..done] { gaps.avoids(earlier) }
    invariant every gap in passed {
      every other in ordered { not gap.overlaps(other) }
    }

    passed.append(gaps.free.filter(gap => gap.bottom() < rect.y))
    gaps.free.retain(gap => gap.bottom() >= rect.y)
    gaps.cut_out(rect)
  }

  gaps.free.append(passed)
  gaps
}

pub fn Gaps.has_room_for(self, extent: Extent) -> Bool {
  @free.any(gap => extent.fits_in(gap.extent()))
}

// The places that fit in the corners of the gaps. If any place avoids a rectangle, one of these
// does.
pub fn Gaps.corner_cells(self, extent: Extent) -> List<Rect> {
  claim every cell in result { cell.extent() == extent and cell.begins_on_grid(@step) }

  @free.filter(gap => extent.fits_in(gap.extent())).flat_map(gap => corners_of(gap, extent, @step))
}

// The sheet's own edge needn't be on the grid.
fn corners_of(gap: Rect, extent: Extent, step: Length) -> List<Rect> {
  proved require extent.fits_in(gap.extent()) and gap.begins_on_grid(step)
  claim every cell in result {
    cell.extent() == extent and cell.begins_on_grid(step) and gap.contains(cell)
  }

  first = gap.resized(extent)
  x = (gap.right() - extent.width) / step * step
  y = (gap.bottom() - extent.height) / step * step
  [first, Rect { ..first, x }, Rect { ..first, y }, Rect { ..first, x, y }]
}

// The preferred place if that's free, or else the highest that fits, and the leftmost of those.
// Returns none if there's no place.
pub fn Gaps.choose(self, extent: Extent, preferred: Rect?) -> Rect? {
  claim if result is some(rect) {
    rect.extent() == extent
      and rect.begins_on_grid(@step)
      and any gap in @free { gap.contains(rect) }
  }

  if preferred is some(rect)
      and rect.extent() == extent
      and rect.begins_on_grid(@step)
      and @free.any(gap => gap.contains(rect)) {
    return rect
  }

  roomy = @free.filter(gap => extent.fits_in(gap.extent()))
  (try roomy.min_by(gap => (gap.y, gap.x))).resized(extent)
}

// Takes the place that `choose` gives.
pub fn Gaps.allocate(edit self, extent: Extent, preferred: Rect? = none) -> Rect? {
  proved require extent.width % @step == 0 and extent.height % @step == 0
  claim @side == old @side and @step == old @step
  claim if result is some(rect) {
    rect.extent() == extent and rect.is_on_sheet(@side) and rect.is_on_grid(@step) and @avoids(rect)
  }

  claim every used: Rect {
    if (old self).avoids(used) {
      @avoids(used) and if result is some(rect) { not rect.overlaps(used) }
    }
  }

  rect = try @choose(extent, preferred)
  @cut_out(rect)
  rect
}

// Takes whatever is free of the rectangle.
pub fn Gaps.cut_out(edit self, rect: Rect) {
  proved require rect.is_on_grid(@step)
  claim @side == old @side and @step == old @step and @avoids(rect)
  claim every used: Rect {
    if (old self).avoids(used) { @avoids(used) }
  }

  pieces = @free.filter(gap => gap.overlaps(rect)).flat_map(gap => pieces_around(gap, rect))
  @free.retain(gap => not gap.overlaps(rect))

  // A piece that lies inside another gap adds nothing. Larger ones go first, so that they're there
  // to be compared with.
  for piece in pieces.sorted_by(piece => -piece.extent().area()) {
    if not @free.any(gap => gap.contains(piece)) { @free.push(piece) }
  }
}

// The parts of a gap to the left of, to the right of, above and below a rectangle that overlaps it.
fn pieces_around(gap: Rect, rect: Rect) -> List<Rect> {
  require gap.overlaps(rect)
  claim every piece in result { gap.contains(piece) and not piece.overlaps(rect) }
  claim every piece in result {
    (piece.x == gap.x or piece.x == rect.right()) and (piece.y == gap.y or piece.y == rect.bottom())
  }

  var pieces = List<Rect>()
  if gap.x < rect.x { pieces.push(Rect { ..gap, width: rect.x - gap.x }) }
  if gap.y < rect.y { pieces.push(Rect { ..gap, height: rect.y - gap.y }) }
  if rect.right() < gap.right() {
    pieces.push(Rect { ..gap, x: rect.right(), width: gap.right() - rect.right() })
  }

  if rect.bottom() < gap.bottom() {
    pieces.push(Rect { ..gap, y: rect.bottom(), height: gap.bottom() - rect.bottom() })
  }

  pieces
}
