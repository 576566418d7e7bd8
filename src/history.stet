// Rule 2 for a whole run of maps. `Layout.allows` is about one step and its list of held space, and
// this shows that such steps add up to what the game needs. Nothing here is built.
import ./geometry { Rect }
import ./layout { Layout, MapNumber, Step }

// A step, and the acknowledgment that it was made with. Acknowledgments may come in any order, as
// they do when the watcher restarts.
pub data Entry { step: Step, acknowledged: MapNumber }

spec fn map_before(entries: [Entry], at: Int, first: Layout) -> Layout {
  if 0 < at <= entries.size { entries[at - 1].step.layout } else { first }
}

// Whether the entries follow one another from the map `shown`, with the game never past that one.
spec fn is_run_behind(shown: Layout, entries: [Entry]) -> Bool {
  not shown.is_blank() and every at, entry in entries {
    entry.acknowledged <= shown.number
      and map_before(entries, at, shown).allows(entry.step, entry.acknowledged)
  }
}

// Whether the step is on another sheet than the map `shown`, or paints over none of its cells.
spec fn spares(step: Step, shown: Layout) -> Bool {
  step.layout.first_map != shown.first_map or every _, painted in step.placed {
    every _, slot in shown.images { not painted.cell.overlaps(slot.cell) }
  }
}

// Until the game acknowledges a later map, nothing is painted over a cell of the map `shown`,
// however many maps follow. Nor is that map's number ever used again.
pub proof fn a_shown_map_is_never_painted_over(shown: Layout, entries: [Entry], at: Int) {
  require is_run_behind(shown, entries) and 0 <= at < entries.size
  claim entries[at].step.layout.number > shown.number
  claim spares(entries[at].step, shown)

  every_later_map_protects(shown, entries, at)
}

// Whether a later layout still shows or holds all the space of `shown`, or has left its sheet.
spec fn protects(later: Layout, shown: Layout) -> Bool {
  later.number >= shown.number
    and later.first_map >= shown.first_map
    and (later.first_map > shown.first_map
      or every _, slot in shown.images { keeps_from(later, slot.cell, shown.number) })
}

spec fn keeps_from(layout: Layout, rect: Rect, map: MapNumber) -> Bool {
  (any _, slot in layout.images { slot.cell == rect })
    or any each in layout.held { each.rect == rect and each.last_map >= map }
}

proof fn every_later_map_protects(shown: Layout, entries: [Entry], at: Int) {
  require is_run_behind(shown, entries) and 0 <= at <= entries.size
  claim protects(map_before(entries, at, shown), shown)
  decreases at

  if at > 0 { every_later_map_protects(shown, entries, at - 1) }
}
