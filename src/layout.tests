import ./studio { with_margin }

pub fn saving(images: [(Str, Length, Length)]) -> Changes {
  Changes {
    saved: Map.of(images, ((name, width, height)) => (Text(name), Extent { width, height })),
  }
}

fn Layout.corner(self, name: Str) -> (Int, Int) { (@images[name].image.x, @images[name].image.y) }

test "the first map packs the tallest image first" {
  layout =
    Layout.blank(0, 8, 0).next(saving([("low", 4, 2), ("tall", 4, 8), ("mid", 4, 5)]), 0).layout
  expect layout.number == 1 and layout.first_map == 1
  expect layout.corner("tall") == (0, 0)
  expect layout.corner("mid") == (4, 0)
  expect layout.corner("low") == (4, 5)
}

test "a changed image's space is reused only once the game is past the last map that had it" {
  first = Layout.blank(0, 8, 0).next(saving([("a", 4, 8)]), 0).layout
  second = first.next(saving([("a", 4, 8)]), 1).layout
  expect second.corner("a") == (4, 0)

  expect second.next(saving([("a", 4, 8)]), 1).placed.is_empty()
  expect second.next(saving([("a", 4, 8)]), 2).layout.corner("a") == (0, 0)
}

test "a removed image's space isn't given to an image in the same map" {
  first = Layout.blank(0, 8, 0).next(saving([("a", 8, 8)]), 0).layout
  second = first.next(Changes { ..saving([("b", 1, 1)]), removed: Set.of(["a"]) }, 1).layout
  expect second.images.is_empty()
  expect second.next(saving([("b", 1, 1)]), 2).layout.corner("b") == (0, 0)
}

fn naming(pairs: [(Str, Str)]) -> NewNames { Map.of(pairs, ((from, to)) => (Text(from), Text(to))) }

test "renamed images keep their places on a full sheet, and may take each other's names" {
  first = Layout.blank(0, 8, 0).next(saving([("a", 4, 8), ("b", 4, 8)]), 0).layout
  other = each("a", "c")
  step = first.next_renamed(naming([("a", "b"), ("b", other)]), Changes {}, 0) else panic("a clash")
  expect step.placed.is_empty() and step.layout.held.is_empty() and step.layout.images.size == 2
  expect step.layout.corner("b") == (0, 0) and step.layout.corner(other) == (4, 0)
  expect first.next_renamed(naming([("a", "b")]), Changes {}, 0) is none
}

test "the place of an image that's renamed and saved in one map is held for the game" {
  first = Layout.blank(0, 8, 0).next(saving([("a", 4, 8)]), 0).layout
  step = first.next_renamed(naming([("a", "b")]), saving([("b", 4, 8)]), 1) else panic("a clash")
  expect step.layout.images.keys() == ["b"] and step.layout.corner("b") == (4, 0)
  expect step.layout.next(saving([("a", 4, 8)]), 1).placed.is_empty()
  expect step.layout.next(saving([("a", 4, 8)]), 2).layout.corner("a") == (0, 0)
}

type Name = a | b | c | d
type Small = Int where 1 <= it <= 5
type Action = save(Name, Small, Small) | remove(Name) | acknowledge(lag: Small)

// The model keeps every map that there has been, and knows nothing of held space.
test "an image goes to the first place that no map since the acknowledged one points to" (
  actions: List<Action>,
) {
  (side, margin) = each<(Length, Margin)>((8, 0), (12, 1), (21, 2), (38, 4))
  var layout = Layout.blank(0, side, margin), acknowledged: MapNumber = 0
  var maps: List<Map<Text, Slot>> = [Map()]
  for action in actions {
    var changes = Changes {}, expected = copy maps[maps.size - 1]
    match action {
      :acknowledge(lag) => {
        acknowledged = max(acknowledged, maps.size - lag)
        continue
      }
      :remove(image) => {
        changes.removed.add(image.name)
        _ = expected.swap_remove(image.name)
      }
      :save(image, width, height) => {
        changes.saved[image.name] = Extent { width, height }
        in_use = maps[acknowledged..].flat_map(map => map.map((_, slot) => slot.cell))
        if first_free_place(side, margin, in_use, width, height) is some(slot) {
          expected[image.name] = slot
        }
      }
    }

    layout = layout.next(changes, acknowledged).layout
    expect layout.images == expected and layout.number == maps.size
    maps.push(expected)
  }
}

fn first_free_place(
  side: Length,
  margin: Margin,
  in_use: [Rect],
  width: Small,
  height: Small,
) -> Slot? {
  for y in margin..side {
    for x in margin..side {
      if margin > 0 and (x % margin != 0 or y % margin != 0) { continue }
      cell = Rect {
        x: x - margin,
        y: y - margin,
        width: with_margin(width, margin),
        height: with_margin(height, margin),
      }

      if cell.is_on_sheet(side) and not in_use.any(used => used.overlaps(cell)) {
        return Slot { image: Rect { x, y, width, height }, cell }
      }
    }
  }

  none
}
