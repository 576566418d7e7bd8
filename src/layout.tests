fn saving(images: [(Str, Length, Length)]) -> Changes {
  Changes {
    saved: Map.of(images, ((name, width, height)) => (Text(name), Extent { width, height })),
  }
}

fn Layout.corner(self, name: Str) -> (Int, Int) { (@images[name].x, @images[name].y) }

test "the first map packs the tallest image first" {
  layout = Layout.blank(0, 8).next(saving([("low", 4, 2), ("tall", 4, 8), ("mid", 4, 5)]), 0).layout
  expect layout.number == 1 and layout.first_map == 1
  expect layout.corner("tall") == (0, 0)
  expect layout.corner("mid") == (4, 0)
  expect layout.corner("low") == (4, 5)
}

test "a changed image's space is reused only once the game is past the last map that had it" {
  first = Layout.blank(0, 8).next(saving([("a", 4, 8)]), 0).layout
  second = first.next(saving([("a", 4, 8)]), 1).layout
  expect second.corner("a") == (4, 0)

  expect second.next(saving([("a", 4, 8)]), 1).placed.is_empty()
  expect second.next(saving([("a", 4, 8)]), 2).layout.corner("a") == (0, 0)
}

test "a removed image's space isn't given to an image in the same map" {
  first = Layout.blank(0, 8).next(saving([("a", 8, 8)]), 0).layout
  second = first.next(Changes { ..saving([("b", 1, 1)]), removed: Set.of(["a"]) }, 1).layout
  expect second.images.is_empty()
  expect second.next(saving([("b", 1, 1)]), 2).layout.corner("b") == (0, 0)
}

type Name = a | b | c | d
type Small = Int where 1 <= it <= 5
type Action = save(Name, Small, Small) | remove(Name) | acknowledge(lag: Small)

// The model keeps every map that there has been, and knows nothing of held space.
test "an image goes to the first place that no map since the acknowledged one points to" (
  actions: List<Action>,
) {
  var layout = Layout.blank(0, 8), acknowledged: MapNumber = 0
  var maps: List<Map<Text, Rect>> = [Map()]
  for action in actions {
    var changes = Changes {}, expected = copy maps[maps.size - 1]
    match action {
      :acknowledge(lag) => {
        acknowledged = max(acknowledged, maps.size - lag)
        continue
      }
      :remove(image) => {
        changes.removed.add(image.name)
        _ = expected.swap_remove(image.name)
      }
      :save(image, width, height) => {
        changes.saved[image.name] = Extent { width, height }
        in_use = maps[acknowledged..].flat_map(map => map.values())
        if first_free_place(in_use, width, height) is some(rect) { expected[image.name] = rect }
      }
    }

    layout = layout.next(changes, acknowledged).layout
    expect layout.images == expected and layout.number == maps.size
    maps.push(expected)
  }
}

fn first_free_place(in_use: [Rect], width: Small, height: Small) -> Rect? {
  for y in 0..=8 - height {
    for x in 0..=8 - width {
      rect = Rect { x, y, width, height }
      if not in_use.any(used => used.overlaps(rect)) { return rect }
    }
  }

  none
}
