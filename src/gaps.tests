const side = 10

type Small = Int where 1 <= it <= 6
type Place = Int where 0 <= it <= 4

// A plain version, which marks each pixel and tries each position in turn.
type Grid { used: Set<(Int, Int)> = Set() }

fn pixels_of(rect: Rect) -> List<(Int, Int)> {
  var pixels = List<(Int, Int)>()
  for y in 0..rect.height {
    for x in 0..rect.width { pixels.push((rect.x + x, rect.y + y)) }
  }

  pixels
}

fn Grid.allocate(edit self, width: Small, height: Small) -> Rect? {
  for y in 0..=side - height {
    for x in 0..=side - width {
      rect = Rect { x, y, width, height }
      if pixels_of(rect).any(pixel => @used.has(pixel)) { continue }
      @used.extend(pixels_of(rect))
      return rect
    }
  }

  none
}

test "a place is found wherever a search of every pixel finds one" (
  taken: List<(Place, Place, Small, Small)>,
  wanted: List<(Small, Small)>,
) {
  used = taken.first_items(6).map(((x, y, width, height)) => Rect { x, y, width, height })
  var gaps = Gaps.around(side, 1, used), grid = Grid {}
  for rect in used { grid.used.extend(pixels_of(rect)) }
  for (width, height) in wanted {
    expect gaps.allocate(Extent { width, height }) == grid.allocate(width, height)
  }
}

test "the largest sheet can be filled to its last pixel" {
  var gaps = Gaps.around(65_536, 1, [])
  expect gaps.allocate(Extent { width: 65_536, height: 65_535 }) is some(Rect { x: 0, y: 0, .. })
  expect gaps.allocate(Extent { width: 65_535, height: 1 }) is some(Rect { x: 0, y: 65_535, .. })
  expect gaps.allocate(Extent { width: 1, height: 1 }) is some(Rect { x: 65_535, y: 65_535, .. })
  expect gaps.allocate(Extent { width: 1, height: 1 }) is none
}
