test "a cell is the image rounded up to the margin, with a margin on each side" {
  (margin, width, height) =
    each<(Margin, Length, Length)>((0, 9, 4), (1, 11, 6), (4, 20, 12), (64, 192, 192))
  image = Rect { x: 64, y: 128, width: 9, height: 4 }
  cell = Rect { x: 64 - margin, y: 128 - margin, width, height }
  expect Slot.around(image, margin) == Slot { image, cell }
  expect Slot.within(cell, image.extent(), margin) == Slot { image, cell }
}

test "an image fits on a sheet only if its cell does" {
  expect fits_on_sheet(Extent { width: 4, height: 4 }, 2, 8)
  expect not fits_on_sheet(Extent { width: 5, height: 4 }, 2, 9)
  expect not fits_on_sheet(Extent { width: 4, height: 5 }, 2, 9)
  expect fits_on_sheet(Extent { width: 65_536, height: 1 }, 0, 65_536)
  expect not fits_on_sheet(Extent { width: 65_536, height: 1 }, 1, 65_536)
}

test "a tile has .tile just before its extension" {
  for name in ["wall.tile.ppm", "b.TILE.pgm", "a.b/c.d.Tile.PAM"] {
    expect Fill.for_name(name) is :repeat
  }

  for name in ["tile.pgm", "x.tile/tile.pgm", "a.tile.b.pgm", "a.tiles.pgm", "reptile.pgm"] {
    expect Fill.for_name(name) is :nearest
  }
}

test "a margin copies the nearest pixel, or repeats a tile however small it is" {
  expect List.filled_by(11, at => Fill.nearest.source(at - 4, 3))
    == [0, 0, 0, 0, 0, 1, 2, 2, 2, 2, 2]
  expect List.filled_by(11, at => Fill.repeat.source(at - 4, 3))
    == [2, 0, 1, 2, 0, 1, 2, 0, 1, 2, 0]
}
