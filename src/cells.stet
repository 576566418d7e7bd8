// An image's cell: the image with a margin around it, so that the game can filter and mipmap the
// sheet without one image staining another.
import ./geometry { Extent, Length, Rect, has_pixel, max_side }

pub type Margin = Int
  where it is 0 | 1 | 2 | 4 | 8 | 16 | 32 | 64, "must be 0, 1, 2, 4, 8, 16, 32 or 64"

// Every edge of a cell is at a multiple of this.
pub fn grid(margin: Margin) -> Length { max(margin, 1) }

fn cell_length(image: Length, margin: Margin) -> Int { image.round_up(grid(margin)) + 2 * margin }

pub fn cell_fits_in(image: Extent, margin: Margin, space: Extent) -> Bool {
  cell_length(image.width, margin) <= space.width
    and cell_length(image.height, margin) <= space.height
}

pub fn fits_on_sheet(image: Extent, margin: Margin, side: Length) -> Bool {
  cell_fits_in(image, margin, Extent { width: side, height: side })
}

// This is for an image that fits on a sheet of some size.
pub fn cell_extent(image: Extent, margin: Margin) -> Extent {
  Extent { width: cell_length(image.width, margin), height: cell_length(image.height, margin) }
}

// Where an image is on a sheet. The map gives `image`, and every rule about space goes by `cell`.
pub data Slot { image: Rect, cell: Rect }

// The cell that README.md tells the game to expect.
pub spec fn Slot.has_margin(self, margin: Margin) -> Bool {
  @cell.is_on_grid(grid(margin))
    and @cell.x == @image.x - margin
    and @cell.y == @image.y - margin
    and 0 <= @cell.width - 2 * margin - @image.width < grid(margin)
    and 0 <= @cell.height - 2 * margin - @image.height < grid(margin)
}

// Rule 8. Shrinking the sheet makes a pixel of each block of `scale` by `scale`, and filtering
// mixes that with the eight around it. So if (x, y) is the image's, all of those blocks are in its
// cell.
pub proof fn filtering_stays_in_the_cell(
  slot: Slot,
  margin: Margin,
  scale: Int,
  x: Int,
  y: Int,
  mixed_x: Int,
  mixed_y: Int,
) {
  require slot.has_margin(margin) and scale is 1 | 2 | 4 | 8 | 16 | 32 | 64 and scale <= margin
  require has_pixel(slot.image, x, y)
  require (x / scale - 1) * scale <= mixed_x < (x / scale + 2) * scale
  require (y / scale - 1) * scale <= mixed_y < (y / scale + 2) * scale
  claim has_pixel(slot.cell, mixed_x, mixed_y)
}

pub proof fn a_smaller_margin_fits_in_the_cell(
  slot: Slot,
  margin: Margin,
  smaller: Margin,
  image: Extent,
) {
  require slot.has_margin(margin) and smaller <= margin
  require image == slot.image.extent() or cell_fits_in(image, margin, slot.cell.extent())
  claim cell_fits_in(image, smaller, slot.cell.extent())
  claim slot.cell.begins_on_grid(grid(smaller))
}

// The slot whose cell begins at the top left corner of this space.
pub fn Slot.within(space: Rect, image: Extent, margin: Margin) -> Slot {
  claim if space.begins_on_grid(grid(margin)) { result.has_margin(margin) }

  Slot {
    image: Rect { ..space.resized(image), x: space.x + margin, y: space.y + margin },
    cell: space.resized(cell_extent(image, margin)),
  }
}

// Whether a map could give this rectangle for an image.
pub fn has_cell(image: Rect, margin: Margin) -> Bool {
  image.x >= margin
    and image.y >= margin
    and image.begins_on_grid(grid(margin))
    and fits_on_sheet(image.extent(), margin, max_side)
}

// Works out the cell from the image's rectangle, as the game does.
pub fn Slot.around(image: Rect, margin: Margin) -> Slot {
  Slot.within(Rect { ..image, x: image.x - margin, y: image.y - margin }, image.extent(), margin)
}

// How the rest of a cell is filled.
pub type Fill = nearest | repeat

pub fn Fill.for_name(name: Str) -> Fill {
  (stem, _) = name.cut_last('.')
  if stem.lower_ascii().ends_with(".tile") { :repeat } else { :nearest }
}

// Which of an image's columns is shown `offset` pixels to the right of its first one. The same goes
// for rows.
pub fn Fill.source(self, offset: Int, length: Length) -> Int {
  claim 0 <= result < length and if 0 <= offset < length { result == offset }
  claim if self is :repeat { (offset - result) % length == 0 }
  claim if self is :nearest and offset < 0 { result == 0 }
  claim if self is :nearest and offset >= length { result == length - 1 }

  match self {
    :nearest => offset.clamp(0, length - 1)
    :repeat => offset.floor_mod(length)
  }
}
