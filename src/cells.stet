// An image's cell: the image with a margin around it, so that the game can filter and mipmap the
// sheet without one image staining another.
import ./geometry { Extent, Length, Rect }

pub type Margin = Int
  where it is 0 | 1 | 2 | 4 | 8 | 16 | 32 | 64, "must be 0, 1, 2, 4, 8, 16, 32 or 64"

// Every edge of a cell is at a multiple of this.
pub fn grid(margin: Margin) -> Length { max(margin, 1) }

fn cell_length(image: Length, margin: Margin) -> Int { image.round_up(grid(margin)) + 2 * margin }

pub fn fits_on_sheet(image: Extent, margin: Margin, side: Length) -> Bool {
  cell_length(image.width, margin) <= side and cell_length(image.height, margin) <= side
}

// This is for an image that fits on a sheet of some size.
pub fn cell_extent(image: Extent, margin: Margin) -> Extent {
  Extent { width: cell_length(image.width, margin), height: cell_length(image.height, margin) }
}

// Where an image is on a sheet. The map gives `image`, and every rule about space goes by `cell`.
pub data Slot { image: Rect, cell: Rect }

// The slot whose cell begins at the top left corner of this space.
pub fn Slot.within(space: Rect, image: Extent, margin: Margin) -> Slot {
  Slot {
    image: Rect { ..space.resized(image), x: space.x + margin, y: space.y + margin },
    cell: space.resized(cell_extent(image, margin)),
  }
}

// Whether a map could give this rectangle for an image.
pub fn has_cell(image: Rect, margin: Margin, side: Length) -> Bool {
  image.x >= margin
    and image.y >= margin
    and image.x % grid(margin) == 0
    and image.y % grid(margin) == 0
    and fits_on_sheet(image.extent(), margin, side)
}

// Works out the cell from the image's rectangle, as the game does.
pub fn Slot.around(image: Rect, margin: Margin) -> Slot {
  Slot.within(Rect { ..image, x: image.x - margin, y: image.y - margin }, image.extent(), margin)
}

// How the rest of a cell is filled.
pub type Fill = nearest | repeat

pub fn Fill.for_name(name: Str) -> Fill {
  (stem, _) = name.cut_last('.')
  if stem.lower_ascii().ends_with(".tile") { :repeat } else { :nearest }
}

// Which of an image's columns is shown `offset` pixels to the right of its first one. The same goes
// for rows.
pub fn Fill.source(self, offset: Int, length: Length) -> Int {
  match self {
    :nearest => offset.clamp(0, length - 1)
    :repeat => offset.floor_mod(length)
  }
}
