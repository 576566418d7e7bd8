// Sizes and rectangles, in pixels. The origin is the sheet's top left corner.
import json { Json }

// No GPU takes a larger texture, and the bound keeps every area and file offset inside an Int.
pub const max_side = 65_536

pub type Length = Int where 1 <= it <= max_side

pub data Extent { width: Length, height: Length }

pub fn Extent.area(self) -> Int { @width * @height }

pub fn Extent.fits_in(self, other: Extent) -> Bool {
  @width <= other.width and @height <= other.height
}

pub type Coordinate = Int where 0 <= it < max_side

pub data Rect { x: Coordinate, y: Coordinate, width: Length, height: Length }
pub Rect is Json

pub fn Rect.extent(self) -> Extent { Extent { width: @width, height: @height } }

pub fn Rect.right(self) -> Int { @x + @width }

pub fn Rect.bottom(self) -> Int { @y + @height }

// The rectangle with the same top left corner and another size.
pub fn Rect.resized(self, extent: Extent) -> Rect {
  Rect { ..self, width: extent.width, height: extent.height }
}

pub fn Rect.is_on_sheet(self, side: Length) -> Bool { @right() <= side and @bottom() <= side }

pub fn Rect.begins_on_grid(self, step: Length) -> Bool { @x % step == 0 and @y % step == 0 }

pub fn Rect.is_on_grid(self, step: Length) -> Bool {
  @begins_on_grid(step) and @right() % step == 0 and @bottom() % step == 0
}

pub fn Rect.contains(self, other: Rect) -> Bool {
  @x <= other.x and other.right() <= @right() and @y <= other.y and other.bottom() <= @bottom()
}

pub spec fn has_pixel(rect: Rect, x: Int, y: Int) -> Bool {
  rect.x <= x < rect.x + rect.width and rect.y <= y < rect.y + rect.height
}

pub fn Rect.overlaps(self, other: Rect) -> Bool {
  @x < other.right() and other.x < @right() and @y < other.bottom() and other.y < @bottom()
}

// The claims about overlap all use `overlaps`, so this ties it to what an artist would see.
pub proof fn overlapping_is_sharing_a_pixel(a: Rect, b: Rect, x: Int, y: Int) {
  claim if has_pixel(a, x, y) and has_pixel(b, x, y) { a.overlaps(b) }
  claim if a.overlaps(b) {
    has_pixel(a, max(a.x, b.x), max(a.y, b.y)) and has_pixel(b, max(a.x, b.x), max(a.y, b.y))
  }
}

// The same for the claims about the sheet's edge, which all use `is_on_sheet`.
pub proof fn on_the_sheet_is_every_pixel_on_it(rect: Rect, side: Length, x: Int, y: Int) {
  claim if rect.is_on_sheet(side) and has_pixel(rect, x, y) { 0 <= x < side and 0 <= y < side }
}
