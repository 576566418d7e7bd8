// Sizes and rectangles, in pixels. The origin is the sheet's top left corner.

// No GPU takes a larger texture, and the bound keeps every area and file offset inside an Int.
pub const max_side = 65_536

pub type Length = Int where 1 <= it <= max_side

pub data Extent { width: Length, height: Length }

pub fn Extent.area(self) -> Int { @width * @height }
