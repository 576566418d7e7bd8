// A sheet's file: a PAM image that's painted in place while the game has it open or mapped.
import io
import ./cells { Fill, Margin, Slot }
import ./geometry { Length, Rect }
import ./layout { MapNumber }
import ./netpbm { bytes_per_pixel }

// The header is padded to a page, so that a game can map just the pixels.
pub const pixels_offset = 4096
const header_end = "\nENDHDR\n"

// The padding is comment lines of this size, since some readers take only short ones.
const line_size = 64
const comment_start = "\n#"

// Where a comment's text begins. The PAM's own fields reach into the first two lines.
fn comment_offset(line: Int) -> Int { line * line_size + comment_start.size }

// The first few comments each record something, in up to this many bytes.
const comment_size = 32
const stamp_offset = comment_offset(2)         // The latest map that the sheet was painted for.
const confirmation_offset = comment_offset(3)  // The latest that was then saved.
const margin_offset = comment_offset(4)        // The margin, unless that's 0.
const name_offset = comment_offset(5)          // The name that the sheet was made under.

pub type Sheet { file: io.File, first_map: MapNumber, side: Length }

pub fn file_name(first_map: MapNumber) -> Text { "sheet-{first_map}.pam" }

// The inverse of `file_name`. Returns none for a file that isn't a sheet.
pub fn first_map_of(name: Str) -> MapNumber? {
  digits = try (try name.strip_prefix("sheet-")).strip_suffix(".pam")
  first_map = try MapNumber.of(try digits.parse_digits(10))
  if file_name(first_map) == name { first_map } else { none }
}

// Makes a transparent sheet. It never opens an existing file, which the game could be reading.
pub fn Sheet.create(
  folder: io.Folder,
  first_map: MapNumber,
  side: Length,
  margin: Margin,
) -> Sheet {
  // The name appears with the header, so that even a sheet that's left unfinished `is_own`.
  folder.save_new(file_name(first_map), header(first_map, side, margin))
  sheet = Sheet.open(folder, first_map, side)
  sheet.file.resize(file_size(side))
  sheet
}

// Whether the file has a sheet's padded header. Someone else's picture may have a sheet's name.
pub fn is_sheet(folder: io.Folder, name: Str) -> Bool {
  if folder.stat(name)?.kind != :file { return false }
  file = folder.open(name) catch io.Error { reason: :denied, .. } { return false }
  file.read_exact(pixels_offset - header_end.size, header_end.size) == header_end.bytes
}

// Whether the file is a sheet that a watcher made under this name.
pub fn is_own(folder: io.Folder, name: Str) -> Bool {
  first_map = first_map_of(name) else return false
  made_as = read_comment(folder, first_map, name_offset) else return false
  if not made_as.trim().is_empty() { return made_as.trim() == name.bytes }

  // Earlier versions recorded no name, but a sheet's maps never come before its first.
  1 <= first_map <= (stamp_of(folder, first_map) else first_map)
}

// Returns none if the sheet is missing, or its file isn't the size of any sheet.
pub fn side_of(folder: io.Folder, first_map: MapNumber) -> Length? {
  name = file_name(first_map)
  stat = try folder.stat(name)
  if stat.size < pixels_offset or not is_sheet(folder, name) { return none }
  side = try Length.of(((stat.size - pixels_offset) / bytes_per_pixel).isqrt())
  if stat.size == file_size(side) { side } else { none }
}

// Returns none if the sheet is missing, or its margin's line is damaged.
pub fn margin_of(folder: io.Folder, first_map: MapNumber) -> Margin? {
  comment = try read_comment(folder, first_map, margin_offset)
  if comment.trim().is_empty() { return 0 }
  Margin.of(try (try comment.trim().strip_prefix("margin ")).parse_digits(10))
}

pub fn Sheet.open(folder: io.Folder, first_map: MapNumber, side: Length) -> Sheet {
  Sheet { file: folder.open_to_write(file_name(first_map), create: false), first_map, side }
}

// Paints the whole cell from the image's pixels. It goes a row at a time, so that no cell has to be
// held in memory.
pub fn Sheet.paint(self, slot: Slot, pixels: [u8], fill: Fill) {
  require slot.cell.is_on_sheet(@side) and slot.cell.contains(slot.image)
  require pixels.size == slot.image.extent().area() * bytes_per_pixel

  Slot { image, cell } = slot
  row_size = image.width * bytes_per_pixel
  for y in cell.y..cell.bottom() {
    start = fill.source(y - image.y, image.height) * row_size
    @file.write_at(@offset(cell.x, y), widened(pixels[start..start + row_size], slot, fill))
  }
}

// One of the image's rows, with the margin on each side of it.
fn widened(row: [u8], slot: Slot, fill: Fill) -> List<u8> {
  Slot { image, cell } = slot
  var pixels = List<u8>()
  pixels.reserve(cell.width * bytes_per_pixel)
  for x in cell.x..image.x {
    pixels.extend(pixel_at(row, fill.source(x - image.x, image.width)))
  }

  pixels.extend(row)
  for x in image.right()..cell.right() {
    pixels.extend(pixel_at(row, fill.source(x - image.x, image.width)))
  }

  pixels
}

fn pixel_at(row: [u8], x: Int) -> [u8] { row[x * bytes_per_pixel..(x + 1) * bytes_per_pixel] }

pub fn Sheet.pixels(self, rect: Rect) -> List<u8> {
  require rect.is_on_sheet(@side)

  var pixels = List<u8>()
  pixels.reserve(rect.extent().area() * bytes_per_pixel)
  for y in rect.y..rect.bottom() {
    row = @file.read_exact(@offset(rect.x, y), rect.width * bytes_per_pixel)
    pixels.extend(row else fail @file.error(:changed))
  }

  pixels
}

// The name tells the sheet from a copy. One that an earlier version made has none until now.
pub fn Sheet.record_name(self) { @file.write_at(name_offset, " {file_name(@first_map)}") }

// Records a map's number, so that the numbering can go on if the map is lost.
pub fn Sheet.stamp(self, map: MapNumber) { @write_number(stamp_offset, map) }

// Returns none if the sheet has no stamp, as when it was never finished.
pub fn stamp_of(folder: io.Folder, first_map: MapNumber) -> MapNumber? {
  read_number(folder, first_map, stamp_offset)
}

// Records that a map was saved. The stamp can't say so, since a crash may come between the two.
pub fn Sheet.confirm(self, map: MapNumber) { @write_number(confirmation_offset, map) }

pub fn confirmation_of(folder: io.Folder, first_map: MapNumber) -> MapNumber? {
  read_number(folder, first_map, confirmation_offset)
}

fn Sheet.write_number(self, offset: Int, map: MapNumber) {
  @file.write_at(offset, " map {map}".pad_end(comment_size))
}

fn read_number(folder: io.Folder, first_map: MapNumber, offset: Int) -> MapNumber? {
  comment = try read_comment(folder, first_map, offset)
  MapNumber.of(try (try comment.trim().strip_prefix("map ")).parse_digits(10))
}

fn read_comment(folder: io.Folder, first_map: MapNumber, offset: Int) -> List<u8>? {
  name = file_name(first_map)
  if not is_sheet(folder, name) { return none }
  folder.open(name).read_exact(offset, comment_size)
}

pub fn Sheet.sync(self) { @file.sync() }

fn Sheet.offset(self, x: Int, y: Int) -> Int { pixels_offset + (y * @side + x) * bytes_per_pixel }

fn file_size(side: Length) -> Int { pixels_offset + side * side * bytes_per_pixel }

fn header(first_map: MapNumber, side: Length, margin: Margin) -> Text {
  fields = "P7\nWIDTH {side}\nHEIGHT {side}\nDEPTH 4\nMAXVAL 255\nTUPLTYPE RGB_ALPHA\n"
  var text = fields + "#"
  while text.size + header_end.size < pixels_offset {
    if text.size == margin_offset and margin > 0 { text.add(" margin {margin}") }
    if text.size == name_offset { text.add(" {file_name(first_map)}") }
    has_room = text.size + comment_start.size + header_end.size <= pixels_offset
    text.add(if text.size % line_size == 0 and has_room { comment_start } else { " " })
  }

  text + header_end
}
