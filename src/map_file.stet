// map.json, which tells the game where each image is. It also lists the held space, so that one
// atomic save both publishes a map and records all that a restarted watcher has to know.
import json { Json }
import ./geometry { Length, Rect }
import ./layout { Held, Layout, MapNumber }
import ./sheet

// A larger number in a file is damage. Counting on from this one is still exact in any JSON reader.
pub const max_number = 1_000_000_000_000_000

data Document {
  map: MapNumber,
  sheet: Text,
  size: Length,
  offset: Int,
  images: Map<Text, Rect>,
  first_map: MapNumber,
  held: List<Held>,
}

Document is Json { is_saved = true }

pub fn encode(layout: Layout) -> Text { json.encode(Document.of(layout)) + "\n" }

// Returns none if the file is damaged.
pub fn decode(file: [u8]) -> Layout? {
  document = json.decode_saved<Document>(file) catch _ { return none }
  document.layout()
}

fn Document.of(layout: Layout) -> Document {
  // A restart finds every position and all the held space.
  claim if 1 <= layout.first_map <= layout.number <= max_number {
    result.layout() is some(restored) and identical(restored, layout)
  }

  Document {
    map: layout.number,
    sheet: sheet.file_name(layout.first_map),
    size: layout.side,
    offset: sheet.pixels_offset,
    images: layout.images,
    first_map: layout.first_map,
    held: layout.held,
  }
}

fn Document.layout(self) -> Layout? {
  if @map > max_number { return none }
  Layout.restore(@map, @first_map, @size, @images, @held)
}
