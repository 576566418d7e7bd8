// map.json, which tells the game where each image is. It also has the held space and any wrong
// acknowledgment, so that one atomic save both publishes a map and records all that a restarted
// watcher has to know.
import json { Json }
import ./cells { Margin }
import ./geometry { Length, Rect }
import ./layout { Held, Layout, MapNumber, cells_follow_from_rects }
import ./sheet

// A larger number in a file is damage. Counting on from this one is still exact in any JSON reader.
pub const max_number = 1_000_000_000_000_000

// `ignored_ack` names the version of the acknowledgment file that was found to be wrong.
pub data SavedMap { layout: Layout, ignored_ack: Text? = none }

data Document {
  map: MapNumber,
  sheet: Text,
  size: Length,
  margin: Margin? = none,  // It's left out if it's 0.
  offset: Int,
  images: Map<Text, Rect>,
  first_map: MapNumber,
  held: List<Held>,
  ignored_ack: Text? = none,
}

Document is Json { is_saved = true }

pub fn encode(saved: SavedMap) -> Text { json.encode(Document.of(saved)) + "\n" }

// Returns none if the file is damaged.
pub fn decode(file: [u8]) -> SavedMap? {
  document = json.decode_saved<Document>(file) catch _ { return none }
  document.saved_map()
}

// The number that the file gives itself. This skips the checks, which take seconds for a huge map.
pub fn number_of(file: [u8]) -> MapNumber? {
  json.decode_saved<Document>(file).map catch _ { none }
}

fn Document.of(saved: SavedMap) -> Document {
  // A restart finds every position, all the held space, and which acknowledgment to ignore.
  claim if 1 <= saved.layout.first_map <= saved.layout.number <= max_number {
    result.saved_map() is some(restored) and identical(restored, saved)
  }

  SavedMap { layout, ignored_ack } = saved
  proof cells_follow_from_rects(layout)
  Document {
    map: layout.number,
    sheet: sheet.file_name(layout.first_map),
    size: layout.side,
    margin: if layout.margin > 0 { layout.margin } else { none },
    offset: sheet.pixels_offset,
    images: layout.rects(),
    first_map: layout.first_map,
    held: layout.held,
    ignored_ack,
  }
}

fn Document.saved_map(self) -> SavedMap? {
  if @map > max_number { return none }
  layout = try Layout.restore(@map, @first_map, @size, @margin else 0, @images, @held)
  SavedMap { layout, ignored_ack: @ignored_ack }
}
