// The folder that's shared with the game: the sheets, the map, and the game's acknowledgment.
import file_watch
import io
import ./layout { Layout, MapNumber, Step }
import ./map_file
import ./netpbm { Image }
import ./sheet { Sheet }

const map_name = "map.json"
const ack_name = "ack"
const max_ack_bytes = 64

pub table Refusal | message: LogLine {
  in_use          | "another livesheet is using it"
  damaged_map     | "its map.json is damaged. Remove that file to start a fresh sheet"
}

pub type Output {
  folder: io.Folder,
  lock: io.Lock,
  watch: file_watch.TreeWatch,
  watch_failure: io.Error? = none,
  // The acknowledgment file as it was when it was last found to be wrong. It stays ignored until
  // it's written again, or a wrong number would be believed once the maps had counted up to it.
  bad_ack: io.Stat? = none,
}

pub fn Output.open(path: Path) -> Output {
  folder = io.Folder.open_or_create(path)

  // The kernel releases the lock however this process ends.
  lock = folder.lock(0s) catch io.Error { reason: :busy, .. } { fail Refusal.in_use }
  Output { folder, lock, watch: file_watch.watch_tree(path, []) }
}

// Returns the map that an earlier run published, if there is one.
pub fn Output.load(self) -> Layout? {
  file = @folder.read(map_name) catch io.Error { reason: :missing, .. } { return none }
  map_file.decode(file) else fail Refusal.damaged_map
}

// Returns when the game has written its acknowledgment, or the task is canceled.
pub fn Output.wait(edit self) {
  loop {
    changes = @watch.next() catch e {
      @watch_failure = e
      return
    }

    if (changes else return).any(change => change.name == ack_name or change.kind is :events_lost) {
      return
    }
  }
}

// Fails if the last wait did. That wait runs beside another, where it can't fail by itself.
pub fn Output.check_watch(self) {
  if @watch_failure is some(failure) { fail failure }
}

// Returns the map that the game says it's on, or 0 if it doesn't name one up to `latest`.
pub fn Output.acknowledged(edit self, latest: MapNumber) -> MapNumber {
  claim if succeeds { result <= latest }

  stat = @folder.stat(ack_name) else return 0
  if stat == @bad_ack { return 0 }
  contents = @folder.read(ack_name, max_ack_bytes) catch e {
    if e.reason is :missing | :changed { return 0 }  // The game is writing it, and we'll be woken.
    if e.reason is not :too_large | :is_folder | :link | :not_file | :denied { fail e }
    Log.line("ignoring {e}")
    return 0
  }

  // A file that's half written is empty or has a smaller number, and both are safe.
  digits = contents.trim()
  if digits.is_empty() { return 0 }
  if digits.parse_digits(10) is some(number) and number <= latest { return number }
  Log.line("ignoring {@folder.name_of(ack_name)}: it isn't the number of a published map")
  @bad_ack = stat
  0
}

// Returns whether the sheet already has this image under that name.
pub fn Output.shows(self, layout: Layout, name: Str, image: Image) -> Bool {
  rect = layout.images.get(name) else return false
  rect.extent() == image.extent and @sheet_of(layout).pixels(rect) == image.pixels
}

// Paints the images that the step has placed, and then replaces the map.
pub fn Output.publish(self, current: Layout, step: Step, images: Map<Text, Image>) {
  // The sheet is on the disk before a map points to it.
  claim before io.Folder.save(_, _, _, _, _) { io.File.sync returned _ }

  next = step.layout
  target = if next.number == next.first_map {
    Sheet.create(@folder, next.first_map, next.side)
  } else {
    @sheet_of(next)
  }

  for name, rect in step.placed { target.paint(rect, images[name].pixels) }
  if next.first_map != current.first_map { @carry_over(current, step, target) }
  target.sync()
  @folder.save(map_name, map_file.encode(next))
}

// Unchanged images are copied from the previous sheet, because their files may be half saved by
// now.
fn Output.carry_over(self, current: Layout, step: Step, target: Sheet) {
  source = @sheet_of(current)
  for name, rect in step.layout.images {
    if not step.placed.has(name) { target.paint(rect, source.pixels(current.images[name])) }
  }
}

// Removes the sheets that came before this layout's.
pub fn Output.remove_old_sheets(self, current: Layout, acknowledged: MapNumber) {
  // The game has left them for good.
  claim before io.Folder.remove(_, _, _) { acknowledged >= current.first_map }

  if acknowledged < current.first_map { return }
  for first_map in @sheets() {
    if first_map < current.first_map { @folder.remove(sheet.file_name(first_map)) }
  }
}

fn Output.sheets(self) -> List<MapNumber> {
  @folder.list_names().filter_map(name => sheet.first_map_of(name))
}

fn Output.sheet_of(self, layout: Layout) -> Sheet {
  Sheet.open(@folder, layout.first_map, layout.side)
}
