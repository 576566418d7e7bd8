// The folder that's shared with the game: the sheets, the map, and the game's acknowledgment.
import file_watch
import io
import unix
import ./cells { Fill, Margin, Slot }
import ./geometry { Length }
import ./layout { Layout, MapNumber, Step }
import ./map_file { SavedMap }
import ./netpbm { Image }
import ./sheet { Sheet }

const map_name = "map.json"
const ack_name = "ack"
const max_ack_bytes = 64
const default_side = 4096

pub table Refusal | message: LogLine {
  in_use          | "another livesheet is using it"
  damaged_map     | "its map.json is damaged. Remove that file to start a fresh sheet"
  too_small       | "the images on its sheet don't fit in that --size"
  margin_too_wide | "the images on its sheet don't fit with that --margin. Try a larger --size"
}

// What's remembered of the latest map across a failure, in case its files have gone or been
// replaced. The layout is blank until there has been a failure.
pub data Published {
  layout: Layout = Layout.blank(0, default_side, 0),
  map_text: List<u8>? = none,
  sheet: io.Stat? = none,
}

// The layout to go on from. If it's from memory, map.json no longer has it, and a later map may
// have used the sheet's free space, so the next map has to be on a fresh sheet.
pub data Recovery { layout: Layout, is_from_memory: Bool = false }

pub type Output {
  pub readonly folder: io.Folder,
  lock: io.Lock,
  watch: file_watch.TreeWatch,
  watch_failure: io.Error? = none,
  // The latest map that the game has acknowledged since the folder was opened, or 0.
  pub readonly acknowledged: MapNumber = 0,
  // The version of the acknowledgment file that was found to be wrong. It stays ignored until it's
  // written again, or a wrong number would be believed once the maps had counted up to it.
  ignored_ack: Text? = none,
  // The files of the latest map, as they were when it was published or recovered. The map's Stat
  // wouldn't do, since it could only be taken after someone had had the chance to change the file.
  map_text: List<u8>? = none,
  sheet_stat: io.Stat? = none,
}

pub fn Output.open(path: Path) -> Output {
  folder = io.Folder.open_or_create(path)

  // The kernel releases the lock however this process ends.
  lock = folder.lock(0s) catch io.Error { reason: :busy, .. } { fail Refusal.in_use }
  Output { folder, lock, watch: file_watch.watch_tree(path, []) }
}

pub fn Output.recover(edit self, published: Published) -> Recovery {
  // Whatever is in the files, the numbering doesn't go back on what this process has published.
  claim if succeeds { result.layout.number >= published.layout.number }
  claim if succeeds and result.is_from_memory {
    identical(result.layout.images, published.layout.images)
      and result.layout.side == published.layout.side
      and result.layout.margin == published.layout.margin
  }

  // An earlier run may have stopped between replacing the map and making that durable.
  @folder.sync()
  @map_text = @read_map()
  recovery = @choose_layout(published)

  // These were being prepared, and no map points to them.
  for first_map in @possible_sheets() {
    if first_map > recovery.layout.number { @remove_sheet(sheet.file_name(first_map)) }
  }

  @sheet_stat = @folder.stat(sheet.file_name(recovery.layout.first_map))
  recovery
}

// Takes the layout from map.json if that's the one that the game was last given, or else from
// memory. It's a blank one if neither has a sheet to go with it.
fn Output.choose_layout(edit self, published: Published) -> Recovery {
  last = published.layout
  can_use_memory = @has_pixels_of(published)
  is_outdated = can_use_memory and not @may_have_map_since(published)
  saved = (if is_outdated { none } else { @load() }) catch Refusal(refusal) {
    if not can_use_memory { fail refusal }
    none
  }

  var after = last.number
  var (side, margin) = @latest_side_and_margin(last.first_map) else (last.side, last.margin)
  if saved is some(layout) and layout.number >= max(last.number, @latest_confirmed()) {
    opened = if layout.first_map <= last.number { published.sheet } else { none }
    if @has_sheet(layout, opened) { return Recovery { layout } }
    (after, side, margin) = (layout.number, layout.side, layout.margin)
  }

  number = @highest_known_map(after)
  if can_use_memory {
    return Recovery { layout: last.renumbered(number), is_from_memory: true }
  }

  Recovery { layout: Layout.blank(@skip_taken_names(number), side, margin) }
}

// Whether map.json is the remembered map, or says that it's a later one. The text has to be
// compared, since a map can be damaged and still be valid.
fn Output.may_have_map_since(self, published: Published) -> Bool {
  text = @map_text else return false
  text == published.map_text
    or map_file.number_of(text) is some(number) and number > published.layout.number
}

// Whether the remembered map's images are still on its sheet. A step that failed may have painted
// free space since, but more than one would mean that another watcher has been here.
fn Output.has_pixels_of(self, published: Published) -> Bool {
  last = published.layout
  not last.is_blank()
    and @has_sheet(last, published.sheet)
    and (sheet.stamp_of(@folder, last.first_map) else 0) <= last.number + 1
}

pub fn Output.published(self, current: Layout) -> Published {
  Published { layout: current, map_text: @map_text, sheet: @sheet_stat }
}

// Skips any number after which a fresh sheet would need the name of someone else's file. It's done
// once for each sheet, as that gets its name: when a blank layout is made, or when a step replaces
// a sheet.
fn Output.skip_taken_names(self, after: MapNumber) -> MapNumber {
  claim if succeeds { result >= after }

  name = sheet.file_name(after + 1)
  is_taken = @folder.exists(name) and not sheet.is_own(@folder, name)
  if is_taken { @skip_taken_names(after + 1) } else { after }
}

fn Output.read_map(self) -> List<u8>? {
  @folder.read(map_name) catch io.Error { reason: :missing, .. } { none }
}

fn Output.load(edit self) -> Layout? {
  saved = map_file.decode(try @map_text) else fail Refusal.damaged_map
  @ignored_ack = saved.ignored_ack
  saved.layout
}

// Numbering has to go on from here. The game may have read a map that it hasn't acknowledged yet,
// and its acknowledgment would pass for one of a new map with the same number.
fn Output.highest_known_map(edit self, published: MapNumber) -> MapNumber {
  claim if succeeds { result >= published }

  numbers = @possible_sheets()
  var highest = if published > 0 { published } else { numbers.max() else 0 }
  for first_map in numbers {
    stamp = sheet.stamp_of(@folder, first_map) else continue
    if stamp <= map_file.max_number { highest = max(highest, stamp) }
  }

  max(highest, @read_ack(map_file.max_number))
}

// A map with a lower number than this is an older one that has been put back.
fn Output.latest_confirmed(self) -> MapNumber {
  @possible_sheets().filter_map(first_map => sheet.confirmation_of(@folder, first_map)).max() else 0
}

// A sheet from before `oldest` may be from before a change of size or margin.
fn Output.latest_side_and_margin(self, oldest: MapNumber) -> (Length, Margin)? {
  for first_map in reverse @possible_sheets().sorted() {
    if first_map < oldest { break }
    return @side_and_margin_of(first_map) else continue
  }

  none
}

fn Output.side_and_margin_of(self, first_map: MapNumber) -> (Length, Margin)? {
  (try sheet.side_of(@folder, first_map), try sheet.margin_of(@folder, first_map))
}

// Whether the layout's sheet is there, with this map's pixels in it. `opened` is the file that the
// game was given under that name, if that's known.
fn Output.has_sheet(self, layout: Layout, opened: io.Stat?) -> Bool {
  stat = @folder.stat(sheet.file_name(layout.first_map)) else return false

  // Even an exact copy won't do, since the game keeps reading the file that it opened.
  if opened is some(given) and not stat.is_same_file(given) { return false }

  is_older_copy = sheet.stamp_of(@folder, layout.first_map) is some(stamp) and stamp < layout.number
  not is_older_copy and @side_and_margin_of(layout.first_map) == (layout.side, layout.margin)
}

// Returns when the game has written its acknowledgment, the map or a sheet has changed, or the task
// is canceled.
pub fn Output.wait(edit self) {
  loop {
    changes = @watch.next() catch e {
      @watch_failure = e
      return
    }

    if (changes else return).any(is_news) { return }
  }
}

fn is_news(change: unix.Change) -> Bool {
  if change.kind is :events_lost | :watch_ended { return true }
  name = change.name.utf8() else return false
  name == ack_name or name == map_name or sheet.first_map_of(name) is not none
}

// Fails if the map or its sheet has gone or been replaced, or the last wait failed. That wait runs
// beside another, where it can't fail by itself.
pub fn Output.check_intact(self, current: Layout) {
  if @watch_failure is some(failure) { fail failure }
  if @read_map() != @map_text { fail @loss_of(map_name) }
  if not @has_sheet(current, @sheet_stat) { fail @loss_of(sheet.file_name(current.first_map)) }
}

fn Output.loss_of(self, name: Str) -> io.Error {
  @folder.error(name, if @folder.exists(name) { :changed } else { :missing })
}

// Reads the acknowledgment, and removes the sheets that the game has left. Returns whether the game
// has moved on.
pub fn Output.follow_game(edit self, current: Layout) -> Bool {
  // The number only goes up, and only to a published map that the game has named.
  claim @acknowledged == old @acknowledged
    or (old @acknowledged < @acknowledged <= current.number
      and any Output.read_ack returned number { number == @acknowledged })

  acknowledged = @read_ack(current.number)
  if acknowledged <= @acknowledged { return false }
  @acknowledged = acknowledged
  @remove_old_sheets(current)
  true
}

// Returns the map that the game says it's on, or 0 if it doesn't name one up to `latest`.
fn Output.read_ack(edit self, latest: MapNumber) -> MapNumber {
  claim if succeeds { result <= latest }

  stat = @folder.stat(ack_name) else return 0
  if version_of(stat) == @ignored_ack { return 0 }
  contents = @folder.read(ack_name, max_ack_bytes) catch e {
    if e.reason is :missing | :changed { return 0 }  // The game is writing it, and we'll be woken.
    if e.reason is not :too_large | :is_folder | :link | :not_file | :denied { fail e }
    Log.line("ignoring {e}")
    return 0
  }

  // The verdict has to be on the version that was read.
  if @folder.stat(ack_name) != stat { return 0 }
  @ignored_ack = none

  // A file that's half written is empty or has a smaller number, and both are safe.
  digits = contents.trim()
  if digits.is_empty() { return 0 }
  if digits.parse_digits(10) is some(number) and number <= latest { return number }
  Log.line("ignoring {@folder.name_of(ack_name)}: it isn't the number of a published map")
  @ignored_ack = version_of(stat)
  0
}

// This leaves out the device's number, which can change when the machine restarts.
fn version_of(stat: io.Stat) -> Text { "{stat.inode} {stat.size} {stat.modified}" }

// Returns whether the sheet already has this image in that slot.
pub fn Output.shows(self, layout: Layout, slot: Slot?, image: Image) -> Bool {
  rect = slot?.image else return false
  rect.extent() == image.extent and @sheet_of(layout).pixels(rect) == image.pixels
}

// Gives the step's map to the game, and returns the step with the number that it got.
pub fn Output.publish(
  edit self,
  current: Layout,
  take step: Step,
  images: Map<Text, Image>,
) -> Step {
  proved require current.allows(step, @acknowledged)
  claim if succeeds { (old step).comes_out_as(result.layout, current) }

  if step.replaces_sheet_of(current) {
    last = current.renumbered(@skip_taken_names(current.number))
    step.layout = step.layout.starting_at(last.number + 1)
    @write_step(last, step, images)
  } else {
    @write_step(current, step, images)
  }

  step
}

// Paints the cells that the step has placed, and then replaces the map.
pub fn Output.write_step(edit self, current: Layout, step: Step, images: Map<Text, Image>) {
  // Every map goes through here, so this holds each one to rule 2 (see history.stet).
  proved require current.allows(step, @acknowledged)

  // On the sheet that the game is using, nothing is painted but free space.
  claim before Sheet.paint(_, slot, _, _) {
    step.layout.first_map != current.first_map or current.is_free(slot.cell, old @acknowledged)
  }

  // The sheet is on the disk before a map points to it, and isn't painted after that.
  claim before io.Folder.save(_, _, _, _, _) { io.File.sync returned _ and Sheet.sync returned _ }
  claim before Sheet.paint { not Sheet.sync called }

  // So is the map's number.
  claim before Sheet.sync {
    any Sheet.stamp(_, map) returned _ { map == step.layout.number }
  }

  // The sheet never says that a map was saved before it was.
  claim before Sheet.confirm(_, map) { map == step.layout.number and io.Folder.save returned _ }

  // An acknowledgment can only be told to be too early before its map exists.
  claim before io.Folder.save(_, _, _, _, _) {
    any Output.read_ack(_, latest) returned _ { latest == current.number }
  }

  next = step.layout
  target = if step.starts_sheet() {
    Sheet.create(@folder, next.first_map, next.side, next.margin)
  } else {
    @sheet_of(next)
  }

  for name, slot in step.placed { target.paint(slot, images[name].pixels, Fill.for_name(name)) }
  if step.replaces_sheet_of(current) { @carry_over(current, step, target) }
  target.stamp(next.number)
  target.record_name()
  target.sync()
  _ = @read_ack(current.number)
  text = map_file.encode(SavedMap { layout: next, ignored_ack: @ignored_ack })
  @folder.save(map_name, text)
  target.confirm(next.number)
  @sheet_stat = @folder.stat(sheet.file_name(next.first_map))
  @map_text = text.into_bytes()
}

// Unchanged images are copied from the previous sheet, because their files may be half saved by
// now.
fn Output.carry_over(self, current: Layout, step: Step, target: Sheet) {
  source = @sheet_of(current)
  for name, slot in step.layout.images {
    if not step.placed.has(name) {
      target.paint(slot, source.pixels(current.images[name].image), Fill.for_name(name))
    }
  }
}

// Removes the sheets that came before this layout's.
fn Output.remove_old_sheets(self, current: Layout) {
  // The game has left them for good.
  claim before io.Folder.remove(_, name, _) {
    @acknowledged >= current.first_map and any sheet.file_name(first_map) returned old_name {
      old_name == name and first_map < current.first_map
    }
  }

  if @acknowledged < current.first_map { return }
  for first_map in @possible_sheets() {
    if first_map < current.first_map { @remove_sheet(sheet.file_name(first_map)) }
  }
}

pub fn Output.remove_sheet(self, name: Str) {
  // A file that merely has a sheet's name is left alone, and so is a copy of a sheet.
  claim before io.Folder.remove(_, removed, _) {
    removed == name and sheet.is_own(_, removed) returned true
  }

  if sheet.is_own(@folder, name) { @folder.remove(name) }
}

// The numbers in all the names that look like a sheet's, apart from copies of sheets. Someone
// else's picture is included, since it can't be told from a damaged sheet.
fn Output.possible_sheets(self) -> List<MapNumber> {
  @folder.list_names()
    .filter_map(name => sheet.first_map_of(name))
    .filter(first_map => first_map <= map_file.max_number and not @is_copy(first_map))
}

fn Output.is_copy(self, first_map: MapNumber) -> Bool {
  name = sheet.file_name(first_map)
  sheet.is_sheet(@folder, name) and not sheet.is_own(@folder, name)
}

fn Output.sheet_of(self, layout: Layout) -> Sheet {
  Sheet.open(@folder, layout.first_map, layout.side)
}
